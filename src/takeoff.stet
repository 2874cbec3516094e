// The parts that follow from the layout: end panels, filler strips and countertops.
import ./floor
import ./inches { inch }
import ./item { Kind, Row, box_depth, cabinet_rows }
import ./kitchen { Kitchen }
import ./run { Piece }
import ./wall { Direction }

pub const counter_depth = 25 * inch + inch / 2

// A panel covers the `side` of an item that's at `position` along the wall.
pub data Panel { wall: Size, kind: Kind, side: Direction, position: Int }

// A countertop `is_butted` if it starts at the front of another wall's.
pub data Span { wall: Size, row: Row, start: Int, end: Int, is_butted: Bool = false }

pub fn Span.length(self) -> Int { @end - @start }

pub fn panels(kitchen: Kitchen) -> List<Panel> {
  lines = floor.lay_out(kitchen.walls)
  var found = List<Panel>()
  for at, wall in kitchen.walls {
    for row in cabinet_rows {
      // A filler is only a face, so what matters is the neighbor beyond it.
      solid = run.pieces(wall, row, kitchen.catalog).filter(piece => piece.role() != :filler)
      for index, piece in solid {
        kind = piece.kind() else continue
        if not takes_panels(kind) or (kind.level is :tall and row is :upper) { continue }

        for side in Direction.all {
          is_hidden = if solid.get(index + side.sign) is some(neighbor) {
            neighbor.kind() is some(other) and hides(other, kind)
          } else {
            side_wall(lines, at, side) is some(next) and lines[next].length >= box_depth(row)
          }

          position = if side is :left { piece.start } else { piece.end() }
          if not is_hidden { found.push(Panel { wall: at, kind, side, position }) }
        }
      }
    }
  }

  found
}

fn side_wall(lines: [floor.Line], at: Size, side: Direction) -> Size? {
  if side is :left { floor.left_neighbor(lines, at) } else { floor.right_neighbor(lines, at) }
}

// A dishwasher has no sides of its own, so a panel holds up the countertop beside it.
fn takes_panels(kind: Kind) -> Bool { kind.role is :cabinet or kind is :dishwasher }

// Returns whether a neighbor in the same row covers the whole side of an item.
fn hides(neighbor: Kind, kind: Kind) -> Bool {
  if kind.level is :tall { return neighbor is :pantry | :refrigerator }
  if neighbor.role is :cabinet or neighbor is :base_void | :upper_void { return true }
  neighbor.role is :appliance and kind.level is :base and kind.role is :cabinet
}

// Fillers that are side by side are cut as one strip.
pub fn filler_strips(kitchen: Kitchen) -> List<Span> {
  var found = List<Span>()
  for at, wall in kitchen.walls {
    for row in cabinet_rows {
      for group in run.pieces(wall, row, kitchen.catalog)
          .split_where(piece => piece.role() != :filler) {
        if not group.is_empty() { found.push(span_of(at, row, group)) }
      }
    }
  }

  found
}

// These two are on either side of an inside corner, and both come within a top's depth of it.
spec fn collide(lines: [floor.Line], left: Span, right: Span) -> Bool {
  0 <= left.wall < lines.size
    and floor.right_neighbor(lines, left.wall) == right.wall
    and lines[left.wall].length - left.end < counter_depth
    and right.start < counter_depth
}

// At a fitted corner, one top runs to the wall, and the next wall's top butts against its front.
pub fn countertops(kitchen: Kitchen) -> List<Span> {
  // No part of a corner is under two tops.
  claim every left in result {
    every right in result { not collide(floor.lay_out(kitchen.walls), left, right) }
  }

  lines = floor.lay_out(kitchen.walls)
  var found = List<Span>()
  for at, wall in kitchen.walls {
    has_joint = floor.left_neighbor(lines, at) is not none and wall.corner.base is not :nothing
    for group in run.pieces(wall, :base, kitchen.catalog)
        .split_where(piece => not is_under_counter(piece)) {
      if group.all(piece => piece.role() == :filler) { continue }

      top = span_of(at, :base, group)
      found.push(
        if has_joint and top.start == 0 {
          Span { ..top, start: counter_depth, is_butted: true }
        } else {
          top
        }
      )
    }
  }

  found
}

fn is_under_counter(piece: Piece) -> Bool {
  kind = piece.kind() else return piece.content is :leftover
  kind.level is :base and kind is not :base_gap
}

fn span_of(wall: Size, row: Row, group: [Piece]) -> Span {
  Span { wall, row, start: group[0].start, end: group[group.size - 1].end() }
}
