// The parts that follow from the layout of each row: end panels and filler strips.
import ./floor
import ./item { Kind, Row, box_depth, cabinet_rows }
import ./kitchen { Kitchen }
import ./run { Piece }
import ./wall { Direction, Wall }

part proofs/takeoff

// A panel covers the `side` of an item that's at `position` along the wall.
pub data Panel { wall: Size, kind: Kind, side: Direction, position: Int }

// A part of one row of a wall, such as a filler strip or what a countertop covers.
pub data Span { wall: Size, row: Row, start: Int, end: Int }

pub fn Span.length(self) -> Int { @end - @start }

pub fn panels(kitchen: Kitchen) -> List<Panel> {
  lines = floor.lay_out(kitchen.walls)
  var found = List<Panel>()
  for at, wall in kitchen.walls {
    for row in cabinet_rows {
      // A filler is only a face, so what matters is the neighbor beyond it.
      solid = run.pieces(wall, row, kitchen.catalog).filter(piece => piece.role() != :filler)
      for index, piece in solid {
        kind = piece.kind() else continue
        if not takes_panels(kind) or (kind.level is :tall and row is :upper) { continue }

        for side in Direction.all {
          is_hidden = if solid.get(index + side.sign) is some(neighbor) {
            neighbor.kind() is some(other) and hides(other, kind)
          } else {
            side_wall(lines, at, side) is some(next) and lines[next].length >= box_depth(row)
          }

          position = if side is :left { piece.start } else { piece.end() }
          if not is_hidden { found.push(Panel { wall: at, kind, side, position }) }
        }
      }
    }
  }

  found
}

fn side_wall(lines: [floor.Line], at: Size, side: Direction) -> Size? {
  if side is :left { floor.left_neighbor(lines, at) } else { floor.right_neighbor(lines, at) }
}

// A dishwasher has no sides of its own, so a panel holds up the countertop beside it.
fn takes_panels(kind: Kind) -> Bool { kind.role is :cabinet or kind is :dishwasher }

// Returns whether a neighbor in the same row covers the whole side of an item.
fn hides(neighbor: Kind, kind: Kind) -> Bool {
  if kind.level is :tall { return neighbor is :pantry | :refrigerator }
  if neighbor.role is :cabinet or neighbor is :base_void | :upper_void { return true }
  neighbor.role is :appliance and kind.level is :base and kind.role is :cabinet
}

spec fn have_support(strips: [Span], walls: [Wall]) -> Bool {
  every strip in strips {
    0 <= strip.wall < walls.size
      and run.has_support(walls[strip.wall], strip.row, strip.start, strip.end)
  }
}

// Fillers that are side by side are cut as one strip.
pub fn filler_strips(kitchen: Kitchen) -> List<Span> {
  // No strip is ordered that has nothing to be fixed to.
  claim have_support(result, kitchen.walls)

  var found = List<Span>()
  for at, wall in kitchen.walls {
    invariant have_support(found, kitchen.walls)

    for row in cabinet_rows {
      pieces = run.pieces(wall, row, kitchen.catalog)
      proof groups_run_rightward(pieces)
      for group in pieces.split_where(piece => piece.role() != :filler) {
        if group.is_empty() { continue }
        prove pieces.has(group[0]) and group[0].role() == :filler
        found.push(span_of(at, row, group))
      }
    }
  }

  found
}

pub fn span_of(wall: Size, row: Row, group: [Piece]) -> Span {
  Span { wall, row, start: group[0].start, end: group[group.size - 1].end() }
}
