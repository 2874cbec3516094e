// The parts that follow from the layout: end panels, filler strips and countertops.
import ./floor { Extent, Rect }
import ./inches { inch }
import ./item { Kind, Row, box_depth, cabinet_rows }
import ./kitchen { Kitchen }
import ./run { Piece }
import ./wall { Direction, Wall }

part proofs/takeoff

pub const counter_depth = 25 * inch + inch / 2

// A panel covers the `side` of an item that's at `position` along the wall.
pub data Panel { wall: Size, kind: Kind, side: Direction, position: Int }

pub data Span { wall: Size, row: Row, start: Int, end: Int }

pub fn Span.length(self) -> Int { @end - @start }

pub fn panels(kitchen: Kitchen) -> List<Panel> {
  lines = floor.lay_out(kitchen.walls)
  var found = List<Panel>()
  for at, wall in kitchen.walls {
    for row in cabinet_rows {
      // A filler is only a face, so what matters is the neighbor beyond it.
      solid = run.pieces(wall, row, kitchen.catalog).filter(piece => piece.role() != :filler)
      for index, piece in solid {
        kind = piece.kind() else continue
        if not takes_panels(kind) or (kind.level is :tall and row is :upper) { continue }

        for side in Direction.all {
          is_hidden = if solid.get(index + side.sign) is some(neighbor) {
            neighbor.kind() is some(other) and hides(other, kind)
          } else {
            side_wall(lines, at, side) is some(next) and lines[next].length >= box_depth(row)
          }

          position = if side is :left { piece.start } else { piece.end() }
          if not is_hidden { found.push(Panel { wall: at, kind, side, position }) }
        }
      }
    }
  }

  found
}

fn side_wall(lines: [floor.Line], at: Size, side: Direction) -> Size? {
  if side is :left { floor.left_neighbor(lines, at) } else { floor.right_neighbor(lines, at) }
}

// A dishwasher has no sides of its own, so a panel holds up the countertop beside it.
fn takes_panels(kind: Kind) -> Bool { kind.role is :cabinet or kind is :dishwasher }

// Returns whether a neighbor in the same row covers the whole side of an item.
fn hides(neighbor: Kind, kind: Kind) -> Bool {
  if kind.level is :tall { return neighbor is :pantry | :refrigerator }
  if neighbor.role is :cabinet or neighbor is :base_void | :upper_void { return true }
  neighbor.role is :appliance and kind.level is :base and kind.role is :cabinet
}

spec fn have_support(strips: [Span], walls: [Wall]) -> Bool {
  every strip in strips {
    0 <= strip.wall < walls.size
      and run.has_support(walls[strip.wall], strip.row, strip.start, strip.end)
  }
}

// Fillers that are side by side are cut as one strip.
pub fn filler_strips(kitchen: Kitchen) -> List<Span> {
  // No strip is ordered that has nothing to be fixed to.
  claim have_support(result, kitchen.walls)

  var found = List<Span>()
  for at, wall in kitchen.walls {
    invariant have_support(found, kitchen.walls)

    for row in cabinet_rows {
      pieces = run.pieces(wall, row, kitchen.catalog)
      proof groups_run_rightward(pieces)
      for group in pieces.split_where(piece => piece.role() != :filler) {
        if group.is_empty() { continue }
        prove pieces.has(group[0]) and group[0].role() == :filler
        found.push(span_of(at, row, group))
      }
    }
  }

  found
}

// These two are on either side of an inside corner, and both come within a top's depth of it.
spec fn collide(lines: [floor.Line], left: Span, right: Span) -> Bool {
  0 <= left.wall < lines.size
    and floor.right_neighbor(lines, left.wall) == right.wall
    and lines[left.wall].length - left.end < counter_depth
    and right.start < counter_depth
}

// Returns the tops as they're ordered.
pub fn countertops(kitchen: Kitchen) -> List<Span> {
  claim every top in result { top.wall < kitchen.walls.size and top.start < top.end }

  // No part of a corner is under two tops.
  claim every left in result {
    every right in result { not collide(floor.lay_out(kitchen.walls), left, right) }
  }

  lines = floor.lay_out(kitchen.walls)
  talls = tall_solids(kitchen, lines)
  settled_at_corners(kitchen)
    .map(top => cut_back(top, kitchen.walls[top.wall], lines[top.wall], talls))
    .filter(top => top.length() > 0)
}

// Shortens a top to clear each of these that it can, by losing only what's over leftover filler.
fn cut_back(whole: Span, wall: Wall, line: floor.Line, solids: [Solid]) -> Span {
  claim is_within(result, whole)

  var top = whole
  for solid in solids {
    shared = shared_part(top, line, solid) else continue
    var choices = List<Span>()
    if is_leftover(wall, top.start, shared.end) { choices.push(Span { ..top, start: shared.end }) }
    if is_leftover(wall, shared.start, top.end) { choices.push(Span { ..top, end: shared.start }) }
    if choices.max_by(choice => choice.length()) is some(longest) { top = longest }
  }

  top
}

// This is asked of a part of a top, and whatever is under one and isn't an item is leftover filler.
fn is_leftover(wall: Wall, start: Int, end: Int) -> Bool {
  not wall.items.any(item => item.is_in(:base) and item.start < end and start < item.end())
}

// Where two tops reach into a corner, one runs through, and the other butts against its front.
fn settled_at_corners(kitchen: Kitchen) -> List<Span> {
  claim every left in result {
    every right in result { not collide(floor.lay_out(kitchen.walls), left, right) }
  }

  lines = floor.lay_out(kitchen.walls)
  whole = under_counter(kitchen)
  var tops = copy whole
  for left in 0..lines.size {
    invariant tops.size == whole.size and every i in 0..tops.size { is_within(tops[i], whole[i]) }
    invariant every a in tops {
      every b in tops { a.wall >= left or not collide(lines, a, b) }
    }

    right = floor.right_neighbor(lines, left) else continue
    edge = lines[left].length - counter_depth
    if not whole.any(top => top.wall == left and top.end > edge) { continue }
    if not whole.any(top => top.wall == right and top.start < counter_depth) { continue }

    tops = if later_runs_through(kitchen.walls[left], kitchen.walls[right]) {
      tops.map(top => if top.wall == left { Span { ..top, end: min(top.end, edge) } } else { top })
    } else {
      tops.map(top => if top.wall == right {
        Span { ..top, start: max(top.start, counter_depth) }
      } else {
        top
      })
    }
  }

  tops.filter(top => top.length() > 0)
}

spec fn is_within(part: Span, whole: Span) -> Bool {
  part.wall == whole.wall and whole.start <= part.start and part.end <= whole.end
}

// The earlier wall's top runs through, unless just the later has more than filler to cover there.
fn later_runs_through(earlier: Wall, later: Wall) -> Bool {
  edge = earlier.length - counter_depth
  later.items.any(item => needs_top(item.kind) and item.start < counter_depth)
    and not earlier.items.any(item => needs_top(item.kind) and item.end() > edge)
}

// Something that a top can run into, and the floor that it covers. Another top has no `kind`.
pub data Solid { wall: Size, kind: Kind?, body: Rect }

// `top` runs into `solid`, for so much of its own length and depth.
pub data Overrun { top: Span, solid: Solid, length: Int, depth: Int }

fn top_as_solid(lines: [floor.Line], top: Span) -> Solid {
  claim floor.is_in_front(result.body, lines[top.wall], top.start, top.end, 0, 51 * inch / 2)
    or top.start > top.end

  body = lines[top.wall].rect(top.start, top.end, 0, counter_depth)
  Solid { wall: top.wall, kind: none, body }
}

// Returns the items that stand in the way of a top, and not under it.
fn tall_solids(kitchen: Kitchen, lines: [floor.Line]) -> List<Solid> {
  require lines.size == kitchen.walls.size
  claim every wall, line in lines {
    every item in kitchen.walls[wall].items {
      body = line.rect(item.start, item.end(), 0, item.depth)
      item.kind is not :stove | :refrigerator | :pantry
        or result.has(Solid { wall, kind: item.kind, body })
    }
  }

  var found = List<Solid>()
  for wall, line in lines {
    for item in kitchen.walls[wall].items {
      if item.kind is not :stove | :refrigerator | :pantry { continue }

      body = line.rect(item.start, item.end(), 0, item.depth)
      found.push(Solid { wall, kind: item.kind, body })
    }
  }

  found
}

// Some of the floor is under both, so they do more than touch.
spec fn runs_into(top: Span, line: floor.Line, solid: Solid) -> Bool {
  (a, b) = (line.rect(top.start, top.end, 0, 51 * inch / 2), solid.body)
  top.start < top.end
    and max(a.left, b.left) < min(a.right, b.right)
    and max(a.top, b.top) < min(a.bottom, b.bottom)
}

// Returns the part of a top that's in this solid. `line` is the top's wall.
fn shared_part(top: Span, line: floor.Line, solid: Solid) -> Extent? {
  claim (result is not none) == runs_into(top, line, solid)

  taken = line.extent(solid.body)
  (start, end) = (max(taken.start, top.start), min(taken.end, top.end))
  (near, far) = (max(taken.near, 0), min(taken.far, counter_depth))
  if start < end and near < far { Extent { start, end, near, far } } else { none }
}

spec fn is_checked(found: [Overrun], top: Span, line: floor.Line, solid: Solid) -> Bool {
  not runs_into(top, line, solid)
    or any overrun in found { overrun.top == top and overrun.solid == solid }
}

// Returns what the tops run into, as they're ordered. Of two tops, the later runs into the earlier.
pub fn overruns(kitchen: Kitchen) -> List<Overrun> {
  spec layout = floor.lay_out(kitchen.walls)
  spec ordered = countertops(kitchen)

  // No two tops that overlap are missed, whichever walls they're on.
  claim every at, top in ordered {
    every earlier in 0..at {
      is_checked(result, top, layout[top.wall], top_as_solid(layout, ordered[earlier]))
    }
  }

  // Nor is a top that's in a stove, a refrigerator or a pantry.
  claim every top in ordered {
    every solid in tall_solids(kitchen, layout) { is_checked(result, top, layout[top.wall], solid) }
  }

  lines = floor.lay_out(kitchen.walls)
  tops = countertops(kitchen)
  talls = tall_solids(kitchen, lines)
  slabs = tops.map(top => top_as_solid(lines, top))
  var found = List<Overrun>()
  for at, top in tops {
    invariant every done in 0..at {
      every solid in talls { is_checked(found, tops[done], lines[tops[done].wall], solid) }
    }

    invariant every done in 0..at {
      every earlier in 0..done {
        is_checked(found, tops[done], lines[tops[done].wall], slabs[earlier])
      }
    }

    check_top(top, lines[top.wall], talls, edit found)
    check_top(top, lines[top.wall], slabs[..at], edit found)
  }

  found
}

fn check_top(top: Span, line: floor.Line, solids: [Solid], edit found: List<Overrun>) {
  claim every solid in solids { is_checked(found, top, line, solid) }
  claim every overrun in old found { found.has(overrun) }

  for solid in solids {
    shared = shared_part(top, line, solid) else continue
    (length, depth) = (shared.end - shared.start, shared.far - shared.near)
    found.push(Overrun { top, solid, length, depth })
  }
}

// Returns each stretch of a base row that needs a top, whatever is around the corner.
pub fn under_counter(kitchen: Kitchen) -> List<Span> {
  var found = List<Span>()
  for at, wall in kitchen.walls {
    for group in run.pieces(wall, :base, kitchen.catalog)
        .split_where(piece => not is_under_counter(piece)) {
      if group.any(piece => piece.role() != :filler) { found.push(span_of(at, :base, group)) }
    }
  }

  found
}

fn needs_top(kind: Kind) -> Bool {
  kind.level is :base and kind is not :base_gap and kind.role is not :filler
}

fn is_under_counter(piece: Piece) -> Bool {
  piece.role() == :filler or (piece.kind() is some(kind) and needs_top(kind))
}

fn span_of(wall: Size, row: Row, group: [Piece]) -> Span {
  Span { wall, row, start: group[0].start, end: group[group.size - 1].end() }
}
