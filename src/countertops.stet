// Works out the countertops to order. They're laid over each base row, settled where two reach into
// a corner, and then cut back from anything tall where they can be.
import ./floor { Extent, Rect }
import ./inches { inch }
import ./item { Kind }
import ./kitchen { Kitchen }
import ./run { Piece }
import ./takeoff { Span, span_of }
import ./wall { Wall }

pub const counter_depth = 25 * inch + inch / 2

// The claims measure with their own copy of the depth, so that a slip in the one above fails a
// proof.
pub const claimed_depth = 51 * inch / 2

// These two are on either side of an inside corner, and both come within a top's depth of it.
spec fn collide(lines: [floor.Line], left: Span, right: Span) -> Bool {
  0 <= left.wall < lines.size
    and floor.right_neighbor(lines, left.wall) == right.wall
    and lines[left.wall].length - left.end < claimed_depth
    and right.start < claimed_depth
}

// Returns the tops as they're ordered.
pub fn as_ordered(kitchen: Kitchen) -> List<Span> {
  claim every top in result { top.wall < kitchen.walls.size and top.start < top.end }

  // No part of a corner is under two tops.
  claim every left in result {
    every right in result { not collide(floor.lay_out(kitchen.walls), left, right) }
  }

  lines = floor.lay_out(kitchen.walls)
  talls = tall_solids(kitchen, lines)
  settled_at_corners(kitchen)
    .map(top => cut_back(top, kitchen.walls[top.wall], lines[top.wall], talls))
    .filter(top => top.length() > 0)
}

// Returns each stretch of a base row that needs a top, whatever is around the corner.
pub fn under_counter(kitchen: Kitchen) -> List<Span> {
  var found = List<Span>()
  for at, wall in kitchen.walls {
    for group in run.pieces(wall, :base, kitchen.catalog)
        .split_where(piece => not is_under_counter(piece)) {
      if group.any(piece => piece.role() != :filler) { found.push(span_of(at, :base, group)) }
    }
  }

  found
}

fn needs_top(kind: Kind) -> Bool {
  kind.level is :base and kind is not :base_gap and kind.role is not :filler
}

fn is_under_counter(piece: Piece) -> Bool {
  piece.role() == :filler or (piece.kind() is some(kind) and needs_top(kind))
}

// Where two tops reach into a corner, one runs through, and the other butts against its front.
fn settled_at_corners(kitchen: Kitchen) -> List<Span> {
  claim every left in result {
    every right in result { not collide(floor.lay_out(kitchen.walls), left, right) }
  }

  lines = floor.lay_out(kitchen.walls)
  whole = under_counter(kitchen)
  var tops = copy whole
  for left in 0..lines.size {
    invariant tops.size == whole.size and every i in 0..tops.size { is_within(tops[i], whole[i]) }
    invariant every a in tops {
      every b in tops { a.wall >= left or not collide(lines, a, b) }
    }

    right = floor.right_neighbor(lines, left) else continue
    edge = lines[left].length - counter_depth
    if not whole.any(top => top.wall == left and top.end > edge) { continue }
    if not whole.any(top => top.wall == right and top.start < counter_depth) { continue }

    tops = if later_runs_through(kitchen.walls[left], kitchen.walls[right]) {
      tops.map(top => if top.wall == left { Span { ..top, end: min(top.end, edge) } } else { top })
    } else {
      tops.map(top => if top.wall == right {
        Span { ..top, start: max(top.start, counter_depth) }
      } else {
        top
      })
    }
  }

  tops.filter(top => top.length() > 0)
}

spec fn is_within(part: Span, whole: Span) -> Bool {
  part.wall == whole.wall and whole.start <= part.start and part.end <= whole.end
}

// The earlier wall's top runs through, unless just the later has more than filler to cover there.
fn later_runs_through(earlier: Wall, later: Wall) -> Bool {
  edge = earlier.length - counter_depth
  later.items.any(item => needs_top(item.kind) and item.start < counter_depth)
    and not earlier.items.any(item => needs_top(item.kind) and item.end() > edge)
}

// Shortens a top to clear each of these that it can, by losing only what's over leftover filler.
fn cut_back(whole: Span, wall: Wall, line: floor.Line, solids: [Solid]) -> Span {
  claim is_within(result, whole)

  var top = whole
  for solid in solids {
    shared = shared_part(top, line, solid) else continue
    var choices = List<Span>()
    if is_leftover(wall, top.start, shared.end) { choices.push(Span { ..top, start: shared.end }) }
    if is_leftover(wall, shared.start, top.end) { choices.push(Span { ..top, end: shared.start }) }
    if choices.max_by(choice => choice.length()) is some(longest) { top = longest }
  }

  top
}

// This is asked of a part of a top, and whatever is under one and isn't an item is leftover filler.
fn is_leftover(wall: Wall, start: Int, end: Int) -> Bool {
  not wall.items.any(item => item.is_in(:base) and item.start < end and start < item.end())
}

// What a top can run into.
pub type Thing = countertop | item(Kind)

// A thing on a wall, and the floor that it covers.
pub data Solid { wall: Size, thing: Thing, body: Rect }

// Returns the items that stand in the way of a top, and not under it.
pub fn tall_solids(kitchen: Kitchen, lines: [floor.Line]) -> List<Solid> {
  require lines.size == kitchen.walls.size
  claim every wall, line in lines {
    every item in kitchen.walls[wall].items {
      body = line.rect(item.start, item.end(), 0, item.depth)
      item.kind is not :stove | :refrigerator | :pantry
        or result.has(Solid { wall, thing: :item(item.kind), body })
    }
  }

  var found = List<Solid>()
  for wall, line in lines {
    for item in kitchen.walls[wall].items {
      if item.kind is not :stove | :refrigerator | :pantry { continue }

      body = line.rect(item.start, item.end(), 0, item.depth)
      found.push(Solid { wall, thing: :item(item.kind), body })
    }
  }

  found
}

// Some of the floor is under both, so they do more than touch.
pub spec fn runs_into(top: Span, line: floor.Line, solid: Solid) -> Bool {
  (a, b) = (line.rect(top.start, top.end, 0, claimed_depth), solid.body)
  top.start < top.end
    and max(a.left, b.left) < min(a.right, b.right)
    and max(a.top, b.top) < min(a.bottom, b.bottom)
}

// Returns the part of a top that's in this solid. `line` is the top's wall.
pub fn shared_part(top: Span, line: floor.Line, solid: Solid) -> Extent? {
  claim (result is not none) == runs_into(top, line, solid)

  covered = Extent { start: top.start, end: top.end, near: 0, far: counter_depth }
  line.shared_floor(covered, solid.body)
}
