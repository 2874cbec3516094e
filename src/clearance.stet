// Finds the items that stand in each other's way, can't open, or block a doorway or a window,
// across different walls.
import ./floor { Extent, Rect, is_in_front, meet_inside }
import ./inches { inch }
import ./item { Item, Kind, Row, box_depth, cabinet_rows }
import ./kitchen { Kitchen, Spot }
import ./run

part proofs/clearance

const drawer_travel = 21 * inch
const oven_door = 22 * inch
const dishwasher_door = 27 * inch
const hood_depth = 20 * inch

// A wider cabinet has a pair of doors.
const widest_door = 24 * inch

pub type Blocker = item(Spot) | leftover(wall: Size, Row) | wall(Size)

pub type Fault =
  // The item can't stand where it is, and would have to move this far to be clear.
  | overlap(Int)
  // It can stand there, but its drawer or door is this much short of opening fully.
  | shortfall(Int)

pub data Clash { spot: Spot, blocker: Blocker, fault: Fault }

// Returns how far past its closed front an item reaches when it's fully open.
pub fn reach(item: Item) -> Int {
  claim result >= 0

  door = if item.width <= widest_door { item.width } else { item.width.ceil_div(2) }
  match item.kind {
    :base => max(drawer_travel, door)
    :drawers => drawer_travel
    :sink | :upper | :pantry => door
    :stove => oven_door
    :refrigerator => item.width
    :dishwasher => dishwasher_door
    // A corner cabinet's doors fold within its own corner.
    :base_corner | :upper_corner => 0
    :base_filler | :upper_filler | :base_strip | :upper_strip => 0
    :base_gap | :upper_gap | :base_void | :upper_void | :window | :doorway | :pipe => 0
  }
}

// `body` is the floor that an item covers when it's closed, and `swing` is what it needs to open.
// `upper_body` is what an upper cabinet would meet, which over a stove is only the hood.
// `corner` says which corner's fitting it's part of, if any.
data Footprint {
  spot: Spot,
  item: Item,
  line: floor.Line,
  corner: Size?,
  body: Rect,
  upper_body: Rect,
  swing: Rect,
}

fn footprints_of(kitchen: Kitchen, lines: [floor.Line]) -> List<Footprint> {
  require lines.size == kitchen.walls.size
  claim every wall in 0..lines.size {
    has_footprints(result, lines[wall], wall, kitchen.walls[wall].items)
  }

  var footprints = List<Footprint>()
  for wall, line in lines {
    for at, item in kitchen.walls[wall].items {
      if item.depth == 0 { continue }

      upper_depth = if item.kind is :stove { min(hood_depth, item.depth) } else { item.depth }
      footprints.push(Footprint {
        spot: Spot { wall, at },
        item,
        line,
        corner: kitchen.corner_of(lines, Spot { wall, at }),
        body: line.rect(item.start, item.end(), 0, item.depth),
        upper_body: line.rect(item.start, item.end(), 0, upper_depth),
        swing: line.rect(item.start, item.end(), item.depth, item.depth + reach(item)),
      })
    }
  }

  footprints
}

// A filler strip that's only left over, and the floor that it covers.
data Leftover { wall: Size, row: Row, body: Rect }

fn leftovers_of(kitchen: Kitchen, lines: [floor.Line]) -> List<Leftover> {
  var found = List<Leftover>()
  for wall, line in lines {
    for row in cabinet_rows {
      for piece in run.pieces(kitchen.walls[wall], row, kitchen.catalog) {
        if piece.content is not :leftover { continue }

        body = line.rect(piece.start, piece.end(), 0, box_depth(row))
        found.push(Leftover { wall, row, body })
      }
    }
  }

  found
}

// These measure from a corner, as with a tape. Such a drawer is in line with part of the other
// item, and that is within its 21" of travel.
spec fn hits(drawer: Item, drawer_from_corner: Int, other: Item, other_from_corner: Int) -> Bool {
  drawer.kind is :base | :drawers
    and drawer.depth > 0
    and other.is_in(:base)
    and drawer_from_corner < other.depth
    and other_from_corner < drawer.depth + 21 * inch
}

// Every drawer on these two walls that hits something on the other has a clash.
spec fn has_corner_clashes(found: [Clash], kitchen: Kitchen, left: Size, right: Size) -> Bool {
  require left < kitchen.walls.size and right < kitchen.walls.size

  every i, a in kitchen.walls[left].items {
    every j, b in kitchen.walls[right].items {
      from_corner = kitchen.walls[left].length - a.end()
      (not hits(a, from_corner, b, b.start) or has_clash(found, Spot { wall: left, at: i }))
        and (not hits(b, b.start, a, from_corner) or has_clash(found, Spot { wall: right, at: j }))
    }
  }
}

spec fn has_clash(found: [Clash], spot: Spot) -> Bool {
  any clash in found { clash.spot == spot }
}

// Returns the worst clash of each item that has one. Any overlap is worse than any shortfall.
pub fn clashes(kitchen: Kitchen) -> List<Clash> {
  // No drawer that can't open past a corner is missed.
  claim every at in 1..kitchen.walls.size {
    if kitchen.walls[at].corner.turn is :inside { has_corner_clashes(result, kitchen, at - 1, at) }
  }

  // That goes for the corner that closes a room too.
  claim if meet_inside(
    floor.lay_out(kitchen.walls)[kitchen.walls.size - 1],
    floor.lay_out(kitchen.walls)[0],
  ) {
    has_corner_clashes(result, kitchen, kitchen.walls.size - 1, 0)
  }

  lines = floor.lay_out(kitchen.walls)
  footprints = footprints_of(kitchen, lines)
  leftovers = leftovers_of(kitchen, lines)
  found = footprints.filter_map(own => {
    worst_overlap(own, footprints, lines) else worst_shortfall(own, footprints, leftovers, lines)
  })

  prove every left in 0..lines.size {
    every right in 0..lines.size {
      if meet_inside(lines[left], lines[right]) { has_corner_clashes(found, kitchen, left, right) }
    }
  } by {
    corner_is_checked(found, kitchen, lines, footprints, left, right)
  }

  found
}

// Leftover filler doesn't count here. It may be behind a closed item, as at an unfitted corner.
fn worst_overlap(own: Footprint, footprints: [Footprint], lines: [floor.Line]) -> Clash? {
  claim if result is some(clash) { clash.spot == own.spot }
  claim every other in footprints {
    if is_in_the_way(own, own.body, other) { result is not none }
  }

  var worst: Blocker? = none, most = 0
  for other in footprints {
    invariant most >= 0 and (most > 0) == (worst is not none)

    amount = overlap_with(own, other)
    if amount > most and can_meet(own, other) { (worst, most) = (:item(other.spot), amount) }
  }

  for wall, line in lines {
    amount = own.body.overlap(line.whole())
    if amount > most { (worst, most) = (:wall(wall), amount) }
  }

  Clash { spot: own.spot, blocker: try worst, fault: :overlap(most) }
}

fn overlap_with(own: Footprint, other: Footprint) -> Int {
  if own.item.is_in(:base) and other.item.is_in(:base) { return own.body.overlap(other.body) }
  own.upper_body.overlap(other.upper_body)
}

fn worst_shortfall(
  own: Footprint,
  footprints: [Footprint],
  leftovers: [Leftover],
  lines: [floor.Line],
) -> Clash? {
  claim if result is some(clash) { clash.spot == own.spot }
  claim every other in footprints {
    if is_in_the_way(own, own.swing, other) { result is not none }
  }

  if reach(own.item) == 0 { return none }

  var worst: Blocker? = none, most = 0
  for other in footprints {
    invariant most >= 0 and (most > 0) == (worst is not none)

    amount = shortfall_with(own, other)
    if amount > most and can_meet(own, other) { (worst, most) = (:item(other.spot), amount) }
  }

  for strip in leftovers {
    amount = own.shortfall(strip.body)
    if amount > most and opens_in(own.item, strip.row) {
      (worst, most) = (:leftover(strip.wall, strip.row), amount)
    }
  }

  for wall, line in lines {
    amount = own.shortfall(line.whole())
    if amount > most { (worst, most) = (:wall(wall), amount) }
  }

  Clash { spot: own.spot, blocker: try worst, fault: :shortfall(most) }
}

fn shortfall_with(own: Footprint, other: Footprint) -> Int {
  if own.item.is_in(:base) and other.item.is_in(:base) { return own.shortfall(other.body) }
  if opens_in(own.item, :upper) { own.shortfall(other.upper_body) } else { 0 }
}

// Returns how much of its travel an item lacks because of this thing, or how far it would have to
// slide to get past it, if that's less. It's 0 if the item opens fully.
fn Footprint.shortfall(self, thing: Rect) -> Int {
  if not @swing.touches(thing) { return 0 }

  // Leftover filler can be wholly behind the front. A wall that's right at the front isn't.
  (needed, taken) = (@line.extent(@swing), @line.extent(thing))
  if taken.near < needed.near and taken.far <= needed.near { return 0 }

  travel_lacked = needed.far - max(taken.near, needed.near)
  slide = min(needed.end - taken.start, taken.end - needed.start)
  min(travel_lacked, slide)
}

// An oven's door is below the upper cabinets.
fn opens_in(item: Item, row: Row) -> Bool {
  item.is_in(row) and not (item.kind is :stove and row is :upper)
}

// The two halves of a corner's fitting are one thing, so they may cover the same floor.
fn can_meet(a: Footprint, b: Footprint) -> Bool {
  are_one_fitting = a.corner is not none and a.corner == b.corner
  a.spot.wall != b.spot.wall and a.item.shares_row(b.item) and not are_one_fitting
}

// The item at `spot` covers so much of the width of the doorway or window at `blocked`.
pub data Blockage { spot: Spot, blocked: Spot, covered: Int }

// How far out from its wall this keeps the space in front of it clear, in the rows that it's in.
table kept_clear(kind: Kind) -> Int? {
  :doorway => 30 * inch
  :window  => 12 * inch
  else     => none
}

// Returns a blockage for each cabinet or appliance, and each doorway or window that it blocks.
pub fn blockages(kitchen: Kitchen) -> List<Blockage> {
  lines = floor.lay_out(kitchen.walls)
  footprints = footprints_of(kitchen, lines)
  var found = List<Blockage>()
  for wall, line in lines {
    for at, item in kitchen.walls[wall].items {
      depth = kept_clear(item.kind) else continue
      space = Extent { start: item.start, end: item.end(), near: 0, far: depth }
      for other in footprints {
        if other.spot.wall == wall or not can_block(other.item, item) { continue }

        // A hood stands out no further than its stove, so the stove decides for a doorway.
        body = if item.is_in(:base) { other.body } else { other.upper_body }
        shared = line.shared_floor(space, body) else continue
        found.push(Blockage {
          spot: other.spot,
          blocked: Spot { wall, at },
          covered: shared.length(),
        })
      }
    }
  }

  found
}

fn can_block(item: Item, blocked: Item) -> Bool {
  item.kind.role is :cabinet | :appliance and item.shares_row(blocked)
}
