// Finds the items that stand in each other's way, can't open, or block a doorway or a window,
// across different walls.
import ./floor { Rect }
import ./inches { inch }
import ./item { Item, Kind }
import ./kitchen { Kitchen, Spot }

const drawer_travel = 21 * inch
const oven_door = 22 * inch
const dishwasher_door = 27 * inch
const hood_depth = 20 * inch

// A wider cabinet has a pair of doors.
const widest_door = 24 * inch

pub type Blocker = item(Spot) | wall(Size)

// Unless `only_when_open`, the item can't even stand where it is.
pub data Clash { spot: Spot, blocker: Blocker, overlap: Int, only_when_open: Bool }

// Returns how far past its closed front an item reaches when it's fully open.
pub fn reach(item: Item) -> Int {
  door = if item.width <= widest_door { item.width } else { item.width.ceil_div(2) }
  match item.kind {
    :base => max(drawer_travel, door)
    :drawers => drawer_travel
    :sink | :upper | :pantry => door
    :stove => oven_door
    :refrigerator => item.width
    :dishwasher => dishwasher_door
    // A corner cabinet's doors fold within its own corner.
    :base_corner | :upper_corner => 0
    :base_filler | :upper_filler | :base_strip | :upper_strip => 0
    :base_gap | :upper_gap | :base_void | :upper_void | :window | :doorway | :pipe => 0
  }
}

// The floor that an item covers when it's closed, and the floor in front that it needs to open.
// `upper_body` is what an upper cabinet would meet, which over a stove is only the hood.
// `corner` says which corner's fitting it's part of, if any.
data Footprint {
  spot: Spot,
  item: Item,
  corner: Size?,
  body: Rect,
  upper_body: Rect,
  opening: Rect,
}

fn footprints_of(kitchen: Kitchen, lines: [floor.Line]) -> List<Footprint> {
  var footprints = List<Footprint>()
  for wall, line in lines {
    for at, item in kitchen.walls[wall].items {
      if item.depth == 0 { continue }

      upper_depth = if item.kind is :stove { min(hood_depth, item.depth) } else { item.depth }
      footprints.push(Footprint {
        spot: Spot { wall, at },
        item,
        corner: kitchen.corner_of(lines, Spot { wall, at }),
        body: line.rect(item.start, item.end(), 0, item.depth),
        upper_body: line.rect(item.start, item.end(), 0, upper_depth),
        opening: line.rect(item.start, item.end(), item.depth, item.depth + reach(item)),
      })
    }
  }

  footprints
}

// Returns the worst clash of each item that has one.
pub fn clashes(kitchen: Kitchen) -> List<Clash> {
  lines = floor.lay_out(kitchen.walls)
  footprints = footprints_of(kitchen, lines)
  footprints.filter_map(own => {
    worst_clash(own, false, footprints, lines) else worst_clash(own, true, footprints, lines)
  })
}

fn worst_clash(
  own: Footprint,
  is_open: Bool,
  footprints: [Footprint],
  lines: [floor.Line],
) -> Clash? {
  if is_open and reach(own.item) == 0 { return none }

  var worst: Blocker? = none, overlap = 0
  for other in footprints {
    amount = overlap_between(own, is_open, other)
    if amount > overlap and can_meet(own, other) { (worst, overlap) = (:item(other.spot), amount) }
  }

  area = if is_open { own.opening } else { own.body }
  for wall, line in lines {
    amount = area.overlap(line.whole())
    if amount > overlap { (worst, overlap) = (:wall(wall), amount) }
  }

  Clash { spot: own.spot, blocker: try worst, overlap, only_when_open: is_open }
}

fn overlap_between(own: Footprint, is_open: Bool, other: Footprint) -> Int {
  if own.item.is_in(:base) and other.item.is_in(:base) {
    return (if is_open { own.opening } else { own.body }).overlap(other.body)
  }

  // An oven's door is below the upper cabinets.
  if is_open and own.item.kind is :stove { return 0 }
  (if is_open { own.opening } else { own.upper_body }).overlap(other.upper_body)
}

// The two halves of a corner's fitting are one thing, so they may cover the same floor.
fn can_meet(a: Footprint, b: Footprint) -> Bool {
  are_one_fitting = a.corner is not none and a.corner == b.corner
  a.spot.wall != b.spot.wall and a.item.shares_row(b.item) and not are_one_fitting
}

// The item at `spot` covers so much of the width of the doorway or window at `blocked`.
pub data Blockage { spot: Spot, blocked: Spot, covered: Int }

// How far out from its wall this keeps the space in front of it clear, in the rows that it's in.
table kept_clear(kind: Kind) -> Int? {
  :doorway => 30 * inch
  :window  => 12 * inch
  else     => none
}

// Returns a blockage for each cabinet or appliance, and each doorway or window that it blocks.
pub fn blockages(kitchen: Kitchen) -> List<Blockage> {
  lines = floor.lay_out(kitchen.walls)
  footprints = footprints_of(kitchen, lines)
  var found = List<Blockage>()
  for wall, line in lines {
    for at, item in kitchen.walls[wall].items {
      depth = kept_clear(item.kind) else continue
      space = line.rect(item.start, item.end(), 0, depth)
      for other in footprints {
        if other.spot.wall == wall or not can_block(other.item, item) { continue }

        // A hood stands out no further than its stove, so the stove decides for a doorway.
        body = if item.is_in(:base) { other.body } else { other.upper_body }
        if space.overlap(body) > 0 {
          covered = line.shared_length(space, body)
          found.push(Blockage { spot: other.spot, blocked: Spot { wall, at }, covered })
        }
      }
    }
  }

  found
}

fn can_block(item: Item, blocked: Item) -> Bool {
  item.kind.role is :cabinet | :appliance and item.shares_row(blocked)
}
