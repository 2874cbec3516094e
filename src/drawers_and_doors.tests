// Checks which items overlap or can't open against a model, in rooms of any shape. The model takes
// its sizes from NOTES.md, and uses neither floor nor clearance.
import random
import ./checks
import ./corner { Corner, Turn }
import ./inches { inch, show }
import ./item { Item, Kind, Row, cabinet_rows }
import ./kitchen { Kitchen, Spot }
import ./rooms { Tile, close_spaces, meets_next, random_item, random_room, seen_from, tiles }
import ./samples { kitchen_of, loose, put, section_lines }
import ./typing { gaps, order_after, unfitted }

fn inches_out(item: Item, row: Row) -> Int {
  if not item.is_in(row) { return 0 }

  match item.kind {
    :stove if row is :upper => min(20, item.depth / inch)
    :stove | :refrigerator | :dishwasher => item.depth / inch
    :base | :drawers | :sink | :pantry | :base_corner => 26
    :upper | :upper_corner => 14
    :base_filler | :base_void | :base_strip => 24
    :upper_filler | :upper_void | :upper_strip => 12
    :base_gap | :upper_gap | :window | :doorway | :pipe => 0
  }
}

// One of a pair of doors can end at a half inch.
fn half_inches_to_open(item: Item, row: Row) -> Int {
  if not item.is_in(row) { return 0 }

  width = item.width / inch
  door = if width > 24 { width } else { 2 * width }
  match item.kind {
    :drawers => 2 * 21
    :base => max(2 * 21, door)
    :sink | :pantry | :upper => door
    :refrigerator => 2 * width
    :dishwasher => 2 * 27
    :stove if row is :base => 2 * 22
    else => 0
  }
}

// Returns whether `a` and `b` are the halves of one fitting, on the left and right of its corner.
fn are_halves(room: Kitchen, a: Spot, b: Spot, row: Row) -> Bool {
  corner = room.walls[b.wall].corner
  b.wall == (a.wall + 1) % room.walls.size
    and meets_next(room, a.wall)
    and (if row is :base { corner.base } else { corner.upper }) is not :nothing
    and room.item(a).end() == room.walls[a.wall].length
    and room.item(b).start == 0
}

// An item, a strip of leftover filler or a wall. `points` has the middle of each of its tiles, or
// of each inch of a wall. Leftover filler only gets in the way of opening.
data Thing { name: Text, points: List<Tile>, spot: Spot? = none, is_leftover: Bool = false }

// These rooms have no open space, so each bare inch is filler. It counts if it can be reached from
// something other than a gap. Returns the tiles of each strip.
fn leftover_strips(room: Kitchen, wall: Size, row: Row) -> List<List<Tile>> {
  items = room.walls[wall].items.filter(item => item.is_in(row))
  var strips = List<List<Tile>>()
  for item in items.filter(item => item.kind.role is not :gap) {
    for (first, step) in [(item.start / inch - 1, -1), (item.end() / inch, 1)] {
      var at = first, strip = List<Tile>()
      while 0 <= at < room.walls[wall].length / inch
          and not items.any(other => other.start <= at * inch < other.end()) {
        strip.append(tiles(room, wall, at, at + 1, if row is :base { 24 } else { 12 }))
        at += step
      }

      strips.push(strip)
    }
  }

  strips
}

fn spots_in(room: Kitchen) -> List<Spot> {
  var spots = List<Spot>()
  for wall in 0..room.walls.size {
    for at in 0..room.walls[wall].items.size { spots.push(Spot { wall, at }) }
  }

  spots
}

fn things_in(room: Kitchen, row: Row) -> List<Thing> {
  var things = spots_in(room).map(spot => {
    item = room.item(spot)
    points = tiles(room, spot.wall, item.start / inch, item.end() / inch, inches_out(item, row))
    Thing { name: "the {item.kind.title} on wall {spot.wall + 1}", points, spot }
  })

  for wall in 0..room.walls.size {
    for points in leftover_strips(room, wall, row) {
      name = "the {row.name} filler on wall {wall + 1}"
      things.push(Thing { name, points, is_leftover: true })
    }

    var points = List<Tile>()
    for sides in tiles(room, wall, 0, room.walls[wall].length / inch, 1, -1).chunks(2) {
      points.push(((sides[0].0 + sides[1].0) / 2, (sides[0].1 + sides[1].1) / 2))
    }

    things.push(Thing { name: "wall {wall + 1}", points })
  }

  things
}

// Returns whether the item's front runs into one of these, on its way from `near` to `far`. All is
// in half inches, so a point at an odd number reaches one further each way.
fn meets(item: Item, points: [Tile], near: Int, far: Int, slid_by: Int = 0) -> Bool {
  (start, end) = (2 * item.start / inch + slid_by, 2 * item.end() / inch + slid_by)
  points.any(((along, out)) => {
    start - along.floor_mod(2) < along < end + along.floor_mod(2) and near <= out - out % 2 < far
  })
}

// Tries half an inch more each time, until the item is clear by opening so much less, or by
// sliding.
fn amount_short(item: Item, row: Row, points: [Tile]) -> Int {
  near = 2 * inches_out(item, row)
  far = near + half_inches_to_open(item, row)
  var short = 0
  while meets(item, points, near, far - short)
      and meets(item, points, near, far, short)
      and meets(item, points, near, far, -short) {
    short += 1
  }

  short * inch / 2
}

fn check_against_model(room: Kitchen) {
  rows = cabinet_rows.map(row => (row, things_in(room, row)))
  problems = checks.problems(room)
  for spot in spots_in(room) {
    item = room.item(spot)
    var closed = List<Text>(), open = List<(Text, Int)>()
    for (row, things) in rows {
      for thing in things {
        if thing.spot is some(other) {
          is_half = are_halves(room, spot, other, row) or are_halves(room, other, spot, row)
          if other == spot or is_half { continue }
        }

        points = seen_from(room, spot.wall, thing.points).filter(((_, out)) => out > 0)
        if not thing.is_leftover and meets(item, points, 0, 2 * inches_out(item, row)) {
          closed.push(thing.name)
        }

        short = amount_short(item, row, points)
        if short > 0 { open.push((thing.name, short)) }
      }
    }

    found = problems.filter(problem => {
      problem.spot == spot
        and (problem.message.contains(" overlaps ") or problem.message.contains(" can't open"))
    })

    expect found.size == if closed.is_empty() and open.is_empty() { 0 } else { 1 }
    problem = found.first() else continue
    if closed.is_empty() {
      expect problem.severity == :warning
      expect open.any(((name, short)) => {
        problem.message.ends_with(" can't open: it hits {name} by {show(short)}.")
          and open.all(other => other.1 <= short)
      })
    } else {
      expect problem.severity == :error
      expect closed.any(name => problem.message.contains(" overlaps {name} by "))
    }
  }
}

test "just the items that overlap something or can't open are reported" (seed: u64) {
  set_time_limit(120s)
  var rng = random.new(seed)
  for _ in 0..3 { check_against_model(random_room(edit rng)) }
}

// One wall has an item near the corner. On the other, a gap is followed by a narrow space, and then
// by something of any kind. Few random rooms have such a space as all that's in a door's way.
fn corner_with_leftover(edit rng: random.Rng) -> Kitchen {
  kinds = Kind.all.filter(kind => not kind.is_corner_part())
  (own, other) = (kinds[rng.below(kinds.size)], kinds[rng.below(kinds.size)])
  (gap, space) = (14 + rng.below(40), 1 + rng.below(8))
  near = rng.below(2)

  var room = kitchen_of([80, 80])
  for (wall, kind, from_corner, width) in [
    (near, own, rng.below(30), 9 + rng.below(28)),
    (1 - near, Kind.base_gap, 0, gap),
    (1 - near, Kind.upper_gap, 0, gap),
    (1 - near, other, gap + space, 12),
  ] {
    start = if wall == 0 { 80 - from_corner - width } else { from_corner }
    put(edit room.walls[wall], [loose(kind, start, width)])
  }

  close_spaces(edit room, edit rng)
  room
}

test "leftover filler near a corner is reported for just what it stops from opening" (seed: u64) {
  set_time_limit(120s)
  var rng = random.new(seed)
  for _ in 0..10 { check_against_model(corner_with_leftover(edit rng)) }
}

// Wall 3 faces an item on wall 1. It, or something on it, is often right at that item's front or at
// the end of its travel. Wall 4 turns toward the item or away from it.
fn galley(edit rng: random.Rng) -> Kitchen {
  (own, length) = (random_item(edit rng, 60), 1 + rng.below(70))
  other = random_item(edit rng, length)
  travel = half_inches_to_open(own, if own.is_in(:base) { :base } else { :upper }) / 2
  space = [0, travel, rng.below(travel + 1)][rng.below(3)]
  distance = max(own.depth / inch + space + rng.below(2) * other.depth / inch, 1)

  var room = kitchen_of([60, distance, length])
  room.add_wall((1 + rng.below(12)) * inch, Corner { turn: Turn.all[rng.below(2)] })
  put(edit room.walls[0], [own])
  if rng.below(2) == 0 { put(edit room.walls[2], [other]) }

  close_spaces(edit room, edit rng)
  room
}

test "whatever faces a drawer or a door, the warning says how far it's short" (seed: u64) {
  set_time_limit(120s)
  var rng = random.new(seed)
  for _ in 0..10 { check_against_model(galley(edit rng)) }
}

// An item fills wall 1, and wall 3 faces it from this far away.
fn facing_wall(keys: Str, width: Int, distance: Int, length: Int) -> List<Text> {
  order = order_after(width, "{keys}w{distance}{unfitted}{gaps}w{length}{unfitted}{gaps}")
  section_lines(order, "Warnings")
}

test "a drawer that faces a wall is short by the travel that it lacks, or by a slide past it" {
  (distance, length, amount) =
    each((26, 24, 21), (27, 24, 20), (30, 24, 17), (46, 24, 1), (30, 10, 10))
  expect facing_wall("ad\raG\r", 24, distance, length)
    == ["Wall 1: the 24\" drawer base at 0\" can't open: it hits wall 3 by {amount}\"."]
}

test "a refrigerator's door that faces a wall is short by the travel that it lacks" {
  (distance, amount) = each((33, 36), (40, 29))
  expect facing_wall("ar\r", 36, distance, 36)
    == ["Wall 1: the 36\" refrigerator at 0\" can't open: it hits wall 3 by {amount}\"."]
}

test "a drawer or a door may open right up to a wall" {
  expect facing_wall("ad\raG\r", 24, 47, 24).is_empty()
    and facing_wall("ar\r", 36, 69, 36).is_empty()
}

test "one of a pair of doors can be short by a half inch" {
  var room = kitchen_of([60, 26, 60])
  put(edit room.walls[0], [loose(:sink, 0, 27)])
  expect checks.problems(room)[0].message
    == `Wall 1: the 27" sink base at 0" can't open: it hits wall 3 by 13 1/2".`
}
