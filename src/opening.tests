// Checks which items overlap or can't open against a model, in rooms of any shape. The model takes
// its sizes from NOTES.md, and uses neither floor nor clearance.
import random
import ./checks
import ./inches { inch }
import ./item { Item, Kind, Row, cabinet_rows }
import ./kitchen { Kitchen, Spot }
import ./rooms { Tile, close_spaces, meets_next, random_room, tiles }
import ./samples { kitchen_of, loose, put }
import ./typing { gaps, order_after, unfitted, warnings_in }

fn inches_out(item: Item, row: Row) -> Int {
  if not item.is_in(row) { return 0 }

  match item.kind {
    :stove if row is :upper => min(20, item.depth / inch)
    :stove | :refrigerator | :dishwasher => item.depth / inch
    :base | :drawers | :sink | :pantry | :base_corner => 26
    :upper | :upper_corner => 14
    :base_filler | :base_void | :base_strip => 24
    :upper_filler | :upper_void | :upper_strip => 12
    :base_gap | :upper_gap | :window | :doorway | :pipe => 0
  }
}

fn inches_to_open(item: Item, row: Row) -> Int {
  if not item.is_in(row) { return 0 }

  width = item.width / inch
  door = if width > 24 { (width + 1) / 2 } else { width }
  match item.kind {
    :drawers => 21
    :base => max(21, door)
    :sink | :pantry | :upper => door
    :refrigerator => width
    :dishwasher => 27
    :stove if row is :base => 22
    else => 0
  }
}

fn tiles_of(room: Kitchen, spot: Spot, near: Int, far: Int) -> List<Tile> {
  item = room.item(spot)
  tiles(room, spot.wall, item.start / inch, item.end() / inch, far, near)
}

// Returns whether `a` and `b` are the halves of one fitting, on the left and right of its corner.
fn are_halves(room: Kitchen, a: Spot, b: Spot, row: Row) -> Bool {
  corner = room.walls[b.wall].corner
  b.wall == (a.wall + 1) % room.walls.size
    and meets_next(room, a.wall)
    and (if row is :base { corner.base } else { corner.upper }) is not :nothing
    and room.item(a).end() == room.walls[a.wall].length
    and room.item(b).start == 0
}

// `edges` has the two tiles on either side of each inch of each wall, and `leftovers` has the tiles
// of each wall's leftover filler.
data Floor {
  row: Row,
  taken: Map<Tile, List<Spot>>,
  edges: List<(Size, Tile, Tile)>,
  leftovers: List<(Size, Tile)>,
}

// These rooms have no open space, so each bare inch is filler. It counts if it can be reached from
// something other than a gap.
fn leftover_tiles(room: Kitchen, wall: Size, row: Row) -> List<Tile> {
  items = room.walls[wall].items.filter(item => item.is_in(row))
  var found = List<Tile>()
  for item in items.filter(item => item.kind.role is not :gap) {
    for (first, step) in [(item.start / inch - 1, -1), (item.end() / inch, 1)] {
      var at = first
      while 0 <= at < room.walls[wall].length / inch
          and not items.any(other => other.start <= at * inch < other.end()) {
        found.append(tiles(room, wall, at, at + 1, if row is :base { 24 } else { 12 }))
        at += step
      }
    }
  }

  found
}

fn spots_in(room: Kitchen) -> List<Spot> {
  var spots = List<Spot>()
  for wall in 0..room.walls.size {
    for at in 0..room.walls[wall].items.size { spots.push(Spot { wall, at }) }
  }

  spots
}

fn Floor.new(room: Kitchen, row: Row) -> Floor {
  var taken = Map<Tile, List<Spot>>(), edges = List<(Size, Tile, Tile)>()
  for spot in spots_in(room) {
    for tile in tiles_of(room, spot, 0, inches_out(room.item(spot), row)) {
      taken.get_or_insert(tile, []).push(spot)
    }
  }

  var leftovers = List<(Size, Tile)>()
  for wall in 0..room.walls.size {
    for tile in leftover_tiles(room, wall, row) { leftovers.push((wall, tile)) }
    for pair in tiles(room, wall, 0, room.walls[wall].length / inch, 2).chunks(2) {
      (front, next) = (pair[0], pair[1])
      edges.push((wall, front, (2 * front.0 - next.0, 2 * front.1 - next.1)))
    }
  }

  Floor { row, taken, edges, leftovers }
}

// Names what this item meets, between these two distances from its wall. Leftover filler only gets
// in the way of its opening.
fn Floor.met_by(self, room: Kitchen, spot: Spot, near: Int, far: Int) -> List<Text> {
  area = Set.of(tiles_of(room, spot, near, far))
  var others = Set<Spot>()
  for tile in area {
    if @taken.get(tile) is some(spots) { others.extend(spots) }
  }

  var names = List<Text>()
  for other in others {
    is_same = are_halves(room, spot, other, @row) or are_halves(room, other, spot, @row)
    if other != spot and not is_same {
      names.push("the {room.item(other).kind.title} on wall {other.wall + 1}")
    }
  }

  for (wall, front, back) in @edges {
    if area.has(front) and area.has(back) { names.push_unique("wall {wall + 1}") }
  }

  for (wall, tile) in @leftovers {
    if near > 0 and area.has(tile) {
      names.push_unique("the {@row.name} filler on wall {wall + 1}")
    }
  }

  names
}

fn check_against_model(room: Kitchen) {
  floors = cabinet_rows.map(row => Floor(room, row))
  problems = checks.problems(room)
  for spot in spots_in(room) {
    item = room.item(spot)
    var closed = List<Text>(), open = List<Text>()
    for floor in floors {
      out = inches_out(item, floor.row)
      closed.append(floor.met_by(room, spot, 0, out))
      open.append(floor.met_by(room, spot, out, out + inches_to_open(item, floor.row)))
    }

    found = problems.filter(problem => {
      problem.spot == spot
        and (problem.message.contains(" overlaps ") or problem.message.contains(" can't open"))
    })

    expect found.size == if closed.is_empty() and open.is_empty() { 0 } else { 1 }
    problem = found.first() else continue
    if closed.is_empty() {
      expect problem.severity == :warning
      expect open.any(name => problem.message.contains(" can't open: it hits {name} by "))
    } else {
      expect problem.severity == :error
      expect closed.any(name => problem.message.contains(" overlaps {name} by "))
    }
  }
}

test "just the items that overlap something or can't open are reported" (seed: u64) {
  set_time_limit(120s)
  var rng = random.new(seed)
  for _ in 0..3 { check_against_model(random_room(edit rng)) }
}

// One wall has an item near the corner. On the other, a gap is followed by a narrow space, and then
// by something of any kind. Few random rooms have such a space as all that's in a door's way.
fn corner_with_leftover(edit rng: random.Rng) -> Kitchen {
  kinds = Kind.all.filter(kind => not kind.is_corner_part())
  (own, other) = (kinds[rng.below(kinds.size)], kinds[rng.below(kinds.size)])
  (gap, space) = (14 + rng.below(40), 1 + rng.below(8))
  near = rng.below(2)

  var room = kitchen_of([80, 80])
  for (wall, kind, from_corner, width) in [
    (near, own, rng.below(30), 9 + rng.below(28)),
    (1 - near, Kind.base_gap, 0, gap),
    (1 - near, Kind.upper_gap, 0, gap),
    (1 - near, other, gap + space, 12),
  ] {
    start = if wall == 0 { 80 - from_corner - width } else { from_corner }
    put(edit room.walls[wall], [loose(kind, start, width)])
  }

  close_spaces(edit room, edit rng)
  room
}

test "leftover filler near a corner is reported for just what it stops from opening" (seed: u64) {
  set_time_limit(120s)
  var rng = random.new(seed)
  for _ in 0..10 { check_against_model(corner_with_leftover(edit rng)) }
}

// An item fills wall 1, and wall 3 faces it from this far away.
fn facing_wall(key: Str, width: Int, distance: Int, length: Int) -> List<Text> {
  warnings_in(
    order_after(width, "a{key}\raG\rw{distance}{unfitted}{gaps}w{length}{unfitted}{gaps}")
  )
}

test "a drawer that faces a wall is short by the travel that it lacks, or by a slide past it" {
  (distance, length, amount) =
    each((26, 24, 21), (27, 24, 20), (30, 24, 17), (46, 24, 1), (30, 10, 10))
  expect facing_wall("d", 24, distance, length)
    == ["Wall 1: the 24\" drawer base at 0\" can't open: it hits wall 3 by {amount}\"."]
}

test "a refrigerator's door that faces a wall is short by the travel that it lacks" {
  (distance, amount) = each((33, 36), (40, 29))
  expect facing_wall("r", 36, distance, 36)
    == ["Wall 1: the 36\" refrigerator at 0\" can't open: it hits wall 3 by {amount}\"."]
}

test "a drawer or a door may open right up to a wall" {
  expect facing_wall("d", 24, 47, 24).is_empty() and facing_wall("r", 36, 69, 36).is_empty()
}
