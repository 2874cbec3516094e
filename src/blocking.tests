// Checks the warnings about doorways and windows against a model, in rooms of any shape. The model
// tiles the floor in square inches, and uses neither floor nor clearance.
import random
import ./checks
import ./corner { Corner, Fitting }
import ./inches { inch }
import ./item { Item, Kind, Row, cabinet_rows }
import ./kitchen { Kitchen, Spot }
import ./order
import ./run
import ./samples { kitchen_of, loose, put }

// A tile is named by its middle, in half inches.
type Tile = (Int, Int)

// Returns the tiles in front of a wall, from `start` to `end` along it and `depth` out, in inches.
fn tiles(room: Kitchen, wall: Size, start: Int, end: Int, depth: Int) -> List<Tile> {
  var x = 0, y = 0, dx = 1, dy = 0
  for at in 0..wall {
    steps = 2 * room.walls[at].length / inch
    (x, y) = (x + dx * steps, y + dy * steps)
    (dx, dy) = if room.walls[at + 1].corner.turn is :inside { (-dy, dx) } else { (dy, -dx) }
  }

  var found = List<Tile>()
  for along in 2 * start + 1..2 * end by 2 {
    for out in 1..2 * depth by 2 {
      found.push((x + dx * along - dy * out, y + dy * along + dx * out))
    }
  }

  found
}

table inches_kept_clear(kind: Kind, row: Row) -> Int {
  :doorway | :base or :upper => 30
  :window  | :upper          => 12
  _        | _               => 0
}

fn inches_out(item: Item, row: Row) -> Int {
  if not item.is_in(row) or item.kind.role is not :cabinet | :appliance { return 0 }
  if item.kind is :stove and row is :upper { min(20, item.depth / inch) } else { item.depth / inch }
}

// Maps each tile that's taken in this row to the items that stand on it.
fn taken_tiles(room: Kitchen, row: Row) -> Map<Tile, List<Spot>> {
  var taken = Map<Tile, List<Spot>>()
  for wall in 0..room.walls.size {
    for at, item in room.walls[wall].items {
      for tile in tiles(room, wall, item.start / inch, item.end() / inch, inches_out(item, row)) {
        taken.get_or_insert(tile, []).push(Spot { wall, at })
      }
    }
  }

  taken
}

// Walks straight out from each inch of each opening, and notes the items that it meets.
fn expected_warnings(room: Kitchen) -> List<(Spot, Text)> {
  rows = cabinet_rows.map(row => (row, taken_tiles(room, row)))
  var warnings = List<(Spot, Text)>()
  for wall in 0..room.walls.size {
    for opening in room.walls[wall].items {
      var inches_covered = Map<Spot, Int>()
      for along in opening.start / inch..opening.end() / inch {
        var met = Set<Spot>()
        for (row, taken) in rows {
          for tile in tiles(room, wall, along, along + 1, inches_kept_clear(opening.kind, row)) {
            if taken.get(tile) is some(spots) { met.extend(spots) }
          }
        }

        for spot in met {
          if spot.wall != wall { inches_covered.increment(spot) }
        }
      }

      for spot, covered in inches_covered {
        complaint = "blocks the {opening.kind.title} on wall {wall + 1} by {covered}\""
        warnings.push((spot, "Wall {spot.wall + 1}: the {room.item(spot).label()} {complaint}."))
      }
    }
  }

  warnings
}

// The walls are short, so that those across the room are within reach too.
fn random_walls(edit rng: random.Rng) -> Kitchen {
  var room = kitchen_of([36 + rng.below(40)])
  for _ in 0..1 + rng.below(5) {
    corner = Corner {
      turn: if rng.below(4) == 0 { :outside } else { :inside },
      base: if rng.below(2) == 0 { :nothing } else { Fitting.all[rng.below(3)] },
      upper: if rng.below(2) == 0 { :nothing } else { Fitting.all[rng.below(3)] },
    }

    length = if room.walls.size >= 2 and rng.below(2) == 0 {
      room.walls[room.walls.size - 2].length  // Equal opposite walls can close the room.
    } else {
      (20 + rng.below(56)) * inch
    }

    room.add_wall(length, corner) catch _ {}  // One whose corner doesn't fit is left out.
  }

  room
}

fn random_item(edit rng: random.Rng, wall_inches: Int) -> Item {
  kinds: List<Kind> = if rng.below(3) == 0 {
    [:doorway, :window]
  } else {
    Kind.all.filter(kind => not kind.is_corner_part())
  }

  width = 1 + rng.below(min(36, wall_inches))
  item = loose(kinds[rng.below(kinds.size)], rng.below(wall_inches - width + 1), width)
  if item.kind.role is :appliance {
    Item { ..item, depth: (1 + rng.below(60)) * inch }
  } else {
    item
  }
}

// What's left open is declared a gap, so that many of these rooms can be ordered.
fn random_room(edit rng: random.Rng) -> Kitchen {
  var room = random_walls(edit rng)
  for edit wall in room.walls {
    for _ in 0..rng.below(5) {
      _ = wall.place(random_item(edit rng, wall.length / inch)) catch _ { 0 }
    }

    for row in cabinet_rows {
      gap: Kind = if row is :upper { :upper_gap } else { :base_gap }
      spaces = run.pieces(wall, row, room.catalog).filter(piece => piece.content is :open)
      put(edit wall, spaces.map(piece => Item(gap, piece.start, piece.width)))
    }
  }

  room
}

test "just the items in front of a doorway or a window are warned of, and by how much" (seed: u64) {
  set_time_limit(120s)
  var rng = random.new(seed)
  for _ in 0..10 {
    room = random_room(edit rng)
    expected = expected_warnings(room)
    found = checks.problems(room).filter(problem => problem.message.contains(" blocks "))
    expect found.size == expected.size
    for (spot, message) in expected {
      expect found.has(checks.Problem { severity: :warning, message, spot })
    }

    text = order.write(room) catch _ { continue }
    (top, _) = text.cut_text("\n\nCabinets\n")
    printed = top.lines().filter(line => line.contains(" blocks ")).map(line => "{line.trim()}")
    expect printed.sorted() == expected.map(((_, message)) => message).sorted()
  }
}
