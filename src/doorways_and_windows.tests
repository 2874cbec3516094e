// Checks the warnings about doorways and windows against a model, in rooms of any shape. The model
// tiles the floor in square inches, and uses neither floor nor clearance.
import random
import ./checks
import ./inches { inch }
import ./item { Item, Kind, Row, cabinet_rows }
import ./kitchen { Kitchen, Spot }
import ./order
import ./rooms { Tile, random_room, tiles }

table inches_kept_clear(kind: Kind, row: Row) -> Int {
  :doorway | :base or :upper => 30
  :window  | :upper          => 12
  _        | _               => 0
}

fn inches_out(item: Item, row: Row) -> Int {
  if not item.is_in(row) or item.kind.role is not :cabinet | :appliance { return 0 }
  if item.kind is :stove and row is :upper { min(20, item.depth / inch) } else { item.depth / inch }
}

// Maps each tile that's taken in this row to the items that stand on it.
fn taken_tiles(room: Kitchen, row: Row) -> Map<Tile, List<Spot>> {
  var taken = Map<Tile, List<Spot>>()
  for wall in 0..room.walls.size {
    for at, item in room.walls[wall].items {
      for tile in tiles(room, wall, item.start / inch, item.end() / inch, inches_out(item, row)) {
        taken.get_or_insert(tile, []).push(Spot { wall, at })
      }
    }
  }

  taken
}

// Walks straight out from each inch of each doorway or window, and notes the items that it meets.
fn expected_warnings(room: Kitchen) -> List<(Spot, Text)> {
  rows = cabinet_rows.map(row => (row, taken_tiles(room, row)))
  var warnings = List<(Spot, Text)>()
  for wall in 0..room.walls.size {
    for blocked in room.walls[wall].items {
      var inches_covered = Map<Spot, Int>()
      for along in blocked.start / inch..blocked.end() / inch {
        var met = Set<Spot>()
        for (row, taken) in rows {
          for tile in tiles(room, wall, along, along + 1, inches_kept_clear(blocked.kind, row)) {
            if taken.get(tile) is some(spots) { met.extend(spots) }
          }
        }

        for spot in met {
          if spot.wall != wall { inches_covered.increment(spot) }
        }
      }

      for spot, covered in inches_covered {
        complaint = "blocks the {blocked.kind.title} on wall {wall + 1} by {covered}\""
        warnings.push((spot, "Wall {spot.wall + 1}: the {room.item(spot).label()} {complaint}."))
      }
    }
  }

  warnings
}

test "just the items in front of a doorway or a window are warned of, and by how much" (seed: u64) {
  set_time_limit(120s)
  var rng = random.new(seed)
  for _ in 0..10 {
    room = random_room(edit rng)
    expected = expected_warnings(room)
    found = checks.problems(room).filter(problem => problem.message.contains(" blocks "))
    expect found.size == expected.size
    for (spot, message) in expected {
      expect found.has(checks.Problem { severity: :warning, message, spot })
    }

    text = order.write(room) catch _ { continue }
    (top, _) = text.cut_text("\n\nCabinets\n")
    printed = top.lines().filter(line => line.contains(" blocks ")).map(line => "{line.trim()}")
    expect printed.sorted() == expected.map(((_, message)) => message).sorted()
  }
}
