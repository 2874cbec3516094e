import ./corner { Corner }
import ./inches { inch }
import ./item { Item }
import ./samples {
  dead_corner, doorway_by_corner, filled, kitchen_of, loose, put, section_lines, window_by_corner,
}
import ./typing { order_after, unfitted }

fn messages(kitchen: Kitchen, severity: Severity) -> List<Text> {
  problems(kitchen).filter(problem => problem.severity == severity).map(problem => problem.message)
}

test "a run is unfinished until it's filled or declared a gap" {
  var room = kitchen_of([100])
  put(edit room.walls[0], [loose(:base, 0, 24), loose(:upper_gap, 0, 100)])
  expect messages(room, :unfinished) == [`Wall 1: 76" of the base row is open.`]
  expect problems(filled(room)).is_empty()
}

test "a blocked drawer is a warning" {
  var room = kitchen_of([120, 96], dead_corner)
  put(edit room.walls[0], [loose(:drawers, 75, 18)])
  put(edit room.walls[1], [loose(:refrigerator, 27, 36)])
  expect messages(room, :warning)
    == [`Wall 1: the 18" drawer base at 75" can't open: it hits the refrigerator on wall 2 by 6".`]
}

test "filler that's left over beside a cabinet blocks a drawer" {
  var room = kitchen_of([120, 71])
  put(edit room.walls[0], [loose(:drawers, 102, 18)])
  put(edit room.walls[1], [loose(:base_gap, 0, 45), loose(:base, 47, 24)])
  expect messages(room, :warning)
    == [`Wall 1: the 18" drawer base at 102" can't open: it hits the base filler on wall 2 by 2".`]
}

test "two cabinets in one corner are an error" {
  var room = kitchen_of([120, 96])
  put(edit room.walls[0], [loose(:base, 96, 24)])
  put(edit room.walls[1], [loose(:sink, 20, 30)])
  expect messages(room, :error)[0]
    == `Wall 1: the 24" base cabinet at 96" overlaps the sink base on wall 2 by 6".`
}

fn with_opposite_corner_cabinets(side: Int) -> Kitchen {
  var room = kitchen_of([side, side], Corner { base: :cabinet })
  for corner in [Corner {}, Corner { base: :cabinet }] {
    room.add_wall(side * inch, corner) catch _ { panic("a sample corner doesn't fit") }
  }

  room
}

test "the cabinets of two different corners can't share any floor" {
  expect messages(with_opposite_corner_cabinets(62), :error).is_empty()

  errors = messages(with_opposite_corner_cabinets(61), :error)
  expect errors.size == 4
    and errors.has(
      `Wall 2: the 36" base corner cabinet at 0" overlaps the base corner cabinet on wall 3 by 1".`
    )
}

test "walls may close a room, but not cross" {
  expect messages(kitchen_of([120, 96, 120, 96]), :error).is_empty()
  expect messages(kitchen_of([120, 96, 100, each(96, 110)]), :error) == ["Wall 4 runs into wall 1."]
  expect messages(kitchen_of([120, 96, 120, 96, 50]), :error).has("Wall 5 runs into wall 1.")
}

test "a room may close at an outside corner" {
  expect messages(kitchen_of([60, 120, 180, 180, 120, 60]), :error).is_empty()

  // Its last wall can't pass the first, or meet it end to end.
  expect messages(kitchen_of([60, 120, 180, 180, 120, 61]), :error) == ["Wall 6 runs into wall 1."]
  expect messages(kitchen_of([60, 96, 120, 96, 60]), :error) == ["Wall 5 runs into wall 1."]
}

test "pipes belong behind the sink, and not behind drawers" {
  var room = kitchen_of([120])
  put(edit room.walls[0], [loose(:sink, 0, 30), loose(:drawers, 30, 18), loose(:stove, 48, 30)])
  expect messages(room, :warning).is_empty()

  put(edit room.walls[0], [loose(:pipe, 30, 2), loose(:pipe, 60, 1)])
  expect messages(room, :warning) == [
    `Wall 1: the 30" sink base at 0" isn't in front of a pipe.`,
    `Wall 1: the 18" drawer base at 30" has no room for the pipe behind it.`,
  ]
}

test "a dishwasher has no room for a pipe" {
  var room = kitchen_of([120])
  put(edit room.walls[0], [loose(:dishwasher, 0, 24), loose(:pipe, 23, 2)])
  expect messages(room, :warning)
    == [`Wall 1: the 24" dishwasher at 0" has no room for the pipe behind it.`]
}

test "pipes on both sides of a drawer base get one warning, and one behind it gets another" {
  var room = kitchen_of([96, 24, 96])
  put(edit room.walls[0], [loose(:pipe, 80, 2), loose(:pipe, 90, 2)])
  put(edit room.walls[1], [loose(:drawers, 0, 24), loose(:pipe, 10, 2)])
  put(edit room.walls[2], [loose(:pipe, 0, 2)])
  expect messages(room, :warning) == [
    `Wall 2: the 24" drawer base at 0" has no room for the pipe behind it.`,
    `Wall 2: the 24" drawer base at 0" has no room for the pipe beside it.`,
  ]
}

test "a cabinet that's dropped from the catalog is pointed out" {
  var room = kitchen_of([120, 96], Corner { base: :cabinet })
  put(edit room.walls[0], [loose(:base, 0, 24), loose(:upper, 0, 24), loose(:stove, 24, 30)])
  room.catalog.base = [12 * inch]
  expect messages(room, :warning)
    == [`Wall 1: the 24" base cabinet at 0" isn't a width in the catalog.`]
}

fn with_gaps_by_doorway(width: Int) -> Kitchen {
  var room = doorway_by_corner()
  start = 120 * inch - width
  put(edit room.walls[0], [Item(:base_gap, start, width), Item(:upper_gap, start, width)])
  filled(room)
}

test "a doorway needs 30 inches in front of it, in both rows" {
  expect problems(with_gaps_by_doorway(30 * inch)).is_empty()
  expect messages(with_gaps_by_doorway(30 * inch - 1), :warning) == [
    `Wall 1: the 30" base cabinet at 60 1/16" blocks the doorway on wall 2 by 24".`,
    `Wall 1: the 30" upper cabinet at 60 1/16" blocks the doorway on wall 2 by 12".`,
  ]
}

fn with_doorway_at(start: Int) -> Kitchen {
  var room = kitchen_of([120, 60])
  put(edit room.walls[0], [loose(:base, 96, 24)])
  put(edit room.walls[1], [Item(:doorway, start, 32 * inch)])
  room
}

test "a cabinet's handles may come up to a doorway, and no further" {
  expect messages(with_doorway_at(26 * inch), :warning).is_empty()
  expect messages(with_doorway_at(26 * inch - 1), :warning)
    == [`Wall 1: the 24" base cabinet at 96" blocks the doorway on wall 2 by 1/16".`]
}

test "only the upper row blocks a window" {
  expect problems(filled(window_by_corner())).map(problem => problem.message)
    == [`Wall 1: the 30" upper cabinet at 90" blocks the window on wall 2 by 12".`]
}

fn with_refrigerator_at(start: Int) -> Kitchen {
  var room = kitchen_of([120, 100])
  put(edit room.walls[0], [loose(:doorway, 86, 32)])
  put(edit room.walls[1], [loose(:refrigerator, start, 36)])
  room
}

test "a refrigerator blocks a doorway once, and not once for each row" {
  expect messages(with_refrigerator_at(0), :warning)
    == [`Wall 2: the 36" refrigerator at 0" blocks the doorway on wall 1 by 31".`]
  expect messages(with_refrigerator_at(30), :warning).is_empty()
}

test "a stove blocks a doorway with its whole depth, and a window only with its hood" {
  var room = kitchen_of([120, 96])
  put(edit room.walls[0], [loose(:stove, 90, 30)])
  put(edit room.walls[1], [loose(:window, 2, 20), loose(:doorway, 24, 32)])
  expect messages(room, :warning) == [
    `Wall 1: the 30" stove at 90" blocks the window on wall 2 by 18".`,
    `Wall 1: the 30" stove at 90" blocks the doorway on wall 2 by 4".`,
  ]
}

test "an item across a galley blocks a doorway, besides its other problems" {
  var room = kitchen_of([120, 50, 120])
  put(edit room.walls[0], [loose(:dishwasher, 30, 24), loose(:base_filler, 54, 3)])
  put(edit room.walls[2], [loose(:doorway, 60, 32)])
  expect messages(room, :warning) == [
    `Wall 1: the 24" dishwasher at 30" can't open: it hits wall 3 by 4".`,
    `Wall 1: the 24" dishwasher at 30" blocks the doorway on wall 3 by 24".`,
  ]
}

test "each half of a corner cabinet is warned of on its own wall" {
  var room = kitchen_of([120, 50], Corner { base: :cabinet })
  room.add_wall(120 * inch, Corner {})
  put(edit room.walls[2], [loose(:doorway, 2, 32)])
  expect messages(room, :warning) == [
    `Wall 1: the 36" base corner cabinet at 84" blocks the doorway on wall 3 by 32".`,
    `Wall 2: the 36" base corner cabinet at 0" blocks the doorway on wall 3 by 24".`,
  ]
}

test "the order warns of doors, then of doorways, then of countertops, and then of pipes" {
  walls = [
    "ar\t60\rag\t96\raG\t96\r",
    "w120{unfitted}af33\t0\raG33\t0\rad24\t33\rap\t40\r",
    "w36{unfitted}ay\t2\r",
  ]
  expect section_lines(order_after(120, "{walls.join("")}F"), "Warnings") == [
    `Wall 1: the 36" refrigerator at 60" can't open: it hits the drawer base on wall 2 by 2".`,
    `Wall 2: the 30" upper cabinet at 63" blocks the doorway on wall 3 by 12".`,
    `Wall 2: the 30" base cabinet at 90" blocks the doorway on wall 3 by 24".`,
    `Wall 2: the 27" upper cabinet at 93" blocks the doorway on wall 3 by 12".`,
    `Wall 2: the countertop at 0" runs into the refrigerator on wall 1, `
      + `for 33" of its length and 1 1/2" of its depth.`,
    `Wall 2: the 24" drawer base at 33" has no room for the pipe behind it.`,
  ]
}
