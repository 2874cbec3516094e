import ./corner { Corner, Fitting }
import ./samples { dead_corner, filled, kitchen_of, loose, one_wall, put, span_list }
import ./takeoff { panels }

test "a countertop covers a dishwasher and fillers, and stops at a stove or a gap" {
  room = one_wall(160, [
    loose(:sink, 1, 30),
    loose(:dishwasher, 31, 24),
    loose(:stove, 57, 30),
    loose(:base, 87, 12),
    loose(:base_gap, 99, 20),
    loose(:refrigerator, 121, 36),
  ])
  expect span_list(as_ordered(room)) == "1:0-57, 1:87-99"
}

test "each corner is covered by exactly one countertop" {
  corner = Corner { ..dead_corner, base: each(Fitting.cabinet, Fitting.dead) }
  var room = kitchen_of([120, 96, 120], corner)
  room = filled(room)
  expect span_list(as_ordered(room)) == "1:0-120, 2:25 1/2-96, 3:25 1/2-120"
  expect panels(room).size == 4

  room = kitchen_of([120, 96, 120, 96], corner)
  room.change_wall(0, 120 * inch, corner)
  room = filled(room)
  expect as_ordered(room).size == 4 and as_ordered(room).all(top => top.start == counter_depth)
  expect panels(room).is_empty()
}

test "a top over filler stops at the edge of the top that runs into the corner" {
  var room = kitchen_of([48, 50])
  put(edit room.walls[0], [loose(:base, 24, 24)])
  put(edit room.walls[1], [loose(:base_gap, 0, 20), loose(:base, 26, 24)])
  expect span_list(as_ordered(room)) == "1:24-48, 2:25 1/2-50"

  room = kitchen_of([50, 48])
  put(edit room.walls[0], [loose(:base, 0, 24), loose(:base_gap, 30, 20)])
  put(edit room.walls[1], [loose(:base, 0, 24)])
  expect span_list(as_ordered(room)) == "1:0-24 1/2, 2:0-24"
}
