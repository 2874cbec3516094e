import ./corner { Corner, Fitting }
import ./inches { plain }
import ./item { Item }
import ./samples { dead_corner, filled, kitchen_of, loose, put }

fn one_wall(length: Int, items: [Item]) -> Kitchen {
  var room = kitchen_of([length])
  put(edit room.walls[0], items)
  room
}

fn panel_list(room: Kitchen) -> Text {
  panels(room).map(panel => "{panel.kind.name}@{plain(panel.position)}").join(" ")
}

fn span_list(spans: [Span]) -> Text {
  spans.map(span => "{span.wall + 1}:{plain(span.start)}-{plain(span.end)}").join(", ")
}

test "only the open ends of a base run get panels, even behind a filler" {
  room = one_wall(110, [
    loose(:base, 2, 24),
    loose(:stove, 26, 30),
    loose(:base, 56, 24),
    loose(:dishwasher, 82, 24),
  ])
  expect panel_list(room) == "base@2 dishwasher@106"
}

test "an upper cabinet shows its side to a window or a hood" {
  room = one_wall(126, [
    loose(:upper, 0, 12),
    loose(:upper, 12, 12),
    loose(:window, 24, 30),
    loose(:upper, 54, 18),
    loose(:stove, 72, 30),
    loose(:upper, 102, 24),
  ])
  expect panel_list(room) == "upper@0 upper@24 upper@54 upper@72 upper@102 upper@126"
}

test "a pantry has one tall panel over a base cabinet, and none beside a refrigerator" {
  room = one_wall(84, [loose(:base, 0, 24), loose(:pantry, 24, 24), loose(:refrigerator, 48, 36)])
  expect panel_list(room) == "base@0 pantry@24"
}

test "two pantries cover each other's sides" {
  expect panel_list(one_wall(48, [loose(:pantry, 0, 24), loose(:pantry, 24, 24)]))
    == "pantry@0 pantry@48"
}

test "a side wall hides an end, but an outside corner doesn't" {
  var room = kitchen_of([50, 24])
  room.add_wall(50 * inch, Corner { turn: :outside })
  put(edit room.walls[1], [loose(:base, 0, 24)])
  expect panel_list(room) == "base@24"
}

test "a side wall that's shorter than the cabinet is deep doesn't hide its end" {
  (length, expected) = each((4, "base@24 upper@24"), (12, "base@24"), (23, "base@24"), (24, ""))
  var room = kitchen_of([50, 24, length])
  put(edit room.walls[1], [loose(:base, 0, 24), loose(:upper, 0, 24)])
  expect panel_list(room) == expected
}

test "fillers that touch are one strip" {
  var room = kitchen_of([56, 27], Corner { base: :dead })
  put(edit room.walls[0], [loose(:base, 3, 24)])
  expect span_list(filler_strips(room)) == "1:0-3, 1:27-32, 2:24-27"
}

test "a countertop covers a dishwasher and fillers, and stops at a stove or a gap" {
  room = one_wall(160, [
    loose(:sink, 1, 30),
    loose(:dishwasher, 31, 24),
    loose(:stove, 57, 30),
    loose(:base, 87, 12),
    loose(:base_gap, 99, 20),
    loose(:refrigerator, 121, 36),
  ])
  expect span_list(countertops(room)) == "1:0-57, 1:87-99"
}

test "each corner is covered by exactly one countertop" {
  corner = Corner { ..dead_corner, base: each(Fitting.cabinet, Fitting.dead) }
  var room = kitchen_of([120, 96, 120], corner)
  room = filled(room)
  expect span_list(countertops(room)) == "1:0-120, 2:25 1/2-96, 3:25 1/2-120"
  expect panels(room).size == 4

  room = kitchen_of([120, 96, 120, 96], corner)
  room.change_wall(0, 120 * inch, corner)
  room = filled(room)
  expect countertops(room).size == 4 and countertops(room).all(top => top.start == counter_depth)
  expect panels(room).is_empty()
}

test "a top over filler stops at the edge of the top that runs into the corner" {
  var room = kitchen_of([48, 50])
  put(edit room.walls[0], [loose(:base, 24, 24)])
  put(edit room.walls[1], [loose(:base_gap, 0, 20), loose(:base, 26, 24)])
  expect span_list(countertops(room)) == "1:24-48, 2:25 1/2-50"

  room = kitchen_of([50, 48])
  put(edit room.walls[0], [loose(:base, 0, 24), loose(:base_gap, 30, 20)])
  put(edit room.walls[1], [loose(:base, 0, 24)])
  expect span_list(countertops(room)) == "1:0-24 1/2, 2:0-24"
}
