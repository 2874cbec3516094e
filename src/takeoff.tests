import ./corner { Corner }
import ./inches { inch, plain }
import ./samples { kitchen_of, loose, one_wall, put, span_list }

fn panel_list(room: Kitchen) -> Text {
  panels(room).map(panel => "{panel.kind.name}@{plain(panel.position)}").join(" ")
}

test "only the open ends of a base run get panels, even behind a filler" {
  room = one_wall(110, [
    loose(:base, 2, 24),
    loose(:stove, 26, 30),
    loose(:base, 56, 24),
    loose(:dishwasher, 82, 24),
  ])
  expect panel_list(room) == "base@2 dishwasher@106"
}

test "an upper cabinet shows its side to a window or a hood" {
  room = one_wall(126, [
    loose(:upper, 0, 12),
    loose(:upper, 12, 12),
    loose(:window, 24, 30),
    loose(:upper, 54, 18),
    loose(:stove, 72, 30),
    loose(:upper, 102, 24),
  ])
  expect panel_list(room) == "upper@0 upper@24 upper@54 upper@72 upper@102 upper@126"
}

test "a pantry has one tall panel over a base cabinet, and none beside a refrigerator" {
  room = one_wall(84, [loose(:base, 0, 24), loose(:pantry, 24, 24), loose(:refrigerator, 48, 36)])
  expect panel_list(room) == "base@0 pantry@24"
}

test "two pantries cover each other's sides" {
  expect panel_list(one_wall(48, [loose(:pantry, 0, 24), loose(:pantry, 24, 24)]))
    == "pantry@0 pantry@48"
}

test "a side wall hides an end, but an outside corner doesn't" {
  var room = kitchen_of([50, 24])
  room.add_wall(50 * inch, Corner { turn: :outside })
  put(edit room.walls[1], [loose(:base, 0, 24)])
  expect panel_list(room) == "base@24"
}

test "a side wall that's shorter than the cabinet is deep doesn't hide its end" {
  (length, expected) = each((4, "base@24 upper@24"), (12, "base@24"), (23, "base@24"), (24, ""))
  var room = kitchen_of([50, 24, length])
  put(edit room.walls[1], [loose(:base, 0, 24), loose(:upper, 0, 24)])
  expect panel_list(room) == expected
}

test "fillers that touch are one strip" {
  var room = kitchen_of([56, 27], Corner { base: :dead })
  put(edit room.walls[0], [loose(:base, 3, 24)])
  expect span_list(filler_strips(room)) == "1:0-3, 1:27-32, 2:24-27"
}
