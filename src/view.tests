import ./corner { Corner }
import ./inches { inch }
import ./item { Item, Kind }
import ./kitchen { Kitchen }
import ./samples {
  corner_cabinets, doorway_by_corner, filled, kitchen_of, l_shape, layout, loose, pinned, put,
  window_by_corner,
}
import ./storage
import ./typing { plan_after, right, screen_after, type_into, type_keys, up }

test "an open space shows its suggestion, and f takes it" {
  expect screen_after(l_shape(), "").contains(`40" open. Suggested: 21" + 18", with 1" of filler`)
  expect screen_after(l_shape(), "f").contains(`21" base cabinet from 0" to 21"`)
}

test "a suggestion counts three or more cabinets that are alike, and says if there's no filler" {
  expect screen_after(kitchen_of([142]), "")
    .contains(`142" open. Suggested: 3 x 36" + 33", with 1" of filler`)
  expect screen_after(kitchen_of([150]), "")
    .contains(`150" open. Suggested: 5 x 30", with no filler`)
}

test "the front shows each piece to scale" {
  screen = screen_after(filled(l_shape()), "")
  expect screen.contains(
    "│▒│   21    ││   18   │║     window      ║│    24     ││   21    ││    24     ││"
  )
  expect screen.contains(
    "│┏~━━━━━━━━┓┌~───────┐▒┌*────────────────┐┌───────────┐┌~─────!┐▒▒┌╌╌╌╌╌╌╌╌╌╌╌┐│"
  )
}

test "keys slide a cabinet, and the screen says what stops it" {
  var room = l_shape()
  put(edit room.walls[0], [loose(:base, 1, 21), loose(:base, 22, 18)])
  expect screen_after(room, "{right}<<").contains(`from 7/8" to 21 7/8"`)
  expect screen_after(room, "{right}.").contains("Stopped by the pinned sink base.")
}

// Types these keys with a 24" cabinet selected, which is 24" along the first of two walls. Lists
// the items of each wall after that, with their widths, and a star on those that are pinned.
fn items_after(keys: Str) -> Text {
  var room = kitchen_of([96, 96])
  put(edit room.walls[0], [loose(:base, 24, 24)])
  plan_after(room, "{right}{keys}").walls
    .map(wall => {
      items = wall.items.sorted_by(item => item.start).map(item => {
        "{inches.plain(item.width)} {item.kind.name}@{inches.plain(item.start)}{if item.is_pinned { "*" } else { "" }}"
      })

      "[{items.join(", ")}]"
    })
    .join(" ")
}

test items_after {
  ","          => "[24 base@23] []"
  "."          => "[24 base@25] []"
  "\x1b[1;2D"  => "[24 base@23] []"
  "\x1b[1;2C"  => "[24 base@25] []"
  "<"          => "[24 base@23 15/16] []"
  ">"          => "[24 base@24 1/16] []"
  "["          => "[24 base@0] []"
  "]"          => "[24 base@72] []"
  "+"          => "[27 base@24] []"
  "-"          => "[21 base@24] []"
  "d"          => "[24 drawers@24] []"
  "dd"         => "[24 base@24] []"
  "m"          => "[] [24 base@0]"
  "x"          => "[] []"
  "xu"         => "[24 base@24] []"
  "xur"        => "[] []"
  "X"          => "[]"
  "\tX"        => "[24 base@24]"

  // A pin stops every slide, and lasts through any other change.
  "p,.<>[]m"   => "[24 base@24*] []"
  "p+d"        => "[27 drawers@24*] []"
  "pe30\t50\r" => "[30 base@50*] []"
  "pp."        => "[24 base@25] []"

  // A declared gap starts out pinned.
  "\x1b[Cg"    => "[24 base@24, 48 base_gap@48*] []"
  "ag\t60\r"   => "[24 base@24, 24 base_gap@60*] []"
  "aG\t60\r"   => "[24 base@24, 24 upper_gap@60*] []"
}

test "= widens, Enter edits and Delete removes" {
  (keys, shown) = each(
    ("=", `27" base cabinet from 24" to 51"`),
    ("=\r\t30\r", `27" base cabinet from 30" to 57"`),
    ("=\r\t30\r\x1b[3~", `base: 96" open = 96"`),
  )
  expect screen_after(kitchen_of([96]), "ab\t24\r{keys}").contains(shown)
}

test "Shift-Tab selects the wall before" {
  expect screen_after(kitchen_of([96]), "w100\rw90\r\x1b[Z").contains("Wall 2 of 3 from the front")
}

test "a key that's refused says why, and changes nothing" {
  (before, key, notice) = each(
    ("aw\r", ".", "A window doesn't slide. Press e to say where it is."),
    ("aw\r", "p", "A window always stays where it is."),
    ("aw\r", "d", "Only a base cabinet can have drawers."),
    ("aw\r", "m", `No other wall has 36" free.`),
    ("ap\r-", "-", "That's as far as it goes."),
  )
  (screen, text) = type_keys(kitchen_of([96]), "{before}{key}")
  expect text.contains(notice)
  expect screen.app.plan.value == plan_after(kitchen_of([96]), before)
}

test "a pipe narrows by an inch" {
  expect screen_after(kitchen_of([96]), "ap\r-").contains(`1" pipe from 0" to 1"`)
}

test "a suggested cabinet is marked however narrow it's drawn, even if it has a problem" {
  var room = kitchen_of([234])
  put(edit room.walls[0], [loose(:base, 0, each(3, 6, 9, 12))])
  room.catalog.base = [36 * inch]
  screen = screen_after(room, "k")
  expect screen.count("~") == 1 and screen.count("!") == 1
}

test "the thinnest filler shows" {
  var room = kitchen_of([96])
  put(edit room.walls[0], [loose(:base, 0, 24), loose(:base, 24, 24)])
  expect screen_after(room, "{right}>").contains("│▒┃")
}

// A doorway with 8" of bare wall on each side of it.
fn doorway_alone() -> Kitchen {
  var room = kitchen_of([48])
  put(edit room.walls[0], [loose(:doorway, 8, 32)])
  room
}

test "bare wall is called that, and isn't drawn as filler or as open" {
  screen = screen_after(doorway_alone(), each("", up))
  expect screen.contains(`8" bare wall from 0" to 8"`) and screen.contains(`: 48" gaps = 48"`)
  expect screen.contains("░") and ["▒", "█", "·"].all(mark => not screen.contains(mark))
}

test "bare wall takes a filler or a gap, but isn't filled" {
  screen = screen_after(doorway_alone(), "af\r{right}")
  expect screen.contains(`5" filler from 3" to 8"`)
    and screen.contains(`8" filler + 40" gaps = 48"`)
  expect screen_after(doorway_alone(), "g").contains(`8" base gap from 0" to 8"`)
  expect screen_after(doorway_alone(), "f").contains("Select an open space")
}

test "a long wall scrolls to the selection" {
  screen = screen_after(filled(kitchen_of([1200])), "\x1b[D")
  expect screen.contains("◀") and screen.contains("┏") and not screen.contains("▶")
}

test "any size of terminal can be drawn" {
  for size in [(1, 1), (3, 6), (10, 8), (40, 12), (300, 100)] {
    expect not screen_after(filled(l_shape()), each("", "\t", "v", "vv"), size).is_empty()
  }
}

test "the room is drawn from above, with the selected drawer pulled out" {
  screen = screen_after(filled(l_shape()), right.repeat(5))
  expect screen.contains("━━━1━━━═══════━━━━━━━━━━━━")
  expect screen.contains("▓▓▓▓▒▒▒▓sink▓▓▒DW▒███▓░░░░┃")
  expect screen.contains("╎╎╎stove2")
  expect screen.contains(`at 100" can't open: it hits`)
}

test "cabinets that block a doorway are marked, and are in Checks" {
  screen = screen_after(doorway_by_corner(), "F", (200, 24))
  expect screen.contains("Checks (2)") and screen.count("!┐") == 2
  expect screen.contains(`the 30" base cabinet at 90" blocks the doorway on wall 2 by 24".`)
  expect screen.contains(`the 30" upper cabinet at 90" blocks the doorway on wall 2 by 12".`)
}

test "a slide to within 12 inches of a window is warned of, until it's undone" {
  var room = window_by_corner()
  put(edit room.walls[0], [loose(:upper, 78, 30)])
  select = "{up}{right}"
  expect not screen_after(room, select, (200, 24)).contains("blocks")
  expect screen_after(room, "{select}>", (200, 24))
    .contains(`the 30" upper cabinet at 78 1/16" blocks the window on wall 2 by 12".`)
  expect screen_after(room, "{select}>u", (200, 24)) == screen_after(room, select, (200, 24))
}

test "v shows one drawing at a time" {
  expect screen_after(l_shape(), "").contains("From above")
    and screen_after(l_shape(), "").contains("the front")
  expect not screen_after(l_shape(), "v").contains("the front")
  expect not screen_after(l_shape(), "vv").contains("From above")
}

test "an item is added from the menu, and edited" {
  expect screen_after(kitchen_of([120]), "a").contains("r  refrigerator")
  expect screen_after(kitchen_of([120]), "ao29 7/8\t40\rp")
    .contains(`29 7/8" stove from 40" to 69 7/8", pinned`)
  expect screen_after(kitchen_of([120]), "aw\re\t12\r").contains(`36" window from 12" to 48"`)
}

test "a form that's refused stays open, and Esc closes it" {
  screen = screen_after(kitchen_of([120]), "aoq\r")
  expect screen.contains("Add the stove") and screen.contains("Width: write inches")
  expect screen_after(kitchen_of([120]), "aoq\r\x1b") == screen_after(kitchen_of([120]), "")
}

test "a wall is added with the corner that's chosen" {
  screen = screen_after(kitchen_of([120]), "w96\t\t{right}\r\x1b[D\x1b[D")
  expect screen.contains(`Wall 2 of 2 from the front, 96"`)
    and screen.contains(`24" dead corner from 0"`)
}

test "either half of a corner opens that corner" {
  expect screen_after(l_shape(), each("\te", "\t\x1b[De")).contains("Its corner with wall 1")
  expect screen_after(kitchen_of([120, 96, 120, 96]), "W").contains("Its corner with wall 4")
}

// Four walls had corner cabinets all round, and then the last was removed. These items have been
// put on the first wall since.
fn reopened_room(items: [Item]) -> Kitchen {
  var room = kitchen_of([144, 120, 144, 120], corner_cabinets)
  room.change_wall(0, 144 * inch, corner_cabinets)
  room.remove_wall(3)
  put(edit room.walls[0], items)
  room
}

test "a room closes with those of the first wall's fittings that have room, and says so" {
  remark = "The corner of walls 4 and 1 had no room, so it has nothing in"
  (kind, corner, first_wall, notice) = each(
    (Kind.doorway, Corner {}, "doorway@2", "{remark} either row."),
    (Kind.window, Corner { base: :cabinet }, "base_corner@0 window@2", "{remark} the upper row."),
    (Kind.pipe, corner_cabinets, "base_corner@0 upper_corner@0 pipe@2", ""),
  )
  room = reopened_room([loose(kind, 2, 32)])
  (screen, text) = type_keys(room, "w120\r")
  walls = screen.app.plan.walls
  expect screen.dialog is none and walls.size == 4 and walls[0].corner == corner
  expect layout(walls[0]) == "{first_wall} base_corner@108 upper_corner@120"
  expect walls[3].items.size == 2 + corner.items().size
  expect screen.notice == notice and text.contains(notice)
  expect plan_after(room, "w120\ru") == room
}

test "however a room is closed, the screen says which fitting had no room" {
  cases: List<(List<Int>, Int, Str)> = [
    ([140, 120, 144, 120], 0, "W144\r"),
    ([144, 120, 144, 100], 0, "\t\t\tW120\r"),
    ([144, 120, 144, 120, 50], 0, "\t\t\t\tX"),
    ([50, 144, 120, 144, 120], 1, "X"),
  ]
  (lengths, first, keys) = each(cases)
  var room = kitchen_of(lengths)
  room.change_wall(first, lengths[first] * inch, Corner { ..corner_cabinets, turn: :outside })
  put(edit room.walls[first], [pinned(:sink, 0, 36)])
  (screen, text) = type_keys(room, keys)
  expect layout(screen.app.plan.walls[0]) == "sink@0 upper_corner@0"
  expect text.contains(
    "The corner of walls 4 and 1 had no room, so it has nothing in the base row."
  )
}

test "a fitting that's chosen for the first wall's corner is refused if it has no room" {
  room = reopened_room([loose(:doorway, 2, 32)])
  (screen, text) = type_keys(room, "w120\r\tW\t\x1b[D\x1b[D\r")
  expect text.contains("No room on wall 1: the doorway is in the way.")
  expect screen.app.plan.walls.size == 4 and screen.app.plan.walls[0].corner == Corner {}
}

test "a new catalog changes the suggestion" {
  expect screen_after(l_shape(), "c\x1510, 15\r")
    .contains(`Suggested: 15" + 15" + 10", with no filler`)
}

test "o shows the order, or what stands in its way" {
  expect screen_after(l_shape(), "Fo").contains(`1 x  36"  sink base`)
  screen = screen_after(l_shape(), "op")
  expect screen.contains("Not ready to order") and not screen.contains("p print")
}

test "? lists the keys" {
  expect screen_after(l_shape(), "?").contains("m  carry to the next wall")
  expect screen_after(l_shape(), "?").contains(each("k  keep a suggested", "~ is suggested"))
}

test "the help has n, and all of it fits 80 by 24" {
  screen = screen_after(l_shape(), "?", (80, 24))
  expect screen.contains("n  the next way to fill")
  for line in keys.help.lines() { expect screen.contains(line) }
}

// Keys that do something, and a few whole commands, since random keys seldom finish a dialog.
const steps: List<Str> = [
  "\x1b[A", "\x1b[B", "\x1b[C", "\x1b[C", "\x1b[D", "\t", "\r", "\x1b", ",", ".", "<", ">", "[",
  "]", "+", "-", "p", "d", "m", "x", "g", "f", "F", "u", "r", "v", "X", "o", "a", "e", "c", "w",
  "W", "1", "7", "0", "ab\r", "au\r", "at\r", "ao\r", "aw\r", "ap\r", "af\r", "w\r",
  "w60\t\x1b[C\r", "W100\r", "k", "n",
]

type Choices = List<u8> where it.size <= 60

test "no keys break the plan, and a push never moves what's pinned or fixed" (choices: Choices) {
  set_time_limit(120s)
  var screen = Screen { app: App(l_shape()) }, session = ui.Session.new((80, 24))
  for choice in choices {
    step = steps[choice % steps.size]
    before = screen.app.plan
    _ = type_into(edit screen, edit session, step)

    plan = screen.app.plan.value
    expect storage.encode(storage.decode(storage.encode(plan))) == storage.encode(plan)
    if not ",.<>[]".contains(step) { continue }
    for at, wall in before.walls {
      expect wall.items.all(item => not item.stays() or plan.walls[at].items.has(item))
    }
  }
}
