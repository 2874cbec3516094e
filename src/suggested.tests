// Suggested cabinets, from the keys to the plan.
import ./inches { plain }
import ./item { Row }
import ./kitchen { Kitchen }
import ./order
import ./run
import ./samples { kitchen_of }
import ./storage
import ./typing {
  first_kitchen_keys, first_order, notice_after, plan_after, right, screen_after, type_keys, up,
}

// Gives a wall's base row and then its upper row. "~21" is a suggested cabinet, and "21" is mine.
fn rows(plan: Kitchen, number: Int) -> Text {
  wall = plan.walls[number - 1]
  [Row.base, Row.upper]
    .map(row => {
      names = run.pieces(wall, row, plan.catalog).map(piece => match piece.content {
        :item(at, _) if wall.items[at].is_suggested => "~{plain(piece.width)}"
        :item(_, :base | :upper) => plain(piece.width)
        :item(_, kind) => if kind.is_corner_part() { "corner" } else { "{kind.name}" }
        :leftover => "{plain(piece.width)} filler"
        :bare => "{plain(piece.width)} bare"
        :open => "{plain(piece.width)} open"
      })

      names.join(", ")
    })
    .join(" | ")
}

// README.md's first kitchen, just after F. W opens the dialog that the program starts with.
fn first_kitchen() -> Kitchen { plan_after(kitchen_of([120]), "W{first_kitchen_keys}") }

const to_sink = "{right}{right}"
const to_stove = "\t{right}{right}"

test "what filling puts in is suggested, and is saved as that" {
  plan = each(first_kitchen(), storage.decode(storage.encode(first_kitchen())))
  expect rows(plan, 1) == "~21, ~21, sink, ~30, corner | ~21, ~21, window, ~21, ~21, corner"
  expect rows(plan, 2)
    == "corner, ~12, stove, ~12, refrigerator | corner, ~24, stove, ~12, refrigerator"

  screen = screen_after(plan, "")
  expect screen.count("~") == 7 and screen.contains(`21" base cabinet from 0" to 21", suggested`)
}

test "filling keeps the filler away from open ends and the hood" {
  plan = plan_after(kitchen_of([120]), "W110 1/4\rw121\rao\t62\rF")
  expect rows(plan, 1) == "~36, ~36, 2 1/4 filler, corner | ~30, ~27, ~27, 2 1/4 filler, corner"
  expect rows(plan, 2)
    == "corner, 2 filler, ~24, stove, 2 filler, ~27 | corner, 2 filler, ~36, stove, ~27, 2 filler"
  expect rows(plan_after(kitchen_of([120]), "W110 1/4\rw121\r\tf{up}f"), 1) == rows(plan, 1)
}

test "k switches a cabinet between suggested and mine, and so does a pin one way" {
  plan = first_kitchen()
  keys = each("k", "p", "pp")
  expect rows(plan_after(plan, keys), 1) == rows(plan, 1).trim_prefix("~")
  expect not screen_after(plan, keys).contains("suggested")
  expect plan_after(plan, each("kk", "ku", "pu", "ppk")) == plan
}

test "k is refused for anything but an unpinned base or upper cabinet" {
  keys = each(to_sink, "{to_sink}p", "{to_sink}{up}", "{to_stove}p", "\t", "p", "{up}p", "d", "x")
  expect plan_after(first_kitchen(), "{keys}k") == plan_after(first_kitchen(), keys)
  expect notice_after(first_kitchen(), "{keys}k")
    == "Select a base cabinet or an upper cabinet that isn't pinned."
}

test "the cabinets beside a stove give way when it's edited, in one step of undo" {
  plan = each(first_kitchen(), storage.decode(storage.encode(first_kitchen())))
  moved = plan_after(plan, "{to_stove}e\t51\r")
  expect rows(moved, 2)
    == "corner, ~15, stove, ~9, refrigerator | corner, ~27, stove, 9 filler, refrigerator"
  expect moved.walls[0] == plan.walls[0]
  expect plan_after(plan, "{to_stove}e\t51\ru") == plan
  expect storage.encode(plan_after(plan, "{to_stove}e\t51\re\t48\r")) == storage.encode(plan)

  expect notice_after(plan, "{to_stove}e\t61\r")
    == "No room: the pinned refrigerator is in the way."
  expect plan_after(plan, "{to_stove}e\t61\r") == plan
}

test "a snap passes over suggested cabinets, but not over one that's kept" {
  expect rows(plan_after(first_kitchen(), "{to_stove}p]"), 2)
    == "corner, ~24, stove, refrigerator | corner, ~36, stove, refrigerator"

  kept = plan_after(first_kitchen(), "{to_stove}p{right}k")
  expect notice_after(kept, "{to_stove}]") == "Stopped by the pinned refrigerator."
  expect plan_after(kept, "{to_stove}]") == kept
}

const first_uppers = "~21, ~21, window, ~21, ~21, corner"

test "adding, removing and resizing refill, but removing a suggested cabinet leaves its place" {
  (keys, begins) = each(
    ("ah\t18\r", "~18, dishwasher"),
    ("ah\t18\rx", "~21, ~21"),
    ("+", "24, ~18"),
    ("+{right}x", "24, 18 open"),
    ("xg", "base_gap, ~21"),
    ("d", "drawers, ~21"),
    ("e\r", "21, ~21"),
    (".", "1 filler, 21, 2 filler, ~18"),
    ("]", "~21, 21"),
  )
  expect rows(plan_after(first_kitchen(), keys), 1)
    == "{begins}, sink, ~30, corner | {first_uppers}"
}

test "declaring a gap refills the rest of its stretch" {
  plan = plan_after(kitchen_of([100]), "f{right}xg")
  expect rows(plan, 1) == "base_gap, ~33, ~33 | 100 open"
  expect rows(plan_after(kitchen_of([108]), "fx{right}{right}xg"), 1)
    == "~36, ~36, base_gap | 108 open"
}

test "what's mine is pushed just the same, and only a row that was filled is refilled" {
  plan = plan_after(kitchen_of([120]), "ao\t30\rad\t60\r")
  expect rows(plan_after(plan, "F{right}."), 1)
    == "~30, 1 filler, stove, drawers, 2 filler, ~33 | 1 filler, ~30, stove, ~30, ~27, 2 filler"
  expect rows(plan_after(plan, "{right}."), 1)
    == "31 open, stove, drawers, 35 open | 31 open, stove, 59 open"
  expect rows(plan_after(plan, "f{right}."), 1)
    == "~30, 1 filler, stove, drawers, 2 filler, ~33 | 31 open, stove, 59 open"
}

test "a row that loses its last suggested cabinet isn't refilled" {
  plan = plan_after(kitchen_of([39]), "ao\rF")
  expect rows(plan, 1) == "stove, ~9 | stove, 9 filler"
  expect rows(plan_after(plan, ".,"), 1) == "stove, 9 open | stove, 9 filler"
  expect rows(plan_after(kitchen_of([36]), "fe12\r"), 1) == "12, 24 open | 36 open"
}

test "a cabinet that's carried becomes mine, and both walls are refilled" {
  plan = plan_after(first_kitchen(), "\t{right}m")
  expect rows(plan, 1) == "12, ~30, sink, ~30, corner | {first_uppers}"
  expect rows(plan, 2) == rows(first_kitchen(), 2)
}

test "a new item is offered the place that it would be if the stretch were empty" {
  plan = plan_after(first_kitchen(), "{each("", right)}ah\r")
  expect rows(plan, 1) == "dishwasher, ~18, sink, ~30, corner | {first_uppers}"
}

test "a change that's refused or canceled leaves a suggested cabinet suggested" {
  keys = each(",", "[", "m", "e\x1b", "e\t30\r", "e20\r", "{up}d", "\t{right}+")
  expect plan_after(first_kitchen(), keys) == first_kitchen()
}

test "accepting a dialog of mine as it is leaves nothing to undo" {
  keys = each("{to_stove}e\r", "W\r", "\tW\r", "c\r")
  expect notice_after(first_kitchen(), "{keys}u") == "There's nothing to undo."
}

test "a wall's new length refills only the stretches whose ends have moved" {
  expect rows(plan_after(first_kitchen(), "+{right}xW141\r"), 1)
    == "24, 18 open, sink, ~27, corner | ~21, ~21, window, ~21, ~18, corner"

  plan = plan_after(first_kitchen(), "W142 1/2\r")
  expect rows(plan, 1)
    == "~21, ~21, sink, ~27, 1 1/2 filler, corner | ~21, ~21, window, ~21, ~18, 1 1/2 filler, corner"
  expect rows(plan, 2) == rows(first_kitchen(), 2)
}

test "a new wall's corner takes the place of suggested cabinets, and that wall isn't filled" {
  plan = plan_after(kitchen_of([120]), "as\t30\rFw96\r")
  expect rows(plan, 1) == "~30, sink, ~18, corner | ~33, ~33, ~30, corner"
  expect rows(plan, 2) == "corner, 60 open | corner, 72 open"
}

test "removing a wall refills where its corner was, and leaves the other stretches alone" {
  expect rows(plan_after(first_kitchen(), "x\tX"), 1)
    == "21 open, ~21, sink, ~33, ~33 | ~21, ~21, window, ~33, ~33"
  expect rows(plan_after(first_kitchen(), "{to_stove}{right}x\tX"), 1)
    == "~24, ~24, stove, 12 open, refrigerator | ~24, ~24, stove, ~12, refrigerator"
}

const new_base_widths = "c\x1512, 18, 24, 36\r"

test "new widths refill their row, around a cabinet that's kept" {
  (screen, _) = type_keys(first_kitchen(), "{to_sink}{right}k{new_base_widths}")
  plan = screen.app.plan.value
  expect rows(plan, 1) == "~24, ~18, sink, 30, corner | {first_uppers}"
  expect rows(plan, 2) == rows(first_kitchen(), 2)
  expect screen.app.problems.value.map(problem => problem.message)
    == [`Wall 1: the 30" base cabinet at 78" isn't a width in the catalog.`]
}

test "new widths leave alone the other row, and a stretch that has no suggested cabinet" {
  plan = plan_after(first_kitchen(), "x{up}x\t\t\x1b[B{to_sink}{right}x{new_base_widths}")
  expect rows(plan, 1) == "~24, ~18, sink, 30 open, corner | 21 open, ~21, window, ~21, ~21, corner"
}

test "the same widths in another order refill nothing" {
  var plan = plan_after(first_kitchen(), "x")
  plan.catalog.base = plan.catalog.base.reversed()
  expect rows(plan_after(plan, "c\r"), 1) == rows(plan, 1)
}

// The first kitchen, as it was saved before cabinets could be suggested.
const older_file: [u8] = embed "older/first_kitchen.json"

test "in an older file every cabinet is mine, and the order is the same either way" {
  plan = storage.decode(older_file)
  expect not screen_after(plan, each("", "\t")).contains("~")
  expect order.write(plan) == first_order and order.write(first_kitchen()) == first_order
}

test "an older file's cabinets are in the way until k makes them suggested" {
  plan = storage.decode(older_file)
  expect notice_after(plan, "{to_stove}e\t51\r")
    == "No room: the pinned refrigerator is in the way."

  freed = plan_after(plan, "{to_stove}{right}k{up}k")
  expect rows(plan_after(freed, "{to_stove}e\t51\r"), 2)
    == "corner, 12, 3 filler, stove, ~9, refrigerator | corner, 24, 3 filler, stove, 9 filler, refrigerator"
}

// Returns the rows of the first kitchen's wall 1, if this is what's left of the sink.
fn left_of_sink(cabinets: Str) -> Text { "{cabinets}, sink, ~30, corner | {first_uppers}" }

test "n steps through the ways to fill a stretch, each in one step of undo" {
  (keys, cabinets) = each(
    ("n", "~15, ~15, ~12"),
    ("nn", "~12, ~12, ~9, ~9"),
    ("nnn", "~21, ~21"),
    ("nnnu", "~12, ~12, ~9, ~9"),
  )
  app = type_keys(first_kitchen(), "{right}{keys}").0.app
  expect rows(app.plan.value, 1) == left_of_sink(cabinets) and app.piece().start == 0
  expect app.plan.walls[1] == first_kitchen().walls[1]
}

test "the order has the cabinets that n chose" {
  printed = order.write(plan_after(first_kitchen(), "{right}n"))
  lines = printed.lines().map(line => line.words().list().join(" "))
  expect lines.filter(line => line.ends_with(`" base cabinet`))
    == [`3 x 12" base cabinet`, `2 x 15" base cabinet`, `1 x 30" base cabinet`]
}

test "n takes the upper row's widths there, and selects the leftmost cabinet" {
  keys = "{up}{right.repeat(4)}n"
  expect rows(plan_after(first_kitchen(), keys), 1)
    == "~21, ~21, sink, ~30, corner | ~21, ~21, window, ~15, ~15, ~12, corner"
  expect screen_after(first_kitchen(), keys).contains(`upper cabinet from 78" to 93", suggested`)
  expect rows(plan_after(first_kitchen(), "{keys}n"), 1) == rows(first_kitchen(), 1)
}

test "n leaves the filler where f puts it" {
  (keys, cabinets) = each(("n", "~15, ~12"), ("nn", "~9, ~9, ~9"), ("nnn", "~27"))
  plan = plan_after(first_kitchen(), "W142 1/2\r")
  expect rows(plan_after(plan, "{to_sink}{right}{keys}"), 1)
    == rows(plan, 1).replace("~27, 1 1/2 filler, corner", "{cabinets}, 1 1/2 filler, corner")
  expect rows(plan_after(kitchen_of([28]), "f{right}{keys}"), 1) == "1 filler, {cabinets} | 28 open"
}

const no_other_way = "There's no other way to fill this stretch."
const not_suggested = "Select a suggested cabinet first."

test "n is refused with no other way or no suggested cabinet, and that's no step of undo" {
  (keys, notice) = each(
    ("\t{right}", no_other_way),
    ("{to_sink}", not_suggested),
    ("{to_sink}{up}", not_suggested),
    ("\t", not_suggested),
    ("\x1b[B", not_suggested),
  )
  unfilled = first_kitchen().mine()
  expect notice_after(unfilled, "F{keys}n") == notice
  expect plan_after(unfilled, "F{keys}n") == first_kitchen()
    and plan_after(unfilled, "F{keys}nu") == unfilled
}

test "a cabinet that's kept ends the stretch that n fills" {
  expect notice_after(first_kitchen(), "kn") == not_suggested
  expect rows(plan_after(first_kitchen(), "k{right}n"), 1) == left_of_sink("21, ~12, ~9")
  expect rows(plan_after(first_kitchen(), "k{right}nn"), 1) == left_of_sink("21, ~21")
}

test "n gives a stretch that has open space its first suggestion" {
  plan = plan_after(first_kitchen(), "n{right}{right}x")
  expect notice_after(plan, "{right}{right}n") == not_suggested
  expect rows(plan_after(plan, "{each("", right)}n"), 1) == left_of_sink("~21, ~21")
}

test "what n chose is saved and stays, until a refill forgets it" {
  plan = storage.decode(storage.encode(plan_after(first_kitchen(), "n")))
  (keys, cabinets) = each(
    ("", "~15, ~15, ~12"),
    ("W141\r", "~15, ~15, ~12"),
    ("W141\rah\t18\r", "~18, dishwasher"),
    ("W141\rah\t18\rx", "~21, ~21"),
  )
  expect rows(plan_after(plan, keys), 1).starts_with("{cabinets}, sink")
}

test "n takes its widths from the catalog" {
  keys = "{new_base_widths}{each("", right)}n"
  expect rows(plan_after(first_kitchen(), keys), 1).starts_with("~18, ~12, ~12, sink")
  expect rows(plan_after(first_kitchen(), "{keys}n"), 1).starts_with("~24, ~18, sink")
}

test "n never offers more filler than f" {
  expect notice_after(first_kitchen(), "c\x159, 21\rn") == no_other_way
  expect rows(plan_after(kitchen_of([36]), "c\x159, 36\rfn"), 1) == "~9, ~9, ~9, ~9 | 36 open"
}

test "n replaces cabinets that k made suggested, even with none if no catalog width fits" {
  expect rows(plan_after(first_kitchen(), ".kn"), 1) == left_of_sink("~15, ~15, ~12")
  expect rows(plan_after(first_kitchen(), "\t{right}-kn"), 2) == rows(first_kitchen(), 2)
  expect rows(plan_after(first_kitchen(), "\t{right}kc\x1515\rkn"), 2)
    .starts_with("corner, 12 filler, stove")
}
