// Suggested cabinets, from the keys to the plan.
import ./inches { plain }
import ./item { Row }
import ./kitchen { Kitchen }
import ./order
import ./run
import ./samples { kitchen_of }
import ./storage
import ./typing { right, screen_after, type_keys, up }

fn after(plan: Kitchen, keys: Str) -> Kitchen { type_keys(plan, keys).0.app.plan.value }

fn notice_after(plan: Kitchen, keys: Str) -> Text { type_keys(plan, keys).0.notice }

// Gives a wall's base row and then its upper row. "~21" is a suggested cabinet, and "21" is mine.
fn rows(plan: Kitchen, number: Int) -> Text {
  wall = plan.walls[number - 1]
  [Row.base, Row.upper]
    .map(row => {
      names = run.pieces(wall, row, plan.catalog).map(piece => match piece.content {
        :item(at, _) if wall.items[at].is_suggested => "~{plain(piece.width)}"
        :item(_, :base | :upper) => plain(piece.width)
        :item(_, kind) => if kind.is_corner_part() { "corner" } else { "{kind.name}" }
        :leftover => "{plain(piece.width)} filler"
        :bare => "{plain(piece.width)} bare"
        :open => "{plain(piece.width)} open"
      })

      names.join(", ")
    })
    .join(" | ")
}

// README.md's first kitchen, just after F.
fn first_kitchen() -> Kitchen {
  after(kitchen_of([144]), "aw\t42\ras\t42\rpw126\rao\t48\rpar\r]pF")
}

const to_sink = "{right}{right}"
const to_stove = "\t{right}{right}"

test "what filling puts in is suggested, and is saved as that" {
  plan = each(first_kitchen(), storage.decode(storage.encode(first_kitchen())))
  expect rows(plan, 1) == "~21, ~21, sink, ~30, corner | ~21, ~21, window, ~21, ~21, corner"
  expect rows(plan, 2)
    == "corner, ~12, stove, ~12, refrigerator | corner, ~24, stove, ~12, refrigerator"

  screen = screen_after(plan, "")
  expect screen.count("~") == 7 and screen.contains(`21" base cabinet from 0" to 21", suggested`)
}

test "filling keeps the filler away from open ends and the hood" {
  plan = after(kitchen_of([120]), "W110 1/4\rw121\rao\t62\rF")
  expect rows(plan, 1) == "~36, ~36, 2 1/4 filler, corner | ~30, ~27, ~27, 2 1/4 filler, corner"
  expect rows(plan, 2)
    == "corner, 2 filler, ~24, stove, 2 filler, ~27 | corner, 2 filler, ~36, stove, ~27, 2 filler"
  expect rows(after(kitchen_of([120]), "W110 1/4\rw121\r\tf{up}f"), 1) == rows(plan, 1)
}

test "k switches a cabinet between suggested and mine, and so does a pin one way" {
  plan = first_kitchen()
  keys = each("k", "p", "pp")
  expect rows(after(plan, keys), 1) == rows(plan, 1).trim_prefix("~")
  expect not screen_after(plan, keys).contains("suggested")
  expect after(plan, each("kk", "ku", "pu", "ppk")) == plan
}

test "k is refused for anything but an unpinned base or upper cabinet" {
  keys = each(to_sink, "{to_sink}p", "{to_sink}{up}", "{to_stove}p", "\t", "p", "{up}p", "d", "x")
  expect after(first_kitchen(), "{keys}k") == after(first_kitchen(), keys)
  expect notice_after(first_kitchen(), "{keys}k")
    == "Select a base cabinet or an upper cabinet that isn't pinned."
}

// The first kitchen and its order, as they were written before cabinets could be suggested.
const older_file: [u8] = embed "older/first_kitchen.json"
const older_order: [u8] = embed "older/first_order.txt"

test "in an older file every cabinet is mine, and the order is the same either way" {
  plan = storage.decode(older_file)
  expect not screen_after(plan, each("", "\t")).contains("~")
  expect order.write(plan) == older_order and order.write(first_kitchen()) == older_order
}
