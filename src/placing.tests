// Adding or moving an item on top of others, from the keys to the plan.
import ./kitchen { Kitchen }
import ./samples { kitchen_of, layout }
import ./typing { type_keys }

fn after(length: Int, keys: Str) -> Kitchen {
  type_keys(kitchen_of([length]), keys).0.app.plan.value
}

const cabinet = "ab36\t0\r"

test "a cabinet goes to the far side of a dishwasher, if only that side has room" {
  (length, dishwasher) = each((120, "ah\t19\r"), (79, "ah\t19\r"), (120, "ah\t90\re\t19\r"))
  expect layout(after(length, cabinet + dishwasher).walls[0]) == "dishwasher@19 base@43"
}

test "a dishwasher is refused if the cabinet fits on neither side, or is pinned" {
  (length, before) = each((78, "{cabinet}"), (120, "{cabinet}p"))
  (screen, _) = type_keys(kitchen_of([length]), "{before}ah\t19\r")
  expect screen.notice.starts_with("No room") and screen.app.plan.value == after(length, before)
}

test "a stove sends a base cabinet one way and an upper one the other, as one step of undo" {
  before = "aw\t0\rau24\t36\rab24\t40\rah\t74\rp"
  expect layout(after(160, "{before}ao\t40\r").walls[0])
    == "window@0 base@16 stove@40 upper@70 dishwasher@74"
  expect after(160, "{before}ao\t40\ru") == after(160, before)
}
