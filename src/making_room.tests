// Adding or moving an item on top of others, from the keys to the plan.
import ./samples { kitchen_of, layout }
import ./typing { plan_after, type_keys }

const cabinet = "ab36\t0\r"

test "a cabinet goes to the far side of a dishwasher, if only that side has room" {
  (length, dishwasher) = each((120, "ah\t19\r"), (79, "ah\t19\r"), (120, "ah\t90\re\t19\r"))
  expect layout(plan_after(kitchen_of([length]), cabinet + dishwasher).walls[0])
    == "dishwasher@19 base@43"
}

test "a dishwasher is refused if the cabinet fits on neither side, or is pinned" {
  (length, before) = each((78, "{cabinet}"), (120, "{cabinet}p"))
  (screen, _) = type_keys(kitchen_of([length]), "{before}ah\t19\r")
  expect screen.notice.starts_with("No room")
    and screen.app.plan.value == plan_after(kitchen_of([length]), before)
}

test "a stove sends a base cabinet one way and an upper one the other, as one step of undo" {
  (room, before) = (kitchen_of([160]), "aw\t0\rau24\t36\rab24\t40\rah\t74\rp")
  expect layout(plan_after(room, "{before}ao\t40\r").walls[0])
    == "window@0 base@16 stove@40 upper@70 dishwasher@74"
  expect plan_after(room, "{before}ao\t40\ru") == plan_after(room, before)
}

const cabinet_and_window = "au12\t66\raw\t30\r"

test "a window pushes a cabinet ahead of it, unless it's moved clear of its old place" {
  (start, expected) = each((54, "window@54 upper@90"), (66, "upper@54 window@66"))
  expect layout(plan_after(kitchen_of([102]), "{cabinet_and_window}e\t{start}\r").walls[0])
    == expected
}

test "a window that's moved partly off its old place is refused if there's no room ahead" {
  (screen, _) = type_keys(kitchen_of([102]), "{cabinet_and_window}e\t55\r")
  expect screen.notice == "No room: the end of the wall is in the way."
  expect screen.app.plan.value == plan_after(kitchen_of([102]), cabinet_and_window)
}
