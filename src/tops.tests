// Countertops that run into something, from the keys to the order.
import ./samples { kitchen_of, read_section }
import ./typing { gaps, order_after, right, screen_after, unfitted, warnings_in }

fn tops_in(order: Str) -> List<Text> {
  read_section(order, `Countertops, 25 1/2" deep`).map(cells => cells.join("  "))
}

// On a 101" wall, these keys make and fill an L with a chimney in its corner.
fn around_chimney(depth: Str) -> Text {
  "w{depth}{unfitted}{gaps}w24\t{right}\r{gaps}w101{unfitted}F"
}

fn overlap_of(length: Str) -> Text {
  "Wall 4: the countertop at 0\" runs into the countertop on wall 1, "
    + "for {length}\" of its length and 1 1/2\" of its depth."
}

test "two tops that overlap around a chimney keep their lengths, and the later has a warning" {
  order = order_after(101, around_chimney("24"))
  expect tops_in(order)
    == [`101"  wall 1, from 0" to 101"`, `101"  wall 4, from 0" to 101"`, `202"  in all`]
  expect warnings_in(order) == [overlap_of("1 1/2")]
  expect screen_after(kitchen_of([101]), around_chimney("24"), (320, 24))
    .contains(overlap_of("1 1/2"))
}

test "a top's warning is given besides a drawer's" {
  expect warnings_in(order_after(101, around_chimney("18"))) == [
    `Wall 4: the 33" base cabinet at 2" can't open: it hits the base cabinet on wall 1 by 6".`,
    overlap_of("7 1/2"),
  ]
}

test "two tops may touch" {
  expect warnings_in(order_after(101, around_chimney("25 1/2"))).is_empty()
}
