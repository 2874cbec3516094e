// Countertops that run into something, from the keys to the order.
import random
import ./checks
import ./inches { show }
import ./kitchen { Kitchen }
import ./order { parts }
import ./rooms { Patch, crowded_corner, half_inch, random_room, shared_squares, tall_patches }
import ./samples { kitchen_of, read_section, section_lines, tops_title }
import ./typing { gaps, order_after, right, screen_after, unfitted }

// On a 101" wall, these keys make and fill an L with a chimney in its corner.
fn around_chimney(depth: Str) -> Text {
  "w{depth}{unfitted}{gaps}w24\t{right}\r{gaps}w101{unfitted}F"
}

fn overlap_of(length: Str) -> Text {
  "Wall 4: the countertop at 0\" runs into the countertop on wall 1, "
    + "for {length}\" of its length and 1 1/2\" of its depth."
}

test "two tops that overlap around a chimney keep their lengths, and the later has a warning" {
  order = order_after(101, around_chimney("24"))
  expect section_lines(order, tops_title)
    == [`101"  wall 1, from 0" to 101"`, `101"  wall 4, from 0" to 101"`, `202"  in all`]
  expect section_lines(order, "Warnings") == [overlap_of("1 1/2")]
  expect screen_after(kitchen_of([101]), around_chimney("24"), (320, 24))
    .contains(overlap_of("1 1/2"))
}

test "a top's warning is given besides a drawer's" {
  expect section_lines(order_after(101, around_chimney("18")), "Warnings") == [
    `Wall 4: the 33" base cabinet at 2" can't open: it hits the base cabinet on wall 1 by 6".`,
    overlap_of("7 1/2"),
  ]
}

test "two tops may touch" {
  expect section_lines(order_after(101, around_chimney("25 1/2")), "Warnings").is_empty()
}

// Wall 2 has leftover filler from 26" to 33", beside a 36" item at the end of wall 1.
fn order_beside(key: Str) -> Text {
  order_after(120, "a{key}36\t84\rw120{unfitted}ag26\t0\raG33\t0\rab24\t33\rF")
}

test "a top over leftover filler is cut back to a refrigerator, and the strip is still ordered" {
  order = order_beside("r")
  expect section_lines(order, tops_title)[1..] == [`87"  wall 2, from 33" to 120"`, `171"  in all`]
  expect read_section(order, "Filler strips").has([`7"`, "base filler", `wall 2 at 26"`])
  expect section_lines(order, "Warnings") == [
    `Wall 1: the 36" refrigerator at 84" can't open: it hits the base cabinet on wall 2 by 26".`,
  ]
}

test "a top is cut back at its right end too" {
  order = order_after(120, "ag26\t94\raG33\t87\rab24\t63\rw120{unfitted}ar\t0\rF")
  expect section_lines(order, tops_title)
    == [`87"  wall 1, from 0" to 87"`, `84"  wall 2, from 36" to 120"`, `171"  in all`]
  expect read_section(order, "Filler strips").has([`7"`, "base filler", `wall 1 at 87"`])
  expect section_lines(order, "Warnings")
    == [`Wall 2: the 36" refrigerator at 0" can't open: it hits the base cabinet on wall 1 by 26".`]
}

test "a top is cut back no further than a stove or a pantry stands out" {
  expect section_lines(order_beside("o"), tops_title)[1] == `92"  wall 2, from 28" to 120"`
  expect section_lines(order_beside("t"), tops_title)[1] == `94"  wall 2, from 26" to 120"`
}

test "a top over a filler of mine keeps its length, and has a warning" {
  order = order_after(120, "ar\t60\rag\t96\raG\t96\rw120{unfitted}af33\t0\raG33\t0\rab24\t33\rF")
  expect section_lines(order, tops_title)[1] == `120"  wall 2, from 0" to 120"`
  expect section_lines(order, "Warnings") == [
    `Wall 1: the 36" refrigerator at 60" can't open: it hits the base cabinet on wall 2 by 2".`,
    `Wall 2: the countertop at 0" runs into the refrigerator on wall 1, `
      + `for 33" of its length and 1 1/2" of its depth.`,
  ]
}

fn ordered_tops(room: Kitchen) -> List<Patch> {
  var tops = List<Patch>()
  for cells in read_section(parts(room), tops_title) {
    (wall, some(place)) = cells[1].trim_prefix("wall ").cut_text(", from ") else continue
    (start, some(end)) = place.cut_text(" to ") else panic("a top has two ends")
    tops.push(Patch {
      wall: (wall.to_int() else panic("a wall has a number")) - 1,
      start: inches.parse(start),
      end: inches.parse(end),
      depth: 51 * half_inch,
    })
  }

  tops
}

// Lays the tops that are in the printed order on the floor, and counts the squares that they share.
fn expected_warnings(room: Kitchen) -> List<Text> {
  tops = ordered_tops(room)
  var warnings = List<Text>()
  for top in tops {
    others = tops.filter(other => other.wall < top.wall).map(other => ("countertop", other))
    for (name, other) in others + tall_patches(room).map(((kind, patch)) => (kind.title, patch)) {
      squares = shared_squares(room, top, other)
      if squares.is_empty() { continue }

      length = Set.of(squares.map(square => square.0)).size * half_inch
      depth = Set.of(squares.map(square => square.1)).size * half_inch
      warnings.push(
        "Wall {top.wall + 1}: the countertop at {show(top.start)} runs into the {name} on wall "
          + "{other.wall + 1}, for {show(length)} of its length and {show(depth)} of its depth."
      )
    }
  }

  warnings
}

fn check_warnings(room: Kitchen) {
  found = checks.problems(room).filter(problem => problem.message.contains("countertop"))
  expect found.map(problem => problem.message).sorted() == expected_warnings(room).sorted()
  expect found.all(problem => problem.severity is :warning)
}

test "each top in the order has one warning for each thing that it runs into" (seed: u64) {
  set_time_limit(120s)
  var rng = random.new(seed)
  for _ in 0..5 {
    check_warnings(random_room(edit rng, fills: true))
    check_warnings(crowded_corner(edit rng))
  }
}
