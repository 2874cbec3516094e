import random
import ./corner { Corner }
import ./inches { inch }
import ./item { Item, Kind, Row }
import ./rooms { close_spaces }
import ./samples {
  corner_cabinets, doorway_by_corner, filled, kitchen_of, l_shape, loose, put, read_section,
  section_lines, tops_title,
}
import ./typing { order_after }
import ./wall { Wall }

test "the whole order for an L" {
  var room = l_shape()
  room.change_wall(1, 110 * inch, Corner { base: :dead, upper: :dead })
  _ = room.walls[0].place(loose(:upper_gap, 100, 30))
  expect write(filled(room)) == """
    KITCHEN ORDER

    Warnings
      Wall 1: the 18" base cabinet at 100" can't open: it hits the stove on wall 2 by 1".

    Cabinets
      1 x  15"  base cabinet
      2 x  18"  base cabinet
      1 x  21"  base cabinet
      1 x  36"  sink base
      1 x  12"  upper cabinet
      1 x  15"  upper cabinet
      1 x  18"  upper cabinet
      1 x  21"  upper cabinet
      1 x  24"  upper cabinet

    End panels
      base panel   wall 1 at 0"    left of the base cabinet
      upper panel  wall 1 at 1"    left of the upper cabinet
      upper panel  wall 1 at 40"   right of the upper cabinet
      upper panel  wall 1 at 76"   left of the upper cabinet
      upper panel  wall 1 at 100"  right of the upper cabinet
      upper panel  wall 2 at 27"   right of the upper cabinet
      upper panel  wall 2 at 57"   left of the upper cabinet
      upper panel  wall 2 at 72"   right of the upper cabinet

    Filler strips
      1"  base filler   wall 1 at 39"
      3"  base filler   wall 1 at 118"
      1"  upper filler  wall 1 at 0"
      3"  upper filler  wall 1 at 130"
      3"  base filler   wall 2 at 24"
      2"  base filler   wall 2 at 72"
      3"  upper filler  wall 2 at 12"
      2"  upper filler  wall 2 at 72"

    Countertops, 25 1/2" deep
      145"      wall 1, from 0" to 145"      with a sink
      1 1/2"    wall 2, from 25 1/2" to 27"
      17"       wall 2, from 57" to 74"
      163 1/2"  in all

    Cut-outs for pipes
      wall 1  36" sink base at 40"  16" to 19" from its left side

    Appliances, not part of this order
      wall 1  24" dishwasher at 76"    27" deep
      wall 2  30" stove at 27"         28" deep
      wall 2  36" refrigerator at 74"  33" deep

    Walls: cabinets + appliances + fillers + gaps
      wall 1 base   93" + 24" + 4" + 24"  = 145"
      wall 1 upper  63" + 0" + 4" + 78"   = 145"
      wall 2 base   15" + 66" + 5" + 24"  = 110"
      wall 2 upper  27" + 66" + 5" + 12"  = 110"

    """
}

test "a plan with open space or an overlap gets no order" {
  expect write(l_shape()) fails NotReady { .. }
  expect write(filled(kitchen_of([96, 96]))) fails NotReady { .. }
}

test "a corner cabinet is ordered once, and so is a pantry" {
  var room = kitchen_of([54, 72, 36], corner_cabinets)
  put(edit room.walls[0], [loose(:pantry, 0, 18)])
  order = write(filled(room))
  expect order.contains(`1 x  18"  pantry`)
    and order.contains(`2 x  36"  base corner cabinet`)
    and order.contains(`2 x  24"  upper corner cabinet`)
}

test "two dishwashers side by side get a panel on each side of each, and one top" {
  order = order_after(48, "ah\rah\rF")
  expect section_lines(order, "End panels").filter(line => line.starts_with("base")) == [
    `base panel  wall 1 at 0"  left of the dishwasher`,
    `base panel  wall 1 at 24"  right of the dishwasher`,
    `base panel  wall 1 at 24"  left of the dishwasher`,
    `base panel  wall 1 at 48"  right of the dishwasher`,
  ]
  expect section_lines(order, tops_title) == [`48"  wall 1, from 0" to 48"`]
}

fn sums_of(order: Str) -> List<Text> {
  read_section(order, "Walls: cabinets + appliances + fillers + gaps")
    .map(cells => cells[1..].join(" "))
}

test "no filler is ordered between a doorway and the ends of its wall" {
  var room = doorway_by_corner()
  put(edit room.walls[0], [loose(:base_gap, 90, 30), loose(:upper_gap, 90, 30)])
  order = write(filled(room))
  expect not order.contains("Filler strips") and not order.contains("Warnings")
  expect sums_of(order)[2..] == [`0" + 0" + 0" + 36" = 36"`, `0" + 0" + 0" + 36" = 36"`]
}

test "no filler is ordered for a stub of wall" {
  order = write(kitchen_of([4]))
  expect not order.contains("Filler strips")
  expect sums_of(order) == [`0" + 0" + 0" + 4" = 4"`, `0" + 0" + 0" + 4" = 4"`]
}

test "no filler is ordered between two windows, until some is put there" {
  var room = kitchen_of([120])
  put(edit room.walls[0], [loose(:window, 10, 30), loose(:window, 44, 30)])
  room = filled(room)
  expect section_lines(write(room), "Filler strips") == [`1"  upper filler  wall 1 at 119"`]
  expect sums_of(write(room))[1] == `45" + 0" + 1" + 74" = 120"`

  put(edit room.walls[0], [loose(:upper_filler, 40, 3)])
  expect section_lines(write(room), "Filler strips")
    == [`4"  upper filler  wall 1 at 40"`, `1"  upper filler  wall 1 at 119"`]
  expect sums_of(write(room))[1] == `45" + 0" + 5" + 70" = 120"`
}

fn doorway_at(start: Int) -> Kitchen {
  var room = kitchen_of([41])
  put(edit room.walls[0], [Item(:doorway, start, 32 * inch)])
  room
}

test "a space that a cabinet would fit isn't bare wall" {
  expect write(doorway_at(9 * inch)) fails NotReady {
    reasons: [`Wall 1: 9" of the base row is open.`],
  }

  order = write(doorway_at(9 * inch - 1))
  expect not order.contains("Filler strips")
  expect sums_of(order) == [`0" + 0" + 0" + 41" = 41"`, `0" + 0" + 0" + 41" = 41"`]
}

test "a pipe between two cabinets is cut out of both" {
  var room = kitchen_of([48])
  put(edit room.walls[0], [loose(:base, 0, 24), loose(:base, 24, 24), loose(:pipe, 23, 3)])
  expect cut_out_lines(room).map(line => line[2])
    == [`23" to 24" from its left side`, `0" to 2" from its left side`]
}

// Returns the order's warnings and then its cut-outs, once all open space is declared as gaps.
fn plumbing(corner: Corner, first: [Item], second: [Item]) -> List<Text> {
  var room = kitchen_of([120, 96], corner), rng = random.new(0)
  put(edit room.walls[0], first)
  put(edit room.walls[1], second)
  close_spaces(edit room, edit rng)
  order = write(room)
  section_lines(order, "Warnings") + section_lines(order, "Cut-outs for pipes")
}

test "a drawer base in a corner gets a cut-out and a warning for a pipe on the side wall" {
  (start, place) = each((10, `10" to 12"`), (23, `23" to 24"`))
  expect plumbing(Corner {}, [loose(:drawers, 96, 24)], [loose(:pipe, start, 2)]) == [
    `Wall 1: the 24" drawer base at 96" has no room for the pipe beside it.`,
    "wall 1  24\" drawer base at 96\"  in its right side, {place} from the back",
  ]
}

test "a pipe on the side wall doesn't count past 24 inches, or for what's clear of that wall" {
  (start, pipe) = each((96 * inch, 24), (96 * inch - 1, 10))
  expect plumbing(Corner {}, [Item(:drawers, start, 24 * inch)], [loose(:pipe, pipe, 2)]).is_empty()
}

test "a pipe on the side wall serves a sink base, and is in a dishwasher's way" {
  expect plumbing(Corner {}, [loose(:pipe, 108, 2)], [loose(:sink, 0, 36)])
    == [`wall 2  36" sink base at 0"  in its left side, 10" to 12" from the back`]
  expect plumbing(Corner {}, [loose(:pipe, 108, 2)], [loose(:dishwasher, 0, 24)])
    == [`Wall 2: the 24" dishwasher at 0" has no room for the pipe beside it.`]
}

test "a corner cabinet gets one cut-out for a pipe" {
  expect plumbing(corner_cabinets, [], [loose(:pipe, 10, 2)])
    == [`wall 2  36" base corner cabinet at 0"  10" to 12" from its left side`]
}

test "a corner cabinet that reaches the next corner is cut out for a pipe there" {
  var room = kitchen_of([120, 36], corner_cabinets)
  room.add_wall(96 * inch, Corner {})
  put(edit room.walls[2], [loose(:pipe, 10, 2)])
  expect cut_out_lines(room).map(line => line.join("  "))
    == [`wall 2  36" base corner cabinet at 0"  in its right side, 10" to 12" from the back`]
}

test "a top that's cut back past the edge of its sink still has the sink" {
  var room = kitchen_of([24, 60])
  put(edit room.walls[0], [Item { ..loose(:dishwasher, 0, 24), depth: 24 * inch }])
  put(edit room.walls[1], [loose(:base_gap, 0, 24), loose(:sink, 24, 36)])
  expect countertop_lines(room)[1] == [`34 1/2"`, `wall 2, from 25 1/2" to 60"`, "with a sink"]
}

type NotchSide = Int where 80 <= it <= 110

// Returns each wall's length and left corner, for a square room whose corners may be notched.
fn notched_room(notches: [(NotchSide, NotchSide)?; 4]) -> List<(Int, Corner)> {
  var walls = List<(Int, Corner)>()
  for at, notch in notches {
    walls.push((320 - (notches[(at + 3) % 4]?.1 else 0) - (notch?.0 else 0), corner_cabinets))
    if notch is some((along, out)) {
      walls.extend([(out, corner_cabinets), (along, Corner { turn: :outside })])
    }
  }

  walls
}

test "a closed room gets the same cabinets, whichever wall is drawn first" (
  notches: [(NotchSide, NotchSide)?; 4],
) {
  set_time_limit(120s)
  walls = notched_room(notches)
  var seen = List<List<List<Text>>>()
  for first in 0..walls.size {
    drawn = walls[first..] + walls[..first]
    var room = kitchen_of([drawn[0].0])
    for (length, corner) in drawn[1..] { room.add_wall(length * inch, corner) }
    room.change_wall(0, drawn[0].0 * inch, drawn[0].1)
    seen.push_unique(read_section(write(filled(room)), "Cabinets"))
  }

  expect seen.size == 1
}

type Place = Int where 0 <= it <= 150
type SomeWidth = Int where 1 <= it <= 40

// In a row that's been filled, that's the space between any two gaps or ends of the wall.
fn bare_wall(wall: Wall, row: Row) -> Int {
  var total = 0, reached = 0, follows_gap = true
  for item in wall.items.filter(item => item.is_in(row)) {
    if follows_gap and item.kind.role is :gap { total += item.start - reached }
    (reached, follows_gap) = (item.end(), item.kind.role is :gap)
  }

  if follows_gap { total + wall.length - reached } else { total }
}

test "the printed parts and any bare wall add up to the wall" (
  items: List<(Kind, Place, SomeWidth)>,
) {
  var room = kitchen_of([151])
  for (kind, start, width) in items {
    if not kind.is_corner_part() {
      _ = room.walls[0].place(loose(kind, start, width)) catch _ { 0 }
    }
  }

  room = filled(room)
  order = write(room)
  var total = bare_wall(room.walls[0], :base) + bare_wall(room.walls[0], :upper)
  for cells in read_section(order, "Cabinets") {
    count = cells[0].trim_suffix(" x").to_int() else panic("a line starts with its count")
    total += count * inches.parse(cells[1]) * if cells[2] == "pantry" { 2 } else { 1 }
  }

  for cells in read_section(order, "Filler strips") { total += inches.parse(cells[0]) }
  for item in room.walls[0].items {
    if item.kind.role is :appliance | :gap {
      total += item.width * if item.kind.level is :tall { 2 } else { 1 }
    }
  }

  expect total == 2 * 151 * inch
}
