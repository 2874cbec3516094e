import ./inches { inch }
import ./run { tally }
import ./samples { layout, loose, pinned, wall_of }

const standard = Catalog.standard()
const alcove = InsideCorners { on_left: true, on_right: true }

test "filling leaves the filler toward the wall's ends" {
  var wall = wall_of(100, [pinned(:stove, 37, 29), loose(:upper_gap, 66, 34)])
  fill_all(edit wall, standard, alcove)
  expect layout(wall) == "base@1 upper@1 stove@37 base@66 upper_gap@66"
}

test "filler keeps away from a wall's end that has no inside corner, if the other has one" {
  (on_left, on_right, expected) = each(
    (true, true, "base@2 upper@2"),
    (false, false, "base@2 upper@2"),
    (true, false, "base@2 upper@2"),
    (false, true, "base@0 upper@0"),
  )
  var wall = wall_of(38, [])
  fill_all(edit wall, standard, InsideCorners { on_left, on_right })
  expect layout(wall) == expected
}

test "filler keeps away from a window, a doorway, a declared gap or a hood, and nothing else" {
  row = each(cabinet_rows)
  exposing: List<Kind> = if row is :upper {
    [:window, :doorway, :upper_gap, :stove]
  } else {
    [:doorway, :base_gap]
  }

  kinds = Kind.all.filter(kind => loose(kind, 0, 1).is_in(row))

  // The 14" space is nearer the wall's left end, and then nearer its right.
  for (start, is_nearer_left) in [(10, true), (70, false)] {
    for left in kinds {
      for right in kinds {
        var wall = wall_of(100, [loose(left, 0, start), loose(right, start + 14, 5)])
        fill(edit wall, row, pieces(wall, row, standard)[1], standard, alcove)
        are_alike = exposing.has(left) == exposing.has(right)
        goes_left = if are_alike { is_nearer_left } else { exposing.has(right) }
        expect pieces(wall, row, standard)[if goes_left { 1 } else { 2 }].content == :leftover
      }
    }
  }
}

test "a window doesn't expose the base row under it" {
  var wall = wall_of(50, [loose(:window, 14, 36), loose(:sink, 14, 36)])
  fill_all(edit wall, standard, InsideCorners { on_left: false, on_right: true })
  expect layout(wall) == "base@0 upper@2 sink@14 window@14"
}

test "filling keeps each row in order after an item has slid past one in the other row" {
  var wall = wall_of(96, [loose(:base, 0, 24), loose(:upper, 12, 12)])
  _ = wall.snap(0, :right)
  fill_all(edit wall, standard, alcove)
  expect pieces(wall, :base, standard).map(piece => piece.start / inch) == [0, 36, 72]
  expect pieces(wall, :upper, standard).map(piece => piece.start / inch) == [0, 12, 24, 60]
}

test "a push squeezes the filler out to the other side" {
  var wall = wall_of(38, [])
  fill(edit wall, :base, pieces(wall, :base, standard)[0], standard, alcove)
  _ = wall.snap(0, :left)
  expect pieces(wall, :base, standard).map(piece => piece.content) == [:item(0, :base), :leftover]
}

type Spot = Int where 0 <= it <= 200 * inch
type SomeWidth = Int where 1 <= it <= 40 * inch

test "filling closes every space with the least filler, and moves nothing" (
  items: List<(Kind, Spot, SomeWidth)>,
) {
  var wall = Wall(200 * inch + 5)
  for (kind, start, width) in items {
    _ = wall.place(Item(kind, start, width)) catch _ { 0 }
  }

  before = copy wall
  fill_all(edit wall, standard, alcove)

  expect before.items.all(item => wall.items.has(item))
  for row in cabinet_rows {
    // The standard widths make every multiple of 3 inches, from the narrowest up.
    spaces = pieces(before, row, standard).filter(piece => piece.content is :open)
    least = spaces.sum(piece => piece.width % (3 * inch))
    expect tally(wall, row, standard).open == 0
    expect tally(wall, row, standard).fillers == tally(before, row, standard).fillers + least
  }
}
