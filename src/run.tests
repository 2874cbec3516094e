import ./inches { inch }
import ./samples { layout, loose, pinned, wall_of }

const standard = Catalog.standard()

test "a space is open until it's too narrow for any cabinet" {
  wall = wall_of(60, [loose(:base, 9, 12), loose(:base, 29, 31), loose(:upper, 9, 51)])
  expect pieces(wall, :base, standard).map(piece => (piece.width / inch, piece.role()))
    == [(9, none), (12, :cabinet), (8, :filler), (31, :cabinet)]
  expect pieces(wall, :upper, standard)[0].content == :leftover
  expect pieces(wall, :pipes, standard) == [Piece { start: 0, width: 60 * inch, content: :open }]
}

test "a run is tallied by what's in it" {
  wall = wall_of(140, [loose(:base, 2, 24), loose(:stove, 26, 30), loose(:doorway, 100, 40)])
  expect tally(wall, :base, standard) == Tally {
    cabinets: 24 * inch,
    appliances: 30 * inch,
    fillers: 2 * inch,
    gaps: 40 * inch,
    open: 44 * inch,
  }
}

test "filling leaves the filler toward the wall's ends" {
  var wall = wall_of(100, [pinned(:stove, 37, 29), loose(:upper_gap, 66, 34)])
  fill_all(edit wall, standard)
  expect layout(wall) == "base@1 upper@1 stove@37 base@66 upper_gap@66"
}

test "a push squeezes the filler out to the other side" {
  var wall = wall_of(38, [])
  fill(edit wall, :base, pieces(wall, :base, standard)[0], standard)
  _ = wall.snap(0, :left)
  expect pieces(wall, :base, standard).map(piece => piece.content) == [:item(0, :base), :leftover]
}

type Spot = Int where 0 <= it <= 200 * inch
type SomeWidth = Int where 1 <= it <= 40 * inch

test "filling closes every space with the least filler, and moves nothing" (
  items: List<(Kind, Spot, SomeWidth)>,
) {
  var wall = Wall(200 * inch + 5)
  for (kind, start, width) in items {
    _ = wall.place(Item(kind, start, width)) catch _ { 0 }
  }

  before = copy wall
  fill_all(edit wall, standard)

  expect before.items.all(item => wall.items.has(item))
  for row in cabinet_rows {
    // The standard widths make every multiple of 3 inches, from the narrowest up.
    spaces = pieces(before, row, standard).filter(piece => piece.content is :open)
    least = spaces.sum(piece => piece.width % (3 * inch))
    expect tally(wall, row, standard).open == 0
    expect tally(wall, row, standard).fillers == tally(before, row, standard).fillers + least
  }
}
