import ./inches { inch }
import ./samples { loose, wall_of }

const standard = Catalog.standard()

test "a space is open until it's too narrow for any cabinet" {
  wall = wall_of(60, [loose(:base, 9, 12), loose(:base, 29, 31), loose(:upper, 9, 51)])
  expect pieces(wall, :base, standard).map(piece => (piece.width / inch, piece.role()))
    == [(9, none), (12, :cabinet), (8, :filler), (31, :cabinet)]
  expect pieces(wall, :upper, standard)[0].content == :leftover
  expect pieces(wall, :pipes, standard) == [Piece { start: 0, width: 60 * inch, content: :open }]
}

test "a run is tallied by what's in it" {
  wall = wall_of(140, [loose(:base, 2, 24), loose(:stove, 26, 30), loose(:doorway, 100, 40)])
  expect tally(wall, :base, standard) == Tally {
    cabinets: 24 * inch,
    appliances: 30 * inch,
    fillers: 2 * inch,
    gaps: 40 * inch,
    open: 44 * inch,
  }
}
