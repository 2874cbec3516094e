// A run is one row of one wall, from end to end: its items, and the spaces between them.
import ./catalog { Catalog, suggest }
import ./inches { Length, Width }
import ./item { Item, Kind, Role, Row, cabinet_rows }
import ./wall { Wall }

pub type Content =
  // The item at this index of the wall.
  | item(Size, Kind)
  // A space that's too narrow for any cabinet, and so takes a filler strip. It isn't stored, so it
  // shrinks and grows as its neighbors slide.
  | leftover
  // A space that's still to be filled, or declared as a gap.
  | open

pub data Piece { start: Length, width: Width, content: Content }

pub fn Piece.end(self) -> Int { @start + @width }

pub fn Piece.kind(self) -> Kind? {
  if @content is :item(_, kind) { kind } else { none }
}

// An open space has no role yet.
pub fn Piece.role(self) -> Role? {
  match @content {
    :item(_, kind) => kind.role
    :leftover => :filler
    :open => none
  }
}

// Returns a run's pieces from left to right.
pub fn pieces(wall: Wall, row: Row, catalog: Catalog) -> List<Piece> {
  claim result.sum(piece => piece.width) == wall.length
  claim are_end_to_end(result, wall.length)

  // Each item in the row is there at its own place and width, and no other item is.
  claim every at, item in wall.items {
    if item.is_in(row) { result.has(piece_of(item, at)) }
  }

  claim every piece in result { is_true_to(piece, wall, row) }

  var found = List<Piece>(), reached: Length = 0
  for at, item in wall.items {
    invariant found.sum(piece => piece.width) == reached and are_end_to_end(found, reached)
    invariant every later in at..wall.items.size {
      if wall.items[later].is_in(row) { reached <= wall.items[later].start }
    }

    if not item.is_in(row) { continue }
    if item.start > reached { found.push(space(reached, item.start, row, catalog)) }
    found.push(piece_of(item, at))
    reached = item.end()
  }

  if reached < wall.length { found.push(space(reached, wall.length, row, catalog)) }
  found
}

spec fn are_end_to_end(run: [Piece], length: Int) -> Bool {
  if run.size == 0 { return length == 0 }
  run[0].start == 0
    and run[run.size - 1].end() == length
    and every i in 1..run.size { run[i].start == run[i - 1].end() }
}

spec fn is_true_to(piece: Piece, wall: Wall, row: Row) -> Bool {
  if piece.content is :item(at, kind) {
    at < wall.items.size
      and wall.items[at].is_in(row)
      and kind == wall.items[at].kind
      and piece.start == wall.items[at].start
      and piece.width == wall.items[at].width
  } else {
    true
  }
}

fn piece_of(item: Item, at: Size) -> Piece {
  Piece { start: item.start, width: item.width, content: :item(at, item.kind) }
}

fn space(start: Length, end: Length, row: Row, catalog: Catalog) -> Piece {
  width = end - start
  is_leftover = row is not :pipes and catalog.for_row(row).all(stock => stock > width)
  Piece { start, width, content: if is_leftover { :leftover } else { :open } }
}

// How a run's length is spent. Windows and doorways count as declared gaps.
pub data Tally { cabinets: Int, appliances: Int, fillers: Int, gaps: Int, open: Int }

pub fn tally(wall: Wall, row: Row, catalog: Catalog) -> Tally {
  require row is not :pipes
  claim result.cabinets + result.appliances + result.fillers + result.gaps + result.open
    == wall.length

  var total = Tally { cabinets: 0, appliances: 0, fillers: 0, gaps: 0, open: 0 }
  run = pieces(wall, row, catalog)
  for at, piece in run {
    invariant total.cabinets + total.appliances + total.fillers + total.gaps + total.open
      == run[..at].sum(done => done.width)

    match piece.role() {
      some(:cabinet) => total.cabinets += piece.width
      some(:appliance) => total.appliances += piece.width
      some(:filler) => total.fillers += piece.width
      some(:gap) => total.gaps += piece.width
      some(:pipe) => panic("a pipe is only in the pipe row")
      none => total.open += piece.width
    }
  }

  total
}

// In both rows, the cabinets, appliances, fillers and declared gaps add up to the wall's length.
pub spec fn adds_up(wall: Wall, catalog: Catalog) -> Bool {
  closed_length(tally(wall, :base, catalog)) == wall.length
    and closed_length(tally(wall, :upper, catalog)) == wall.length
}

spec fn closed_length(total: Tally) -> Int {
  total.cabinets + total.appliances + total.fillers + total.gaps
}

// Puts the suggested cabinets in an open space. The filler goes at the end that's nearer a corner,
// where it gives doors and drawers room.
pub fn fill(edit wall: Wall, row: Row, space: Piece, catalog: Catalog) {
  require row is not :pipes and space.content is :open

  widths = suggest(space.width, catalog.for_row(row))
  is_nearer_left = space.start <= wall.length - space.end()
  var start: Int = if is_nearer_left { space.end() - widths.sum() } else { space.start }
  for width in widths {
    cabinet = Item(if row is :upper { :upper } else { :base }, start, width)
    _ = wall.place(cabinet) catch _ { panic("a suggestion fits its space") }
    start += width
  }
}

pub fn fill_all(edit wall: Wall, catalog: Catalog) {
  for row in cabinet_rows {
    for piece in pieces(wall, row, catalog) {
      if piece.content is :open { fill(edit wall, row, piece, catalog) }
    }
  }
}
