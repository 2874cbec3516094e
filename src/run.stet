// A run is one row of one wall, from end to end: its items, and the spaces between them.
import ./catalog { Catalog, StockWidth }
import ./inches { Length, Width }
import ./item { Item, Kind, Role, Row }
import ./wall { Wall }

pub type Content =
  // The item at this index of the wall.
  | item(Size, Kind)
  // A space that's too narrow for any cabinet, and so takes a filler strip. It isn't stored, so it
  // shrinks and grows as its neighbors slide.
  | leftover
  // As narrow a space, with nothing beside it that a strip could be fixed to.
  | bare
  // A space that's still to be filled, or declared as a gap.
  | open

pub data Piece { start: Length, width: Width, content: Content }

pub fn Piece.end(self) -> Int { @start + @width }

pub fn Piece.kind(self) -> Kind? {
  if @content is :item(_, kind) { kind } else { none }
}

// An open space has no role yet.
pub fn Piece.role(self) -> Role? {
  match @content {
    :item(_, kind) => kind.role
    :leftover => :filler
    :bare => :gap
    :open => none
  }
}

// This stretch is on the wall, and no item in the row covers any of it.
pub spec fn is_free(wall: Wall, row: Row, start: Int, end: Int) -> Bool {
  0 <= start and end <= wall.length and every item in wall.items {
    not item.is_in(row) or item.end() <= start or end <= item.start
  }
}

// A cabinet, an appliance or a filler in the row is in this stretch, or right beside it.
pub spec fn has_support(wall: Wall, row: Row, start: Int, end: Int) -> Bool {
  any item in wall.items {
    item.is_in(row)
      and item.kind.role is :cabinet | :appliance | :filler
      and item.start <= end
      and start <= item.end()
  }
}

pub spec fn stock_of(catalog: Catalog, row: Row) -> [StockWidth] {
  if row is :upper { catalog.upper } else { catalog.base }
}

// None of the catalog's cabinets would fit anywhere in the row.
pub spec fn is_full(wall: Wall, row: Row, catalog: Catalog) -> Bool {
  is_full_before(wall, row, catalog, wall.length)
}

pub spec fn is_full_before(wall: Wall, row: Row, catalog: Catalog, end: Int) -> Bool {
  every start in 0..end {
    every stock in stock_of(catalog, row) { not is_free(wall, row, start, start + stock) }
  }
}

// Returns a run's pieces from left to right.
pub fn pieces(wall: Wall, row: Row, catalog: Catalog) -> List<Piece> {
  claim result.sum(piece => piece.width) == wall.length
  claim are_end_to_end(result, wall.length)

  // Each item in the row is there at its own place and width, and no other item is.
  claim every at, item in wall.items {
    if item.is_in(row) { result.has(piece_of(item, at)) }
  }

  claim every piece in result { is_true_to(piece, wall, row) }
  claim every role: Role {
    role is :filler
      or result.sum(piece => share_of(piece, role)) == drawn_width(wall.items, row, role)
  }

  // A space is filler or bare wall just if it's narrower than every cabinet. A wide one can't pass
  // as several.
  claim every piece in result {
    if row is not :pipes and piece.content is :leftover | :bare | :open {
      (piece.content is not :open) == stock_of(catalog, row).all(stock => piece.width < stock)
    }
  }

  // Of the two, it's filler just if a strip there has something to be fixed to.
  claim every piece in result {
    if piece.content is :leftover | :bare {
      (piece.content is :leftover) == has_support(wall, row, piece.start, piece.end())
    }
  }

  claim if row is not :pipes {
    result.all(piece => piece.content is not :open) == is_full(wall, row, catalog)
  }

  var found = List<Piece>(), reached: Length = 0, follows_support = false
  for at, item in wall.items {
    invariant found.sum(piece => piece.width) == reached and are_end_to_end(found, reached)
    invariant every later in at..wall.items.size {
      if wall.items[later].is_in(row) { reached <= wall.items[later].start }
    }

    invariant every earlier in 0..at {
      if wall.items[earlier].is_in(row) { wall.items[earlier].end() <= reached }
    }

    invariant follows_support == any earlier in 0..at {
      wall.items[earlier].is_in(row)
        and holds_filler(wall.items[earlier])
        and wall.items[earlier].end() == reached
    }

    invariant every piece in found {
      if piece.content is :leftover | :bare {
        (piece.content is :leftover) == has_support(wall, row, piece.start, piece.end())
      }
    }

    invariant if row is not :pipes {
      found.all(piece => piece.content is not :open) == is_full_before(wall, row, catalog, reached)
    }

    invariant every role: Role {
      role is :filler
        or found.sum(piece => share_of(piece, role)) == drawn_width(wall.items[..at], row, role)
    }

    if not item.is_in(row) { continue }
    if item.start > reached {
      found.push(space(reached, item.start, follows_support or holds_filler(item), row, catalog))
    }

    found.push(piece_of(item, at))
    (reached, follows_support) = (item.end(), holds_filler(item))
  }

  if reached < wall.length {
    found.push(space(reached, wall.length, follows_support, row, catalog))
  }

  found
}

spec fn are_end_to_end(run: [Piece], length: Int) -> Bool {
  if run.size == 0 { return length == 0 }
  run[0].start == 0
    and run[run.size - 1].end() == length
    and every i in 1..run.size { run[i].start == run[i - 1].end() }
}

pub spec fn is_true_to(piece: Piece, wall: Wall, row: Row) -> Bool {
  if piece.content is :item(at, kind) {
    at < wall.items.size
      and wall.items[at].is_in(row)
      and kind == wall.items[at].kind
      and piece.start == wall.items[at].start
      and piece.width == wall.items[at].width
  } else {
    is_free(wall, row, piece.start, piece.end())
      and not is_free(wall, row, piece.start - 1, piece.start)
      and not is_free(wall, row, piece.end(), piece.end() + 1)
  }
}

// How much of the row is taken up by the items that have this role.
spec fn drawn_width(items: [Item], row: Row, role: Role) -> Int {
  items.sum(item => if item.is_in(row) and item.kind.role == role { item.width } else { 0 })
}

spec fn share_of(piece: Piece, role: Role) -> Int {
  if piece.content is :item(_, kind) and kind.role == role { piece.width } else { 0 }
}

fn piece_of(item: Item, at: Size) -> Piece {
  Piece { start: item.start, width: item.width, content: :item(at, item.kind) }
}

fn holds_filler(item: Item) -> Bool { item.kind.role is :cabinet | :appliance | :filler }

fn space(start: Length, end: Length, is_supported: Bool, row: Row, catalog: Catalog) -> Piece {
  width = end - start
  is_narrow = row is not :pipes and catalog.for_row(row).all(stock => stock > width)
  content: Content = if not is_narrow { :open } else if is_supported { :leftover } else { :bare }
  Piece { start, width, content }
}

spec fn bare_width(run: [Piece]) -> Int {
  run.sum(piece => if piece.content is :bare { piece.width } else { 0 })
}

// How a run's length is spent. Windows, doorways and bare wall count as gaps.
pub data Tally { cabinets: Int, appliances: Int, fillers: Int, gaps: Int, open: Int }

pub fn tally(wall: Wall, row: Row, catalog: Catalog) -> Tally {
  require row is not :pipes
  claim result.cabinets + result.appliances + result.fillers + result.gaps + result.open
    == wall.length
  claim result.cabinets == drawn_width(wall.items, row, :cabinet)
  claim result.appliances == drawn_width(wall.items, row, :appliance)
  claim result.gaps == drawn_width(wall.items, row, :gap) + bare_width(pieces(wall, row, catalog))
  claim (result.open == 0) == is_full(wall, row, catalog)

  var total = Tally { cabinets: 0, appliances: 0, fillers: 0, gaps: 0, open: 0 }
  run = pieces(wall, row, catalog)
  for at, piece in run {
    invariant total.cabinets + total.appliances + total.fillers + total.gaps + total.open
      == run[..at].sum(done => done.width)
    invariant total.cabinets == run[..at].sum(done => share_of(done, :cabinet))
    invariant total.appliances == run[..at].sum(done => share_of(done, :appliance))
    invariant total.gaps == run[..at].sum(done => share_of(done, :gap)) + bare_width(run[..at])
    invariant total.open >= 0
      and (total.open == 0) == run[..at].all(done => done.content is not :open)

    match piece.role() {
      some(:cabinet) => total.cabinets += piece.width
      some(:appliance) => total.appliances += piece.width
      some(:filler) => total.fillers += piece.width
      some(:gap) => total.gaps += piece.width
      some(:pipe) => panic("a pipe is only in the pipe row")
      none => total.open += piece.width
    }
  }

  total
}

// In both rows, the cabinets, appliances, fillers and gaps add up to the wall's length, and no
// space that a cabinet would fit has been counted as filler or as bare wall.
pub spec fn adds_up(wall: Wall, catalog: Catalog) -> Bool {
  closed_length(tally(wall, :base, catalog)) == wall.length
    and closed_length(tally(wall, :upper, catalog)) == wall.length
    and is_full(wall, :base, catalog)
    and is_full(wall, :upper, catalog)
}

spec fn closed_length(total: Tally) -> Int {
  total.cabinets + total.appliances + total.fillers + total.gaps
}
