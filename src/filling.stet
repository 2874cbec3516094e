// Puts suggested cabinets in a run's spaces, and chooses which end the filler goes to.
import ./catalog { Catalog, StockWidth, suggest }
import ./floor { InsideCorners }
import ./item { Item, Kind, Row, cabinet_rows }
import ./run { Piece, is_free, is_full, is_full_before, pieces, stock_of }
import ./wall { Direction, Wall }

// `after` is `before` with one new cabinet of each of these widths, side by side within the space.
pub spec fn is_filled(
  before: Wall,
  after: Wall,
  row: Row,
  space: Piece,
  widths: [StockWidth],
) -> Bool {
  after.length == before.length and any added: List<Item> {
    is_permutation(after.items, before.items + added) and are_laid_in(added, row, space, widths)
  }
}

spec fn are_laid_in(cabinets: [Item], row: Row, space: Piece, widths: [StockWidth]) -> Bool {
  cabinets.size == widths.size and every i, cabinet in cabinets {
    is_plain_cabinet(cabinet, row)
      and cabinet.width == widths[i]
      and space.start <= cabinet.start
      and cabinet.end() <= space.end()
      and (i == 0 or cabinet.start == cabinets[i - 1].end())
  }
}

spec fn is_plain_cabinet(item: Item, row: Row) -> Bool {
  (row, item.kind) is (:base, :base) | (:upper, :upper)
    and item == Item { ..Item(item.kind, item.start, item.width), is_suggested: true }
}

// The stretch has suggested cabinets of these widths, side by side, and nothing else.
pub spec fn has_just(wall: Wall, row: Row, stretch: Piece, widths: [StockWidth]) -> Bool {
  any cabinets: List<Item> {
    are_laid_in(cabinets, row, stretch, widths)
      and every cabinet in cabinets { wall.items.has(cabinet) }
      and every item in wall.items { cabinets.has(item) or not reaches(item, row, stretch) }
  }
}

pub spec fn reaches(item: Item, row: Row, stretch: Piece) -> Bool {
  item.is_in(row) and item.start < stretch.end() and stretch.start < item.end()
}

// Nothing has moved or gone, and whatever is new is a cabinet in one of its row's widths.
pub spec fn only_stock_added(before: Wall, after: Wall, catalog: Catalog) -> Bool {
  after.length == before.length
    and every item in before.items { after.items.has(item) }
    and every item in after.items {
      before.items.has(item) or is_stock(item, :base, catalog) or is_stock(item, :upper, catalog)
    }
}

spec fn is_stock(item: Item, row: Row, catalog: Catalog) -> Bool {
  is_plain_cabinet(item, row) and stock_of(catalog, row).any(stock => stock == item.width)
}

// Returns whether a run that ends at this item is open to view. Over a stove, it ends at the hood.
fn exposes(item: Item, row: Row) -> Bool {
  match item.kind {
    :window | :doorway | :base_gap | :upper_gap => item.is_in(row)
    :stove => row is :upper
    else => false
  }
}

// Filler keeps away from an exposed end. If that doesn't decide, it goes toward the nearer end of
// the wall, where it gives doors and drawers room.
fn filler_side(wall: Wall, row: Row, space: Piece, corners: InsideCorners) -> Direction {
  is_left_exposed = (space.start == 0 and not corners.on_left)
    or wall.items.any(item => item.end() == space.start and exposes(item, row))
  is_right_exposed = (space.end() == wall.length and not corners.on_right)
    or wall.items.any(item => item.start == space.end() and exposes(item, row))
  match (is_left_exposed, is_right_exposed) {
    (true, false) => :right
    (false, true) => :left
    else => if space.start <= wall.length - space.end() { :left } else { :right }
  }
}

// Puts the suggested cabinets in a space. One that's too narrow gets none.
pub fn fill(edit wall: Wall, row: Row, space: Piece, catalog: Catalog, corners: InsideCorners) {
  require row is not :pipes
  proved require is_free(wall, row, space.start, space.end())
  claim is_filled(old wall, wall, row, space, suggest(space.width, stock_of(catalog, row)))
  claim only_stock_added(old wall, wall, catalog) and wall.mine() == (old wall).mine()

  // What's left of the space is too narrow for any cabinet.
  claim every start in space.start..space.end() {
    every stock in stock_of(catalog, row) {
      start + stock > space.end() or not is_free(wall, row, start, start + stock)
    }
  }

  // It takes no room from any other space.
  claim every item in wall.items {
    (old wall).items.has(item) or (space.start <= item.start and item.end() <= space.end())
  }

  widths = suggest(space.width, catalog.for_row(row))
  lay(edit wall, row, space, widths, corners)
  prove every stock in stock_of(catalog, row) { widths.sum() + stock > space.width } by {
    prove (widths + [stock]).all(width => stock_of(catalog, row).has(width))
    prove (widths + [stock]).sum() == widths.sum() + stock
  }
}

// Puts suggested cabinets of these widths side by side in a space, from left to right.
pub fn lay(edit wall: Wall, row: Row, space: Piece, widths: [StockWidth], corners: InsideCorners) {
  require row is not :pipes
  proved require is_free(wall, row, space.start, space.end()) and widths.sum() <= space.width
  claim is_filled(old wall, wall, row, space, widths) and wall.mine() == (old wall).mine()

  side = filler_side(wall, row, space, corners)
  var start: Int = if side is :left { space.end() - widths.sum() } else { space.start }
  spec first = start
  spec var added = List<Item>()
  for at, width in widths {
    invariant wall.length == (old wall).length
      and is_permutation(wall.items, (old wall).items + added)
    invariant start == first + widths[..at].sum() and start + widths[at..].sum() <= space.end()
    invariant wall.mine() == (old wall).mine()
    invariant are_laid_in(added, row, space, widths[..at])
    invariant if at == 0 { start == first } else { start == added[at - 1].end() }
    invariant is_free(wall, row, start, space.end())
    invariant every x in first..start { not is_free(wall, row, x, x + 1) }

    kind: Kind = if row is :upper { :upper } else { :base }
    cabinet = Item { ..Item(kind, start, width), is_suggested: true }
    wall.add_suggested(cabinet)
    start += width
    spec added = added + [cabinet]
  }
}

pub fn fill_all(edit wall: Wall, catalog: Catalog, corners: InsideCorners) {
  claim only_stock_added(old wall, wall, catalog)
  claim is_full(wall, :base, catalog) and is_full(wall, :upper, catalog)

  for row in cabinet_rows { fill_row(edit wall, row, catalog, corners) }
}

fn fill_row(edit wall: Wall, row: Row, catalog: Catalog, corners: InsideCorners) {
  require row is not :pipes
  claim only_stock_added(old wall, wall, catalog) and is_full(wall, row, catalog)

  run = pieces(wall, row, catalog)
  for at, piece in run {
    invariant only_stock_added(old wall, wall, catalog)
    invariant is_full_before(wall, row, catalog, if at == 0 { 0 } else { run[at - 1].end() })
    invariant every item in wall.items {
      (old wall).items.has(item) or (at > 0 and item.end() <= run[at - 1].end())
    }

    if piece.content is :open { fill(edit wall, row, piece, catalog, corners) }
  }
}
