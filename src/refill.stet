// Suggested cabinets give way like this: a change is made to a plan that has only what's mine, and
// then this module puts suggested cabinets back around that.
//
// A stretch is all of a row from one thing of mine, or the wall's end, to the next.
import ./catalog { Catalog, StockWidth, suggest }
import ./filling { has_just, reaches }
import ./floor { InsideCorners }
import ./item { Item, Row, cabinet_rows }
import ./kitchen { Kitchen }
import ./run { Piece }
import ./wall { Wall }

// `plan` has what's mine after a change to `before`. Any new wall comes last.
pub fn refilled(plan: Kitchen, before: Kitchen) -> Kitchen {
  proved require every wall in plan.walls { is_all_mine(wall) }

  // Nothing of mine is moved, resized, removed or added.
  claim result.mine() == plan

  claim every at, was in before.walls {
    at >= plan.walls.size or is_refilled(result.walls[at], was, plan.catalog, before.catalog)
  }

  corners = plan.inside_corners()
  var walls = copy plan.walls
  for at in 0..walls.size {
    was = before.walls.get(at) else continue
    refill_wall(edit walls[at], was, plan.catalog, before.catalog, corners[at])
  }

  Kitchen { walls, catalog: plan.catalog }
}

pub spec fn is_all_mine(wall: Wall) -> Bool {
  every item in wall.items { not item.is_suggested }
}

spec fn is_refilled(wall: Wall, was: Wall, catalog: Catalog, earlier: Catalog) -> Bool {
  opaque

  is_row_refilled(wall, was, :base, catalog, not catalog.has_same_widths(earlier, :base))
    and is_row_refilled(wall, was, :upper, catalog, not catalog.has_same_widths(earlier, :upper))
}

spec fn is_row_refilled(
  wall: Wall,
  was: Wall,
  row: Row,
  catalog: Catalog,
  has_new_widths: Bool,
) -> Bool {
  every stretch in stretches(wall.mine(), row, catalog) {
    if is_due(was, row, stretch, catalog, has_new_widths) {
      has_suggestion(wall, row, stretch, catalog)
    }
  }
}

// The stretch has the cabinets that `suggest` gives for its whole width, and nothing else.
spec fn has_suggestion(wall: Wall, row: Row, stretch: Piece, catalog: Catalog) -> Bool {
  opaque

  has_just(wall, row, stretch, suggest(stretch.width, run.stock_of(catalog, row)))
}

// Nothing has moved or gone, and whatever is new is a suggested cabinet in this part of the row.
spec fn only_added(before: Wall, after: Wall, row: Row, start: Int, end: Int) -> Bool {
  after.mine() == before.mine()
    and every item in before.items { after.items.has(item) }
    and every item in after.items {
      before.items.has(item)
        or (item.is_suggested and item.is_in(row) and start <= item.start and item.end() <= end)
    }
}

fn refill_wall(
  edit wall: Wall,
  was: Wall,
  catalog: Catalog,
  earlier: Catalog,
  corners: InsideCorners,
) {
  proved require is_all_mine(wall)
  claim wall.mine() == old wall and is_refilled(wall, was, catalog, earlier)

  // Laying its cabinets again could reorder them, which would look like a change.
  if wall == was.mine() and catalog == earlier {
    wall = was
    return
  }

  refill_row(edit wall, was, :base, catalog, not catalog.has_same_widths(earlier, :base), corners)
  spec halfway = wall
  refill_row(edit wall, was, :upper, catalog, not catalog.has_same_widths(earlier, :upper), corners)
  prove every stretch: Piece {
    if has_suggestion(halfway, :base, stretch, catalog) {
      has_suggestion(wall, :base, stretch, catalog)
    }
  }
}

fn refill_row(
  edit wall: Wall,
  was: Wall,
  row: Row,
  catalog: Catalog,
  has_new_widths: Bool,
  corners: InsideCorners,
) {
  require row is not :pipes
  proved require is_all_mine(wall)
    or (row is :upper and every item in wall.items { not item.is_suggested or item.is_in(:base) })
  claim only_added(old wall, wall, row, 0, wall.length)
  claim is_row_refilled(wall, was, row, catalog, has_new_widths)

  if not has_suggested(was, row) { return }

  all = stretches(wall.mine(), row, catalog)
  for at, stretch in all {
    invariant every later in at..all.size {
      run.is_free(wall, row, all[later].start, all[later].end())
    }

    invariant every done in 0..at {
      if is_due(was, row, all[done], catalog, has_new_widths) {
        has_suggestion(wall, row, all[done], catalog)
      }
    }

    spec previous = wall
    if is_due(was, row, stretch, catalog, has_new_widths) {
      fill_afresh(edit wall, row, stretch, catalog, corners)
    } else {
      put_back(edit wall, was, row, stretch)
    }

    prove every done in 0..at {
      if has_suggestion(previous, row, all[done], catalog) {
        has_suggestion(wall, row, all[done], catalog)
      }
    } by {
      suggestion_stays(previous, wall, row, all[done], catalog)
    }
  }
}

// Returns whether a stretch is to be filled afresh, given its wall as it `was` before the change.
fn is_due(was: Wall, row: Row, stretch: Piece, catalog: Catalog, has_new_widths: Bool) -> Bool {
  earlier = stretches(was.mine(), row, catalog)
  if earlier.any(other => other.start == stretch.start and other.end() == stretch.end()) {
    has_new_widths
      and was.items.any(item => item.is_suggested_in(row, stretch.start, stretch.end()))
  } else {
    has_suggested(was, row)
  }
}

fn fill_afresh(
  edit wall: Wall,
  row: Row,
  stretch: Piece,
  catalog: Catalog,
  corners: InsideCorners,
) {
  require row is not :pipes
  proved require run.is_free(wall, row, stretch.start, stretch.end())
  claim only_added(old wall, wall, row, stretch.start, stretch.end())
  claim has_suggestion(wall, row, stretch, catalog)

  filling.fill(edit wall, row, stretch, catalog, corners)
}

fn put_back(edit wall: Wall, was: Wall, row: Row, stretch: Piece) {
  proved require run.is_free(wall, row, stretch.start, stretch.end())
  claim only_added(old wall, wall, row, stretch.start, stretch.end())

  for at, item in was.items {
    invariant every other in wall.items {
      (old wall).items.has(other) or was.items[..at].has(other)
    }

    if item.is_suggested_in(row, stretch.start, stretch.end()) { wall.add_suggested(item) }
  }
}

// `mine` is a wall without its suggested cabinets.
fn stretches(mine: Wall, row: Row, catalog: Catalog) -> List<Piece> {
  claim every stretch in result { run.is_free(mine, row, stretch.start, stretch.end()) }
  claim every j in 0..result.size {
    every i in 0..j { result[i].end() <= result[j].start }
  }

  run.pieces(mine, row, catalog).filter(piece => piece.kind() is none)
}

fn has_suggested(wall: Wall, row: Row) -> Bool {
  wall.items.any(item => item.is_suggested and item.is_in(row))
}

proof fn suggestion_stays(before: Wall, after: Wall, row: Row, stretch: Piece, catalog: Catalog) {
  require has_suggestion(before, row, stretch, catalog)
  require every item in before.items { after.items.has(item) }
  require every item in after.items { before.items.has(item) or not reaches(item, row, stretch) }
  claim has_suggestion(after, row, stretch, catalog)
}
