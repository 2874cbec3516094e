// Suggested cabinets give way like this: a change is made to a plan that has only what's mine, and
// then this module puts suggested cabinets back around that.
//
// A stretch is all of a row from one thing of mine, or the wall's end, to the next.
import ./catalog { Catalog }
import ./floor { InsideCorners }
import ./item { Item, Row, cabinet_rows }
import ./kitchen { Kitchen }
import ./run { Piece }
import ./wall { Wall }

// `plan` has what's mine after a change to `before`. Any new wall comes last.
pub fn refilled(take plan: Kitchen, before: Kitchen) -> Kitchen {
  require before.walls.size <= plan.walls.size

  lines = floor.lay_out(plan.walls)
  for at, was in before.walls {
    // Laying its cabinets again could reorder them, which would look like a change.
    if plan.walls[at] == was.mine() and plan.catalog == before.catalog {
      plan.walls[at] = was
      continue
    }

    corners = floor.inside_corners(lines, at)
    for row in cabinet_rows {
      has_new_widths = not plan.catalog.has_same_widths(before.catalog, row)
      refill_row(edit plan.walls[at], was, row, plan.catalog, has_new_widths, corners)
    }
  }

  plan
}

fn refill_row(
  edit wall: Wall,
  was: Wall,
  row: Row,
  catalog: Catalog,
  has_new_widths: Bool,
  corners: InsideCorners,
) {
  if not was.items.any(item => item.is_suggested and item.is_in(row)) { return }

  earlier = stretches(was, row, catalog)
  for stretch in stretches(wall, row, catalog) {
    cabinets = suggested_in(was, row, stretch)
    has_same_ends =
      earlier.any(other => other.start == stretch.start and other.end() == stretch.end())
    if has_same_ends and (cabinets.is_empty() or not has_new_widths) {
      for cabinet in cabinets { wall.add_suggested(cabinet) }
    } else if stretch.content is :open {
      run.fill(edit wall, row, stretch, catalog, corners)
    }
  }
}

fn stretches(wall: Wall, row: Row, catalog: Catalog) -> List<Piece> {
  run.pieces(wall.mine(), row, catalog).filter(piece => piece.kind() is none)
}

fn suggested_in(wall: Wall, row: Row, stretch: Piece) -> List<Item> {
  wall.items.filter(
    item => item.is_suggested and item.is_in(row) and stretch.start <= item.start < stretch.end()
  )
}
