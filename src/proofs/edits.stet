// The terms in which the claims of the edits say what each may change.
part of edits

// As `is_put`, where only what's mine counts. That includes the item that it's `replacing`.
pub spec fn is_put_among_mine(
  before: Kitchen,
  after: Kitchen,
  wall: Size,
  item: Item,
  replacing: Spot?,
) -> Bool {
  spot = replacing else return is_put(before.mine(), after.mine(), wall, item, none)
  if spot.wall >= before.walls.size or spot.at >= before.walls[spot.wall].items.size {
    return false
  }

  kept = before.keeping(spot)
  is_put(kept.mine(), after.mine(), wall, item, kept.among_mine(spot))
}

// `item` is on its wall just as it's given, and the one that it's `replacing` has gone. The rest of
// that wall has been pushed at most, and nothing on another wall has moved.
spec fn is_put(before: Kitchen, after: Kitchen, wall: Size, item: Item, replacing: Spot?) -> Bool {
  if wall >= before.walls.size or after.walls.size != before.walls.size { return false }

  every other in 0..before.walls.size {
    other == wall or after.walls[other].items == items_left(before, other, replacing)
  }
    and any at, placed in after.walls[wall].items {
      (left, pushed) = (items_left(before, wall, replacing), after.walls[wall].items.without(at))
      placed == item
        and only_pushed(left, pushed)
        and if changed_in_place(before, wall, item, replacing) is some(was) {
          keeps_sides(left, was, pushed, item)
        }
    }
}

spec fn items_left(plan: Kitchen, wall: Size, replacing: Spot?) -> [Item] {
  require wall < plan.walls.size

  items = plan.walls[wall].items
  if replacing is some(spot) and spot.wall == wall and spot.at < items.size {
    items.without(spot.at)
  } else {
    items
  }
}

// Returns the item as it was, if `item` is that one and still covers all of its old place. For a
// window, any of its old place is enough.
spec fn changed_in_place(plan: Kitchen, wall: Size, item: Item, replacing: Spot?) -> Item? {
  spot = try replacing
  was = try (try plan.walls.get(spot.wall)).items.get(spot.at)
  covers = if was.kind is :window {
    was.start < item.end() and item.start < was.end()
  } else {
    item.start <= was.start and was.end() <= item.end()
  }

  if spot.wall == wall and was.kind.level == item.kind.level and covers { was } else { none }
}

// Its width has changed that way, and one of its ends hasn't moved. That's the left if it's pinned.
spec fn is_resized(was: Item, item: Item, step: Int) -> Bool {
  item == Item { ..was, start: item.start, width: item.width }
    and (item.width - was.width).sign() == step.sign()
    and (item.start == was.start
      or (item.end() == was.end() and not (was.is_pinned or was.kind.is_fixed)))
}

// Whatever has come or gone is in the cursor's row, with nothing of mine between it and the cursor.
spec fn only_changed_around(before: Wall, after: Wall, cursor: Cursor) -> Bool {
  every item: Item {
    if before.items.has(item) != after.items.has(item) {
      (start, end) = (min(item.start, cursor.position), max(item.end(), cursor.position + 1))
      item.is_in(cursor.row) and run.is_free(before.mine(), cursor.row, start, end)
    }
  }
}
