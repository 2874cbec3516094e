// What pushing may do to the items on a wall, for use in claims. Items have no names, and their
// order in a list can change, so these count the items that are alike.
import ./item { Item }

// Nothing is lost, doubled or resized, nothing that's pinned or fixed has moved, and nothing has
// crossed a window. A corner's parts are left out, since they come and go with their corner.
pub spec fn only_pushed(before: [Item], after: [Item]) -> Bool {
  opaque

  keeps_items(before, after) and keeps_pins(before, after) and every window in before {
    if window.kind is :window { keeps_sides(before, window, after, window) }
  }
}

spec fn keeps_items(before: [Item], after: [Item]) -> Bool {
  every like: Item {
    like.kind.is_corner_part() or count_like(after, like) == count_like(before, like)
  }
}

spec fn keeps_pins(before: [Item], after: [Item]) -> Bool {
  every item in before {
    if (item.is_pinned or item.kind.is_fixed) and not item.kind.is_corner_part() { after.has(item) }
  }
}

// Its rows have the same things on the left of `now` as they had on the left of `was`.
pub spec fn keeps_sides(before: [Item], was: Item, after: [Item], now: Item) -> Bool {
  every like: Item {
    if like.shares_row(was) and not like.kind.is_corner_part() {
      count_left_of(after, like, now.start) == count_left_of(before, like, was.start)
    }
  }
}

spec fn is_like(item: Item, like: Item) -> Bool { item == Item { ..like, start: item.start } }

spec fn count_like(items: [Item], like: Item) -> Int { items.count(item => is_like(item, like)) }

spec fn count_left_of(items: [Item], like: Item, position: Int) -> Int {
  items.count(item => is_like(item, like) and item.start < position)
}

pub proof fn pushes_add_up(first: [Item], second: [Item], third: [Item]) {
  about only_pushed(first, second), only_pushed(second, third)

  require only_pushed(first, second) and only_pushed(second, third)

  claim only_pushed(first, third)
}

pub proof fn order_is_ignored(before: [Item], after: [Item]) {
  require is_permutation(before, after)
  claim only_pushed(before, after)
}
