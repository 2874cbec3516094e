part of wall

// Items that slide, and stay in order, can't pass a window, since that doesn't slide.
proof fn sliding_only_pushes(before: [Item], after: [Item]) {
  require before.size == after.size and are_in_order(before) and are_in_order(after)
  require every i in 0..before.size { only_slid(before[i], after[i]) }
  claim only_pushed(before, after)

  prove every like: Item { count_like(after, like) == count_like(before, like) } by {
    counts_match(before, after, item => is_like(item, like), item => is_like(item, like))
  }

  prove every window in before {
    if window.kind is :window { keeps_sides(before, window, after, window) }
  } by {
    order_keeps_sides(before, window, after, window)
  }
}

proof fn order_keeps_sides(before: [Item], was: Item, after: [Item], window: Item) {
  require before.size == after.size
  require every i in 0..before.size {
    only_slid(before[i], after[i])
      and if before[i].is_in(:upper) {
        (before[i].start < was.start) == (after[i].start < window.start)
      }
  }

  claim keeps_sides(before, was, after, window)

  prove every like: Item {
    if like.is_in(:upper) {
      count_left_of(after, like, window.start) == count_left_of(before, like, was.start)
    }
  } by {
    counts_match(
      before,
      after,
      item => is_like(item, like) and item.start < was.start,
      item => is_like(item, like) and item.start < window.start,
    )
  }
}

proof fn counts_match(a: [Item], b: [Item], in_a: fn(Item) -> Bool, in_b: fn(Item) -> Bool) {
  require a.size == b.size and every i in 0..a.size { in_a(a[i]) == in_b(b[i]) }
  claim a.count(in_a) == b.count(in_b)

  if a.size > 0 { counts_match(a[..a.size - 1], b[..b.size - 1], in_a, in_b) }
}

proof fn one_more(items: [Item], all: [Item], at: Int) {
  require 0 <= at < all.size and is_permutation(all.without(at), items)
  claim is_permutation(all, items + [all[at]])

  prove all == all[..at] + [all[at]] + all[at + 1..]
}
