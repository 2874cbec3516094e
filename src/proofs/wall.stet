part of wall

// Items that slide, and stay in order, can't pass a window, since that doesn't slide.
proof fn sliding_only_pushes(before: [Item], after: [Item]) {
  require before.size == after.size and are_in_order(before) and are_in_order(after)
  require every i in 0..before.size { only_slid(before[i], after[i]) }
  claim only_pushed(before, after)

  // Items in one row keep their order, so each stays on its side of a window.
  prove every window in before {
    if window.kind is :window { keeps_sides(before, window, after, window) }
  }
}

proof fn order_keeps_sides(before: [Item], was: Item, after: [Item], now: Item) {
  require before.size == after.size
  require every i in 0..before.size {
    only_slid(before[i], after[i])
      and if before[i].shares_row(was) {
        (before[i].start < was.start) == (after[i].start < now.start)
      }
  }

  claim keeps_sides(before, was, after, now)
}

proof fn mine_are_left(items: [Item], row: Row, start: Int, end: Int) {
  claim items
      .filter(item => not item.is_suggested_in(row, start, end))
      .filter(item => not item.is_suggested)
    == items.filter(item => not item.is_suggested)

  if items.size > 0 { mine_are_left(items[..items.size - 1], row, start, end) }
}
