// Chooses a side of a new item for each of the others on its wall.
import ./item { Item }
import ./wall { are_in_order, precedes }

// The ways to part the others, in order of preference. The first three divide them at that point of
// the new item, going by their middles. The last is slower, but fits if any way does.
pub type Parting = at_middle | at_left_end | at_right_end | by_room

// Returns the items that are to go on the left of `item`, and those for its right.
pub fn part_around(
  items: [Item],
  item: Item,
  length: Int,
  parting: Parting,
) -> (List<Item>, List<Item>) {
  proved require are_in_order(items)
  claim are_parted(items, result.0, result.1)
  claim if parting is :at_middle {
    every left in result.0 { left.middle() < item.middle() }
      and every right in result.1 { right.middle() >= item.middle() }
  }

  match parting {
    :at_middle => divide(items, other => other.middle() < item.middle())
    :at_left_end => divide(items, other => other.middle() < item.start)
    :at_right_end => divide(items, other => other.middle() < item.end())
    :by_room => {
      lefts = lefts_by_room(items, item, length)
      divide(items, other => lefts.has(other))
    }
  }
}

// Each item is on one side, and none has passed a neighbor in its row.
pub spec fn are_parted(items: [Item], lefts: [Item], rights: [Item]) -> Bool {
  is_permutation(items, lefts + rights)
    and are_in_order(lefts)
    and are_in_order(rights)
    and every left in lefts {
      every right in rights { precedes(left, right) }
    }
}

fn divide(items: [Item], is_left: pure fn(Item) -> Bool uses nothing) -> (List<Item>, List<Item>) {
  proved require are_in_order(items)
  proved require every j in 0..items.size {
    every i in 0..j {
      if items[i].shares_row(items[j]) and is_left(items[j]) { is_left(items[i]) }
    }
  }

  claim are_parted(items, result.0, result.1)
  claim every left in result.0 { is_left(left) } and every right in result.1 { not is_left(right) }

  (items.filter(other => is_left(other)), items.filter(other => not is_left(other)))
}

// Returns the items that are to go on the left of `item`. Each goes to its nearer side, unless only
// the other has room for it and for all that it would push. The two sides don't take room from each
// other, so if any choice fits, this one does.
fn lefts_by_room(items: [Item], item: Item, length: Int) -> List<Item> {
  // Nothing is sent past a neighbor in its row.
  claim if are_in_order(items) {
    every j in 0..items.size {
      every i in 0..j {
        if items[i].shares_row(items[j]) and result.has(items[j]) { result.has(items[i]) }
      }
    }
  }

  (ends, starts) = (earliest_ends(items), latest_starts(items, length))
  var lefts = List<Item>()
  for at, other in items {
    invariant if are_in_order(items) {
      every i in 0..items.size {
        lefts.has(items[i]) == (i < at and goes_left(items[i], item, ends[i], starts[i]))
      }
    }

    if goes_left(other, item, ends[at], starts[at]) { lefts.push(other) }
  }

  lefts
}

fn goes_left(other: Item, item: Item, earliest_end: Int, latest_start: Int) -> Bool {
  (fits_left, fits_right) = (earliest_end <= item.start, latest_start >= item.end())
  fits_left and (other.middle() < item.middle() or not fits_right)
}

// Returns where each item would end, if all were pushed as far left as they go.
fn earliest_ends(items: [Item]) -> List<Int> {
  claim result.size == items.size and rises_along_rows(items, result)

  var ends = List.filled(items.size, 0)
  for at, item in items {
    var start: Int = if item.stays() { item.start } else { 0 }
    for earlier in 0..at {
      if items[earlier].shares_row(item) { start = max(start, ends[earlier]) }
    }

    ends[at] = start + item.width
  }

  ends
}

// Returns where each item would start, if all were pushed as far right as they go.
fn latest_starts(items: [Item], length: Int) -> List<Int> {
  claim result.size == items.size and rises_along_rows(items, result)

  var starts = List.filled(items.size, 0)
  for at, item in reverse items {
    var end = if item.stays() { item.end() } else { length }
    for later in at + 1..items.size {
      if item.shares_row(items[later]) { end = min(end, starts[later]) }
    }

    starts[at] = end - item.width
  }

  starts
}

spec fn rises_along_rows(items: [Item], positions: [Int]) -> Bool {
  require positions.size == items.size

  every j in 0..items.size {
    every i in 0..j {
      not items[i].shares_row(items[j]) or positions[i] < positions[j]
    }
  }
}
