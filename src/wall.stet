// One wall and the items along it. Only this module moves an item.
import ./corner { Corner }
import ./inches { Length, Width }
import ./item { Item, Row }
import ./pushing { keeps_sides, only_pushed }
import ./sides { Parting }

part proofs/wall

// What stopped an item from going where it was sent.
pub type Obstacle = end_of_wall | item(Item)

pub table Direction | sign: Int {
  left              | -1
  right             | 1
}

// How far a push went, and what stopped it if that's less than was asked.
pub data Pushed { distance: Length, stopped_by: Obstacle? }

// A tall item links two rows, so all rows share one list. Within each row, the list runs from left
// to right. `corner` is the one at the wall's left end.
pub type Wall { pub readonly length: Width, pub readonly items: List<Item>, pub corner: Corner }
  // Nothing sticks out past the wall's end.
  claim fit_within(@items, @length)
  // Nothing overlaps.
  claim are_in_order(@items)

pub spec fn fit_within(items: [Item], length: Int) -> Bool {
  every item in items { item.end() <= length }
}

pub spec fn are_in_order(items: [Item]) -> Bool {
  every j in 0..items.size {
    every i in 0..j { precedes(items[i], items[j]) }
  }
}

// The same, apart from the item at `at`, which may overlap its neighbors.
spec fn are_in_order_without(items: [Item], at: Int) -> Bool {
  every j in 0..items.size {
    every i in 0..j { i == at or j == at or precedes(items[i], items[j]) }
  }
}

pub spec fn precedes(left: Item, right: Item) -> Bool {
  not left.shares_row(right) or left.end() <= right.start
}

spec fn overlaps_none(items: [Item], item: Item) -> Bool {
  every other in items { precedes(other, item) or precedes(item, other) }
}

// An item has only slid along the wall, and not even that if it's pinned or fixed.
spec fn only_slid(before: Item, after: Item) -> Bool {
  after == Item { ..before, start: after.start }
    and (after.start == before.start or not (before.is_pinned or before.kind.is_fixed))
}

pub fn Wall.new(length: Width, corner: Corner = Corner {}) -> Wall {
  Wall { length, items: [], corner }
}

// Returns the wall without its suggested cabinets.
pub fn Wall.mine(self) -> Wall {
  claim every item: Item {
    result.items.has(item) == (@items.has(item) and not item.is_suggested)
  }

  // So a rule about what's mine covers all that's pinned or fixed.
  claim every item in @items {
    if item.is_pinned or item.kind.is_fixed { result.items.has(item) }
  }

  Wall { length: @length, items: @items.filter(item => not item.is_suggested), corner: @corner }
}

// Moves the wall's right end. If that comes in, it pushes the items ahead of it.
pub fn Wall.set_length(edit self, length: Width) {
  claim @length == if succeeds { length } else { old @length }
  claim @items.size == (old @items).size
  claim every i in 0..@items.size { only_slid((old @items)[i], @items[i]) }
  claim only_pushed(old @items, @items) by { sliding_only_pushes(old @items, @items) }

  var items = copy @items
  while items.find_last_where(item => item.end() > length) is some(at) {
    items = slid(items, at, length - items[at].end(), @length)
  }

  (@length, @items) = (length, items)
}

// Adds an item exactly where it says, and pushes its neighbors aside. Returns its index.
pub fn Wall.place(edit self, item: Item) -> Size {
  claim @length == old @length
  claim if fails { @items == old @items }
  claim if succeeds {
    @items.size == (old @items).size + 1 and @items[result] == item
  }

  // An item that's sent to a free place is never refused, and moves nothing.
  claim if item.end() <= @length and overlaps_none(old @items, item) {
    succeeds and is_permutation(@items, old @items + [item])
  }

  claim if succeeds { only_pushed(old @items, @items.without(result)) }
  claim if item.kind.is_corner_part() { only_pushed(old @items, @items) }
  claim every other in old @items {
    if other.is_pinned or other.kind.is_fixed { @items.has(other) }
  }

  if item.end() > @length { fail Obstacle.end_of_wall }

  var obstacles = List<Obstacle>()
  for parting in Parting.all {
    (items, at) = inserted(@items, item, @length, parting) catch obstacle {
      obstacles.push(obstacle)
      continue
    }

    @items = items
    return at
  }

  // The first way is the one that the user expects. A later one may be stopped by something on a
  // side that she never meant to push toward.
  fail obstacles[0]
}

// Adds a suggested cabinet at a free place. Unlike `place`, this leaves the others in their order,
// and takes time in proportion to their number.
pub fn Wall.add_suggested(edit self, cabinet: Item) {
  proved require cabinet.is_suggested
    and cabinet.end() <= @length
    and overlaps_none(@items, cabinet)
  claim is_permutation(@items, old @items + [cabinet])
  claim @mine() == (old self).mine()

  // Warnings are listed in this order, so it goes by middles as far as the cabinet's row allows.
  next = @items.find_where(other => other.shares_row(cabinet) and other.start > cabinet.start)
  previous =
    @items[..next else @items.size].find_last_where(other => other.middle() < cabinet.middle())
  @items.insert(if previous is some(at) { at + 1 } else { 0 }, cabinet)
}

// Changes the item at `at`, and pushes its neighbors away on the sides that they're on.
pub fn Wall.reshape(edit self, at: Size, item: Item) {
  require at < @items.size
  claim @length == old @length and @items.size == (old @items).size
  claim if fails { @items == old @items } else { @items[at] == item }
  claim only_pushed((old @items).without(at), @items.without(at)) by {
    sliding_only_pushes((old @items).without(at), @items.without(at))
  }

  claim if succeeds and item.kind.level == (old @items)[at].kind.level {
    keeps_sides((old @items).without(at), (old @items)[at], @items.without(at), item)
  } by {
    order_keeps_sides((old @items).without(at), (old @items)[at], @items.without(at), item)
  }

  if item.end() > @length { fail Obstacle.end_of_wall }

  var items = copy @items
  items[at] = item
  make_room(edit items, at, @length)
  @items = items
}

// Slides an item up to this distance, along with whatever it runs into.
pub fn Wall.push(edit self, at: Size, direction: Direction, distance: Length) -> Pushed {
  require at < @items.size
  claim @length == old @length and @items.size == (old @items).size
  claim @items[at].start == (old @items)[at].start + direction.sign * result.distance
  claim result.distance <= distance
  claim (result.stopped_by is none) == (result.distance == distance)

  // Nothing is lost or resized, and a pinned item never moves.
  claim every i in 0..@items.size { only_slid((old @items)[i], @items[i]) }

  claim only_pushed(old @items, @items) by { sliding_only_pushes(old @items, @items) }

  // No upper cabinet ends up over a window, or on its other side.
  claim every i, cabinet in old @items {
    every window in old @items {
      if cabinet.kind is :upper and window.kind is :window {
        if cabinet.start < window.start {
          @items[i].end() <= window.start
        } else {
          @items[i].start >= window.end()
        }
      }
    }
  }

  // Whatever stops a push also stops any longer one, so a binary search finds the longest.
  var items = copy @items, reached: Length = 0, too_far = distance + 1, stopped_by: Obstacle? = none
  while reached + 1 < too_far {
    attempt = (reached + too_far) / 2
    items = slid(@items, at, direction.sign * attempt, @length) catch obstacle {
      (too_far, stopped_by) = (attempt, obstacle)
      continue
    }

    reached = attempt
  }

  @items = items
  Pushed { distance: reached, stopped_by }
}

// Returns how far an item can slide before it touches another, or the end of the wall.
pub fn Wall.free_space(self, at: Size, direction: Direction) -> Length {
  require at < @items.size

  item = @items[at]
  match direction {
    :left => {
      neighbor = @items[..at].filter(other => other.shares_row(item)).max_by(other => other.end())
      item.start - (neighbor?.end() else 0)
    }
    :right => {
      neighbor =
        @items[at + 1..].filter(other => other.shares_row(item)).min_by(other => other.start)
      (neighbor?.start else @length) - item.end()
    }
  }
}

// Returns the start that's nearest to this item's own, at which it would push nothing.
pub fn Wall.nearest_free_start(self, item: Item) -> Length? {
  others = @items.filter(other => other.shares_row(item))
  var starts: List<Int> = [item.start, 0, @length - item.width]
  for other in others { starts.extend([other.end(), other.start - item.width]) }

  starts.retain(
    start => 0 <= start <= @length - item.width
      and not others.any(other => other.lines_up_with(Item { ..item, start }))
  )
  Length.of(try starts.min_by(start => (start - item.start).abs()))
}

// Slides an item until it touches something. If it already does, it pushes that as far as it goes.
pub fn Wall.snap(edit self, at: Size, direction: Direction) -> Pushed {
  claim @length == old @length and only_pushed(old @items, @items)

  space = @free_space(at, direction)
  @push(at, direction, if space > 0 { space } else { @length })
}

pub fn Wall.remove(edit self, at: Size) -> Item {
  require at < @items.size

  @items.remove(at)
}

pub fn Wall.remove_corner_parts(edit self) {
  claim @length == old @length and only_pushed(old @items, @items)

  @items.retain(item => not item.kind.is_corner_part())
}

// Removes the suggested cabinets from this part of a row.
pub fn Wall.remove_suggested(edit self, row: Row, start: Int, end: Int) {
  claim @mine() == (old self).mine()

  proof mine_are_left(@items, row, start, end)
  @items.retain(item => not item.is_suggested_in(row, start, end))
}

// This makes a suggested cabinet mine.
pub fn Wall.set_pinned(edit self, at: Size, is_pinned: Bool) {
  require at < @items.size

  @items[at] = Item { ..@items[at].kept(), is_pinned }
}

pub fn Wall.set_suggested(edit self, at: Size, is_suggested: Bool) {
  require at < @items.size

  @items[at].is_suggested = is_suggested
}

// Returns the items with a new one among them, and its index.
fn inserted(items: [Item], item: Item, length: Width, parting: Parting) -> (List<Item>, Size) {
  proved require fit_within(items, length) and are_in_order(items) and item.end() <= length
  claim if succeeds { fit_within(result.0, length) and are_in_order(result.0) }
  claim if succeeds {
    result.0.size == items.size + 1 and result.0[result.1] == item
  }

  claim if parting is :at_middle and overlaps_none(items, item) {
    succeeds and is_permutation(result.0, items + [item])
  }

  claim if succeeds { only_pushed(items, result.0.without(result.1)) }
  claim if succeeds {
    every other in items {
      if other.is_pinned or other.kind.is_fixed { result.0.has(other) }
    }
  }

  (lefts, rights) = sides.part_around(items, item, length, parting)
  spec parted = lefts + rights
  at = lefts.size
  var all = lefts + [item] + rights

  // Parting the others only reorders them, and making room only slides them.
  prove parted == all.without(at)
  proof pushing.order_is_ignored(items, parted)
  prove is_permutation(all, items + [item])
  prove if parting is :at_middle and overlaps_none(items, item) { are_in_order(all) }
  make_room(edit all, at, length)
  proof sliding_only_pushes(parted, all.without(at))
  proof pushing.pushes_add_up(items, parted, all.without(at))
  (all, at)
}

// Returns the items after one has slid by exactly this offset.
fn slid(items: [Item], at: Size, offset: Int, length: Width) -> List<Item> {
  require at < items.size
  proved require fit_within(items, length) and are_in_order(items)
  claim if succeeds {
    result.size == items.size and result[at].start == items[at].start + offset
  }

  claim if succeeds {
    every i in 0..items.size { only_slid(items[i], result[i]) }
  }

  claim if succeeds { fit_within(result, length) and are_in_order(result) }

  item = items[at]
  if item.stays() { fail Obstacle.item(item) }
  if item.start + offset < 0 or item.end() + offset > length { fail Obstacle.end_of_wall }

  var all = copy items
  all[at].start += offset
  make_room(edit all, at, length)
  all
}

// Pushes the other items away from the one at `at`, each as little as it has to go.
fn make_room(edit items: List<Item>, at: Size, length: Width) {
  require at < items.size
  proved require fit_within(items, length) and are_in_order_without(items, at)
  claim items.size == (old items).size and items[at] == (old items)[at]
  claim every i in 0..items.size { only_slid((old items)[i], items[i]) }
  claim if succeeds { fit_within(items, length) and are_in_order(items) }
  claim if are_in_order(old items) { succeeds and items == old items }

  for next in at + 1..items.size {
    invariant if are_in_order(old items) { items == old items }
    invariant every i in 0..items.size {
      if at < i < next {
        items[i].start >= (old items)[i].start
      } else {
        items[i] == (old items)[i]
      }
    }

    invariant every j in at..next {
      every i in at..j { precedes(items[i], items[j]) }
    }

    items[next] = pushed_right(items[next], items[at..next], length)
  }

  spec halfway = items
  for next in reverse 0..at {
    invariant if are_in_order(old items) { items == old items }
    invariant every i in 0..items.size {
      if next <= i < at { items[i].start <= halfway[i].start } else { items[i] == halfway[i] }
    }

    invariant every j in next..at + 1 {
      every i in next..j { precedes(items[i], items[j]) }
    }

    items[next] = pushed_left(items[next], items[next + 1..at + 1])
  }
}

fn pushed_right(item: Item, pushers: [Item], length: Width) -> Item {
  claim if succeeds { only_slid(item, result) and result.start >= item.start }
  claim if succeeds {
    result.end() <= length and every pusher in pushers { precedes(pusher, result) }
  }

  claim if item.end() <= length and every pusher in pushers { precedes(pusher, item) } {
    succeeds and result == item
  }

  var start: Int = item.start
  for pusher in pushers {
    if pusher.shares_row(item) { start = max(start, pusher.end()) }
  }

  if start != item.start and item.stays() { fail Obstacle.item(item) }
  if start + item.width > length { fail Obstacle.end_of_wall }
  Item { ..item, start }
}

fn pushed_left(item: Item, pushers: [Item]) -> Item {
  claim if succeeds { only_slid(item, result) and result.start <= item.start }
  claim if succeeds {
    every pusher in pushers { precedes(result, pusher) }
  }

  claim if every pusher in pushers { precedes(item, pusher) } { succeeds and result == item }

  var start: Int = item.start
  for pusher in pushers {
    if pusher.shares_row(item) { start = min(start, pusher.start - item.width) }
  }

  if start != item.start and item.stays() { fail Obstacle.item(item) }
  if start < 0 { fail Obstacle.end_of_wall }
  Item { ..item, start }
}
