import random
import ./inches { inch }
import ./item { Kind, Row }
import ./samples { layout, loose, pinned, wall_of }

test "a new item parts the ones that it lands on" {
  var wall = wall_of(96, [loose(:base, 24, 24), loose(:drawers, 48, 24), loose(:upper, 36, 24)])
  at = wall.place(loose(:dishwasher, 36, 24))
  expect layout(wall) == "base@12 upper@36 dishwasher@36 drawers@60"
  expect wall.items[at].kind == :dishwasher
}

test "neighbors all go to one side if the other is full" {
  var wall = wall_of(96, [loose(:base, 0, 9)])
  _ = wall.place(loose(:sink, 0, 36))
  expect layout(wall) == "sink@0 base@36"

  wall = wall_of(96, [loose(:base, 87, 9)])
  _ = wall.place(loose(:sink, 60, 36))
  expect layout(wall) == "base@51 sink@60"
}

test "a tall item makes room in both rows, and ignores pipes" {
  var wall = wall_of(96, [loose(:base, 0, 24), loose(:upper, 0, 12), loose(:pipe, 6, 2)])
  _ = wall.place(loose(:refrigerator, 0, 36))
  expect layout(wall) == "refrigerator@0 pipe@6 base@36 upper@36"
}

test "an item that doesn't fit changes nothing" {
  before = wall_of(72, [loose(:base, 0, 24), pinned(:stove, 30, 30)])
  var wall = copy before
  expect wall.place(loose(:base, 40, 12)) fails :item(Item { kind: :stove, .. })
  expect wall.place(loose(:base, 0, 12)) fails :item(Item { kind: :stove, .. })
  expect wall.place(loose(:base, 64, 9)) fails :end_of_wall
  expect wall == before
}

test "nothing tall or upper goes in front of a window" {
  var wall = wall_of(96, [loose(:window, 30, 36)])
  expect wall.place(loose(each(Kind.upper, Kind.stove, Kind.refrigerator), 10, 30)) fails :item(_)
  _ = wall.place(loose(:sink, 30, 36))
}

test "a push takes up slack first, and then carries the neighbors" {
  var wall = wall_of(96, [loose(:base, 0, 12), loose(:drawers, 14, 12), loose(:sink, 60, 30)])
  expect wall.push(0, :right, 5 * inch) == Pushed { distance: 5 * inch, stopped_by: none }
  expect layout(wall) == "base@5 drawers@17 sink@60"

  // Neighbors aren't pulled back.
  _ = wall.push(0, :left, inch)
  expect layout(wall) == "base@4 drawers@17 sink@60"
}

test "a push stops at a pinned item, which can't be slid itself" {
  var wall = wall_of(96, [loose(:base, 0, 12), loose(:drawers, 14, 12), pinned(:sink, 30, 30)])
  expect wall.push(0, :right, 50 * inch).stopped_by == :item(pinned(:sink, 30, 30))
  expect wall.push(2, :right, inch).distance == 0
  expect layout(wall) == "base@6 drawers@18 sink@30"

  wall.set_pinned(2, false)
  expect wall.push(0, :right, 50 * inch).stopped_by == :end_of_wall
  expect layout(wall) == "base@42 drawers@54 sink@66"
}

test "a push that reaches the upper row through a refrigerator stops at the window" {
  var wall = wall_of(200, [
    loose(:base, 0, 12),
    loose(:refrigerator, 12, 36),
    loose(:upper, 50, 12),
    loose(:window, 70, 10),
  ])
  expect wall.push(0, :right, 100 * inch).stopped_by == :item(loose(:window, 70, 10))
  expect layout(wall) == "base@10 refrigerator@22 upper@58 window@70"
}

test "snapping closes the space, and then pushes the whole group" {
  var wall = wall_of(96, [loose(:base, 10, 12), loose(:drawers, 40, 12)])
  _ = wall.snap(1, :left)
  expect layout(wall) == "base@10 drawers@22"
  _ = wall.snap(1, :left)
  expect layout(wall) == "base@0 drawers@12"
  _ = wall.snap(1, :right)
  expect layout(wall) == "base@0 drawers@84"
}

// Generated walls are tiny, so that their items meet.
const small_wall = 40

type SmallKind = base | upper | tall | window | pipe
type Spot = Int where 0 <= it < small_wall
type SmallWidth = Int where 1 <= it <= 8

data SmallItem { kind: SmallKind, start: Spot, width: SmallWidth, pin: Spot }

fn SmallItem.item(self) -> Item {
  kind: Kind = match @kind {
    :base => :base
    :upper => :upper
    :tall => :pantry
    :window => :window
    :pipe => :pipe
  }

  Item { ..Item(kind, @start, @width), is_pinned: @pin % 5 == 4 }
}

// The model of a push: move by one sixteenth, with all that touches in front, unless one of those
// is pinned or at the end of the wall.
fn nudge(edit items: List<Item>, at: Size, step: Int) -> Bool {
  var group = [at].map(i => i), done = 0
  while done < group.size {
    item = items[group[done]]
    if item.is_pinned or item.kind is :window | :pipe { return false }
    if item.start + step < 0 or item.start + item.width + step > small_wall { return false }

    for i, other in items {
      touches = if step > 0 {
        other.start == item.start + item.width
      } else {
        other.start + other.width == item.start
      }

      if touches and Row.all.any(row => item.is_in(row) and other.is_in(row)) {
        group.push_unique(i)
      }
    }

    done += 1
  }

  for i in group { items[i].start += step }
  true
}

test "a push goes as far as single steps would" (
  small: List<SmallItem>,
  pushes: List<(u8, Direction, Spot)>,
) {
  var wall = Wall(small_wall)
  for each_item in small {
    _ = wall.place(each_item.item()) catch _ { 0 }
  }

  if wall.items.is_empty() { return }

  var model = copy wall.items
  for (choice, direction, distance) in pushes {
    at = choice % model.size
    var steps = 0
    while steps < distance and nudge(edit model, at, if direction is :left { -1 } else { 1 }) {
      steps += 1
    }

    expect wall.push(at, direction, distance).distance == steps
    expect wall.items == model
  }
}

test "making room for an item takes no upper cabinet past a window" (small: List<SmallItem>) {
  var wall = Wall(small_wall)
  for each_item in small {
    before = copy wall.items
    at = wall.place(each_item.item()) catch _ { continue }
    after = wall.items[..at] + wall.items[at + 1..]
    for window in before.filter(item => item.kind is :window) {
      expect after.count(item => item.kind is :upper and item.start < window.start)
        == before.count(item => item.kind is :upper and item.start < window.start)
    }
  }
}

// Nudges each thing that `item` lands on until it's clear, to the left if its index is in `lefts`.
// One may carry another along to its own side, so the rows keep their order.
fn parted_by_steps(before: [Item], item: Item, landed_on: [Size], lefts: [Size]) -> List<Item>? {
  var items = copy before
  for at in landed_on {
    while items[at].lines_up_with(item) {
      if not nudge(edit items, at, if lefts.has(at) { -1 } else { 1 }) { return none }
    }
  }

  if landed_on.all(
    at => lefts.has(at) == (items[at].start < item.start) and not items[at].lines_up_with(item)
  ) {
    items
  } else {
    none
  }
}

// Each item's depth is different, and tells it from the others.
fn check_placing(edit wall: Wall, item: Item) {
  before = wall.items.sorted_by(other => other.depth)
  var landed_on = List<Size>(), choices: List<List<Size>> = [[]]
  for at, other in before {
    if not other.shares_row(item) or not other.lines_up_with(item) { continue }

    landed_on.push(at)
    choices.append(choices.map(lefts => lefts + [at]))
  }

  ways = choices.filter_map(lefts => parted_by_steps(before, item, landed_on, lefts))
  placed = wall.place(item) catch _ {
    expect ways.is_empty()
    return
  }

  after = (wall.items[..placed] + wall.items[placed + 1..]).sorted_by(other => other.depth)
  expect ways.has(after)

  preferred = [item.middle(), item.start, item.end()].filter_map(pivot => {
    parted_by_steps(before, item, landed_on, landed_on.filter(at => before[at].middle() < pivot))
  })

  if preferred.first() is some(way) { expect after == way }
}

test "an item is refused only if no choice of sides fits, and pushes no further than it must" (
  seed: u64,
) {
  var rng = random.new(seed)
  kinds: List<Kind> = [:base, :base, :upper, :upper, :pantry, :pantry, :window, :pipe]
  for _ in 0..10 {
    var wall = Wall(small_wall)
    for depth in 0..20 {
      width = 1 + rng.below(12)
      item = Item(kinds[rng.below(kinds.size)], rng.below(small_wall - width + 1), width)
      check_placing(edit wall, Item { ..item, depth, is_pinned: rng.below(6) == 0 })
    }
  }
}
