import ./item { Kind }
import ./samples { layout, loose, pinned, wall_of }

test "a new item parts the ones that it lands on" {
  var wall = wall_of(96, [loose(:base, 24, 24), loose(:drawers, 48, 24), loose(:upper, 36, 24)])
  at = wall.place(loose(:dishwasher, 36, 24))
  expect layout(wall) == "base@12 upper@36 dishwasher@36 drawers@60"
  expect wall.items[at].kind == :dishwasher
}

test "neighbors all go to one side if the other is full" {
  var wall = wall_of(96, [loose(:base, 0, 9)])
  _ = wall.place(loose(:sink, 0, 36))
  expect layout(wall) == "sink@0 base@36"

  wall = wall_of(96, [loose(:base, 87, 9)])
  _ = wall.place(loose(:sink, 60, 36))
  expect layout(wall) == "base@51 sink@60"
}

test "a tall item makes room in both rows, and ignores pipes" {
  var wall = wall_of(96, [loose(:base, 0, 24), loose(:upper, 0, 12), loose(:pipe, 6, 2)])
  _ = wall.place(loose(:refrigerator, 0, 36))
  expect layout(wall) == "refrigerator@0 pipe@6 base@36 upper@36"
}

test "an item that doesn't fit changes nothing" {
  before = wall_of(72, [loose(:base, 0, 24), pinned(:stove, 30, 30)])
  var wall = copy before
  expect wall.place(loose(:base, 40, 12)) fails :item(Item { kind: :stove, .. })
  expect wall.place(loose(:base, 0, 12)) fails :item(Item { kind: :stove, .. })
  expect wall.place(loose(:base, 64, 9)) fails :end_of_wall
  expect wall == before
}

test "nothing tall or upper goes in front of a window" {
  var wall = wall_of(96, [loose(:window, 30, 36)])
  expect wall.place(loose(each(Kind.upper, Kind.stove, Kind.refrigerator), 10, 30)) fails :item(_)
  _ = wall.place(loose(:sink, 30, 36))
}
