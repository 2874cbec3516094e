import ./inches { inch }
import ./samples { corner_cabinets, dead_corner, kitchen_of, layout, loose, pinned, put }

test "a corner takes room from both of its walls, and pushes cabinets out of it" {
  var kitchen = kitchen_of([120])
  put(edit kitchen.walls[0], [loose(:base, 90, 30)])
  kitchen.add_wall(96 * inch, Corner { base: :dead, upper: :cabinet })
  expect layout(kitchen.walls[0]) == "base@63 base_strip@93 upper_corner@96 base_void@96"
  expect layout(kitchen.walls[1]) == "upper_corner@0 base_void@0 base_strip@24"
}

test "a dead corner has a 3 inch filler in each row" {
  expect layout(kitchen_of([120, 96], dead_corner).walls[0])
    == "base_strip@93 base_void@96 upper_strip@105 upper_void@108"
}

test "an outside corner has no fittings" {
  kitchen = kitchen_of([120, 96], Corner { ..corner_cabinets, turn: :outside })
  expect kitchen.walls.all(wall => wall.items.is_empty())
  expect floor.lay_out(kitchen.walls)[1].heading == :north
}

test "a corner follows the end of its wall, and goes when the other wall does" {
  var kitchen = kitchen_of([120, 96], corner_cabinets)
  put(edit kitchen.walls[0], [loose(:base, 54, 30)])
  kitchen.change_wall(0, 80 * inch, Corner {})
  expect layout(kitchen.walls[0]) == "base@14 base_corner@44 upper_corner@56"

  kitchen.remove_wall(1)
  expect layout(kitchen.walls[0]) == "base@14"
}

test "the first wall's corner is fitted only while the room is closed" {
  var kitchen = kitchen_of([120, 96, 120, 96])
  kitchen.change_wall(0, 120 * inch, corner_cabinets)
  expect layout(kitchen.walls[3]) == "base_corner@60 upper_corner@72"

  kitchen.change_wall(3, 60 * inch, Corner {})
  expect kitchen.walls.all(wall => wall.items.is_empty())
}

test "a change of walls never moves what's pinned" {
  var kitchen = kitchen_of([120])
  put(edit kitchen.walls[0], [pinned(:stove, 80, 30), loose(:pipe, 115, 2)])
  before = copy kitchen
  expect kitchen.add_wall(96 * inch, dead_corner) fails NoRoom {
    wall: 0,
    obstacle: :item(Item { kind: :stove, .. }),
  }

  expect kitchen.change_wall(0, 116 * inch, Corner {}) fails NoRoom {
    wall: 0,
    obstacle: :item(Item { kind: :pipe, .. }),
  }

  expect kitchen == before
}

test "a wall that's too short for its corner is refused" {
  var kitchen = kitchen_of([30])
  expect kitchen.add_wall(96 * inch, corner_cabinets) fails NoRoom {
    wall: 0,
    obstacle: :end_of_wall,
  }

  expect kitchen.add_wall(20 * inch, dead_corner) fails NoRoom { wall: 1, obstacle: :end_of_wall }
}
