// Short ways to build things in tests. All lengths here are whole inches.
import ./corner { Corner }
import ./filling
import ./inches { inch }
import ./item { Item, Kind }
import ./kitchen { Kitchen }
import ./takeoff { Span }
import ./wall { Wall }

pub fn loose(kind: Kind, start: Int, width: Int) -> Item { Item(kind, start * inch, width * inch) }

pub fn pinned(kind: Kind, start: Int, width: Int) -> Item {
  Item { ..loose(kind, start, width), is_pinned: true }
}

pub fn wall_of(length: Int, items: [Item]) -> Wall {
  var wall = Wall(length * inch)
  put(edit wall, items)
  wall
}

pub const corner_cabinets = Corner { base: :cabinet, upper: :cabinet }
pub const dead_corner = Corner { base: :dead, upper: :dead }

// Returns empty walls of these lengths, with the same corner between each two.
pub fn kitchen_of(lengths: [Int], corner: Corner = Corner {}) -> Kitchen {
  var made = Kitchen(lengths[0] * inch)
  for length in lengths[1..] {
    made.add_wall(length * inch, corner) catch _ { panic("a sample corner doesn't fit") }
  }

  made
}

pub fn one_wall(length: Int, items: [Item]) -> Kitchen {
  var room = kitchen_of([length])
  put(edit room.walls[0], items)
  room
}

pub fn put(edit wall: Wall, items: [Item]) {
  for item in items {
    _ = wall.place(item) catch _ { panic("a sample item doesn't fit") }
  }
}

// An L with its appliances pinned, and nothing filled yet.
pub fn l_shape() -> Kitchen {
  var made = kitchen_of([145, 110], Corner { base: :dead, upper: :cabinet })
  put(edit made.walls[0], [
    loose(:window, 40, 36),
    loose(:pipe, 56, 3),
    pinned(:sink, 40, 36),
    loose(:dishwasher, 76, 24),
  ])
  put(edit made.walls[1], [pinned(:stove, 27, 30), pinned(:refrigerator, 74, 36)])
  made
}

// A doorway beside a corner that has no fittings, and nothing filled yet.
pub fn doorway_by_corner() -> Kitchen {
  var made = kitchen_of([120, 36])
  put(edit made.walls[1], [loose(:doorway, 2, 32)])
  made
}

// A window beside a corner that has only a base cabinet, and nothing filled yet.
pub fn window_by_corner() -> Kitchen {
  var made = kitchen_of([120, 60], Corner { base: :cabinet })
  put(edit made.walls[1], [loose(:window, 2, 36)])
  made
}

pub fn filled(take made: Kitchen) -> Kitchen {
  corners = made.inside_corners()
  for at, edit wall in made.walls { filling.fill_all(edit wall, made.catalog, corners[at]) }

  made
}

// Lists the items from left to right, as in "base@0 stove@24".
pub fn layout(wall: Wall) -> Text {
  items = wall.items.sorted_by(item => (item.start, Int(item.kind)))
  items.map(item => "{item.kind.name}@{inches.plain(item.start)}").join(" ")
}

// Lists each one's wall and its ends, as in "1:0-57, 2:24-27".
pub fn span_list(spans: [Span]) -> Text {
  spans
    .map(span => "{span.wall + 1}:{inches.plain(span.start)}-{inches.plain(span.end)}")
    .join(", ")
}

// The lines of a section that's in the order, each split into its columns.
pub fn read_section(order: Str, title: Str) -> List<List<Text>> {
  (_, some(rest)) = order.cut_text("\n{title}\n") else return []
  rest.cut_text("\n\n").0.lines().map(line => line.split_text("  ").filter_map(cell => {
    if cell.is_blank() { none } else { "{cell.trim()}" }
  }))
}

// The same lines, each with two spaces between its columns.
pub fn section_lines(order: Str, title: Str) -> List<Text> {
  read_section(order, title).map(cells => cells.join("  "))
}

pub const tops_title = `Countertops, 25 1/2" deep`
