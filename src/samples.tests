// Short ways to build things in tests. All lengths here are whole inches.
import ./inches { inch }
import ./item { Item, Kind }
import ./wall { Wall }

pub fn loose(kind: Kind, start: Int, width: Int) -> Item { Item(kind, start * inch, width * inch) }

pub fn pinned(kind: Kind, start: Int, width: Int) -> Item {
  Item { ..loose(kind, start, width), is_pinned: true }
}

pub fn wall_of(length: Int, items: [Item]) -> Wall {
  var wall = Wall(length * inch)
  for item in items {
    _ = wall.place(item) catch _ { panic("a sample item doesn't fit") }
  }

  wall
}

// Lists the items from left to right, as in "base@0 stove@24".
pub fn layout(wall: Wall) -> Text {
  items = wall.items.sorted_by(item => (item.start, Int(item.kind)))
  items.map(item => "{item.kind.name}@{inches.plain(item.start)}").join(" ")
}
