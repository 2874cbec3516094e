// How two walls meet, and what fills the corner between them.
import ./inches { inch }
import ./item { Item, Kind, Row }

pub type Turn = inside | outside

pub table Fitting | title: Str {
  cabinet         | "corner cabinet"
  dead            | "dead corner"
  nothing         | "nothing"
}

// The fittings only apply at an inside corner.
pub data Corner { turn: Turn = :inside, base: Fitting = :nothing, upper: Fitting = :nothing }

// What a fitting takes from each of its two walls, in inches, from the corner outward. A dead
// corner's filler lets a drawer pass the handles on the other wall.
fn parts(fitting: Fitting, row: Row) -> List<(Kind, Int)> {
  match (fitting, row) {
    (:cabinet, :base) => [(:base_corner, 36)]
    (:cabinet, :upper) => [(:upper_corner, 24)]
    (:dead, :base) => [(:base_void, 24), (:base_strip, 3)]
    (:dead, :upper) => [(:upper_void, 12), (:upper_strip, 3)]
    (:nothing, _) | (_, :pipes) => []
  }
}

// Returns the items that this corner puts on each of its walls, with starts that are measured from
// the corner.
pub fn Corner.items(self) -> List<Item> {
  claim every item in result { item.kind.is_corner_part() }

  var items = List<Item>()
  for (fitting, row) in [(@base, Row.base), (@upper, Row.upper)] {
    var start = 0
    for (kind, width) in parts(fitting, row) {
      items.push(Item(kind, start * inch, width * inch))
      start += width
    }
  }

  items
}
