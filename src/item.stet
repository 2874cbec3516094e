// The things that stand along a wall.
import ./inches { Length, Width, inch, show }

// A wall has three rows, as seen from the front. Two items in one row can't overlap.
pub table Row | title: Str {
  upper       | "upper row"
  base        | "base row"
  pipes       | "pipe row"
}

pub const cabinet_rows = [Row.base, Row.upper]

// How far a row's cabinets stand out without their doors, which is where its filler is fixed.
pub fn box_depth(row: Row) -> Int {
  if row is :upper { 12 * inch } else { 24 * inch }
}

// The rows that an item takes up.
pub table Level | in_upper: Bool | in_base: Bool | in_pipes: Bool {
  upper         | true           | false         | false
  base          | false          | true          | false
  tall          | true           | true          | false
  behind        | false          | false         | true
}

// What an item counts as when a wall is added up.
pub type Role = cabinet | appliance | filler | gap | pipe

// `depth` is how many inches it stands out from the wall, with its door and handle. A stove is tall
// because the space over it is kept for a hood.
pub table Kind | title: Str             | level: Level | role: Role | depth: u8 | is_fixed: Bool {
  base         | "base cabinet"         | :base        | :cabinet   | 26        | false
  drawers      | "drawer base"          | :base        | :cabinet   | 26        | false
  sink         | "sink base"            | :base        | :cabinet   | 26        | false
  upper        | "upper cabinet"        | :upper       | :cabinet   | 14        | false
  pantry       | "pantry"               | :tall        | :cabinet   | 26        | false
  stove        | "stove"                | :tall        | :appliance | 28        | false
  refrigerator | "refrigerator"         | :tall        | :appliance | 33        | false
  dishwasher   | "dishwasher"           | :base        | :appliance | 27        | false
  base_filler  | "base filler"          | :base        | :filler    | 24        | false
  upper_filler | "upper filler"         | :upper       | :filler    | 12        | false
  base_gap     | "base gap"             | :base        | :gap       | 0         | false
  upper_gap    | "upper gap"            | :upper       | :gap       | 0         | false
  window       | "window"               | :upper       | :gap       | 0         | true
  doorway      | "doorway"              | :tall        | :gap       | 0         | true
  pipe         | "pipe"                 | :behind      | :pipe      | 0         | true
  base_corner  | "base corner cabinet"  | :base        | :cabinet   | 26        | true
  upper_corner | "upper corner cabinet" | :upper       | :cabinet   | 14        | true
  base_void    | "dead corner"          | :base        | :gap       | 24        | true
  upper_void   | "dead corner"          | :upper       | :gap       | 12        | true
  base_strip   | "corner filler"        | :base        | :filler    | 24        | true
  upper_strip  | "corner filler"        | :upper       | :filler    | 12        | true
}

// A corner's fitting puts these on both of its walls. They come and go only with that fitting.
pub fn Kind.is_corner_part(self) -> Bool {
  // The rules on pushing leave these out, so none may be something that the user placed.
  claim if result { @is_fixed and self is not :window | :doorway | :pipe }

  self is :base_corner | :upper_corner | :base_void | :upper_void | :base_strip | :upper_strip
}

// Returns the row of the catalog that this kind's width has to come from, if any.
pub fn Kind.stock_row(self) -> Row? {
  if @role is not :cabinet or @is_corner_part() {
    none
  } else if self is :upper {
    :upper
  } else {
    :base
  }
}

// `start` is measured from the wall's left end, as you face it. A suggested cabinet gives way to
// everything else, which is called "mine".
pub data Item {
  kind: Kind,
  start: Length,
  width: Width,
  depth: Length,
  is_pinned: Bool,
  is_suggested: Bool = false,
}
  where not is_suggested or can_be_suggested(kind, is_pinned),
    "only an unpinned base cabinet or upper cabinet can be suggested"

pub fn can_be_suggested(kind: Kind, is_pinned: Bool) -> Bool {
  kind is :base | :upper and not is_pinned
}

pub fn Item.new(kind: Kind, start: Length, width: Width) -> Item {
  Item { kind, start, width, depth: Int(kind.depth) * inch, is_pinned: false }
}

pub fn Item.kept(self) -> Item { Item { ..self, is_suggested: false } }

pub fn Item.end(self) -> Int { @start + @width }

pub fn Item.middle(self) -> Int { @start + @width / 2 }

// Returns whether a push has to leave this item where it is.
pub fn Item.stays(self) -> Bool { @is_pinned or @kind.is_fixed }

pub fn Item.is_in(self, row: Row) -> Bool {
  match row {
    :upper => @kind.level.in_upper
    :base => @kind.level.in_base
    :pipes => @kind.level.in_pipes
  }
}

pub fn Item.is_suggested_in(self, row: Row, start: Int, end: Int) -> Bool {
  @is_suggested and @is_in(row) and start <= @start and @end() <= end
}

// Returns whether the two cover some of the same stretch of wall, in any rows.
pub fn Item.lines_up_with(self, other: Item) -> Bool {
  @start < other.end() and other.start < @end()
}

pub fn Item.spans(self, other: Item) -> Bool { @start <= other.start and other.end() <= @end() }

// Such as `18" drawer base at 75"`.
pub fn Item.label(self) -> Text { "{show(@width)} {@kind.title} at {show(@start)}" }

pub fn Item.shares_row(self, other: Item) -> Bool {
  claim result == any row: Row { @is_in(row) and other.is_in(row) }

  (@is_in(:upper) and other.is_in(:upper))
    or (@is_in(:base) and other.is_in(:base))
    or (@is_in(:pipes) and other.is_in(:pipes))
}
