// What the user types into a dialog, and what that does to the plan. A length that's left blank
// keeps the value that's offered for it.
import ./app { App, Cursor, Refusal }
import ./catalog { Catalog, StockWidth, Widths, narrowest }
import ./corner { Corner }
import ./edits { is_put_among_mine, name_of, refusal }
import ./inches { Length, Width, inch, plain, show }
import ./item { Item, Kind }
import ./kitchen { Kitchen, NoRoom, Spot, all_only_pushed }
import ./refill { refilled }

fn read_length(name: Str, typed: Str, offered: Length) -> Length {
  if typed.is_blank() { return offered }
  inches.parse(typed) catch e { fail refusal("{name}: {e.message}.") }
}

fn read_width(name: Str, typed: Str, offered: Width) -> Width {
  if typed.is_blank() { return offered }
  inches.parse_width(typed) catch e { fail refusal("{name}: {e.message}.") }
}

// `item` is what's offered. It's a new one unless it's `replacing` another.
pub data ItemForm {
  item: Item,
  replacing: Spot?,
  width: Text = "",
  start: Text = "",
  depth: Text = "",
}

table usual_inches(kind: Kind) -> Int {
  :sink or :refrigerator or :window => 36
  :stove                            => 30
  :doorway                          => 32
  :pipe                             => 2
  :base_filler or :upper_filler     => 3
  else                              => 24
}

pub fn ItemForm.adding(app: App, kind: Kind) -> ItemForm {
  usual = usual_inches(kind) * inch
  width = if kind.stock_row() is some(row) {
    app.plan.catalog.for_row(row).min_by(stock => (stock - usual).abs())
      else panic("a catalog has widths")
  } else {
    usual
  }

  start = app.piece_among_mine().start
  item = Item { ..Item(kind, start, width), is_pinned: kind is :base_gap | :upper_gap }
  ItemForm { item, replacing: none }
}

pub fn ItemForm.changing(app: App) -> ItemForm {
  (spot, item) = edits.own_item(app)
  ItemForm { item, replacing: spot }
}

// A new item snaps to the free place that's nearest the selection, for the width that's typed.
pub fn ItemForm.offered_start(self, app: App) -> Length {
  if @replacing is not none { return @item.start }

  width = read_width("Width", @width, @item.width) catch _ { @item.width }
  app.wall().mine().nearest_free_start(Item { ..@item, width }) else @item.start
}

pub fn ItemForm.submit(self, edit app: App) {
  claim if fails { app.plan.value == old app.plan.value }
  claim if succeeds {
    any item: Item {
      item.kind == @item.kind
        and item.is_pinned == @item.is_pinned
        and is_put_among_mine(
          old app.plan.value,
          app.plan.value,
          old app.cursor.wall,
          item,
          @replacing,
        )
    }
  }

  width = read_width("Width", @width, @item.width)
  start = read_length("From the left", @start, @offered_start(app))
  depth = if @item.kind.role is :appliance {
    read_width("Depth", @depth, @item.depth)
  } else {
    @item.depth
  }

  if @item.kind.stock_row() is some(row) and width != @item.width {
    stock = app.plan.catalog.for_row(row)
    if not stock.any(each_width => each_width == width) {
      fail refusal("The catalog has {list_widths(stock)}.")
    }
  }

  edits.put(edit app, app.cursor.wall, Item { ..@item, start, width, depth }, @replacing)
}

// `at` is none for a new wall. `corner` is the one at the wall's left end.
pub data WallForm { at: Size?, offered: Width, corner: Corner, length: Text = "" }

pub fn WallForm.adding() -> WallForm {
  WallForm { at: none, offered: 120 * inch, corner: Corner { base: :cabinet, upper: :cabinet } }
}

pub fn WallForm.changing(app: App, at: Size) -> WallForm {
  WallForm { at, offered: app.plan.walls[at].length, corner: app.plan.walls[at].corner }
}

// This and `remove_wall` return a notice for the user, which is usually empty.
pub fn WallForm.submit(self, edit app: App) -> Text {
  claim if fails { app.plan.value == old app.plan.value }
  claim all_only_pushed((old app).plan.mine().walls, app.plan.mine().walls)

  length = read_width("Length", @length, @offered)
  remembered = if @at == 0 { @corner } else { app.plan.walls[0].corner }
  var plan = app.plan.mine(), cursor = app.cursor
  if @at is some(at) {
    plan.change_wall(at, length, @corner) catch e { fail explain(e) }
  } else {
    plan.add_wall(length, @corner) catch e { fail explain(e) }
    cursor = Cursor { wall: plan.walls.size - 1, row: :base, position: length / 2 }
  }

  app.commit(refilled(plan, app.plan.value), cursor)
  app.accept_offer()
  lost_fittings(remembered, app.plan.value)
}

pub fn remove_wall(edit app: App) -> Text {
  claim if fails { app.plan.value == old app.plan.value }
  claim if succeeds {
    all_only_pushed((old app).plan.mine().walls.without(old app.cursor.wall), app.plan.mine().walls)
  }

  if app.plan.walls.size == 1 { fail refusal("A kitchen needs at least one wall.") }

  remembered = app.plan.walls[if app.cursor.wall == 0 { 1 } else { 0 }].corner
  var plan = app.plan.mine()
  plan.remove_wall(app.cursor.wall) catch e {
    fail refusal("The walls on either side can't meet: {name_of(e.obstacle)} is in the way.")
  }

  others = app.plan.walls[..app.cursor.wall] + app.plan.walls[app.cursor.wall + 1..]
  app.commit(refilled(plan, Kitchen { walls: others, catalog: app.plan.catalog }), app.cursor)
  lost_fittings(remembered, app.plan.value)
}

// Says which of the fittings that the first wall remembered were given up to close the room.
fn lost_fittings(remembered: Corner, plan: Kitchen) -> Text {
  corner = plan.walls[0].corner
  rows = match (corner.base != remembered.base, corner.upper != remembered.upper) {
    (false, false) => return ""
    (true, false) => "the base row"
    (false, true) => "the upper row"
    (true, true) => "either row"
  }

  "The corner of walls {plan.walls.size} and 1 had no room, so it has nothing in {rows}."
}

fn explain(no_room: NoRoom) -> Refusal {
  refusal("No room on wall {no_room.wall + 1}: {name_of(no_room.obstacle)} is in the way.")
}

pub data CatalogForm { base: Text, upper: Text }

pub fn CatalogForm.new(catalog: Catalog) -> CatalogForm {
  CatalogForm { base: list_widths(catalog.base), upper: list_widths(catalog.upper) }
}

pub fn CatalogForm.submit(self, edit app: App) {
  claim app.plan.mine().walls == (old app).plan.mine().walls

  var plan = app.plan.mine()
  plan.catalog = Catalog { base: read_widths("Base", @base), upper: read_widths("Upper", @upper) }
  app.commit(refilled(plan, app.plan.value), app.cursor)
}

fn list_widths(widths: [StockWidth]) -> Text { widths.map(width => plain(width)).join(", ") }

fn read_widths(name: Str, typed: Str) -> Widths {
  var widths = List<StockWidth>()
  for part in typed.split(',') {
    if part.is_blank() { continue }

    width = inches.parse(part) catch e {
      fail refusal("{name}, at \"{part.trim()}\": {e.message}.")
    }

    widths.push(
      StockWidth.of(width) else fail refusal("{name}: the narrowest cabinet is {show(narrowest)}.")
    )
  }

  widths.sort()
  widths.dedup()
  Widths.of(widths) else fail refusal("{name}: give at least one width.")
}
