// The changes that the user can make to what's selected. Each is one step of undo, and one that
// fails with a Refusal has changed nothing.
import ./alternatives
import ./app { App, Cursor, Refusal }
import ./catalog { suggest }
import ./filling
import ./inches { Length, Width, inch, show }
import ./item { Item, Kind, can_be_suggested }
import ./kitchen { Kitchen, Spot, all_only_pushed }
import ./pushing { keeps_sides, only_pushed }
import ./refill { refilled }
import ./run
import ./wall { Direction, Obstacle, Pushed, Wall }

part proofs/edits

pub fn refusal(message: Str) -> Refusal { Refusal { message } }

// Such as "the pinned stove".
pub fn name_of(obstacle: Obstacle) -> Text {
  :item(item) = obstacle else return "the end of the wall"
  if item.is_pinned { "the pinned {item.kind.title}" } else { "the {item.kind.title}" }
}

// Returns the selected item, if it's one that the user may change. A suggested cabinet is returned
// as mine, since any change makes it so.
pub fn own_item(app: App) -> (Spot, Item) {
  spot = app.selected() else fail refusal("Select a cabinet, an appliance or a fixture first.")
  item = app.plan.item(spot)
  if item.kind.is_corner_part() {
    fail refusal("That's part of the corner. Press e to change the corner.")
  }

  (spot, item.kept())
}

fn refuse_if_pinned(item: Item) {
  if item.is_pinned {
    fail refusal("The {item.kind.title} is pinned. Press p to unpin it.")
  }
}

pub fn slide(edit app: App, direction: Direction, distance: Length) {
  claim if fails { app.plan.value == old app.plan.value }
  claim if succeeds {
    all_only_pushed(
      (old app).plan.keeping((old app).selected()).mine().walls,
      app.plan.mine().walls,
    )
  }

  push_with(edit app, (edit wall, at) => wall.push(at, direction, distance))
}

pub fn snap(edit app: App, direction: Direction) {
  claim if fails { app.plan.value == old app.plan.value }
  claim if succeeds {
    all_only_pushed(
      (old app).plan.keeping((old app).selected()).mine().walls,
      app.plan.mine().walls,
    )
  }

  push_with(edit app, (edit wall, at) => wall.snap(at, direction))
}

fn push_with(edit app: App, push: fn(edit Wall, Size) -> Pushed) {
  (spot, item) = own_item(app)
  if item.kind.is_fixed {
    fail refusal("A {item.kind.title} doesn't slide. Press e to say where it is.")
  }

  refuse_if_pinned(item)

  before = app.plan.keeping(spot)
  own = before.among_mine(spot)
  var plan = before.mine()
  pushed = push(edit plan.walls[own.wall], own.at)
  if pushed.distance == 0 and pushed.stopped_by is some(obstacle) {
    fail refusal("Stopped by {name_of(obstacle)}.")
  }

  cursor = app.cursor_on(spot.wall, plan.item(own))
  app.commit(refilled(plan, before), cursor)
}

pub fn toggle_pin(edit app: App) {
  (spot, item) = own_item(app)
  if item.kind.is_fixed {
    fail refusal("A {item.kind.title} always stays where it is.")
  }

  var plan = copy app.plan.value
  plan.walls[spot.wall].set_pinned(spot.at, not item.is_pinned)
  app.commit(plan, app.cursor)
}

pub fn toggle_suggested(edit app: App) {
  no_cabinet = refusal("Select a base cabinet or an upper cabinet that isn't pinned.")
  spot = app.selected() else fail no_cabinet
  item = app.plan.item(spot)
  if not can_be_suggested(item.kind, item.is_pinned) { fail no_cabinet }

  var plan = copy app.plan.value
  plan.walls[spot.wall].set_suggested(spot.at, not item.is_suggested)
  app.commit(plan, app.cursor)
}

pub fn remove(edit app: App) {
  (spot, _) = own_item(app)
  var plan = copy app.plan.value
  removed = plan.walls[spot.wall].remove(spot.at)
  if removed.is_suggested { return app.commit(plan, app.cursor) }

  app.commit(refilled(plan.mine(), app.plan.value), app.cursor)
}

// Puts an item on a wall and selects it. If it's `replacing` another, that one goes first.
pub fn put(edit app: App, wall: Size, item: Item, replacing: Spot? = none) {
  require not item.is_suggested
  claim if fails { app.plan.value == old app.plan.value }
  claim if succeeds {
    is_put_among_mine(old app.plan.value, app.plan.value, wall, item, replacing)
  }

  before = app.plan.keeping(replacing)
  var plan = before.mine()
  put_in(edit plan, wall, item, replacing.map(spot => before.among_mine(spot))) catch obstacle {
    fail refusal("No room: {name_of(obstacle)} is in the way.")
  }

  app.commit(refilled(plan, before), app.cursor_on(wall, item))
}

fn put_in(edit plan: Kitchen, wall: Size, item: Item, replacing: Spot?) {
  claim if succeeds { is_put(old plan, plan, wall, item, replacing) }

  if replacing is some(spot) {
    // Placing it afresh could send what's beside it to its other side.
    was = plan.item(spot)
    keeps_place = if was.kind is :window { was.lines_up_with(item) } else { item.spans(was) }
    if spot.wall == wall and keeps_place { return plan.walls[wall].reshape(spot.at, item) }

    _ = plan.walls[spot.wall].remove(spot.at)
  }

  _ = plan.walls[wall].place(item)
}

// A cabinet takes the catalog's next width, and anything else changes by an inch.
pub fn resize(edit app: App, step: Int) {
  claim if fails { app.plan.value == old app.plan.value }
  claim if succeeds {
    (old app).selected() is some(spot) and any resized: Item {
      is_resized(old app.plan.item(spot).kept(), resized, step)
        and is_put_among_mine(old app.plan.value, app.plan.value, spot.wall, resized, spot)
    }
  }

  (spot, item) = own_item(app)
  width: Width = if item.kind.stock_row() is some(row) {
    beyond = app.plan.catalog.for_row(row).filter(stock => (stock - item.width).sign() == step)
    beyond.min_by(stock => (stock - item.width).abs())
      else fail refusal("The catalog has no more widths that way.")
  } else {
    Width.of(item.width + step * inch) else fail refusal("That's as far as it goes.")
  }

  // It grows to the right if it can, and otherwise to the left.
  put(edit app, spot.wall, Item { ..item, width }, spot) catch no_room {
    if item.stays() { fail no_room }
    start = Length.of(item.end() - width) else fail no_room
    put(edit app, spot.wall, Item { ..item, start, width }, spot)
  }
}

pub fn toggle_drawers(edit app: App) {
  (spot, item) = own_item(app)
  kind: Kind = match item.kind {
    :base => :drawers
    :drawers => :base
    else => fail refusal("Only a base cabinet can have drawers.")
  }

  put(edit app, spot.wall, Item { ..item, kind }, spot)
}

// Carries the item to the first free place on the next wall that has one.
pub fn move_to_next_wall(edit app: App) {
  claim if fails { app.plan.value == old app.plan.value }
  claim if succeeds {
    (old app).selected() is some(spot) and any wall: Size {
      any start: Length {
        item = old app.plan.item(spot).kept()
        not item.is_pinned
          and is_put_among_mine(
            old app.plan.value,
            app.plan.value,
            wall,
            Item { ..item, start },
            spot,
          )
      }
    }
  }

  (spot, item) = own_item(app)
  refuse_if_pinned(item)

  count = app.plan.walls.size
  for step in 1..count {
    wall = (spot.wall + step) % count
    start = app.plan.walls[wall].mine().nearest_free_start(Item { ..item, start: 0 }) else continue
    return put(edit app, wall, Item { ..item, start }, spot)
  }

  fail refusal("No other wall has {show(item.width)} free.")
}

pub fn declare_gap(edit app: App) {
  piece = app.piece()
  if piece.content is :item(_, _) or app.cursor.row is :pipes {
    fail refusal("Select a space in the base or upper row first.")
  }

  gap = Item(
    if app.cursor.row is :upper { :upper_gap } else { :base_gap },
    piece.start,
    piece.width,
  )
  put(edit app, app.cursor.wall, Item { ..gap, is_pinned: true })
}

pub fn fill(edit app: App) {
  claim if succeeds {
    (plan, cursor, space) = (old app.plan.value, old app.cursor, (old app).piece())
    widths = suggest(space.width, run.stock_of(plan.catalog, cursor.row))
    filling.is_filled(
      plan.walls[cursor.wall],
      app.plan.walls[cursor.wall],
      cursor.row,
      space,
      widths,
    )
  }

  piece = app.piece()
  if piece.content is not :open or app.cursor.row is :pipes {
    fail refusal("Select an open space in the base or upper row first.")
  }

  var plan = copy app.plan.value
  corners = plan.inside_corners()[app.cursor.wall]
  filling.fill(edit plan.walls[app.cursor.wall], app.cursor.row, piece, plan.catalog, corners)
  app.commit(plan, app.cursor)
}

// Fills the selected cabinet's stretch the next way, and selects the leftmost of the new cabinets.
pub fn fill_next(edit app: App) {
  claim if fails { app.plan.value == old app.plan.value }
  claim app.plan.mine() == (old app).plan.mine()
  claim every at, was in old app.plan.walls {
    if at == old app.cursor.wall {
      only_changed_around(was, app.plan.walls[at], old app.cursor)
    } else {
      app.plan.walls[at] == was
    }
  }

  claim if succeeds {
    (cursor, space) = (old app.cursor, (old app).piece_among_mine())
    widths = alternatives.next_widths((old app).wall(), cursor.row, space, app.plan.catalog)
    filling.has_just(app.plan.walls[cursor.wall], cursor.row, space, widths)
  }

  if app.selected() is not some(spot) or not app.plan.item(spot).is_suggested {
    fail refusal("Select a suggested cabinet first.")
  }

  (wall, row, stretch) = (app.cursor.wall, app.cursor.row, app.piece_among_mine())
  var plan = copy app.plan.value
  corners = plan.inside_corners()[wall]
  alternatives.fill_next(edit plan.walls[wall], row, stretch, plan.catalog, corners)

  // The same cabinets can come back elsewhere in the wall's list, so the plans can't be compared.
  cabinets = alternatives.suggested_in(plan.walls[wall], row, stretch)
  if cabinets == alternatives.suggested_in(app.wall(), row, stretch) {
    fail refusal("There's no other way to fill this stretch.")
  }

  app.commit(plan, cabinets.first().map(leftmost => app.cursor_on(wall, leftmost)) else app.cursor)
}

pub fn fill_all(edit app: App) {
  claim app.plan.walls.size == (old app.plan.walls).size
  claim every at, wall in app.plan.walls {
    filling.only_stock_added((old app.plan.walls)[at], wall, app.plan.catalog)
      and run.is_full(wall, :base, app.plan.catalog)
      and run.is_full(wall, :upper, app.plan.catalog)
  }

  var plan = copy app.plan.value
  corners = plan.inside_corners()
  for at, edit wall in plan.walls { filling.fill_all(edit wall, plan.catalog, corners[at]) }

  if plan == app.plan.value { fail refusal("There's no open space to fill.") }
  app.commit(plan, app.cursor)
}
