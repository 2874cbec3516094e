// Makes random changes in random rooms. Each is also made in a twin room that has no suggested
// cabinets, and its refills are compared with a model that walks along each row an inch at a time.
import random
import ./alternatives { suggest_after }
import ./app { App }
import ./catalog { StockWidth, suggest }
import ./edits
import ./forms { CatalogForm, ItemForm, WallForm }
import ./inches { inch }
import ./item { Item, Kind, Row, cabinet_rows }
import ./kitchen { Kitchen }
import ./rooms { meets_next, random_corner, random_item, random_room }
import ./samples { kitchen_of, loose }
import ./wall { Direction, Wall }

// `keeps` says whether it makes the selected cabinet mine.
table Change  | keeps: Bool {
  slide       | true
  snap        | true
  pin         | true
  change      | true
  resize      | true
  carry       | true
  drawers     | true
  add         | false
  remove      | false
  gap         | false
  add_wall    | false
  change_wall | false
  remove_wall | false
  catalog     | false
}

// Returns what the user is told, if anything.
fn make(edit app: App, change: Change, seed: u64) -> Text {
  var rng = random.new(seed)
  direction = Direction.all[rng.below(2)]
  start = if rng.below(2) == 0 { "" } else { "{rng.below(60)}" }
  width = if rng.below(2) == 0 { "" } else { "{12 + 6 * rng.below(3)}" }
  (length, corner) = ("{30 + rng.below(120)}", random_corner(edit rng))
  widths = ["12, 18, 24, 36", "5, 12, 18, 24"]
  match change {
    :slide => edits.slide(edit app, direction, (1 + rng.below(9)) * inch)
    :snap => edits.snap(edit app, direction)
    :pin => edits.toggle_pin(edit app)
    :change => ItemForm { ..ItemForm.changing(app), start, width }.submit(edit app)
    :resize => edits.resize(edit app, direction.sign)
    :carry => edits.move_to_next_wall(edit app)
    :drawers => edits.toggle_drawers(edit app)
    :add => {
      form = ItemForm.adding(app, random_item(edit rng, 36).kind)
      ItemForm { ..form, start, width }.submit(edit app)
    }
    :remove => edits.remove(edit app)
    :gap => edits.declare_gap(edit app)
    :add_wall => return WallForm { ..WallForm.adding(), length, corner }.submit(edit app)
    :change_wall => {
      form = WallForm.changing(app, app.cursor.wall)
      return WallForm { ..form, length, corner }.submit(edit app)
    }
    :remove_wall => return forms.remove_wall(edit app)
    :catalog => {
      form = CatalogForm { base: widths[rng.below(2)], upper: widths[rng.below(2)] }
      form.submit(edit app)
    }
  }

  ""
}

fn without_suggested(take room: Kitchen) -> Kitchen {
  for edit wall in room.walls {
    while wall.items.find_where(item => item.is_suggested) is some(at) { _ = wall.remove(at) }
  }

  room
}

fn suggested(wall: Wall, row: Row) -> List<Item> {
  wall.items.filter(item => item.is_suggested and item.is_in(row)).sorted_by(item => item.start)
}

// Returns the kind of what's mine at this inch of the row.
fn mine_at(wall: Wall, row: Row, at: Int) -> Kind? {
  here = wall.items.filter(item => item.is_in(row) and item.start <= at * inch < item.end())
  here.first_where(item => not item.is_suggested)?.kind
}

fn stretches(wall: Wall, row: Row) -> List<(Int, Int)> {
  List
    .filled_by(wall.length / inch, at => at)
    .split_where(at => mine_at(wall, row, at) is not none)
    .filter_map(free => (try free.first(), (try free.last()) + 1))
}

fn filled_afresh(room: Kitchen, at: Size, row: Row, left: Int, right: Int) -> List<Item> {
  laid(room, at, row, left, right, suggest((right - left) * inch, room.catalog.for_row(row)))
}

fn laid(
  room: Kitchen,
  at: Size,
  row: Row,
  left: Int,
  right: Int,
  chosen: [StockWidth],
) -> List<Item> {
  (wall, length) = (room.walls[at], room.walls[at].length / inch)
  exposing: List<Kind> = if row is :upper {
    [:window, :doorway, :upper_gap, :stove]
  } else {
    [:doorway, :base_gap]
  }

  is_left_exposed = mine_at(wall, row, left - 1).map(kind => exposing.has(kind))
    else (not meets_next(room, (at - 1).floor_mod(room.walls.size)))
  is_right_exposed =
    mine_at(wall, row, right).map(kind => exposing.has(kind)) else (not meets_next(room, at))
  has_filler_first = if is_left_exposed == is_right_exposed {
    left <= length - right
  } else {
    is_right_exposed
  }

  widths = chosen.map(width => width / inch)
  var start = if has_filler_first { right - widths.sum() } else { left }, cabinets = List<Item>()
  for width in widths {
    cabinet = loose(if row is :upper { :upper } else { :base }, start, width)
    cabinets.push(Item { ..cabinet, is_suggested: true })
    start += width
  }

  cabinets
}

// Returns the suggested cabinets that a row of `room` should have, if its wall was `was`.
fn expected(room: Kitchen, at: Size, row: Row, was: Wall, has_new_widths: Bool) -> List<Item> {
  (earlier, had) = (stretches(was, row), suggested(was, row))
  stretches(room.walls[at], row).flat_map(((left, right)) => {
    inside = had.filter(item => left * inch <= item.start and item.end() <= right * inch)
    is_refilled = if earlier.has((left, right)) {
      has_new_widths and not inside.is_empty()
    } else {
      not had.is_empty()
    }

    if is_refilled { filled_afresh(room, at, row, left, right) } else { inside }
  })
}

fn check(edit app: App, change: Change, seed: u64) {
  (original, cursor) = (app.plan, app.cursor)
  var before = copy original.value
  is_on_suggested = app.selected() is some(spot) and before.item(spot).is_suggested
  if change.keeps and app.selected() is some(spot) {
    before.walls[spot.wall].set_suggested(spot.at, false)
  }

  var twin = App(kitchen_of([1]))
  twin.commit(without_suggested(before), cursor)
  told = make(edit app, change, seed) catch refusal { "Refused: {refusal.message}" }
  room = app.plan.value

  // These two are about a suggested cabinet, or a space that it bounds, so the twin can't follow.
  if change is not :gap and not (change is :remove and is_on_suggested) {
    expect told == (make(edit twin, change, seed) catch refusal { "Refused: {refusal.message}" })
    expect told.starts_with("Refused") or without_suggested(room) == twin.plan.value
  }

  if told.starts_with("Refused") {
    expect room == original.value
    return
  }

  if change is :remove and is_on_suggested {
    edit wall = before.walls[cursor.wall]
    at = wall.items.find_where(item => item.is_in(cursor.row) and cursor.position < item.end())
    _ = wall.remove(at else panic("it was selected"))
  }

  for at, wall in room.walls {
    was = before.walls.get(if change is :remove_wall and at >= cursor.wall { at + 1 } else { at })
    for row in cabinet_rows {
      has_new_widths = room.catalog.for_row(row) != before.catalog.for_row(row)
      expect suggested(wall, row) == expected(room, at, row, was else Wall(inch), has_new_widths)
    }
  }

  if room != original.value {
    app.undo()
    expect app.plan.value == original.value
    app.redo()
  }
}

fn wander(edit app: App, edit rng: random.Rng) {
  app.select_row(rng.below(5) / 2 - Int(app.cursor.row))
  for _ in 0..rng.below(4) { app.select_next(:right) }
}

test "suggested cabinets never affect what's mine, and are refilled as the model says" (seed: u64) {
  set_time_limit(120s)
  var rng = random.new(seed)
  var app = App(random_room(edit rng, fills: true))
  for _ in 0..30 {
    if rng.below(6) == 0 {
      edits.fill_all(edit app) catch _ {}
    }

    if rng.below(6) == 0 {
      edits.toggle_suggested(edit app) catch _ {}
    }

    if rng.below(3) == 0 {
      edits.fill_next(edit app) catch _ {}
    }

    wander(edit app, edit rng)
    check(edit app, Change.all[rng.below(Change.all.size)], u64(rng.below(1_000_000)))
  }
}

fn widest_space(cabinets: [Item], left: Int, right: Int) -> Int {
  var widest = 0, reached = left * inch
  for cabinet in cabinets {
    (widest, reached) = (max(widest, cabinet.start - reached), cabinet.end())
  }

  max(widest, right * inch - reached)
}

// Presses n on a suggested cabinet, and returns whether its stretch now has the first suggestion.
fn check_next(edit app: App) -> Bool {
  (before, at, row) = (app.plan.value, app.cursor.wall, app.cursor.row)
  (left, right) = stretches(app.wall(), row)
      .first_where(((_, end)) => app.cursor.position < end * inch)
    else panic("a suggested cabinet is in a stretch")
  had = suggested(app.wall(), row).filter(item => left * inch <= item.start < right * inch)
  (stock, first) = (before.catalog.for_row(row), filled_afresh(before, at, row, left, right))
  wanted = if stock.any(width => width <= widest_space(had, left, right)) {
    first
  } else {
    laid(before, at, row, left, right, suggest_after(had.size, (right - left) * inch, stock))
  }

  if wanted == had {
    expect edits.fill_next(edit app) fails _
    expect app.plan.value == before
    return wanted == first
  }

  edits.fill_next(edit app)
  expect app.wall().items.filter(item => wanted.has(item)) == wanted
  expect wanted.is_empty() or app.selected().map(spot => app.plan.item(spot)) == wanted[0]
  for other, wall in app.plan.walls {
    expect wall.items.filter(item => other != at or not wanted.has(item))
      == before.walls[other].items.filter(item => other != at or not had.has(item))
  }

  app.undo()
  expect app.plan.value == before
  app.redo()
  wanted == first
}

test "n changes just its stretch, and comes round to the first suggestion" (seed: u64) {
  set_time_limit(120s)
  var rng = random.new(seed)
  var app = App(random_room(edit rng, fills: true))
  for _ in 0..15 {
    change = Change.all[rng.below(Change.all.size)]
    _ = make(edit app, change, u64(rng.below(1_000_000))) catch _ { "" }
    if rng.below(2) == 0 {
      edits.toggle_suggested(edit app) catch _ {}
    } else {
      wander(edit app, edit rng)
    }

    if app.selected() is not some(spot) or not app.plan.item(spot).is_suggested {
      expect edits.fill_next(edit app) fails _
      continue
    }

    var presses = 0
    while not check_next(edit app) {
      presses += 1
      expect presses <= app.wall().length / catalog.narrowest
    }
  }
}
