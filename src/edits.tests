import ./samples { dead_corner, kitchen_of, layout, loose, pinned }

// Returns an L whose first wall has these items, with the last of them selected.
fn app_with(items: [Item]) -> App {
  var app = App(kitchen_of([120, 96]))
  for item in items {
    put(edit app, 0, item) catch _ { panic("a sample item doesn't fit") }
  }

  app
}

test "the selection follows a slide, which says what stops it" {
  var app = app_with([pinned(:stove, 40, 30), loose(:base, 0, 12)])
  slide(edit app, :right, 100 * inch)
  expect app.piece().start == 28 * inch and app.piece().kind() == :base
  expect slide(edit app, :right, 1) fails Refusal { message: "Stopped by the pinned stove." }
}

test "a pinned item doesn't slide or change walls until it's unpinned" {
  var app = app_with([pinned(:sink, 40, 30)])
  expect snap(edit app, :left) fails Refusal { .. }
  expect move_to_next_wall(edit app) fails Refusal { .. }
  toggle_pin(edit app)
  snap(edit app, :left)
  expect layout(app.wall()) == "sink@0"
}

test "a cabinet steps through the catalog, and grows whichever way has room" {
  var app = app_with([pinned(:stove, 46, 30), loose(:base, 3, 9), loose(:drawers, 12, 30)])
  resize(edit app, 1)
  expect layout(app.wall()) == "base@3 drawers@12 stove@46" and app.piece().width == 33 * inch
  resize(edit app, 1)
  expect layout(app.wall()) == "base@0 drawers@9 stove@46" and app.piece().width == 36 * inch
  expect resize(edit app, 1) fails Refusal { .. }
  resize(edit app, -1)
  expect app.piece().width == 33 * inch
}

test "a cabinet that can't grow to the right grows to the left, and its filler stays put" {
  var app = app_with([pinned(:stove, 57, 30), loose(:base_filler, 54, 3), loose(:base, 30, 24)])
  resize(edit app, 1)
  expect layout(app.wall()) == "base@27 base_filler@54 stove@57"
}

test "an item that's carried to the next wall snaps to its first free place" {
  var app = App(kitchen_of([120, 96], dead_corner))
  put(edit app, 0, loose(:refrigerator, 10, 36))
  move_to_next_wall(edit app)
  expect app.cursor.wall == 1
    and app.piece().start == 27 * inch
    and app.piece().kind() == :refrigerator

  app.select_next(:left)
  expect remove(edit app) fails Refusal { .. }
}

test "a space is filled or declared a gap, and nothing else is" {
  var app = app_with([loose(:doorway, 43, 77)])
  expect fill(edit app) fails Refusal { .. }
  expect declare_gap(edit app) fails Refusal { .. }

  app.select_next(:left)
  fill(edit app)
  toggle_drawers(edit app)
  app.select_row(-1)
  declare_gap(edit app)
  expect layout(app.wall()) == "upper_gap@0 drawers@1 base@22 doorway@43"

  app.undo()
  fill_all(edit app)
  expect fill_all(edit app) fails Refusal { .. }
}
