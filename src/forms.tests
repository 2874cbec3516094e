import ./samples { dead_corner, filled, kitchen_of, l_shape, layout, loose }

test "a new item snaps to the nearest free place, unless it's told where to go" {
  var app = App(kitchen_of([120]))
  ItemForm.adding(app, :base).submit(edit app)
  ItemForm.adding(app, :stove).submit(edit app)
  ItemForm { ..ItemForm.adding(app, :window), width: "30", start: "60 1/2" }.submit(edit app)
  ItemForm { ..ItemForm.adding(app, :upper), width: "12" }.submit(edit app)
  expect layout(app.wall()) == "base@0 stove@24 window@60 1/2 upper@90 1/2"
}

test "an appliance takes any size, and a cabinet only the catalog's" {
  var app = App(kitchen_of([120]))
  ItemForm { ..ItemForm.adding(app, :stove), width: "29 7/8", depth: "26.5" }.submit(edit app)
  expect app.wall().items[0].width == 478 and app.wall().items[0].depth == 424
  expect ItemForm { ..ItemForm.adding(app, :sink), width: "29 7/8" }.submit(
    edit app
  ) fails Refusal { message: "The catalog has 9, 12, 15, 18, 21, 24, 27, 30, 33, 36." }
}

test "an edit that's refused keeps the item" {
  var app = App(l_shape())
  app.select_next(:right)
  expect ItemForm { ..ItemForm.changing(app), start: each("x", "120", "1200", "100") }.submit(
    edit app
  ) fails Refusal { .. }
  expect app.plan.value == l_shape()
}

test "a cabinet that's widened pushes its neighbor ahead, and not to its other side" {
  var app = App(kitchen_of([120]))
  for item in [loose(:drawers, 42, 9), loose(:base, 30, 12)] { edits.put(edit app, 0, item) }
  ItemForm { ..ItemForm.changing(app), width: "36" }.submit(edit app)
  expect layout(app.wall()) == "base@30 drawers@66"
}

// Returns a wall with a window from 30" to 66", which is selected, and a cabinet on each side of
// it.
fn app_with_window(length: Int) -> App {
  var app = App(kitchen_of([length]))
  for item in [loose(:upper, 18, 12), loose(:upper, 66, 12), loose(:window, 30, 36)] {
    edits.put(edit app, 0, item) catch _ { panic("a sample item doesn't fit") }
  }

  app
}

test "a window that's widened pushes the cabinets beside it ahead, and not across it" {
  var app = app_with_window(140)
  ItemForm { ..ItemForm.changing(app), width: "90" }.submit(edit app)
  expect layout(app.wall()) == "upper@18 window@30 upper@120"

  ItemForm { ..ItemForm.changing(app), start: "12", width: "108" }.submit(edit app)
  expect layout(app.wall()) == "upper@0 window@12 upper@120"
}

test "a window isn't widened if the cabinet beside it only has room on its other side" {
  var app = app_with_window(96)
  (start, width) = each(("30", "60"), ("10", "56"))
  expect ItemForm { ..ItemForm.changing(app), start, width }.submit(edit app) fails Refusal {
    message: "No room: the end of the wall is in the way.",
  }

  expect layout(app.wall()) == "upper@18 window@30 upper@66"
}

test "a window isn't widened past the end of its wall" {
  var app = app_with_window(96)
  expect ItemForm { ..ItemForm.changing(app), width: "67" }.submit(edit app) fails Refusal { .. }
}

test "a window that's moved clear of its old place parts the cabinets that it lands on" {
  var app = app_with_window(140)
  ItemForm { ..ItemForm.changing(app), start: "66" }.submit(edit app)
  expect layout(app.wall()) == "upper@18 upper@54 window@66"
}

test "walls are added, changed and removed" {
  var app = App(kitchen_of([120]))
  expect WallForm { ..WallForm.adding(), length: "90" }.submit(edit app) == ""
  expect app.cursor.wall == 1 and app.wall().length == 90 * inch

  expect WallForm { ..WallForm.changing(app, 1), corner: dead_corner }.submit(edit app) == ""
  expect app.wall().length == 90 * inch and layout(app.wall()).contains("base_void")
  expect WallForm { ..WallForm.changing(app, 1), length: "20" }.submit(edit app) fails Refusal {
    message: "No room on wall 2: the end of the wall is in the way.",
  }

  expect remove_wall(edit app) == ""
  expect app.plan.value == kitchen_of([120]) and app.cursor.wall == 0
  expect remove_wall(edit app) fails Refusal { .. }
}

test "a catalog is read in any order, and has to have real widths" {
  var app = App(filled(l_shape()))
  CatalogForm { base: "24, 11 3/4,24,", upper: "30" }.submit(edit app)
  expect app.plan.catalog == Catalog { base: [188, 384], upper: [480] }
  expect CatalogForm { base: each("", "12 15", "2", "12, x"), upper: "30" }.submit(
    edit app
  ) fails Refusal { .. }
}
