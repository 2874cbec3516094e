import ./inches { inch }
import ./samples { filled, kitchen_of, l_shape }

test "the selection steps through a run, and on around the corner" {
  var app = App(l_shape()), seen = List<Text>()
  for _ in 0..8 {
    app.select_next(:right)
    seen.push("{app.cursor.wall}:{app.piece().kind()?.name else "space"}")
  }

  expect seen.join(" ")
    == "0:sink 0:dishwasher 0:space 0:base_strip 0:base_void 1:base_void 1:base_strip 1:stove"
}

test "left of the first piece is the last, and up is what's over it" {
  var app = App(l_shape())
  app.select_next(:left)
  expect app.cursor.wall == 1 and app.piece().kind() == :refrigerator

  app.select_wall(:right)
  app.select_next(:right)
  app.select_row(-1)
  app.select_row(-1)
  expect app.piece().kind() == :window
}

test "undo and redo bring back the plan and its problems" {
  var app = App(l_shape())
  app.commit(filled(l_shape()), app.cursor)
  expect not app.problems.value.any(problem => problem.stops_order())

  app.undo()
  expect app.plan.value == l_shape() and app.problems.value == checks.problems(l_shape())
  expect app.undo() fails Refusal { .. }
  app.redo()
  expect app.plan.value == filled(l_shape())

  app.undo()
  app.commit(kitchen_of([50]), app.cursor)
  expect app.redo() fails Refusal { .. }
}

test "the cursor stays on a wall when its own goes" {
  var app = App(l_shape())
  app.select_next(:left)
  app.commit(kitchen_of([50]), app.cursor)
  expect app.cursor == Cursor { wall: 0, row: :base, position: 50 * inch - 1 }
}
