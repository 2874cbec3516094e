import ./samples { l_shape }

// Returns the text on the screen after these keys are typed.
fn screen_after(keys: Str) -> Text {
  var app = App(l_shape()), session = ui.Session.new((80, 24))
  session.send_keys(keys)
  frame = session.render((edit provider) => with ui.View = edit provider { show(edit app) })
  frame.text()
}

test "the arrows select a piece" {
  expect screen_after("\x1b[C\x1b[A").contains(`Wall 1, upper row, at 40"`)
}
