import ./kitchen { Kitchen }
import ./samples { filled, kitchen_of, l_shape, loose, put }

// Returns the text on the screen after these keys are typed.
fn screen_after(plan: Kitchen, keys: Str, size: (Int, Int) = (80, 24)) -> Text {
  var screen = Screen { app: App(plan) }, session = ui.Session.new(size)
  session.send_keys(keys)
  frame =
    session.render((edit provider) => with ui.View = edit provider { show_screen(edit screen) })
  frame.text()
}

const right = "\x1b[C"

test "an open space shows its suggestion, and f takes it" {
  expect screen_after(l_shape(), "").contains(`40" open. Suggested: 21" + 18", with 1" of filler`)
  expect screen_after(l_shape(), "f{right}").contains(`21" base cabinet from 1" to 22"`)
}

test "the front shows each piece to scale" {
  screen = screen_after(filled(l_shape()), right)
  expect screen.contains(
    "│▒│   21    ││   18   │║     window      ║│    24     ││   21    ││    24     ││"
  )
  expect screen.contains(
    "│▒┏━━━━━━━━━┓┌────────┐┌*────────────────┐┌───────────┐┌──────!┐▒▒┌╌╌╌╌╌╌╌╌╌╌╌┐│"
  )
}

test "keys slide a cabinet, and the screen says what stops it" {
  expect screen_after(filled(l_shape()), "{right}<<").contains(`from 7/8" to 21 7/8"`)
  expect screen_after(filled(l_shape()), "{right}.").contains("Stopped by the pinned sink base.")
}

test "the thinnest filler shows" {
  var room = kitchen_of([96])
  put(edit room.walls[0], [loose(:base, 0, 24), loose(:base, 24, 24)])
  expect screen_after(room, "{right}>").contains("│▒┃")
}

test "a long wall scrolls to the selection" {
  screen = screen_after(filled(kitchen_of([1200])), "\x1b[D")
  expect screen.contains("◀") and screen.contains("┏") and not screen.contains("▶")
}

test "any size of terminal can be drawn" {
  for size in [(1, 1), (3, 6), (10, 8), (40, 12), (300, 100)] {
    expect not screen_after(filled(l_shape()), each("", "\t", "v", "vv"), size).is_empty()
  }
}

test "the room is drawn from above, with the selected drawer pulled out" {
  screen = screen_after(filled(l_shape()), right.repeat(5))
  expect screen.contains("━━━1━━━═══════━━━━━━━━━━━━")
  expect screen.contains("▓▓▓▓▒▒▒▓sink▓▓▒DW▒███▓░░░░┃")
  expect screen.contains("╎╎╎stove2")
  expect screen.contains(`at 100" can't open: it hits`)
}

test "v shows one drawing at a time" {
  expect screen_after(l_shape(), "").contains("From above")
    and screen_after(l_shape(), "").contains("the front")
  expect not screen_after(l_shape(), "v").contains("the front")
  expect not screen_after(l_shape(), "vv").contains("From above")
}
