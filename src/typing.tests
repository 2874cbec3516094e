// Types keys into the planner, with no terminal.
import extra/term_ui as ui
import ./app { App }
import ./kitchen { Kitchen }
import ./view { Screen, show_screen }

// Returns the state, and the text on the screen, after these keys are typed.
pub fn type_keys(plan: Kitchen, keys: Str, size: (Int, Int) = (80, 24)) -> (Screen, Text) {
  var screen = Screen { app: App(plan) }, session = ui.Session.new(size)
  session.send_keys(keys, uses_alt: false)
  frame =
    session.render((edit provider) => with ui.View = edit provider { show_screen(edit screen) })
  (screen, frame.text())
}

pub fn screen_after(plan: Kitchen, keys: Str, size: (Int, Int) = (80, 24)) -> Text {
  type_keys(plan, keys, size).1
}

pub const right = "\x1b[C"
pub const up = "\x1b[A"
