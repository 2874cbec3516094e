// Types keys into the planner, with no terminal.
import extra/term_ui as ui
import ./app { App }
import ./kitchen { Kitchen }
import ./order
import ./samples { kitchen_of, read_section }
import ./view { Screen, show_screen }

// Returns the state, and the text on the screen, after these keys are typed.
pub fn type_keys(plan: Kitchen, keys: Str, size: (Int, Int) = (80, 24)) -> (Screen, Text) {
  var screen = Screen { app: App(plan) }, session = ui.Session.new(size)
  session.send_keys(keys, uses_alt: false)
  frame =
    session.render((edit provider) => with ui.View = edit provider { show_screen(edit screen) })
  (screen, frame.text())
}

pub fn screen_after(plan: Kitchen, keys: Str, size: (Int, Int) = (80, 24)) -> Text {
  type_keys(plan, keys, size).1
}

// Returns the order after these keys are typed on a first wall of so many inches.
pub fn order_after(length: Int, keys: Str) -> Text {
  order.write(type_keys(kitchen_of([length]), keys).0.app.plan.value)
}

pub fn warnings_in(text: Str) -> List<Text> {
  read_section(text, "Warnings").map(cells => cells.join("  "))
}

pub const right = "\x1b[C"
pub const up = "\x1b[A"

// In a new wall's dialog, these put nothing in both rows of its corner, and accept it.
pub const unfitted = "\t\t{right}{right}\t{right}{right}\r"

// These declare both rows of an empty wall as gaps.
pub const gaps = "g{up}g"
