// Types keys into the planner, with no terminal.
import extra/term_ui as ui
import ./app { App }
import ./kitchen { Kitchen }
import ./order
import ./samples { kitchen_of }
import ./view { Screen, show_screen }

// Returns the text on the screen after these keys are typed into a session that's under way.
pub fn type_into(edit screen: Screen, edit session: ui.Session, keys: Str) -> Text {
  session.send_keys(keys, uses_alt: false)
  frame =
    session.render((edit provider) => with ui.View = edit provider { show_screen(edit screen) })
  frame.text()
}

// Returns the state, and the text on the screen, after these keys are typed.
pub fn type_keys(plan: Kitchen, keys: Str, size: (Int, Int) = (80, 24)) -> (Screen, Text) {
  var screen = Screen { app: App(plan) }, session = ui.Session.new(size)
  text = type_into(edit screen, edit session, keys)
  (screen, text)
}

pub fn plan_after(plan: Kitchen, keys: Str) -> Kitchen { type_keys(plan, keys).0.app.plan.value }

pub fn notice_after(plan: Kitchen, keys: Str) -> Text { type_keys(plan, keys).0.notice }

pub fn screen_after(plan: Kitchen, keys: Str, size: (Int, Int) = (80, 24)) -> Text {
  type_keys(plan, keys, size).1
}

// Returns the order after these keys are typed on a first wall of so many inches.
pub fn order_after(length: Int, keys: Str) -> Text {
  order.write(plan_after(kitchen_of([length]), keys))
}

pub const right = "\x1b[C"
pub const up = "\x1b[A"

// In a new wall's dialog, these put nothing in both rows of its corner, and accept it.
pub const unfitted = "\t\t{right}{right}\t{right}{right}\r"

// These declare both rows of an empty wall as gaps.
pub const gaps = "g{up}g"

// In an empty folder, these make and fill README.md's first kitchen.
pub const first_kitchen_keys = "144\raw\t42\ras\t42\rpw126\rao\t48\rpar\r]pF"

// Its order, which is the same as before cabinets could be suggested.
pub const first_order: [u8] = embed "older/first_order.txt"
