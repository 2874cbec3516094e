// What each key does in the planner.
import extra/term_ui as ui
import extra/tui { Key, Mods }
import ./app { App }
import ./edits
import ./inches { inch }
import ./view { Layout, Screen }

pub fn listen(edit screen: Screen) {
  ui.intercept_keys(event => {
    :key(key, mods) = event else return false
    screen.notice = ""
    press(edit screen, key, mods) catch refusal {
      screen.notice = refusal.message
      true
    }
  })
}

// Returns false for a key that means nothing here.
fn press(edit screen: Screen, key: Key, mods: Mods) -> Bool {
  edit app = screen.app
  match (key, mods) {
    (:left, :plain) => app.select_next(:left)
    (:right, :plain) => app.select_next(:right)
    (:up, :plain) => app.select_row(-1)
    (:down, :plain) => app.select_row(1)
    (:tab, :plain) => app.select_wall(:right)
    (:tab, :shift) => app.select_wall(:left)
    (:char(','), :plain) | (:left, :shift) => edits.slide(edit app, :left, inch)
    (:char('.'), :plain) | (:right, :shift) => edits.slide(edit app, :right, inch)
    (:char('<'), :plain) => edits.slide(edit app, :left, 1)
    (:char('>'), :plain) => edits.slide(edit app, :right, 1)
    (:char('['), :plain) => edits.snap(edit app, :left)
    (:char(']'), :plain) => edits.snap(edit app, :right)
    (:char('+' | '='), :plain) => edits.resize(edit app, 1)
    (:char('-'), :plain) => edits.resize(edit app, -1)
    (:char('p'), :plain) => edits.toggle_pin(edit app)
    (:char('d'), :plain) => edits.toggle_drawers(edit app)
    (:char('m'), :plain) => edits.move_to_next_wall(edit app)
    (:char('x') | :delete, :plain) => edits.remove(edit app)
    (:char('g'), :plain) => edits.declare_gap(edit app)
    (:char('f'), :plain) => edits.fill(edit app)
    (:char('F'), :plain) => edits.fill_all(edit app)
    (:char('u'), :plain) => app.undo()
    (:char('r'), :plain) => app.redo()
    (:char('v'), :plain) => screen.layout = Layout.all[(Int(screen.layout) + 1) % Layout.all.size]
    (:char('q'), :plain) => ui.quit()
    else => return false
  }

  true
}

// The keys that are most useful for what's selected.
pub fn hints(app: App) -> Text {
  own = match app.piece().content {
    :item(_, kind) if kind.is_fixed => "arrows select"
    :item(_, _) => ",. slide  [] snap  p pin  +- width  x remove"
    :leftover | :open => "f fill  F fill all  g declare a gap"
  }

  "{own}  q quit"
}
