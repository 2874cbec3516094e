// What the screen shows, and what each key does.
import extra/term_ui as ui
import ./app { App }
import ./inches

// This runs again after every key or timer, so change the state only inside a handler.
pub fn show(edit app: App) {
  ui.label(
    "Wall {app.cursor.wall + 1}, {app.cursor.row.title}, at {inches.show(app.piece().start)}"
  )
  if ui.is_pressed(:left) { app.select_next(:left) }
  if ui.is_pressed(:right) { app.select_next(:right) }
  if ui.is_pressed(:up) { app.select_row(-1) }
  if ui.is_pressed(:down) { app.select_row(1) }
  if ui.is_pressed(:char('q'), help: "quit") { ui.quit() }
  ui.key_help()
}
