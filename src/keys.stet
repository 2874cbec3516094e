// What each key does in the planner.
import extra/term_ui as ui
import extra/tui { Key, Mods }
import ./app { App }
import ./dialogs { Dialog, OrderPage }
import ./edits
import ./floor
import ./forms { CatalogForm, ItemForm, WallForm }
import ./inches { inch }
import ./view { Layout, Screen }

pub const help = """
  Select   arrows  a piece, or a row       Tab  the next wall
  Walls    w  add one     W  change this one     X  remove this one
  Items    a  add a cabinet, appliance, window, doorway or pipe
           e  edit it     x  remove it           m  carry to the next wall
           p  pin it      + -  its width         d  doors or drawers
           k  keep a suggested cabinet, or let it give way again
           n  the next way to fill a suggested cabinet's stretch
  Slide    , .  an inch   < >  1/16 inch         [ ]  up to its neighbor
  Spaces   f  fill this   F  fill them all       g  declare a gap
  Plan     c  catalog     o  order               v  one drawing at a time
           u  undo        r  redo                q  quit

  * is pinned, ~ is suggested, ! has a problem, and ▒ is filler.
  Suggested cabinets give way to yours. Changes are saved.
  """

pub fn listen(edit screen: Screen) {
  ui.intercept_keys(event => {
    :key(key, mods) = event else return false
    screen.notice = ""
    press(edit screen, key, mods) catch refusal {
      screen.notice = refusal.message
      true
    }
  })
}

// Returns false for a key that means nothing here.
fn press(edit screen: Screen, key: Key, mods: Mods) -> Bool {
  edit app = screen.app
  match (key, mods) {
    (:left, :plain) => app.select_next(:left)
    (:right, :plain) => app.select_next(:right)
    (:up, :plain) => app.select_row(-1)
    (:down, :plain) => app.select_row(1)
    (:tab, :plain) => app.select_wall(:right)
    (:tab, :shift) => app.select_wall(:left)
    (:char(','), :plain) | (:left, :shift) => edits.slide(edit app, :left, inch)
    (:char('.'), :plain) | (:right, :shift) => edits.slide(edit app, :right, inch)
    (:char('<'), :plain) => edits.slide(edit app, :left, 1)
    (:char('>'), :plain) => edits.slide(edit app, :right, 1)
    (:char('['), :plain) => edits.snap(edit app, :left)
    (:char(']'), :plain) => edits.snap(edit app, :right)
    (:char('+' | '='), :plain) => edits.resize(edit app, 1)
    (:char('-'), :plain) => edits.resize(edit app, -1)
    (:char('p'), :plain) => edits.toggle_pin(edit app)
    (:char('k'), :plain) => edits.toggle_suggested(edit app)
    (:char('d'), :plain) => edits.toggle_drawers(edit app)
    (:char('m'), :plain) => edits.move_to_next_wall(edit app)
    (:char('x') | :delete, :plain) => edits.remove(edit app)
    (:char('g'), :plain) => edits.declare_gap(edit app)
    (:char('f'), :plain) => edits.fill(edit app)
    (:char('F'), :plain) => edits.fill_all(edit app)
    (:char('n'), :plain) => edits.fill_next(edit app)
    (:char('a'), :plain) => screen.dialog = :add
    (:char('e') | :enter, :plain) => screen.dialog = dialog_for_selection(app)
    (:char('w'), :plain) => screen.dialog = :wall(WallForm.adding())
    (:char('W'), :plain) => screen.dialog = :wall(WallForm.changing(app, app.cursor.wall))
    (:char('X'), :plain) => screen.notice = forms.remove_wall(edit app)
    (:char('c'), :plain) => screen.dialog = :catalog(CatalogForm(app.plan.catalog))
    (:char('o'), :plain) => screen.dialog = :order(OrderPage(app.plan.value))
    (:char('?'), :plain) => screen.dialog = :help
    (:char('u'), :plain) => app.undo()
    (:char('r'), :plain) => app.redo()
    (:char('v'), :plain) => screen.layout = Layout.all[(Int(screen.layout) + 1) % Layout.all.size]
    (:char('q'), :plain) => ui.quit()
    else => return false
  }

  true
}

// A corner is set in the dialog of the wall that it's at the left end of.
fn dialog_for_selection(app: App) -> Dialog {
  spot = app.selected() else return :add
  owner = app.plan.corner_of(floor.lay_out(app.plan.walls), spot)
    else return :item(ItemForm.changing(app))
  :wall(WallForm.changing(app, owner))
}

// The keys that are most useful for what's selected.
pub fn hints(app: App) -> Text {
  own = match app.piece().content {
    :item(_, kind) if kind.is_corner_part() => "e change the corner  a add  w new wall"
    :item(_, kind) if kind.is_fixed => "e edit  x remove  a add  w new wall"
    :item(_, _) => ",. slide  [] snap  p pin  e edit  x remove  a add"
    _ if app.cursor.row is :pipes => "a add  w new wall"
    :leftover | :bare => "g declare a gap  a add  w new wall"
    :open => "a add  f fill  F fill all  g gap  w new wall"
  }

  "{own}  o order  ? keys  q quit"
}
