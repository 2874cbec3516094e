// The dialogs that open over the planner.
import extra/term_ui as ui
import extra/tui { Style }
import ./app { App, Refusal }
import ./corner { Fitting, Turn }
import ./forms { CatalogForm, ItemForm, WallForm }
import ./inches { plain }
import ./item { Kind }
import ./keys
import ./kitchen { Kitchen }
import ./looks
import ./order
import ./view { Screen }

pub type Dialog =
  | add
  | item(ItemForm)
  | wall(WallForm)
  | catalog(CatalogForm)
  | help
  | order(OrderPage)

// Unless it `is_ready`, the lines say why there's no order yet.
pub data OrderPage { lines: Frozen<List<Text>>, is_ready: Bool }

// What a dialog wants after this pass.
type Outcome = stay | close | open(Dialog) | print_order

const menu: [(Char, Kind)] = [
  ('b', :base),
  ('d', :drawers),
  ('u', :upper),
  ('t', :pantry),
  ('s', :sink),
  ('o', :stove),
  ('r', :refrigerator),
  ('h', :dishwasher),
  ('w', :window),
  ('y', :doorway),
  ('p', :pipe),
  ('f', :base_filler),
  ('F', :upper_filler),
  ('g', :base_gap),
  ('G', :upper_gap),
]

const label_width = 16

pub fn show(edit screen: Screen) {
  edit dialog = screen.dialog else return
  outcome = match edit dialog {
    :add => add_menu(screen.app)
    :item(form) => item_dialog(edit form, edit screen.app, edit screen.notice)
    :wall(form) => wall_dialog(edit form, edit screen.app, edit screen.notice)
    :catalog(form) => catalog_dialog(edit form, edit screen.app, edit screen.notice)
    :help => help_dialog()
    :order(page) => order_dialog(page, screen.save_error)
  }

  match outcome {
    :stay => {}
    :close => screen.dialog = none
    :open(next) => screen.dialog = next
    :print_order => {
      screen.wants_order = true
      ui.quit()
    }
  }
}

fn add_menu(app: App) -> Outcome {
  var outcome = Outcome.stay
  ui.dialog("add", "Add to wall {app.cursor.wall + 1}", width: :fixed(44), () => {
    ui.row(
      () => for half in menu.chunks(menu.size.ceil_div(2)) {
        ui.column(
          width: :fill,
          () => for (key, kind) in half {
            ui.label("{key}  {kind.title}")
            if ui.is_pressed(:char(key)) { outcome = :open(:item(ItemForm.adding(app, kind))) }
          },
        )
      }
    )

    ui.label("Esc cancels", style: looks.faint)
    if ui.is_pressed(:escape) { outcome = :close }
  })

  outcome
}

fn item_dialog(edit form: ItemForm, edit app: App, edit notice: Text) -> Outcome {
  title =
    "{if form.replacing is none { "Add" } else { "Change" }} the {form.item.kind.title}, in inches"
  answer = ask("item", title, notice, () => {
    var is_entered = length_field("Width", edit form.width, form.item.width)
    offered_start = form.offered_start(app)
    if length_field("From the left", edit form.start, offered_start) { is_entered = true }
    if form.item.kind.role is :appliance
        and length_field("Depth to handle", edit form.depth, form.item.depth) {
      is_entered = true
    }

    is_entered
  })

  settle(answer, edit notice, () => {
    form.submit(edit app)
    ""
  })
}

fn wall_dialog(edit form: WallForm, edit app: App, edit notice: Text) -> Outcome {
  at = form.at else app.plan.walls.size
  answer = ask("wall", "Wall {at + 1}, in inches", notice, () => {
    is_entered = length_field("Length", edit form.length, form.offered)

    // The first wall has a corner on its left only once the last wall comes around to it.
    if at > 0 {
      ui.label("Its corner with wall {at}:")
      choice("Turns", Turn.all, Turn.all.map(turn => turn.name), edit form.corner.turn)
    } else if app.plan.has_closing_corner() {
      ui.label("Its corner with wall {app.plan.walls.size}:")
    } else {
      return is_entered
    }

    if at == 0 or form.corner.turn is :inside {
      titles = Fitting.all.map(fitting => fitting.title)
      choice("Base", Fitting.all, titles, edit form.corner.base)
      choice("Upper", Fitting.all, titles, edit form.corner.upper)
    }

    ui.label("Left and Right choose", style: looks.faint)
    is_entered
  })

  settle(answer, edit notice, () => form.submit(edit app))
}

fn catalog_dialog(edit form: CatalogForm, edit app: App, edit notice: Text) -> Outcome {
  answer = ask("catalog", "Catalog widths in inches, with commas between", notice, () => {
    is_entered = text_field("Base", edit form.base, "")
    text_field("Upper", edit form.upper, "") or is_entered
  })

  settle(answer, edit notice, () => {
    form.submit(edit app)
    ""
  })
}

fn help_dialog() -> Outcome {
  var outcome = Outcome.stay
  ui.dialog("help", "Keys", width: :fixed(76), () => {
    ui.text(keys.help)
    if ui.is_pressed(:escape) or ui.is_pressed(:char('?')) or ui.is_pressed(:char('q')) {
      outcome = :close
    }
  })

  outcome
}

pub fn OrderPage.new(plan: Kitchen) -> OrderPage {
  text = order.write(plan) catch e {
    return OrderPage { lines: Frozen.of(e.reasons), is_ready: false }
  }

  OrderPage { lines: Frozen.of(text.lines().map(line => "{line}")), is_ready: true }
}

// The user must always be able to see that her plan isn't saved. This dialog is so large that it
// hides the line on which the planner says so, and so it shows `save_error` itself.
fn order_dialog(page: OrderPage, save_error: Text?) -> Outcome {
  var outcome = Outcome.stay
  title = if page.is_ready { "Order" } else { "Not ready to order" }
  ui.dialog("order", title, width: :percent(96), height: :percent(92), () => {
    lines = page.lines.value
    ui.scroll_list("lines", lines.size, at => ui.text(lines[at]))
    if save_error is some(message) { ui.label(message, style: looks.alert) }
    ui.label(
      "Arrows scroll  {if page.is_ready { "p print and quit  " } else { "" }}Esc back",
      style: looks.faint,
    )
    if page.is_ready and ui.is_pressed(:char('p')) { outcome = :print_order }
    if ui.is_pressed(:escape) or ui.is_pressed(:char('o')) or ui.is_pressed(:char('q')) {
      outcome = :close
    }
  })

  outcome
}

type Answer = waiting | accepted | canceled

// Draws a form. `fields` returns true when Enter is pressed in one of its text inputs.
fn ask(name: Str, title: Str, notice: Str, fields: fn() -> Bool) -> Answer {
  var answer = Answer.waiting
  ui.dialog(name, title, width: :fixed(66), () => {
    if fields() or ui.is_pressed(:enter) { answer = :accepted }
    if ui.is_pressed(:escape) { answer = :canceled }
    if not notice.is_empty() { ui.text(notice, style: looks.alert) }
    ui.label("Tab next field  Enter accept  Esc cancel", style: looks.faint)
  })

  answer
}

// A form that's refused stays open, and its notice says why. Otherwise `submit` returns the notice
// that the planner is to show once the form has closed, which is usually empty.
fn settle(answer: Answer, edit notice: Text, submit: fn() -> Text fails Refusal) -> Outcome {
  notice = match answer {
    :waiting => return :stay
    :canceled => ""
    :accepted => submit() catch refusal {
      notice = refusal.message
      return :stay
    }
  }

  :close
}

fn length_field(name: Str, edit typed: Text, offered: Int) -> Bool {
  text_field(name, edit typed, plain(offered))
}

fn text_field(name: Str, edit typed: Text, placeholder: Str) -> Bool {
  var is_entered = false
  ui.row(() => {
    field_label(name)
    is_entered = ui.text_input(name, edit typed, placeholder: placeholder)
  })

  is_entered
}

fn choice<T: Equal + Plain>(name: Str, options: [T], titles: [Str], edit chosen: T) {
  var at: Size = options.find(chosen) else panic("the options are all of the cases")
  ui.row(() => {
    field_label(name)
    ui.tabs(name, titles, edit at)
  })

  chosen = options[at]
}

fn field_label(name: Str) {
  style = if ui.has_focus(name) { looks.selected } else { Style {} }
  ui.label(name, style: style, width: :fixed(label_width))
}
