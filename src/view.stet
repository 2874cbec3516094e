// What the screen shows.
import extra/term_ui as ui
import extra/tui { Style }
import ./above
import ./app { App }
import ./catalog { suggest }
import ./dialogs { Dialog }
import ./front
import ./inches { show }
import ./item { Row }
import ./keys
import ./looks
import ./run

// More than any panel has rows for.
const most_problems_shown = 100

// Which drawings are shown. A small terminal gives more detail to one at a time.
pub type Layout = both | above | front

// `notice` says why the last key did nothing, or less than was asked. A dialog opens with none, and
// a form shows its own until it closes.
pub data Screen {
  app: App,
  dialog: Dialog? = none,
  layout: Layout = :both,
  notice: Text = "",
  save_error: Text? = none,
  // The user has quit in order to have the order printed.
  wants_order: Bool = false,
}

// This runs again after every key or timer, so change the state only inside a handler.
pub fn show_screen(edit screen: Screen) {
  ui.with_size((_, rows) => match screen.layout {
    :both => {
      room_panels(screen.app)
      front_panel(screen.app, :fixed((rows * 2 / 5).clamp(12, 20)))
    }
    :above => room_panels(screen.app)
    :front => front_panel(screen.app, :fill)
  })

  ui.label(selection_line(screen.app), style: Style { bold: true })
  has_notice = screen.dialog is none and not screen.notice.is_empty()
  if has_notice { ui.label(screen.notice, style: looks.alert) }
  if screen.save_error is some(message) {
    ui.label(message, style: looks.alert)
  } else if not has_notice {
    ui.label(tally_line(screen.app), style: Style { dim: true })
  }

  ui.label(keys.hints(screen.app))
  if screen.dialog is none { keys.listen(edit screen) } else { dialogs.show(edit screen) }
}

fn room_panels(app: App) {
  ui.row(height: :fill, () => {
    title = if app.cursor.row is :upper { "From above, upper row" } else { "From above" }
    ui.panel(
      title,
      width: :weighted(3),
      () => ui.canvas((edit frame) => above.draw(edit frame, app)),
    )
    checks_panel(app)
  })
}

fn checks_panel(app: App) {
  problems = app.problems.value
  ui.panel(
    if problems.is_empty() { "Checks" } else { "Checks ({problems.size})" },
    width: :weighted(2),
    () => {
      if problems.is_empty() {
        ui.text("Every wall adds up, and everything opens.", style: Style { color: :green })
      }

      // The selected item's problems come first, since the rest may not fit.
      selected = app.selected()
      ordered = problems.sorted_by(problem => selected is none or problem.spot != selected)
      for problem in ordered.first_items(most_problems_shown) {
        ui.text(
          problem.message,
          style: if problem.severity is :unfinished { Style {} } else { Style { color: :red } },
        )
      }
    },
  )
}

fn front_panel(app: App, height: ui.Length) {
  title =
    "Wall {app.cursor.wall + 1} of {app.plan.walls.size} from the front, {show(app.wall().length)}"
  ui.panel(title, height: height, () => ui.canvas((edit frame) => front.draw(edit frame, app)))
}

fn selection_line(app: App) -> Text {
  piece = app.piece()
  place = "from {show(piece.start)} to {show(piece.end())}"
  match piece.content {
    :item(at, kind) => {
      item = app.wall().items[at]
      state = if item.is_pinned {
        ", pinned"
      } else if item.is_suggested {
        ", suggested"
      } else {
        ""
      }

      "{show(piece.width)} {kind.title} {place}{state}"
    }
    :leftover => "{show(piece.width)} filler {place}"
    :bare => "{show(piece.width)} bare wall {place}"
    :open if app.cursor.row is :pipes => "No pipes {place}"
    :open => {
      widths = suggest(piece.width, app.plan.catalog.for_row(app.cursor.row))
      left = piece.width - widths.sum()
      filler = if left == 0 { "no filler" } else { "{show(left)} of filler" }
      terms = widths.chunks_by(width => width).map(same => {
        if same.size > 2 {
          "{same.size} x {show(same[0])}"
        } else {
          same.map(width => show(width)).join(" + ")
        }
      })

      "{show(piece.width)} open. Suggested: {terms.join(" + ")}, with {filler}"
    }
  }
}

fn tally_line(app: App) -> Text {
  row: Row = if app.cursor.row is :upper { :upper } else { :base }
  tally = run.tally(app.wall(), row, app.plan.catalog)
  terms = [
    (tally.cabinets, "cabinets"),
    (tally.appliances, "appliances"),
    (tally.fillers, "filler"),
    (tally.gaps, "gaps"),
    (tally.open, "open"),
  ]
    .filter(((length, _)) => length > 0)
    .map(((length, name)) => "{show(length)} {name}")

  "{row.name}: {terms.join(" + ")} = {show(app.wall().length)}"
}
