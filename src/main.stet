// cabinets [FILE] [--order]
//
// Plans a kitchen's cabinets on the terminal. The plan is saved in FILE as it changes.
import cli
import io
import screen_io { ScreenIo }
import system
import terminal
import extra/term_ui as ui
import ./app { App }
import ./forms { WallForm }
import ./inches { inch }
import ./kitchen { Kitchen }
import ./order
import ./storage { PlanFile }
import ./view { Screen }

// Plans the cabinets along a kitchen's walls, and prints an order for them.
data Options {
  file: cli.File?,  // the plan, which is kitchen.json unless you name another
  order: Bool,      // print the plan's order, and don't open the planner
}

Options is cli.Cli { file as "FILE" }

// How long the program has to finish after a signal such as SIGTERM.
const time_to_stop = 5s
const save_interval = 500ms
const first_wall = 120 * inch

type Failure { message: LogLine }

// The plan was last read or saved at `saved_revision`.
type State { screen: Screen, file: PlanFile, saved_revision: Int = 0 }

fn State.save(edit self) {
  if @screen.app.revision == @saved_revision { return @file.keep_saved() }

  @file.save(@screen.app.plan.value)
  @saved_revision = @screen.app.revision
}

fn State.autosave(edit self) {
  @screen.save_error = none
  @save() catch e { @screen.save_error = "Not saved: {e}" }
}

fn open(path: Path) -> (PlanFile, Kitchen?) {
  storage.open(path) catch e {
    fail match e {
      storage.Damaged(damage) => Failure {
        message: "that file isn't a plan: {system.unquoted_line(damage.reason)}",
      }
      io.Error(problem) => Failure { message: "can't read the plan: {problem}" }
    }
  }
}

fn print_order(plan: Kitchen) {
  text = order.write(plan) catch e {
    for reason in e.reasons { Log.line("cabinets: {system.unquoted_line(reason)}") }
    fail Failure { message: "the plan isn't ready to order" }
  }

  io.write_stdout(text) catch e { fail Failure { message: "can't print the order: {e}" } }
}

fn plan_on_screen(take file: PlanFile, take saved: Kitchen?) -> u8 {
  is_new = saved is none
  var screen = Screen {
    app: if saved is some(plan) { App(plan) } else { App.offering(Kitchen(first_wall)) },
  }

  if is_new { screen.dialog = :wall(WallForm.changing(screen.app, 0)) }

  var state = State { screen, file }
  outcome = terminal.full_screen(time_to_stop, display => with ScreenIo = display.io() {
    ui.run(edit state, (edit draft, edit provider) => with ui.View = edit provider {
      view.show_screen(edit draft.screen)

      // A save that fails is tried again.
      if ui.every("save", save_interval) { draft.autosave() }

      // No timer runs while the program is suspended.
      ui.intercept_keys(event => {
        if event is :key(:char('z'), :ctrl) { draft.autosave() }
        false
      })
    })
  }) catch e {
    fail Failure { message: "can't use the terminal: {e}" }
  }

  // If a signal stopped the program, it exits by that signal once main has returned.
  (ending, received) = outcome
  if received is some(signal) { Signals.exit_with_signal(signal) }

  state.save() catch e {
    Console.print(storage.encode(state.screen.app.plan.value).trim_end())
    fail Failure { message: "can't save the plan, so it's printed above: {e}" }
  }

  if state.screen.wants_order { print_order(state.screen.app.plan.value) }

  match ending {
    :quit => 0
    :interrupted => 130  // as a shell reports Ctrl-C
  }
}

fn run(options: Options) -> u8 {
  path: Path = if options.file is some(file) { file.path() } else { "kitchen.json" }
  (file, saved) = open(path)
  if not options.order { return plan_on_screen(file, saved) }

  print_order(saved else fail Failure { message: "there's no plan in {path}" })
  0
}

pub fn main() -> u8 {
  options = cli.read<Options>("cabinets") catch e { return cli.report(e) }
  run(options) catch failure { io.report(1, "cabinets: {failure.message}") }
}
