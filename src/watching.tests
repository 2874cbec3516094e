// Another program changes or removes the plan's file while the planner has it open.
import tasks
import extra/tui
import server/scenarios { HostProcess, read_file, remove_file, start_command, write_file }
import ./main
import ./samples { kitchen_of, l_shape }
import ./storage
import ./typing { first_kitchen_keys }

const file = "kitchen.json"
const alarm = "another program has changed the file"

fn pause(time: Duration) { _ = tasks.sleep(time) }

fn start_planner() -> HostProcess {
  process = start_command("", has_terminal: true)
  pause(1s)
  process
}

fn screen_of(process: HostProcess) -> Text {
  var pane = tui.Pane.new(80, 24, 0)
  _ = pane.push(process.terminal_output())
  pane.frame(0).text()
}

// Returns the exit code, and the plan that was printed, if any.
fn end_with(process: HostProcess, keys: Str) -> (Int?, Text?) {
  process.type_text(keys)
  code = process.wait_for_exit(10s)
  output = process.terminal_output()
  (code, output.find_bytes(`{"catalog"`).map(at => "{output[at..].lines()[0]}\n"))
}

// It has as many bytes as the empty walls of 100" and more that it replaces.
fn other_plan() -> Text { storage.encode(kitchen_of([99])) }

type Origin = typed | opened

// Returns the planner, and what its file holds. The one that's typed is README.md's first kitchen.
fn with_saved_kitchen(origin: Origin) -> (HostProcess, Text) {
  if origin is :opened { write_file(file, storage.encode(l_shape())) }

  process = start_planner()
  if origin is :typed { process.type_text(first_kitchen_keys) }
  pause(1s)
  (process, read_file(file) else panic("the plan wasn't saved"))
}

test "a saved plan is printed at exit if another has been moved over its file" with scenarios {
  origin = each(Origin.all)
  scenarios.run(main.main, autostart: false, () => {
    (process, mine) = with_saved_kitchen(origin)
    write_file(file, other_plan())
    pause(2s)
    expect screen_of(process).contains(alarm)
    expect end_with(process, "q") == (1, mine) and read_file(file) == other_plan()
  })
}

test "the notice goes when my file is put back" with scenarios {
  origin = each(Origin.all)
  scenarios.run(main.main, autostart: false, () => {
    (process, mine) = with_saved_kitchen(origin)
    for contents in [other_plan(), mine] {
      write_file(file, contents)
      pause(2s)
      expect screen_of(process).contains(alarm) == (contents != mine)
    }

    expect end_with(process, "q") == (0, none) and read_file(file) == mine
  })
}

test "a file that's deleted is written again" with scenarios {
  origin = each(Origin.all)
  scenarios.run(main.main, autostart: false, () => {
    (process, mine) = with_saved_kitchen(origin)
    remove_file(file)
    expect end_with(process, "q") == (0, none) and read_file(file) == mine
  })
}

test "until a wall is accepted there's nothing to save, even if a file appears" with scenarios {
  scenarios.run(main.main, autostart: false, () => {
    process = start_planner()
    process.type_text("\x1b")
    write_file(file, other_plan())
    pause(2s)
    expect end_with(process, "q") == (0, none) and read_file(file) == other_plan()
  })
}

type Step = change | undo | wait | replace | empty | delete | put_back
type Steps = List<Step> where it.size <= 8
type Ending = quit | interrupt

test "whatever happens to the file, my plan ends up in it or printed" (steps: Steps, ending: Ending)
    with scenarios {
  set_time_limit(120s)
  scenarios.run(main.main, autostart: false, () => {
    write_file(file, storage.encode(kitchen_of([100])))
    process = start_planner()

    // `theirs` is what another program has left in the file, and `displaced` is what that replaced.
    var length = 100, theirs: Text? = none, displaced: Text? = none
    for step in steps {
      match step {
        :change => {
          length += 1
          process.type_text("W{length}\r")
        }
        :undo => {
          if length > 100 { length -= 1 }
          process.type_text("u")
        }
        :wait => {
          pause(2s)
          expect screen_of(process).contains(alarm) == (theirs is not none)
        }
        :replace | :empty => {
          if theirs is none { displaced = read_file(file) }
          contents = if step is :empty { "" } else { other_plan() }
          write_file(file, contents)
          theirs = contents
        }
        :delete => {
          if read_file(file) is not none { remove_file(file) }
          (theirs, displaced) = (none, none)
        }
        :put_back => if displaced.take() is some(contents) {
          write_file(file, contents)
          theirs = none
        }
      }

      pause(70ms)
    }

    mine = storage.encode(kitchen_of([length]))
    (key, usual_code) = if ending is :quit { ("q", 0) } else { ("\x03", 130) }
    (code, printed) = end_with(process, key)
    if theirs is none {
      expect code == usual_code and printed is none and read_file(file) == mine
    } else {
      expect code == 1 and printed == mine and read_file(file) == theirs
    }
  })
}

// The u is refused, which leaves a notice of its own.
test "nothing on the screen hides that the file has been changed" with scenarios {
  keys = each("u", "a", "ab", "ab5\r", "w", "c", "?", "o", "Fo", "v", "vv")
  scenarios.run(main.main, autostart: false, () => {
    (process, _) = with_saved_kitchen(:opened)
    process.type_text(keys)
    write_file(file, other_plan())
    pause(2s)
    expect screen_of(process).contains(alarm)
    expect screen_of(process).contains("nothing to undo") == (keys == "u")
    process.signal(:kill)
  })
}
