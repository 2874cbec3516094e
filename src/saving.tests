// These tests run whole copies of the program on a simulated machine, to see that no plan is lost:
// first however the planner is left, and then whatever another program does to its file.
import tasks
import extra/tui
import server/scenarios {
  HostProcess, becomes_true, read_file, remove_file, start_command, write_file,
}
import ./main
import ./samples { filled, kitchen_of, l_shape }
import ./storage
import ./typing { first_kitchen_keys }

const file = "kitchen.json"

fn saved_text() -> Text { read_file(file) else panic("the plan isn't in its file") }

fn pause(time: Duration) { _ = tasks.sleep(time) }

fn launch() -> HostProcess { start_command("", has_terminal: true) }

fn start_until(shown: Str) -> HostProcess {
  process = launch()
  expect becomes_true(1s, () => process.terminal_output().contains(shown))
  process
}

// With no file, the planner begins by asking for the first wall.
fn start_afresh() -> HostProcess { start_until("Length") }

fn start_with(contents: Str) -> HostProcess {
  write_file(file, contents)
  start_until("quit")
}

test "of two copies that change a plan at once, one saves and the other fails" with scenarios {
  scenarios.run(main.main, autostart: false, () => {
    write_file(file, storage.encode(l_shape()))
    copies = [launch(), launch()]
    expect becomes_true(1s, () => copies.all(process => process.terminal_output().contains("quit")))

    copies[0].type_text("Fq")
    copies[1].type_text("gq")
    codes = copies.map(process => process.wait_for_exit(10s))
    is_filled = saved_text() == storage.encode(filled(l_shape()))
    expect codes == if is_filled { [0, 1] } else { [1, 0] }
    expect is_filled or saved_text().contains("base_gap")
  })
}

test "a change survives a kill a second later" with scenarios {
  scenarios.run(main.main, autostart: false, () => {
    process = start_with(storage.encode(l_shape()))
    process.type_text("F")
    pause(1s)
    process.signal(:kill)
    expect saved_text() == storage.encode(filled(l_shape()))
  })
}

test "a change is saved before Ctrl-Z suspends the program" with scenarios {
  scenarios.run(main.main, autostart: false, () => {
    process = start_with(storage.encode(l_shape()))
    process.type_text("F\x1a")
    pause(1s)
    expect saved_text() == storage.encode(filled(l_shape()))
    process.signal(:kill)
  })
}

type Leaving = suspend | interrupt | hang_up | terminate | end_input

fn leave(process: HostProcess, leaving: Leaving) {
  match leaving {
    :suspend => process.type_text("\x1a")
    :interrupt => process.type_text("\x03")
    :hang_up => process.signal(:hup)
    :terminate => process.signal(:term)
    :end_input => process.close_input()
  }
}

test "however the planner is left, with any dialog open, the file has the last change"
    with scenarios {
  (leaving, dialog) = (each(Leaving.all), each("", "a", "c", "o"))
  scenarios.run(main.main, autostart: false, () => {
    process = start_with(storage.encode(l_shape()))
    process.type_text("F{dialog}")
    pause(1ms)
    leave(process, leaving)
    pause(1s)
    expect saved_text() == storage.encode(filled(l_shape()))
    process.signal(:kill)
  })
}

test "however a first wall is accepted and the planner is left, the file has it" with scenarios {
  (typed, length) = each(("", 120), ("120", 120), ("96", 96))
  (leaving, is_put_off) = (each(Leaving.all), each(false, true))
  scenarios.run(main.main, autostart: false, () => {
    process = start_afresh()
    if is_put_off {
      process.type_text("\x1b")
      pause(2s)
      expect read_file(file) is none
      process.type_text("W")
    }

    process.type_text("{typed}\r")
    pause(1ms)
    leave(process, leaving)
    pause(1s)
    expect read_file(file) == storage.encode(kitchen_of([length]))
    process.signal(:kill)
  })
}

test "accepting a saved wall as it is doesn't touch the file" with scenarios {
  scenarios.run(main.main, autostart: false, () => {
    by_hand = storage.encode(kitchen_of([120])) + "\n"
    process = start_with(by_hand)
    process.type_text("W\rq")
    expect process.wait_for_exit(10s) == 0 and saved_text() == by_hand
  })
}

test "whatever fails during a save, the file holds the old plan or the new one" with scenarios {
  scenarios.run(main.main, autostart: false, () => {
    write_file(file, storage.encode(l_shape()))
    simulate(() => {
      process = launch()
      process.type_text("F")
      pause(2s)
      process.signal(:kill)
    })

    expect saved_text() == storage.encode(l_shape())
      or saved_text() == storage.encode(filled(l_shape()))
  })
}

const alarm = "another program has changed the file"

fn screen_of(process: HostProcess) -> Text {
  var pane = tui.Pane.new(80, 24, 0)
  _ = pane.push(process.terminal_output())
  pane.frame(0).text()
}

// Returns the exit code, and the plan that was printed, if any.
fn end_with(process: HostProcess, keys: Str) -> (Int?, Text?) {
  process.type_text(keys)
  code = process.wait_for_exit(10s)
  output = process.terminal_output()
  (code, output.find_bytes(`{"catalog"`).map(at => "{output[at..].lines()[0]}\n"))
}

// It has as many bytes as the empty walls of 100" and more that it replaces.
fn other_plan() -> Text { storage.encode(kitchen_of([99])) }

type Origin = typed | opened

// Returns the planner, and what its file holds. The one that's typed is README.md's first kitchen.
fn with_saved_kitchen(origin: Origin) -> (HostProcess, Text) {
  process = if origin is :typed { start_afresh() } else { start_with(storage.encode(l_shape())) }
  if origin is :typed { process.type_text(first_kitchen_keys) }
  pause(1s)
  (process, saved_text())
}

test "a saved plan is printed at exit if another has been moved over its file" with scenarios {
  origin = each(Origin.all)
  scenarios.run(main.main, autostart: false, () => {
    (process, mine) = with_saved_kitchen(origin)
    write_file(file, other_plan())
    pause(2s)
    expect screen_of(process).contains(alarm)
    expect end_with(process, "q") == (1, mine) and read_file(file) == other_plan()
  })
}

test "the notice goes when my file is put back" with scenarios {
  origin = each(Origin.all)
  scenarios.run(main.main, autostart: false, () => {
    (process, mine) = with_saved_kitchen(origin)
    for contents in [other_plan(), mine] {
      write_file(file, contents)
      pause(2s)
      expect screen_of(process).contains(alarm) == (contents != mine)
    }

    expect end_with(process, "q") == (0, none) and read_file(file) == mine
  })
}

test "a file that's deleted is written again" with scenarios {
  origin = each(Origin.all)
  scenarios.run(main.main, autostart: false, () => {
    (process, mine) = with_saved_kitchen(origin)
    remove_file(file)
    expect end_with(process, "q") == (0, none) and read_file(file) == mine
  })
}

test "until a wall is accepted there's nothing to save, even if a file appears" with scenarios {
  scenarios.run(main.main, autostart: false, () => {
    process = start_afresh()
    pause(1s)
    process.type_text("\x1b")
    write_file(file, other_plan())
    pause(2s)
    expect end_with(process, "q") == (0, none) and read_file(file) == other_plan()
  })
}

type Step = change | undo | wait | replace | empty | delete | put_back
type Steps = List<Step> where it.size <= 8
type Ending = quit | interrupt

test "whatever happens to the file, my plan ends up in it or printed" (steps: Steps, ending: Ending)
    with scenarios {
  set_time_limit(120s)
  scenarios.run(main.main, autostart: false, () => {
    process = start_with(storage.encode(kitchen_of([100])))
    pause(1s)

    // `theirs` is what another program has left in the file, and `displaced` is what that replaced.
    var length = 100, theirs: Text? = none, displaced: Text? = none
    for step in steps {
      match step {
        :change => {
          length += 1
          process.type_text("W{length}\r")
        }
        :undo => {
          if length > 100 { length -= 1 }
          process.type_text("u")
        }
        :wait => {
          pause(2s)
          expect screen_of(process).contains(alarm) == (theirs is not none)
        }
        :replace | :empty => {
          if theirs is none { displaced = read_file(file) }
          contents = if step is :empty { "" } else { other_plan() }
          write_file(file, contents)
          theirs = contents
        }
        :delete => {
          if read_file(file) is not none { remove_file(file) }
          (theirs, displaced) = (none, none)
        }
        :put_back => if displaced.take() is some(contents) {
          write_file(file, contents)
          theirs = none
        }
      }

      pause(70ms)
    }

    mine = storage.encode(kitchen_of([length]))
    (key, usual_code) = if ending is :quit { ("q", 0) } else { ("\x03", 130) }
    (code, printed) = end_with(process, key)
    if theirs is none {
      expect code == usual_code and printed is none and read_file(file) == mine
    } else {
      expect code == 1 and printed == mine and read_file(file) == theirs
    }
  })
}

// The u is refused, which leaves a notice of its own.
test "nothing on the screen hides that the file has been changed" with scenarios {
  keys = each("u", "a", "ab", "ab5\r", "w", "c", "?", "o", "Fo", "v", "vv")
  scenarios.run(main.main, autostart: false, () => {
    (process, _) = with_saved_kitchen(:opened)
    process.type_text(keys)
    write_file(file, other_plan())
    pause(2s)
    expect screen_of(process).contains(alarm)
    expect screen_of(process).contains("nothing to undo") == (keys == "u")
    process.signal(:kill)
  })
}
