// These tests run whole copies of the program on a simulated machine.
import tasks
import server/scenarios { HostProcess, becomes_true, read_file, start_command, write_file }
import ./main
import ./samples { filled, kitchen_of, l_shape }
import ./storage

fn saved_text() -> Text { read_file("kitchen.json") else panic("the plan is gone") }

test "of two copies that change a plan at once, one saves and the other fails" with scenarios {
  scenarios.run(main.main, autostart: false, () => {
    write_file("kitchen.json", storage.encode(l_shape()))
    copies = [start_command("", has_terminal: true), start_command("", has_terminal: true)]
    expect becomes_true(1s, () => copies.all(process => process.terminal_output().contains("quit")))

    copies[0].type_text("Fq")
    copies[1].type_text("gq")
    codes = copies.map(process => process.wait_for_exit(10s))
    is_filled = saved_text() == storage.encode(filled(l_shape()))
    expect codes == if is_filled { [0, 1] } else { [1, 0] }
    expect is_filled or saved_text().contains("base_gap")
  })
}

test "a change survives a kill a second later" with scenarios {
  scenarios.run(main.main, autostart: false, () => {
    write_file("kitchen.json", storage.encode(l_shape()))
    process = start_command("", has_terminal: true)
    expect becomes_true(1s, () => process.terminal_output().contains("quit"))

    process.type_text("F")
    _ = tasks.sleep(1s)
    process.signal(:kill)
    expect saved_text() == storage.encode(filled(l_shape()))
  })
}

test "a change is saved before Ctrl-Z suspends the program" with scenarios {
  scenarios.run(main.main, autostart: false, () => {
    write_file("kitchen.json", storage.encode(l_shape()))
    process = start_command("", has_terminal: true)
    expect becomes_true(1s, () => process.terminal_output().contains("quit"))

    process.type_text("F\x1a")
    _ = tasks.sleep(1s)
    expect saved_text() == storage.encode(filled(l_shape()))
    process.signal(:kill)
  })
}

type Leaving = suspend | interrupt | hang_up | terminate | end_input

fn leave(process: HostProcess, leaving: Leaving) {
  match leaving {
    :suspend => process.type_text("\x1a")
    :interrupt => process.type_text("\x03")
    :hang_up => process.signal(:hup)
    :terminate => process.signal(:term)
    :end_input => process.close_input()
  }
}

test "however the planner is left, with any dialog open, the file has the last change"
    with scenarios {
  (leaving, dialog) = (each(Leaving.all), each("", "a", "c", "o"))
  scenarios.run(main.main, autostart: false, () => {
    write_file("kitchen.json", storage.encode(l_shape()))
    process = start_command("", has_terminal: true)
    expect becomes_true(1s, () => process.terminal_output().contains("quit"))

    process.type_text("F{dialog}")
    _ = tasks.sleep(1ms)
    leave(process, leaving)
    _ = tasks.sleep(1s)
    expect saved_text() == storage.encode(filled(l_shape()))
    process.signal(:kill)
  })
}

test "however a first wall is accepted and the planner is left, the file has it" with scenarios {
  (typed, length) = each(("", 120), ("120", 120), ("96", 96))
  (leaving, is_put_off) = (each(Leaving.all), each(false, true))
  scenarios.run(main.main, autostart: false, () => {
    process = start_command("", has_terminal: true)
    expect becomes_true(1s, () => process.terminal_output().contains("Length"))

    if is_put_off {
      process.type_text("\x1b")
      _ = tasks.sleep(2s)
      expect read_file("kitchen.json") is none
      process.type_text("W")
    }

    process.type_text("{typed}\r")
    _ = tasks.sleep(1ms)
    leave(process, leaving)
    _ = tasks.sleep(1s)
    expect read_file("kitchen.json") == storage.encode(kitchen_of([length]))
    process.signal(:kill)
  })
}

test "accepting a saved wall as it is doesn't touch the file" with scenarios {
  scenarios.run(main.main, autostart: false, () => {
    by_hand = storage.encode(kitchen_of([120])) + "\n"
    write_file("kitchen.json", by_hand)
    process = start_command("", has_terminal: true)
    expect becomes_true(1s, () => process.terminal_output().contains("quit"))

    process.type_text("W\rq")
    expect process.wait_for_exit(10s) == 0 and saved_text() == by_hand
  })
}

test "whatever fails during a save, the file holds the old plan or the new one" with scenarios {
  scenarios.run(main.main, autostart: false, () => {
    write_file("kitchen.json", storage.encode(l_shape()))
    simulate(() => {
      process = start_command("", has_terminal: true)
      process.type_text("F")
      _ = tasks.sleep(2s)
      process.signal(:kill)
    })

    expect saved_text() == storage.encode(l_shape())
      or saved_text() == storage.encode(filled(l_shape()))
  })
}
