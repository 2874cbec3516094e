// These tests run the real main on a fake terminal. Time is simulated, so waiting takes no time.
import sockets { FakeSignals }
import system { FakeDisk, FakeEnv, FakeLog, FakeStdin, FakeStdout }
import unix { FakeTerminal }
import ./samples { doorway_by_corner, filled, kitchen_of, l_shape }
import ./typing { first_kitchen_keys, first_order, screen_after }

with Env = FakeEnv.new(),
  Fs, Disk, FileInfo, FileControl = FakeDisk.new(),
  Log = FakeLog.new(),
  Signals = FakeSignals.new(),
  Stdin = FakeStdin { input: [], stays_open: true },
  Stdout, Console = FakeStdout.new(),
  Terminal = FakeTerminal.new()

fn store(plan: Kitchen) { Fs.files["kitchen.json"] = storage.encode(plan).into_bytes() }

fn has_logged(text: Str) -> Bool { Log.lines.any(line => line.contains(text)) }

test "q quits, and the terminal is put back" {
  run_as_written()  // If the q were lost, the program would rightly keep running.
  store(l_shape())
  Stdin.after(1s, "q")
  expect main() == 0 and Terminal.mode is :normal
  expect Stdout.out.contains("quit")
}

test "Ctrl-C isn't a success" {
  run_as_written()
  Stdin.after(1s, "\x03")
  expect main() == 130
}

test "the terminal is put back after SIGTERM" {
  run_as_written()  // If the signal were lost, the program would rightly keep running.
  Signals.after(1s, :term)
  _ = main()
  expect Terminal.mode is :normal and Signals.exit_signal == :term
}

test "it says so if there's no terminal" {
  Terminal.attached = false
  expect main() == 1 and has_logged("can't use the terminal")
}

test "a file that isn't a plan is left alone" {
  run_as_written()
  Fs.files["kitchen.json"] = copy "shopping list".bytes
  expect main() == 1 and has_logged("isn't a plan") and Fs.files["kitchen.json"] == "shopping list"
}

test "--order prints a finished plan's order, and says what's wrong with any other" {
  run_as_written()
  Env.arguments = ["--order"]
  expect main() == 1 and has_logged("there's no plan")

  store(l_shape())
  expect main() == 1
    and has_logged(`Wall 2: 17" of the base row is open.`)
    and Stdout.out.is_empty()

  store(filled(l_shape()))
  expect main() == 0 and Stdout.out == order.write(filled(l_shape()))
}

fn stored() -> Kitchen { storage.decode(Fs.files["kitchen.json"]) }

test "a change is saved however the program ends" {
  run_as_written()
  store(l_shape())
  Stdin.after(1s, "F")
  if each(true, false) { Signals.after(1001ms, :hup) } else { Stdin.after(1001ms, "\x03") }
  _ = main()
  expect order.write(stored()) == order.write(filled(l_shape()))
}

test "the first wall is saved if it's accepted as it's offered" {
  run_as_written()
  Stdin.after(1s, "\rq")
  expect main() == 0 and Fs.files.has("kitchen.json") and stored() == Kitchen(120 * inch)
}

test "no file is made if the first wall isn't accepted" {
  run_as_written()
  Stdin.after(1s, "\x1b")
  Stdin.after(2s, "q")
  expect main() == 0 and not Fs.files.has("kitchen.json")
}

test "a plan that can't be saved is printed at the end" {
  run_as_written()
  store(l_shape())
  Fs.free_bytes = 0
  Stdin.after(1s, "F")
  Stdin.after(3s, "q")
  expect main() == 1 and has_logged("can't save the plan") and Stdout.out.contains("saved:")
  expect Stdout.out.ends_with(storage.encode(filled(l_shape())))
  expect storage.encode(stored()) == storage.encode(l_shape())
}

test "p on the order's page prints it after the screen has closed" {
  run_as_written()
  store(l_shape())
  Stdin.after(1s, "Fop")
  expect main() == 0 and Stdout.out.ends_with(order.write(stored()))
}

test "cabinets across a doorway are ordered, with a warning for each" {
  run_as_written()
  store(filled(doorway_by_corner()))
  Env.arguments = ["--order"]
  expect main() == 0
  expect Stdout.out == """
    KITCHEN ORDER

    Warnings
      Wall 1: the 30" base cabinet at 90" blocks the doorway on wall 2 by 24".
      Wall 1: the 30" upper cabinet at 90" blocks the doorway on wall 2 by 12".

    Cabinets
      4 x  30"  base cabinet
      4 x  30"  upper cabinet

    End panels
      base panel   wall 1 at 0"  left of the base cabinet
      upper panel  wall 1 at 0"  left of the upper cabinet

    Countertops, 25 1/2" deep
      120"  wall 1, from 0" to 120"

    Walls: cabinets + appliances + fillers + gaps
      wall 1 base   120" + 0" + 0" + 0"  = 120"
      wall 1 upper  120" + 0" + 0" + 0"  = 120"
      wall 2 base   0" + 0" + 0" + 36"   = 36"
      wall 2 upper  0" + 0" + 0" + 36"   = 36"

    """
}

test "the first kitchen in README.md is ordered with no warning" {
  run_as_written()
  Stdin.after(1s, "{first_kitchen_keys}{each("", "\t")}op")
  expect main() == 0 and Stdout.out.ends_with(first_order)
}

const readme: [u8] = embed "../README.md"

test "README.md shows the first kitchen's screen and order as they are" {
  expect readme.contains(screen_after(kitchen_of([120]), "W{first_kitchen_keys}\t"))
  expect readme.contains(first_order)
}
