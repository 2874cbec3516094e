// Adds a stove in the middle of a 100-foot wall of 780 cabinets. It only fits if the base cabinets
// that it lands on go right, and the upper ones go left.
import ./driver { drive, wait_for }

fn main() {
  drive((terminal, edit screen) => {
    wait_for(terminal, edit screen, "Length")
    terminal.add("1200\rc\x153\t\x153\r".bytes)
    for start in 0..1170 by 3 {
      terminal.add("ab\t{start}\rau\t{start + 30}\r".bytes)
      wait_for(terminal, edit screen, "upper cabinet from {start + 30}\"")
    }

    began = Clock.monotonic()
    for start in 570..630 by 3 {
      terminal.add("ao\t{start}\r".bytes)
      wait_for(terminal, edit screen, `1170" cabinets + 30" appliances = 1200"`)
      terminal.add("u".bytes)
      wait_for(terminal, edit screen, `1170" cabinets + 30" open = 1200"`)
    }

    per_change = (Clock.monotonic() - began) / 40
    if per_change > 100ms {
      panic("a change took {per_change}, which doesn't feel instant")
    }
  })
}
