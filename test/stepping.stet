// Steps through all 100 ways to fill a 100-foot wall from the standard catalog.
import ./driver { drive, wait_for }

fn main() {
  drive((terminal, edit screen) => {
    wait_for(terminal, edit screen, "Length")
    terminal.add("1200\rF".bytes)
    wait_for(terminal, edit screen, `1200" cabinets = 1200"`)

    began = Clock.monotonic()
    for count in List.filled_by(99, at => 35 + at) + [34] {
      // Selecting the last cabinet first makes every n change the line that's waited for.
      terminal.add("\x1b[D".bytes)
      wait_for(terminal, edit screen, `to 1200", suggested`)
      terminal.add("n".bytes)
      widest = 1200.ceil_div(count).round_up(3)
      wait_for(terminal, edit screen, "from 0\" to {widest}\", suggested")
    }

    per_key = (Clock.monotonic() - began) / 100
    if per_key > 100ms { panic("an n took {per_key}, which doesn't feel instant") }
  })
}
