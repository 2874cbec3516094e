// Slides a stove along a 100-foot wall of the narrowest cabinets, so each key refills nearly 800.
import ./driver { drive, wait_for }

fn main() {
  drive((terminal, edit screen) => {
    wait_for(terminal, edit screen, "Length")
    terminal.add("1200\rc\x153\t\x153\rao\t600\rF".bytes)
    wait_for(terminal, edit screen, `1170" cabinets + 30" appliances = 1200"`)

    began = Clock.monotonic()
    for start in 601..=700 {
      terminal.add(".".bytes)
      wait_for(terminal, edit screen, "stove from {start}\"")
    }

    wait_for(terminal, edit screen, `1167" cabinets + 30" appliances + 3" filler = 1200"`)
    per_key = (Clock.monotonic() - began) / 100
    if per_key > 100ms { panic("a slide took {per_key}, which doesn't feel instant") }
  })
}
