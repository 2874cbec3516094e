// Types into the built program, PROGRAM, on a terminal of its own, and checks what it draws.
//
// Keep this to starting, a key or two and quitting. Test whole screens with a ui.Session.
import ./driver { drive, wait_for }

fn main() {
  drive((terminal, edit screen) => {
    wait_for(terminal, edit screen, "Length")
    terminal.add("100\r".bytes)
    wait_for(terminal, edit screen, "100\" open. Suggested")
    terminal.add("F".bytes)
    wait_for(terminal, edit screen, "99\" cabinets + 1\" filler")
  })
}
