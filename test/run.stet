// Types into the built program, PROGRAM, on a terminal of its own, and checks what it draws.
import exec
import net
import settings
import tasks
import extra/tui

// Plays the program's output on `screen`, which is a terminal emulator, until that shows `text`.
fn wait_for(terminal: net.Conn, edit screen: tui.Pane, text: Str) {
  while not screen.frame(0).text().contains(text) {
    output = tasks.limit_waits(10s, () => terminal.next()) catch _ { none }
    _ = screen.push(output else panic("it didn't show {text}, but {screen.frame(0).text()}"))
  }
}

fn main() {
  program = settings.program("PROGRAM") else panic("PROGRAM isn't set")
  options = exec.Start {
    input: :terminal,
    output: :terminal,
    rows: 24,
    columns: 80,
    input_permit: exec.any_input(),
  }

  :started(child) = exec.start(program, options) else panic("it didn't start")
  terminal = Exec.stream(child, :input) else panic("it has no terminal")
  var screen = tui.Pane.new(80, 24, 0)
  wait_for(terminal, edit screen, "Tube worms need")
  terminal.add(" d".bytes)
  wait_for(terminal, edit screen, "You drilled B")

  // Time passes by itself, and quickly after f.
  terminal.add("f".bytes)
  wait_for(terminal, edit screen, "Year 2/15")

  // A plan of two drills, of which one is taken back and the other is made.
  terminal.add("sdd...".bytes)
  wait_for(terminal, edit screen, "SURVEY +6 months")
  wait_for(terminal, edit screen, "2 moves")
  terminal.add("\x7f".bytes)
  wait_for(terminal, edit screen, "1 move ")
  terminal.add("\r".bytes)
  wait_for(terminal, edit screen, "You drilled C")

  terminal.add("v".bytes)
  wait_for(terminal, edit screen, "year 1  drilled B")

  // The same field again, where the first drill is B once more.
  terminal.add("r".bytes)
  wait_for(terminal, edit screen, "Press r again to start over")
  terminal.add("r".bytes)
  wait_for(terminal, edit screen, "again. Press space to start.")
  terminal.add("d".bytes)
  wait_for(terminal, edit screen, "You drilled B")

  terminal.add("q".bytes)
  wait_for(terminal, edit screen, "Press q again to quit")
  terminal.add("q".bytes)

  // Read to the end, since it can't end while the terminal's buffer is full.
  while tasks.limit_waits(10s, () => terminal.next()) is not none {}
  if not exec.wait_for_end(child) is :exited(0) { panic("it didn't end cleanly") }
}
