// Types into the built program, PROGRAM, on a terminal of its own, and checks what it draws.
import exec
import net
import settings
import tasks
import extra/tui
import ./key_codes { end, enter, left }

// Plays the program's output on `screen`, which is a terminal emulator, until that shows `text`.
fn wait_for(terminal: net.Conn, edit screen: tui.Pane, text: Str) {
  while not screen.frame(0).text().contains(text) {
    output = tasks.limit_waits(10s, () => terminal.next()) catch _ { none }
    _ = screen.push(output else panic("it didn't show {text}, but {screen.frame(0).text()}"))
  }
}

fn main() {
  program = settings.program("PROGRAM") else panic("PROGRAM isn't set")
  options = exec.Start {
    input: :terminal,
    output: :terminal,
    rows: 24,
    columns: 80,
    input_permit: exec.any_input(),
  }

  :started(child) = exec.start("{program} 30000", options) else panic("it didn't start")
  terminal = Exec.stream(child, :input) else panic("it has no terminal")
  var screen = tui.Pane.new(80, 24, 0)
  wait_for(terminal, edit screen, "Job 30000")
  terminal.add("mr".bytes)
  wait_for(terminal, edit screen, "nothing was done")

  // Neither giving up with a question open nor an arrow in two pieces adds to the time below.
  terminal.add("ersyr".bytes)
  wait_for(terminal, edit screen, "Replace which valve?")
  terminal.add("\x1b[".bytes)
  wait_for(terminal, edit screen, "What next?")
  terminal.add("Dmcrd".bytes)
  wait_for(terminal, edit screen, "It plays!")
  terminal.add("{enter}{enter}".bytes)
  wait_for(terminal, edit screen, "Useful. It cleared 14 of 18 suspects.")
  wait_for(terminal, edit screen, "Leaves 5.7 valves")
  terminal.add(end.bytes)
  wait_for(terminal, edit screen, "You repaired it in 13 min")
  wait_for(terminal, edit screen, "lucky guess")

  // A far longer job than anyone would do.
  terminal.add("n3".bytes)
  for _ in 0..10 { terminal.add("mw".repeat(100).bytes) }
  wait_for(terminal, edit screen, "Bench time 2,000 min")
  terminal.add("sy{enter}{end}".bytes)
  wait_for(terminal, edit screen, "999 wasted (1,998 min)")

  // Retry its last step, and go on with the coach.
  terminal.add("{left}t".bytes)
  wait_for(terminal, edit screen, "Retry")
  wait_for(terminal, edit screen, "Bench time 1,998 min")
  terminal.add("mwhvw".bytes)
  wait_for(terminal, edit screen, "1,000  measure at W")
  wait_for(terminal, edit screen, "Valve W")
  terminal.add("sy{enter}{end}".bytes)
  wait_for(terminal, edit screen, "takes over after the 999 kept steps")

  // Plant a fault for another long job, and then a different one before its last step.
  terminal.add("pa".bytes)
  wait_for(terminal, edit screen, "Bench time 0 min")
  for _ in 0..10 { terminal.add("mw".repeat(100).bytes) }
  wait_for(terminal, edit screen, "Bench time 2,000 min")
  terminal.add("sy{enter}{end}{left}pw".bytes)
  wait_for(terminal, edit screen, "Kept steps rule out W.")
  terminal.add("y".bytes)
  wait_for(terminal, edit screen, "Bench time 1,998 min")
  terminal.add("ry".bytes)
  wait_for(terminal, edit screen, "It plays! The fault: valve Y")

  terminal.add("np1h".bytes)
  wait_for(terminal, edit screen, "Practice")
  wait_for(terminal, edit screen, "Hint: ")
  terminal.add("q".bytes)

  // Read to the end, since it can't end while the terminal's buffer is full.
  while tasks.limit_waits(10s, () => terminal.next()) is not none {}
  if not exec.wait_for_end(child) is :exited(0) { panic("it didn't end cleanly") }
}
