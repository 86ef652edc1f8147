// These tests run the real main on a fake terminal. Time is simulated, so waiting takes no time.
import sockets { FakeSignals }
import system { FakeEnv, FakeLog, FakeStdin, FakeStdout }
import unix { FakeTerminal }
import extra/tui
import /test/key_codes { ctrl_c }

with Env = FakeEnv.new(),
  Log = FakeLog.new(),
  Signals = FakeSignals.new(),
  Stdin = FakeStdin { input: [], stays_open: true },
  Stdout, Console = FakeStdout.new(),
  Terminal = FakeTerminal.new()

test "q quits, and the terminal is put back" {
  // If the q were lost, the program would rightly keep running.
  run_as_written()
  Stdin.after(2s, "q")
  expect main() == 0 and Terminal.mode is :normal
  expect Stdout.out.contains("Stage")
}

test "Ctrl-C isn't a success" {
  run_as_written()
  Stdin.after(1s, ctrl_c)
  expect main() == 130
}

test "the terminal is put back after SIGTERM" {
  run_as_written()  // If the signal were lost, the program would rightly keep running.
  Signals.after(1s, :term)
  _ = main()
  expect Terminal.mode is :normal and Signals.exit_signal == :term
}

test "it says so if there's no terminal" {
  Terminal.attached = false
  expect main() == 1 and Log.lines.any(line => line.contains("can't use the terminal"))
}

test "a job that isn't a number in range is refused" {
  (job, message) = each(
    ("9999", "dead-stage: JOB: must be from 10000 to 39999 (see --help)"),
    ("40000", "dead-stage: JOB: must be from 10000 to 39999 (see --help)"),
    ("abc", "dead-stage: JOB has to be an integer (see --help)"),
  )
  Env.arguments = [job]
  expect main() == 2 and Log.lines == [message]
}

test "--practice starts with practice on, with or without a job number" {
  run_as_written()

  // The output may move the cursor in place of a space, so this looks for single words.
  (line, shown) = each(("--practice", "on:"), ("--practice 30000", "30000:"))
  Env.arguments = line.words().map(word => Text(word))
  Stdin.after(2s, "q")
  expect main() == 0 and Stdout.out.contains(shown) and Stdout.out.contains("Practice")
}

// What was on the screen just before the program put the terminal back.
fn last_screen() -> Text {
  var pane = tui.Pane.new(80, 24, 0)
  _ = pane.push(Stdout.out.cut_bytes("\x1b[?1049l").0)
  pane.frame(0).text()
}

test "the last piece of an arrow isn't charged, however late it is" {
  run_as_written()

  // A piece that's only a little late still makes a whole key.
  (delay, prompt) = each(
    (20ms, "Replace which valve?"),
    (100ms, "What next?"),
    (200ms, "What next?"),
    (5s, "What next?"),
  )
  Env.arguments = ["30000"]
  Stdin.after(1s, "r")
  Stdin.after(2s, each("\x1b[", "\x1bO"))
  Stdin.after(2s + delay, "D")
  Stdin.after(10s, ctrl_c)
  expect main() == 130
  screen = last_screen()
  for text in ["The customer says", "Bench time 0 min", prompt] { expect screen.contains(text) }
}
