// dead-stage
//
// Runs the trainer on the terminal until the user quits.
import cli
import io
import screen_io { ScreenIo }
import terminal
import extra/term_ui as ui
import ./catalog { JobNumber }
import ./view { App }

// Practice finding the one fault in an invented valve radio.
data Options {
  job: JobNumber?,  // Start on this job. The same number always gives the same radio and fault.
  practice: Bool,   // Start with practice on, so that a coach helps at the bench.
}

Options is cli.Cli { job as "JOB" }

// How long the program has to finish after a signal such as SIGTERM.
const time_to_stop = 5s

// Takes over the terminal, runs the view until it ends, and then puts the terminal back.
fn run_on_screen(edit app: App) -> ui.Ending {
  (ending, received) = terminal.full_screen(time_to_stop, screen => with ScreenIo = screen.io() {
    ui.run(
      edit app,
      ui.Options { uses_alt: false, uses_mouse: false },
      (edit draft, edit provider) => with ui.View = edit provider { view.show(edit draft) },
    )
  })

  // If a signal stopped the program, it exits by that signal once main has returned.
  if received is some(signal) { Signals.exit_with_signal(signal) }
  ending
}

fn main() -> u8 {
  options = cli.read<Options>("dead-stage") catch e { return cli.report(e) }
  var app = App.new(Random.below(Int.max_value()), options.job, options.practice)
  ending = run_on_screen(edit app) catch e {
    return io.report(1, "dead-stage: can't use the terminal: {e}")
  }

  match ending {
    :quit => 0
    :interrupted => 130  // as a shell reports Ctrl-C
  }
}
