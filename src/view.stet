// Chooses the screen, and handles the keys that lead from one to another.
import extra/term_ui as ui
import ./bench { Bench }
import ./bench_view
import ./replay_view { Replay }

pub type Screen = bench(Bench) | replay(Replay)

const min_columns = 80
const min_rows = 24

pub fn show(edit screen: Screen) {
  ui.with_size((columns, rows) => {
    if columns < min_columns or rows < min_rows {
      ui.text("Find the Dead Stage needs {min_columns} columns and {min_rows} rows.")
      quit_key()
    } else if show_screen(edit screen) is some(next) {
      screen = next
    }

    ui.key_help()
  })
}

// Returns the screen to go to, if a key asks for one.
fn show_screen(edit screen: Screen) -> Screen? {
  match edit screen {
    :bench(bench) => {
      bench_view.show(edit bench)
      if bench.job.is_over() and ui.is_pressed(:enter, help: "replay the job") {
        return Screen.replay(try Replay.of(bench))
      }

      if bench.prompt is :next_action { quit_key() }
      bench_view.handle_typing(edit bench)
    }
    :replay(replay) => {
      replay_view.show(edit replay)
      quit_key()
    }
  }

  none
}

fn quit_key() {
  if ui.is_pressed(:char('q'), help: "quit") { ui.quit() }
}
