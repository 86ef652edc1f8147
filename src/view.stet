// Chooses the screen, and handles the keys that lead from one to another.
import random
import extra/term_ui as ui
import ./bench { Bench }
import ./bench_view
import ./catalog { JobNumber }
import ./help_view
import ./keyboard { is_letter_pressed }
import ./menu_view
import ./replay { Replay }
import ./replay_keys
import ./replay_view

type Screen = menu | bench(Bench) | replay(Replay)

pub type App {
  rng: random.Rng,
  screen: Screen,
  is_practice: Bool,  // The menu's setting, for the sets that are picked from now on.
  shows_help: Bool = false,
}

const min_columns = 80
const min_rows = 24

// Starts on the given job, or else at the menu. The seed decides which jobs the menu gives, and
// which faults retries hide.
pub fn App.new(seed: Int, job: JobNumber?, is_practice: Bool) -> App {
  App {
    rng: random.new(seed),
    screen: if job is some(number) { :bench(Bench.new(number, is_practice)) } else { :menu },
    is_practice,
  }
}

pub fn show(edit app: App) {
  ui.with_size((columns, rows) => {
    if columns < min_columns or rows < min_rows {
      ui.text("Find the Dead Stage needs {min_columns} columns and {min_rows} rows.")
      quit_key()
    } else {
      if show_screen(edit app, columns) is some(next) { app.screen = next }
      if app.shows_help and help_view.show(columns, rows) { app.shows_help = false }
    }

    ui.key_help()
  })
}

// Returns the screen to go to, if a key asks for one.
fn show_screen(edit app: App, columns: Size) -> Screen? {
  match edit app.screen {
    :menu => {
      if menu_view.show(edit app.is_practice) is some(level) {
        return :bench(Bench.new(level.any_job(edit app.rng), app.is_practice))
      }

      common_keys(edit app.shows_help)
    }
    :bench(bench) => {
      bench_view.show(edit bench)
      if bench.job.is_over() {
        if ui.is_pressed(:enter, help: "replay the job") {
          return :replay(Replay.of(bench) else panic("a job that's over has a replay"))
        }

        if asks_for_new_job() { return :menu }
      }

      if bench.question is none { common_keys(edit app.shows_help) }
      bench_view.handle_typing(edit bench)
    }
    :replay(replay) => {
      if replay_keys.handle(edit replay, columns, edit app.rng) is some(retry) {
        return :bench(retry)
      }

      replay_view.show(replay)
      if not replay.is_asking() {
        if asks_for_new_job() { return :menu }
        common_keys(edit app.shows_help)
      }
    }
  }

  none
}

fn asks_for_new_job() -> Bool { is_letter_pressed('n', help: "new job") }

fn common_keys(edit shows_help: Bool) {
  if ui.is_pressed(:char('?'), help: "help") { shows_help = true }
  quit_key()
}

fn quit_key() {
  if is_letter_pressed('q', help: "quit") { ui.quit() }
}
