// Plays the program in a test, with no terminal.
import extra/term_ui as ui
import extra/tui { Frame }
import /test/key_codes { enter, right }
import ./catalog { JobNumber }
import ./radio { Radio, Test }
import ./view { App }
import ./words { letter }

pub type Player {
  app: App,
  pub session: ui.Session = ui.Session.new((80, 24)),
  screen: Text = "",  // What `type_keys` last returned.
}

pub fn Player.new(job: JobNumber?, is_practice: Bool = false, seed: Int = 1) -> Player {
  Player { app: App.new(seed, job, is_practice) }
}

// Types the keys, and returns what's then on the screen.
pub fn Player.frame_after(edit self, keys: Str) -> Frame {
  @session.send_keys(keys, uses_alt: false)
  @session.render((edit provider) => with ui.View = edit provider { view.show(edit @app) })
}

// The same, as plain text.
pub fn Player.type_keys(edit self, keys: Str) -> Text {
  @screen = @frame_after(keys).text()
  @screen
}

// Starts a job and types the keys. Job 30000 has seven stages, A to G, and its valve D is dead.
pub fn player_after(
  keys: Str,
  job: JobNumber = 30_000,
  is_practice: Bool = false,
  seed: Int = 1,
) -> Player {
  var player = Player.new(job, is_practice, seed)
  _ = player.type_keys(keys)
  player
}

pub fn screen_after(keys: Str, job: JobNumber = 30_000, is_practice: Bool = false) -> Text {
  player_after(keys, job, is_practice).screen
}

// The keys that finish a job, followed by those that lead to a page of its replay.
pub fn to_page(job_keys: Str, page: Size) -> Text { job_keys + enter + right.repeat(page) }

// The parts of a screen of 24 rows.
const prompt_row = 22
pub const console_rows = 14  // The header and a console's diagram.

pub fn header_of(screen: Str) -> Text { screen.lines()[0] }
pub fn above_prompt(screen: Str) -> Text { screen.lines()[..prompt_row].join("\n") }
pub fn prompt_of(screen: Str) -> Text { screen.lines()[prompt_row] }
pub fn key_line_of(screen: Str) -> Text { screen.lines()[prompt_row + 1] }

// A screen's words, without its upright borders, so that a sentence can be found across its lines.
pub fn unwrapped(screen: Str) -> Text { screen.replace("│", " ").words().list().join(" ") }

pub fn keys_for(radio: Radio, test: Test) -> Text {
  match test {
    :measure(block) => "m{letter(radio, block)}"
    :inject(stage) => "i{letter(radio, :stage(stage))}"
    :replace(block) => "r{letter(radio, block)}"
  }
}
