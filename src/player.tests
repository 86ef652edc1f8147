// Plays the program in a test, with no terminal.
import extra/term_ui as ui
import extra/tui { Frame }
import ./catalog { JobNumber }
import ./radio { Radio, Test }
import ./view { App }
import ./words { letter }

pub type Player { app: App, pub session: ui.Session = ui.Session.new((80, 24)) }

pub fn Player.new(job: JobNumber?, is_practice: Bool = false, seed: Int = 1) -> Player {
  Player { app: App.new(seed, job, is_practice) }
}

// Types the keys, and returns what's then on the screen.
pub fn Player.frame_after(edit self, keys: Str) -> Frame {
  @session.send_keys(keys, uses_alt: false)
  @session.render((edit provider) => with ui.View = edit provider { view.show(edit @app) })
}

// The same, as plain text.
pub fn Player.type_keys(edit self, keys: Str) -> Text { @frame_after(keys).text() }

// A screen's words, without its upright borders, so that a sentence can be found across its lines.
pub fn unwrapped(screen: Str) -> Text { screen.replace("│", " ").words().list().join(" ") }

pub fn keys_for(radio: Radio, test: Test) -> Text {
  match test {
    :measure(block) => "m{letter(radio, block)}"
    :inject(stage) => "i{letter(radio, :stage(stage))}"
    :replace(block) => "r{letter(radio, block)}"
  }
}
