// Plays the program in a test, with no terminal.
import extra/term_ui as ui
import ./catalog { JobNumber }
import ./view { App }

pub type Player { app: App, pub session: ui.Session = ui.Session.new((80, 24)) }

pub fn Player.new(job: JobNumber?) -> Player { Player { app: App.new(1, job) } }

// Types the keys, and returns what's then on the screen.
pub fn Player.type_keys(edit self, keys: Str) -> Text {
  @session.send_keys(keys, uses_alt: false)
  frame = @session.render((edit provider) => with ui.View = edit provider { view.show(edit @app) })
  frame.text()
}
