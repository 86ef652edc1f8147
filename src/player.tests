// Plays the program in a test, with no terminal.
import extra/term_ui as ui
import ./bench { Bench }
import ./catalog { JobNumber }
import ./view { Screen }

pub type Player { screen: Screen, pub session: ui.Session = ui.Session.new((80, 24)) }

pub fn Player.new(number: JobNumber) -> Player { Player { screen: :bench(Bench.new(number)) } }

// Types the keys, and returns what's then on the screen.
pub fn Player.type_keys(edit self, keys: Str) -> Text {
  @session.send_keys(keys, uses_alt: false)
  frame =
    @session.render((edit provider) => with ui.View = edit provider { view.show(edit @screen) })
  frame.text()
}
