// Reads keys in the ways that several screens share.
import extra/term_ui as ui
import extra/tui { Event }

// A letter's key works in either case, since the diagram's capitals invite Caps Lock.
pub fn is_letter_pressed(letter: Char, help: Str = "") -> Bool {
  ui.is_pressed(:char(letter), help: help) or ui.is_pressed(:char(letter.upper_ascii()))
}

// A key that breaks off cancels too, or its late piece could be taken for the question's answer.
pub fn is_cancel_pressed() -> Bool {
  var has_broken_off = false
  ui.on_event(event => {
    has_broken_off = is_broken_off(event)
    has_broken_off
  })

  has_broken_off or ui.is_pressed(:escape, help: "cancel") or ui.is_pressed(:backspace)
}

// Whether this is the front of a key, such as an arrow, whose last piece didn't come in time.
fn is_broken_off(event: Event) -> Bool {
  match event {
    // Esc [ and Esc O are reported in this way, even though `uses_alt` is off.
    :key(:char('[' | 'O'), :alt) => true
    :unknown(bytes) => {
      rest = bytes.strip_prefix("\x1b[") else bytes.strip_prefix("\x1bO") else return false

      // Numbers never end a key, and nor does the second [ of the Linux console's F1 to F5.
      rest.all(byte => byte is '0'..='9' | ';') or rest == "[".bytes
    }
    else => false
  }
}

// Takes any character that no earlier shortcut has.
pub fn on_typed(handle: fn(Char)) {
  ui.on_event(event => {
    :key(:char(key), :plain) = event else return false
    handle(key)
    true
  })
}
