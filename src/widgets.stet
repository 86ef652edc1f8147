// Parts that the bench and the replay both show.
import extra/term_ui as ui
import extra/tui { Event, Frame, Run, Style }
import ./bench { Bench }
import ./catalog { level_of }
import ./questions { WrongKey }
import ./words { complaint_text }

pub const bold = Style { bold: true }
pub const dim = Style { dim: true }

pub fn plain(text: Str) -> Run { Run { text } }
pub fn styled(text: Str, style: Style) -> Run { Run { text, style } }

// A letter's key works in either case, since the diagram's capitals invite Caps Lock.
pub fn is_letter_pressed(letter: Char, help: Str = "") -> Bool {
  ui.is_pressed(:char(letter), help: help) or ui.is_pressed(:char(letter.upper_ascii()))
}

// A key that breaks off cancels too, or its late piece could be taken for the question's answer.
pub fn is_cancel_pressed() -> Bool {
  var has_broken_off = false
  ui.on_event(event => {
    has_broken_off = is_broken_off(event)
    has_broken_off
  })

  has_broken_off or ui.is_pressed(:escape, help: "cancel") or ui.is_pressed(:backspace)
}

// Whether this is the front of a key, such as an arrow, whose last piece didn't come in time.
fn is_broken_off(event: Event) -> Bool {
  match event {
    // Esc [ and Esc O are reported in this way, even though `uses_alt` is off.
    :key(:char('[' | 'O'), :alt) => true
    :unknown(bytes) => {
      rest = bytes.strip_prefix("\x1b[") else bytes.strip_prefix("\x1bO") else return false

      // Numbers never end a key, and nor does the second [ of the Linux console's F1 to F5.
      rest.all(byte => byte is '0'..='9' | ';') or rest == "[".bytes
    }
    else => false
  }
}

// Takes any character that no earlier shortcut has.
pub fn on_typed(handle: fn(Char)) {
  ui.on_event(event => {
    :key(:char(key), :plain) = event else return false
    handle(key)
    true
  })
}

// A question, and what was wrong with the last key, if anything.
pub fn question_line(question: Str, wrong_key: WrongKey?) {
  complaint = wrong_key.map(wrong => complaint_text(wrong)) else ""
  ui.styled_text(
    [styled("{question} ", bold), styled(complaint, Style { color: :yellow })],
    wraps: false,
  )
}

pub fn header(bench: Bench, status: Str) {
  kind = match bench.mode {
    :ordinary => ""
    :practice => "Practice · "
    :retry(_) => "Retry · "
  }

  ui.row(padding: (1, 0), style: Style { reverse: true }, () => {
    ui.label("{kind}Job {bench.number}: {bench.model} {level_of(bench.number).title}")
    ui.spacer()
    ui.label(status, style: bold)
  })
}

pub fn centered(picture: Frame) {
  ui.canvas(height: :fixed(picture.rows), (edit frame) => {
    frame.put_frame(max(frame.columns - picture.columns, 0) / 2, 0, picture)
  })
}
