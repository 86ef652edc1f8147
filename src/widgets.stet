// Styles and small parts that several screens show.
import extra/term_ui as ui
import extra/tui { Frame, Run, Style }
import ./bench { Bench }
import ./catalog { level_of }
import ./questions { WrongKey }
import ./words { complaint_text }

pub const bold = Style { bold: true }
pub const dim = Style { dim: true }

pub fn plain(text: Str) -> Run { Run { text } }
pub fn styled(text: Str, style: Style) -> Run { Run { text, style } }

// A question, and what was wrong with the last key, if anything.
pub fn question_line(question: Str, wrong_key: WrongKey?) {
  complaint = wrong_key.map(wrong => complaint_text(wrong)) else ""
  ui.styled_text(
    [styled("{question} ", bold), styled(complaint, Style { color: :yellow })],
    wraps: false,
  )
}

pub fn header(bench: Bench, status: Str) {
  kind = match bench.mode {
    :ordinary => ""
    :practice => "Practice · "
    :retry(_) => "Retry · "
  }

  ui.row(padding: (1, 0), style: Style { reverse: true }, () => {
    ui.label("{kind}Job {bench.number}: {bench.model} {level_of(bench.number).title}")
    ui.spacer()
    ui.label(status, style: bold)
  })
}

pub fn centered(picture: Frame) {
  ui.canvas(height: :fixed(picture.rows), (edit frame) => {
    frame.put_frame(max(frame.columns - picture.columns, 0) / 2, 0, picture)
  })
}
