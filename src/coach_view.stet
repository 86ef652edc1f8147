// What can be worked out from the readings, as both the coach and the replay show it.
import extra/term_ui as ui
import extra/tui { Style }
import ./coach { Progress }
import ./diagram { Mark }
import ./radio { Block, Fault, Radio }
import ./replay { Verdict }
import ./widgets { dim, plain, styled }
import ./words { suspects_text }

// The coach's lines on the bench.
pub fn show(radio: Radio, progress: Progress) {
  ui.column(padding: (1, 0), () => {
    if progress.verdict is some(verdict) {
      verdict_line(verdict, progress.before, progress.after)
      suspects_line(radio, progress.after, " left")
    } else {
      ui.label("The coach knows only your readings.", style: dim)
      suspects_line(radio, progress.after, "")
    }
  })
}

// How a valve is marked after a step that narrowed the suspects from `before` to `after`.
pub fn mark(before: [Fault], after: [Fault], block: Block) -> Mark {
  if after.any(fault => fault.block() == block) {
    :suspect
  } else if before.any(fault => fault.block() == block) {
    :just_cleared
  } else {
    :cleared
  }
}

pub fn suspects_line(radio: Radio, suspects: [Fault], suffix: Str) {
  ui.styled_text([
    styled("{suspects.size.with_noun("suspect", "suspects")}{suffix}: ", Mark.suspect.style),
    plain(suspects_text(radio, suspects)),
  ])
}

pub fn verdict_line(verdict: Verdict, before: [Fault], after: [Fault]) {
  count = before.size
  (word, color, reason): (Str, tui.Color, Text) = match verdict {
    :useful => ("Useful", :green, "It cleared {count - after.size} of {count} suspects.")
    :wasted if count == 1 => ("Wasted", :red, "The only suspect was bound to give that reading.")
    :wasted => ("Wasted", :red, "All {count} suspects would have given the same reading.")
    :lucky_repair => ("Lucky", :yellow, "It plays, but the fault could have been in another valve.")
    :sure_repair => ("Repaired", :green, "Your tests had ruled out every other valve.")
  }

  ui.styled_text([styled("{word}. ", Style { color, bold: true }), plain(reason)])
}
