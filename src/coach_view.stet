// What can be worked out from the readings, as both the coach and the replay show it.
import extra/term_ui as ui
import extra/tui { Style }
import ./bench { Request }
import ./coach { Progress }
import ./deduction { outcomes, total_left }
import ./diagram { Mark, reading_style }
import ./radio { Block, Fault, Radio, Test, minutes_for }
import ./replay { Verdict }
import ./widgets { bold, dim, plain, styled }
import ./words { reading_text, suspects_text, test_text }

// The coach's lines on the bench.
pub fn show(radio: Radio, progress: Progress, request: Request?) {
  ui.column(padding: (1, 0), () => {
    if progress.verdict is some(verdict) {
      verdict_line(verdict, progress.before, progress.after)
      suspects_line(radio, progress.after, " left")
    } else {
      ui.label("The coach knows only your readings. Press h for a hint.", style: dim)
      suspects_line(radio, progress.after, "")
    }

    if request is some(:hint) { hint(radio, progress.after) }
  })
}

// The bars go beside the words, since the bench has only three rows to spare.
fn hint(radio: Radio, suspects: [Fault]) {
  test = replay.best_step(radio, suspects)
  ui.row(height: :fixed(3), gap: 2, () => {
    ui.column(width: :fill, () => {
      ui.label("Hint: {test_text(radio, test)}", style: bold)
      leaves_line(radio, suspects, test)
    })

    ui.column(width: :fill, () => bars(radio, suspects, test))
  })
}

// How a valve is marked after a step that narrowed the suspects from `before` to `after`.
pub fn mark(before: [Fault], after: [Fault], block: Block) -> Mark {
  if after.any(fault => fault.block() == block) {
    :suspect
  } else if before.any(fault => fault.block() == block) {
    :just_cleared
  } else {
    :cleared
  }
}

pub fn suspects_line(radio: Radio, suspects: [Fault], suffix: Str) {
  ui.styled_text([
    styled("{suspects.size.with_noun("suspect", "suspects")}{suffix}: ", Mark.suspect.style),
    plain(suspects_text(radio, suspects)),
  ])
}

pub fn verdict_line(verdict: Verdict, before: [Fault], after: [Fault]) {
  count = before.size
  (word, color, reason): (Str, tui.Color, Text) = match verdict {
    :useful => ("Useful", :green, "It cleared {count - after.size} of {count} suspects.")
    :wasted if count == 1 => ("Wasted", :red, "The only suspect was bound to give that reading.")
    :wasted => ("Wasted", :red, "All {count} suspects would have given the same reading.")
    :lucky_repair => ("Lucky", :yellow, "It plays, but the fault could have been in another valve.")
    :sure_repair => ("Repaired", :green, "Your tests had ruled out every other valve.")
  }

  ui.styled_text([styled("{word}. ", Style { color, bold: true }), plain(reason)])
}

// Charts the valves that each of a test's readings would leave, with a square for each.
pub fn bars(radio: Radio, suspects: [Fault], test: Test) {
  for outcome in outcomes(radio, suspects, test).entry_list().sorted_by(each => -each.value) {
    ui.styled_text([
      plain(reading_text(outcome.key).pad_end(13)),
      styled("■".repeat(outcome.value), reading_style(outcome.key)),
      plain(" {outcome.value}"),
    ])
  }
}

pub fn leaves_line(radio: Radio, suspects: [Fault], test: Test) {
  average = F64(total_left(radio, suspects, test)) / F64(suspects.size)
  ui.label("Leaves {average.to_fixed(1)} valves on average, {minutes_for(test)} min", style: dim)
}
