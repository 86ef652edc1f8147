// What can be worked out from the readings, as both the coach and the replay show it.
import extra/term_ui as ui
import extra/tui { Style }
import ./chart { Chart }
import ./coach { Progress }
import ./diagram { Mark, reading_style }
import ./job { Step }
import ./judge { Verdict }
import ./questions { Request }
import ./radio { Block, Fault, Radio }
import ./widgets { bold, dim, plain, styled }
import ./words { letter, letters, reading_text, suspects_text, test_text }

// The columns of an answer.
const fault_width = 12
const step_width = 32
const reading_width = 18

// The coach's lines on the bench.
pub fn show(radio: Radio, steps: [Step], progress: Progress, request: Request?) {
  ui.column(padding: (1, 0), () => {
    if progress.verdict is some(verdict) {
      verdict_line(verdict, progress.before, progress.after)
      suspects_line(radio, progress.after, " left")
    } else {
      ui.label(
        "The coach knows only your readings. Press h for a hint, or v about a valve.",
        style: dim,
      )
      suspects_line(radio, progress.after, "")
    }

    match request {
      some(:hint) => hint(radio, progress.after)
      some(:about(block)) => answer(radio, steps, block)
      none => {}
    }
  })
}

// The bars go beside the words, since the bench has only three rows to spare.
fn hint(radio: Radio, suspects: [Fault]) {
  chart = Chart.new(radio, suspects, judge.best_step(radio, suspects))
  ui.row(height: :fixed(3), gap: 2, () => {
    ui.column(width: :fill, () => {
      ui.label("Hint: {test_text(radio, chart.test)}", style: bold)
      chart.show_average()
    })

    ui.column(width: :fill, () => chart.show_bars())
  })
}

pub fn valve_question(radio: Radio) -> Text {
  "Ask about which valve? ({letters(radio, radio.blocks())})"
}

// A table with a row for each fault that the valve can have.
pub fn answer(radio: Radio, steps: [Step], block: Block) {
  findings = coach.findings(radio, steps, block)
  headings = if findings.any(each => each.evidence is not none) {
    "Ruled out by".pad_end(step_width) + "Would have read".pad_end(reading_width) + "You got"
  } else {
    ""
  }

  ui.label("Valve {letter(radio, block)}".pad_end(fault_width) + headings, style: bold)
  for each in findings {
    fault = suspects_text(radio, [each.fault])
    if each.evidence is some(evidence) {
      step = "step {(evidence.at + 1).with_commas()}, {test_text(radio, evidence.step.test)}"
      ui.styled_text([
        plain(fault.pad_end(fault_width) + step.pad_end(step_width)),
        styled(
          reading_text(evidence.would_read).pad_end(reading_width),
          reading_style(evidence.would_read),
        ),
        styled(reading_text(evidence.step.reading), reading_style(evidence.step.reading)),
      ])
    } else {
      ui.label("{fault} is still a suspect", style: Mark.suspect.style)
    }
  }
}

// How a valve is marked after a step that narrowed the suspects from `before` to `after`.
pub fn mark(before: [Fault], after: [Fault], block: Block) -> Mark {
  if after.any(fault => fault.block() == block) {
    :suspect
  } else if before.any(fault => fault.block() == block) {
    :just_cleared
  } else {
    :cleared
  }
}

pub fn suspects_line(radio: Radio, suspects: [Fault], suffix: Str) {
  ui.styled_text([
    styled("{suspects.size.with_noun("suspect", "suspects")}{suffix}: ", Mark.suspect.style),
    plain(suspects_text(radio, suspects)),
  ])
}

pub fn verdict_line(verdict: Verdict, before: [Fault], after: [Fault]) {
  count = before.size
  (word, color, reason): (Str, tui.Color, Text) = match verdict {
    :useful => ("Useful", :green, "It cleared {count - after.size} of {count} suspects.")
    :wasted if count == 1 => ("Wasted", :red, "The only suspect was bound to give that reading.")
    :wasted => ("Wasted", :red, "All {count} suspects would have given the same reading.")
    :lucky_repair => ("Lucky", :yellow, "It plays, but the fault could have been in another valve.")
    :sure_repair => ("Repaired", :green, "Your tests had ruled out every other valve.")
  }

  ui.styled_text([styled("{word}. ", Style { color, bold: true }), plain(reason)])
}
