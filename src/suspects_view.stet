// What the readings say about the suspects, as both the coach and the replay show it.
import extra/term_ui as ui
import extra/tui { Style }
import ./coach
import ./deduction { is_suspected }
import ./diagram { Mark, reading_style }
import ./job { Step }
import ./judge { Verdict }
import ./radio { Block, Fault, Radio }
import ./widgets { bold, plain, styled }
import ./words { letter, letters, reading_text, suspects_text, test_text }

// An answer's columns. Each is wide enough for text like the example, and a gap after it.
const fault_width = 12       // "D shorted"
const step_width = 32        // "step 10,000, replace valve D"
const would_read_width = 18  // "Would have read"

// How a valve is marked after a step that narrowed the suspects from `before` to `after`.
pub fn mark(before: [Fault], after: [Fault], block: Block) -> Mark {
  if is_suspected(after, block) {
    :suspect
  } else if is_suspected(before, block) {
    :just_cleared
  } else {
    :cleared
  }
}

pub fn suspects_line(radio: Radio, suspects: [Fault], suffix: Str) {
  ui.styled_text([
    styled("{suspects.size.with_noun("suspect", "suspects")}{suffix}: ", Mark.suspect.style),
    plain(suspects_text(radio, suspects)),
  ])
}

pub fn verdict_line(verdict: Verdict, before: [Fault], after: [Fault]) {
  count = before.size
  (word, color, reason): (Str, tui.Color, Text) = match verdict {
    :useful => ("Useful", :green, "It cleared {count - after.size} of {count} suspects.")
    :wasted if count == 1 => ("Wasted", :red, "The only suspect was bound to give that reading.")
    :wasted => ("Wasted", :red, "All {count} suspects would have given the same reading.")
    :lucky_repair => ("Lucky", :yellow, "It plays, but the fault could have been in another valve.")
    :sure_repair => ("Repaired", :green, "Your tests had ruled out every other valve.")
  }

  ui.styled_text([styled("{word}. ", Style { color, bold: true }), plain(reason)])
}

pub fn valve_question(radio: Radio) -> Text {
  "Ask about which valve? ({letters(radio, radio.blocks())})"
}

// A table with a row for each fault that the valve can have.
pub fn answer(radio: Radio, steps: [Step], block: Block) {
  findings = coach.findings(radio, steps, block)
  headings = if findings.any(each => each.evidence is not none) {
    "Ruled out by".pad_end(step_width) + "Would have read".pad_end(would_read_width) + "You got"
  } else {
    ""
  }

  ui.label("Valve {letter(radio, block)}".pad_end(fault_width) + headings, style: bold)
  for each in findings {
    fault = suspects_text(radio, [each.fault])
    if each.evidence is some(evidence) {
      step = "step {(evidence.at + 1).with_commas()}, {test_text(radio, evidence.step.test)}"
      ui.styled_text([
        plain(fault.pad_end(fault_width) + step.pad_end(step_width)),
        styled(
          reading_text(evidence.would_read).pad_end(would_read_width),
          reading_style(evidence.would_read),
        ),
        styled(reading_text(evidence.step.reading), reading_style(evidence.step.reading)),
      ])
    } else {
      ui.label("{fault} is still a suspect", style: Mark.suspect.style)
    }
  }
}
