// Tells the apprentice all that the replay assumes they know.
import extra/term_ui as ui
import ./keyboard { is_letter_pressed }
import ./widgets { bold }

const topics: List<(Text, Text)> = [
  (
    "The set",
    "The signal passes from left to right. Each block has a valve, and a test point at its output"
      + " with the same letter. The rectifier feeds the supplies, and each supply powers the stages"
      + " on its rail. Wires join only at a ●.",
  ),
  (
    "The fault",
    "One valve is at fault. A dead valve passes nothing, and nor does a stage with no"
      + " power. In a console, a stage's valve may be shorted instead. That passes nothing too, and"
      + " drags its supply low, so the other stages on that rail only pass a faint signal.",
  ),
  (
    "Measure",
    "A signal tells you about every stage before the point. A mixer needs its oscillator as well. W, X, Y and Z give a voltage.",
  ),
  (
    "Inject",
    "A test signal stands in for all that feeds the point. The sound from the speaker tells you about all the other stages.",
  ),
  ("Replace", "A new valve cures the set if the old one was at fault."),
  (
    "Practice",
    "On the menu, p turns it on or off. A coach then shows the suspects, and h gives a hint. v and a"
      + " letter asks whether that valve is still a suspect, or which step ruled it out. Both are"
      + " free, and Esc clears them. v also works in any replay.",
  ),
  (
    "Retry",
    "In a replay, t puts the set back on the bench, as practice, just before that page's step, or"
      + " else at the start. A fault is hidden afresh among the suspects at that point. p and a"
      + " letter does the same, but plants the fault in that valve, if it's a suspect then.",
  ),
]

const title_width = 11  // "The fault" and a gap.

// On a shorter screen, there's no room for blank lines between the topics.
const rows_for_gaps = 30

// Covers all of the screen's rows but the key line, so that no scraps show around it. Returns
// whether a key has closed it.
pub fn show(columns: Size, rows: Size) -> Bool {
  var is_closed = false
  (width, height): (ui.Length, ui.Length) = (:fixed(columns), :fixed(rows - 1))
  gap = if rows >= rows_for_gaps { 1 } else { 0 }
  ui.dialog("help", "How to find the fault", width, height, gap, () => {
    for (title, explanation) in topics {
      ui.row(() => {
        ui.label(title, style: bold, width: :fixed(title_width))
        ui.text(explanation, width: :fill)
      })
    }

    is_closed = ui.is_pressed(:escape, help: "close")
      or ui.is_pressed(:enter)
      or ui.is_pressed(:char('?'))
      or is_letter_pressed('q')
  })

  is_closed
}
