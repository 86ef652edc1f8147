// The opening screen, on which the apprentice picks a kind of set.
import extra/term_ui as ui
import ./catalog { Level }
import ./keyboard { is_letter_pressed }
import ./widgets { bold, dim, plain, styled }

const wireless = `
  ╭───────────────────────╮
  │  ╭─┬─┬─┬─┬─┬─┬─┬─┬─╮  │
  │  │ │ │ │ │ │ │ │ │ │  │
  │  ╰─┴─┴─┴─┴─┴─┴─┴─┴─╯  │
  │  ●  ┴─┴─┴─╂─┴─┴─┴  ●  │
  ╰──┬─────────────────┬──╯
  `

// Each choice is centered, so they only line up if they're all padded to fit the longest.
const title_width = 13
const summary_width = 50

// Returns the level, when one is picked.
pub fn show(edit is_practice: Bool) -> Level? {
  ui.spacer()
  for line in wireless.lines() { ui.label(line, style: dim, align: :center) }
  ui.label("")
  ui.label("Find the Dead Stage", style: bold, align: :center)
  ui.label("Three silent radios are waiting. Which will you take?", align: :center)
  ui.label("")

  var picked: Level? = none
  for level in Level.all {
    key = Char("123"[Int(level)])
    choice(key, level.title, level.summary)
    if ui.is_pressed(:char(key), help: level.title) { picked = level }
  }

  if is_letter_pressed('p', help: "practice") { is_practice = not is_practice }
  ui.label("")
  choice(
    'p',
    "practice",
    if is_practice {
      "Practice is on: a coach helps you at the bench"
    } else {
      "Practice is off: you work alone"
    },
  )

  ui.spacer()
  picked
}

fn choice(key: Char, title: Str, summary: Str) {
  ui.styled_text(
    [styled("{key}  {title.pad_end(title_width)}", bold), plain(summary.pad_end(summary_width))],
    wraps: false,
    align: :center,
  )
}
