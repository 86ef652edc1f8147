// The opening screen, on which the apprentice picks a kind of set.
import extra/term_ui as ui
import ./catalog { Level }
import ./widgets { bold, dim, plain, styled }

const wireless = `
  ╭───────────────────────╮
  │  ╭─┬─┬─┬─┬─┬─┬─┬─┬─╮  │
  │  │ │ │ │ │ │ │ │ │ │  │
  │  ╰─┴─┴─┴─┴─┴─┴─┴─┴─╯  │
  │  ●  ┴─┴─┴─╂─┴─┴─┴  ●  │
  ╰──┬─────────────────┬──╯
  `

// Returns the level, when one is picked.
pub fn show() -> Level? {
  ui.spacer()
  for line in wireless.lines() { ui.label(line, style: dim, align: :center) }
  ui.label("")
  ui.label("Find the Dead Stage", style: bold, align: :center)
  ui.label("Three silent radios are waiting. Which will you take?", align: :center)
  ui.label("")

  var picked: Level? = none
  for level in Level.all {
    key = Char("123"[Int(level)])
    ui.styled_text(
      [styled("{key}  {level.title.pad_end(13)}", bold), plain(level.summary.pad_end(50))],
      wraps: false,
      align: :center,
    )
    if ui.is_pressed(:char(key), help: level.title) { picked = level }
  }

  ui.spacer()
  picked
}
