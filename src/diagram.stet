// Draws a radio as connected blocks, with the readings so far beside their test points.
//
// The stages run along the top. Below them is a rail for each supply, and below those are the
// supplies themselves and the rectifier that feeds them.
import extra/tui { Color, Frame, Style }
import ./job { Step }
import ./radio { Block, Radio, Reading, Stage, Strength, Supply }
import ./words { letter }

// How a block is shown. Each has a sign as well as a color, for terminals that have no colors.
pub table Mark | sign: Str | style: Style {
  plain        | " "       | Style {}
  suspect      | "?"       | Style { color: :yellow, bold: true }
  just_cleared | "-"       | Style { color: :green }
  cleared      | " "       | Style { dim: true }
  faulty       | "!"       | Style { color: :red, bold: true }
}

const stage_width = 7
const stage_pitch = 10
const signal_row = 2
const first_rail_row = 5

table rail_color(supply: Supply) -> Color {
  :x => :cyan
  :y => :magenta
  :z => :blue
}

table strength_sign(strength: Strength) -> Str {
  :full   => "✓"
  :weak   => "~"
  :absent => "✗"
}

pub table reading_style(reading: Reading) -> Style {
  :signal(:full) or :volts(:full) or :sound(:full) or :cured => Style { color: :green }
  :signal(:weak) or :volts(:weak) or :sound(:weak) => Style { color: :yellow }
  else => Style { color: :red }
}

// The oscillator stands further left, to make room for its wire beside the aerial.
fn stage_left(stage: Stage, position: Int) -> Int {
  if stage is :oscillator { 0 } else { 4 + position * stage_pitch }
}

// The column where a block meets its supply's rail. No two blocks share one.
fn stage_tap(stage: Stage, position: Int) -> Int { stage_left(stage, position) + stage_width / 2 }
fn supply_tap(supply: Supply) -> Int { 25 + 17 * Int(supply) }

fn speaker_left(radio: Radio) -> Int { 4 + radio.wiring.size * stage_pitch }
fn power_top(radio: Radio) -> Int { first_rail_row + radio.supplies().size + 1 }

pub fn draw(radio: Radio, steps: [Step], mark_of: fn(Block) -> Mark) -> Frame {
  last_supply = radio.supplies().last() else panic("every radio has a supply")
  width = max(speaker_left(radio) + 5, supply_tap(last_supply) + 8)
  var frame = Frame.new((width, power_top(radio) + 4))

  for position, stage in radio.stages() {
    draw_stage(edit frame, radio, steps, stage, position, mark_of(:stage(stage)))
  }

  draw_front_end(edit frame, radio)
  draw_speaker(edit frame, radio, steps)
  draw_power_blocks(edit frame, radio, steps, mark_of)
  draw_rails(edit frame, radio)
  frame
}

fn put_lines(edit frame: Frame, left: Int, top: Int, lines: [Str], style: Style) {
  for offset, line in lines { frame.put(left, top + offset, line, style) }
}

// A valve's label, which is five columns wide.
fn valve(radio: Radio, steps: [Step], block: Block, mark: Mark) -> Text {
  is_new = steps.any(step => step.test == :replace(block))
  if is_new and mark is :plain | :cleared {
    "{letter(radio, block)} new"
  } else {
    " ({letter(radio, block)}){mark.sign}"
  }
}

// Draws a test point's letter, and at `note` what was measured there.
fn draw_point(
  edit frame: Frame,
  radio: Radio,
  steps: [Step],
  block: Block,
  at: (Int, Int),
  note: (Int, Int),
) {
  frame.put(at.0, at.1, "{letter(radio, block)}", Style { bold: true })
  step = steps.first_where(each => each.test == :measure(block)) else return
  if step.reading is :signal(strength) | :volts(strength) {
    frame.put(note.0, note.1, strength_sign(strength), reading_style(step.reading))
  }
}

fn draw_stage(
  edit frame: Frame,
  radio: Radio,
  steps: [Step],
  stage: Stage,
  position: Int,
  mark: Mark,
) {
  left = stage_left(stage, position)
  input = if stage is :oscillator { "│" } else { "┤" }
  label = (" ".repeat((5 - stage.label.size + 1) / 2) + stage.label).pad_end(5)
  put_lines(
    edit frame,
    left,
    signal_row - 1,
    [
      if stage is :mixer { "┌──┴──┐" } else { "┌─────┐" },
      "{input}{label}├",
      "│{valve(radio, steps, :stage(stage), mark)}│",
      "└──┬──┘",
    ],
    mark.style,
  )

  point = left + stage_width + 1
  frame.put(point - 1, signal_row, "───", Style {})
  draw_point(edit frame, radio, steps, :stage(stage), (point, signal_row), (point, signal_row + 1))
  if steps.first_where(each => each.test == :inject(stage)) is some(step)
      and step.reading is :sound(strength) {
    frame.put(point - 1, signal_row - 1, "↓{strength_sign(strength)}", reading_style(step.reading))
  }
}

// The aerial, and the wire that takes the oscillator's signal over it to the mixer.
fn draw_front_end(edit frame: Frame, radio: Radio) {
  mixer = radio.stages().find(:mixer)
  aerial = if mixer is none { 1 } else { 1 + stage_pitch }
  put_lines(edit frame, aerial, signal_row - 1, ["\\|/", " └─"], Style {})

  if mixer is some(position) {
    run = "─".repeat(stage_tap(:mixer, position) - aerial)
    put_lines(edit frame, aerial - 1, signal_row - 2, ["┌{run}┐", "│", "┘"], Style {})
  }
}

fn draw_speaker(edit frame: Frame, radio: Radio, steps: [Step]) {
  left = speaker_left(radio)
  put_lines(edit frame, left, signal_row - 1, [" /|", "[ |", " \\|"], Style {})
  if steps.any(step => step.reading is :cured) {
    put_lines(edit frame, left + 3, signal_row - 1, [" ♪", "))", " ♫"], reading_style(:cured))
  }
}

fn draw_power_blocks(edit frame: Frame, radio: Radio, steps: [Step], mark_of: fn(Block) -> Mark) {
  top = power_top(radio)
  feed_row = top + 3
  put_lines(
    edit frame,
    0,
    top,
    [
      "┌───────────────┐",
      "│Rectifier {valve(radio, steps, :rectifier, mark_of(:rectifier))}│",
      "└───────┬───────┘",
    ],
    mark_of(:rectifier).style,
  )

  var feed = "└"
  for supply in radio.supplies() {
    block = Block.supply(supply)
    tap = supply_tap(supply)
    put_lines(
      edit frame,
      tap - 6,
      top,
      ["┌─────┴──────┐", "│Supply {valve(radio, steps, block, mark_of(block))}│", "└─────┬──────┘"],
      mark_of(block).style,
    )
    draw_point(edit frame, radio, steps, block, (tap, top - 1), (tap + 2, top - 1))
    feed.add("─".repeat(16) + if radio.supplies().last() == supply { "┘" } else { "┴" })
  }

  frame.put(8, feed_row, feed, Style {})
  draw_point(edit frame, radio, steps, :rectifier, (13, feed_row), (14, feed_row))
}

// Wires join only at a dot. The upright ones are drawn last, so that they pass over other rails.
fn draw_rails(edit frame: Frame, radio: Radio) {
  for index, supply in radio.supplies() {
    taps = stage_taps(radio, supply) + [supply_tap(supply)]
    for column in taps.sorted()[0]..taps.sorted()[taps.size - 1] {
      frame.put(column, first_rail_row + index, "─", Style { color: rail_color(supply) })
    }
  }

  for index, supply in radio.supplies() {
    style = Style { color: rail_color(supply) }
    rail = first_rail_row + index
    for column in stage_taps(radio, supply) {
      for row in first_rail_row..rail { frame.put(column, row, "│", style) }
      frame.put(column, rail, "●", style)
    }

    frame.put(supply_tap(supply), rail, "●", style)
    for row in rail + 1..power_top(radio) - 1 { frame.put(supply_tap(supply), row, "│", style) }
  }
}

fn stage_taps(radio: Radio, supply: Supply) -> List<Int> {
  var taps = List<Int>()
  for position, stage in radio.stages() {
    if radio.wiring[stage] == supply { taps.push(stage_tap(stage, position)) }
  }

  taps
}
