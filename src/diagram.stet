// Draws a radio as connected blocks, with the readings so far beside their test points.
//
// The stages run along the top. Below them is a rail for each supply, and below those are the
// supplies themselves and the rectifier that feeds them.
import extra/tui { Color, Frame, Style }
import ./job { Step }
import ./radio { Block, Radio, Reading, Stage, Strength, Supply }
import ./words { letter }

// How a block is shown. Each has a sign as well as a color, for terminals that have no colors.
pub table Mark | sign: Str | style: Style {
  plain        | " "       | Style {}
  suspect      | "?"       | Style { color: :yellow, bold: true }
  just_cleared | "-"       | Style { color: :green }
  cleared      | " "       | Style { dim: true }
  faulty       | "!"       | Style { color: :red, bold: true }
}

// A stage's box has a border on each side of its label, and the wire to the next stage has a test
// point in the middle of its three columns.
const label_width = 5
const stage_width = label_width + 2
const stage_pitch = stage_width + 3
const aerial_width = 4
const speaker_width = 5  // This includes the sound that it makes once it's mended.

// Above the signal are the boxes' tops and the oscillator's wire. Below it are the valves and the
// boxes' bottoms.
const signal_row = 2
const first_rail_row = signal_row + 3

// The power blocks' wires are placed by the joints in these edges, so that they always meet.
const rectifier_bottom = "└───────┬───────┘"
const supply_top = "┌─────┴──────┐"
const rectifier_tap = joint_in(rectifier_bottom)
const supply_joint = joint_in(supply_top)
const supply_width = supply_top.char_count()
const power_box_rows = 3

// The rectifier's tap and the supplies' are this far apart, which leaves a gap between their boxes
// and keeps them all out of the stages' columns.
const supply_pitch = 17

fn joint_in(edge: Str) -> Int {
  edge.char_list().find_where(cell => cell is '┬' | '┴') else panic("the edge has a joint")
}

table rail_color(supply: Supply) -> Color {
  :x => :cyan
  :y => :magenta
  :z => :blue
}

table strength_sign(strength: Strength) -> Str {
  :full   => "✓"
  :weak   => "~"
  :absent => "✗"
}

pub table reading_style(reading: Reading) -> Style {
  :signal(:full) or :volts(:full) or :sound(:full) or :cured => Style { color: :green }
  :signal(:weak) or :volts(:weak) or :sound(:weak) => Style { color: :yellow }
  else => Style { color: :red }
}

// The oscillator stands further left, to make room for its wire beside the aerial.
fn stage_left(stage: Stage, position: Int) -> Int {
  if stage is :oscillator { 0 } else { aerial_width + position * stage_pitch }
}

// The column where a block meets its supply's rail. No two blocks share one.
fn stage_tap(stage: Stage, position: Int) -> Int { stage_left(stage, position) + stage_width / 2 }
fn supply_tap(supply: Supply) -> Int { rectifier_tap + supply_pitch * (Int(supply) + 1) }

fn supply_left(supply: Supply) -> Int { supply_tap(supply) - supply_joint }

fn speaker_left(radio: Radio) -> Int { aerial_width + radio.wiring.size * stage_pitch }

// The supplies' test points have a row between the rails and the boxes.
fn power_top(radio: Radio) -> Int { first_rail_row + radio.supplies().size + 1 }

// The last row, along which the rectifier feeds the supplies.
fn feed_row(radio: Radio) -> Int { power_top(radio) + power_box_rows }

pub fn draw(radio: Radio, steps: [Step], mark_of: fn(Block) -> Mark) -> Frame {
  last_supply = radio.supplies().last() else panic("every radio has a supply")
  width = max(speaker_left(radio) + speaker_width, supply_left(last_supply) + supply_width)
  var frame = Frame.new((width, feed_row(radio) + 1))

  for position, stage in radio.stages() {
    draw_stage(edit frame, radio, steps, stage, position, mark_of(:stage(stage)))
  }

  draw_front_end(edit frame, radio)
  draw_speaker(edit frame, radio, steps)
  draw_power_blocks(edit frame, radio, steps, mark_of)
  draw_rails(edit frame, radio)
  frame
}

fn put_lines(edit frame: Frame, left: Int, top: Int, lines: [Str], style: Style) {
  for offset, line in lines { frame.put(left, top + offset, line, style) }
}

// A valve's label, which is `label_width` columns wide.
fn valve(radio: Radio, steps: [Step], block: Block, mark: Mark) -> Text {
  is_new = steps.any(step => step.test == :replace(block))
  if is_new and mark is :plain | :cleared {
    "{letter(radio, block)} new"
  } else {
    " ({letter(radio, block)}){mark.sign}"
  }
}

// Draws a test point's letter, and at `note` what was measured there.
fn draw_point(
  edit frame: Frame,
  radio: Radio,
  steps: [Step],
  block: Block,
  at: (Int, Int),
  note: (Int, Int),
) {
  frame.put(at.0, at.1, "{letter(radio, block)}", Style { bold: true })
  step = steps.first_where(each => each.test == :measure(block)) else return
  if step.reading is :signal(strength) | :volts(strength) {
    frame.put(note.0, note.1, strength_sign(strength), reading_style(step.reading))
  }
}

fn draw_stage(
  edit frame: Frame,
  radio: Radio,
  steps: [Step],
  stage: Stage,
  position: Int,
  mark: Mark,
) {
  left = stage_left(stage, position)
  input = if stage is :oscillator { "│" } else { "┤" }
  label = (" ".repeat((label_width - stage.label.size + 1) / 2) + stage.label).pad_end(label_width)
  put_lines(
    edit frame,
    left,
    signal_row - 1,
    [
      if stage is :mixer { "┌──┴──┐" } else { "┌─────┐" },
      "{input}{label}├",
      "│{valve(radio, steps, :stage(stage), mark)}│",
      "└──┬──┘",
    ],
    mark.style,
  )

  point = left + stage_width + 1
  frame.put(point - 1, signal_row, "───", Style {})
  draw_point(edit frame, radio, steps, :stage(stage), (point, signal_row), (point, signal_row + 1))
  if steps.first_where(each => each.test == :inject(stage)) is some(step)
      and step.reading is :sound(strength) {
    frame.put(point - 1, signal_row - 1, "↓{strength_sign(strength)}", reading_style(step.reading))
  }
}

// The aerial, and the wire that takes the oscillator's signal over it to the mixer.
fn draw_front_end(edit frame: Frame, radio: Radio) {
  mixer = radio.stages().find(:mixer)
  aerial = if mixer is none { 1 } else { 1 + stage_pitch }
  put_lines(edit frame, aerial, signal_row - 1, ["\\|/", " └─"], Style {})

  if mixer is some(position) {
    run = "─".repeat(stage_tap(:mixer, position) - aerial)
    put_lines(edit frame, aerial - 1, signal_row - 2, ["┌{run}┐", "│", "┘"], Style {})
  }
}

fn draw_speaker(edit frame: Frame, radio: Radio, steps: [Step]) {
  left = speaker_left(radio)
  put_lines(edit frame, left, signal_row - 1, [" /|", "[ |", " \\|"], Style {})
  if steps.any(step => step.reading is :cured) {
    put_lines(edit frame, left + 3, signal_row - 1, [" ♪", "))", " ♫"], reading_style(:cured))
  }
}

fn draw_power_blocks(edit frame: Frame, radio: Radio, steps: [Step], mark_of: fn(Block) -> Mark) {
  top = power_top(radio)
  put_lines(
    edit frame,
    0,
    top,
    [
      "┌───────────────┐",
      "│Rectifier {valve(radio, steps, :rectifier, mark_of(:rectifier))}│",
      rectifier_bottom,
    ],
    mark_of(:rectifier).style,
  )

  var feed = "└"
  for supply in radio.supplies() {
    block = Block.supply(supply)
    tap = supply_tap(supply)
    put_lines(
      edit frame,
      supply_left(supply),
      top,
      [supply_top, "│Supply {valve(radio, steps, block, mark_of(block))}│", "└─────┬──────┘"],
      mark_of(block).style,
    )
    draw_point(edit frame, radio, steps, block, (tap, top - 1), (tap + 2, top - 1))
    feed.add(
      "─".repeat(supply_pitch - 1) + if radio.supplies().last() == supply { "┘" } else { "┴" }
    )
  }

  // The rectifier's test point is on the feed, halfway between its own tap and the first supply's
  // box.
  (point, row) = ((rectifier_tap + supply_left(:x)) / 2, feed_row(radio))
  frame.put(rectifier_tap, row, feed, Style {})
  draw_point(edit frame, radio, steps, :rectifier, (point, row), (point + 1, row))
}

// Wires join only at a dot. The upright ones are drawn last, so that they pass over other rails.
fn draw_rails(edit frame: Frame, radio: Radio) {
  for index, supply in radio.supplies() {
    taps = stage_taps(radio, supply) + [supply_tap(supply)]
    for column in taps.sorted()[0]..taps.sorted()[taps.size - 1] {
      frame.put(column, first_rail_row + index, "─", Style { color: rail_color(supply) })
    }
  }

  for index, supply in radio.supplies() {
    style = Style { color: rail_color(supply) }
    rail = first_rail_row + index
    for column in stage_taps(radio, supply) {
      for row in first_rail_row..rail { frame.put(column, row, "│", style) }
      frame.put(column, rail, "●", style)
    }

    frame.put(supply_tap(supply), rail, "●", style)
    for row in rail + 1..power_top(radio) - 1 { frame.put(supply_tap(supply), row, "│", style) }
  }
}

fn stage_taps(radio: Radio, supply: Supply) -> List<Int> {
  var taps = List<Int>()
  for position, stage in radio.stages() {
    if radio.wiring[stage] == supply { taps.push(stage_tap(stage, position)) }
  }

  taps
}
