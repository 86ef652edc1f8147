// What blocks, tests, readings and wrong keys are called on the screen.
import ./questions { WrongKey }
import ./radio { Block, Fault, Radio, Reading, Test }

// The stages are lettered in order from A, the rectifier is W, and the supplies are X, Y and Z.
pub spec fn is_key_for(radio: Radio, key: Char, block: Block) -> Bool {
  lower = key.lower_ascii()
  radio.is_fitted(block) and match block {
    :stage(stage) => radio.stages().get(Int(lower) - Int('a')) == stage
    :rectifier => lower == 'w'
    :supply(:x) => lower == 'x'
    :supply(:y) => lower == 'y'
    :supply(:z) => lower == 'z'
  }
}

// A block's letter names both its valve and the test point at its output.
pub fn letter(radio: Radio, block: Block) -> Char {
  claim if radio.is_fitted(block) { is_key_for(radio, result, block) }

  match block {
    :stage(stage) => {
      position = radio.stages().find(stage) else panic("only a fitted stage is ever named")
      Char("ABCDEFGHI"[position])
    }
    :rectifier => 'W'
    :supply(supply) => Char("XYZ"[Int(supply)])
  }
}

pub fn letters(radio: Radio, blocks: [Block]) -> Text {
  blocks.map(block => "{letter(radio, block)}").join(" ")
}

pub fn block_named(radio: Radio, key: Char) -> Block? {
  claim every block: Block { (result == block) == is_key_for(radio, key, block) }

  radio.blocks().first_where(block => letter(radio, block).lower_ascii() == key.lower_ascii())
}

pub fn complaint_text(wrong: WrongKey) -> Text {
  match wrong.reason {
    :no_question => "Press m, i or r first, and then a letter."
    :slip => "That was another action's key, so nothing was done."
    :no_such_block => "This set has no '{wrong.key}'."
    :into_supply => "Not into a power supply."
    :ruled_out => "Kept steps rule out {wrong.key.upper_ascii()}."
  }
}

fn block_title(block: Block) -> Str {
  match block {
    :stage(stage) => stage.title
    :supply(_) => "supply"
    :rectifier => "rectifier"
  }
}

pub fn test_text(radio: Radio, test: Test) -> Text {
  match test {
    :measure(block) => "measure at {letter(radio, block)}"
    :inject(stage) => "inject at {letter(radio, :stage(stage))}"
    :replace(block) => "replace valve {letter(radio, block)}"
  }
}

// The longest reading, such as "clear signal", and a space after it.
pub const reading_width = 13

pub table reading_text(reading: Reading) -> Str {
  :signal(:full)   => "clear signal"
  :signal(:weak)   => "faint signal"
  :signal(:absent) => "no signal"
  :volts(:full)    => "full voltage"
  :volts(:weak)    => "low voltage"
  :volts(:absent)  => "no voltage"
  :sound(:full)    => "loud sound"
  :sound(:weak)    => "faint sound"
  :sound(:absent)  => "no sound"
  :still_silent    => "still silent"
  :cured           => "it plays"
}

pub fn minutes_text(minutes: Int) -> Text { "{minutes.with_commas()} min" }

pub fn fault_text(radio: Radio, fault: Fault) -> Text {
  state = if fault is :dead(_) { "dead" } else { "shorted" }
  "valve {letter(radio, fault.block())}, in the {block_title(fault.block())}, was {state}"
}

// Lists the suspects by kind, as in "A B X dead, or A shorted".
pub fn suspects_text(radio: Radio, suspects: [Fault]) -> Text {
  var dead = "", shorted = ""
  for fault in suspects {
    edit kind = if fault is :dead(_) { dead } else { shorted }
    kind.add("{letter(radio, fault.block())} ")
  }

  var kinds = List<Text>()
  if not dead.is_empty() { kinds.push("{dead}dead") }
  if not shorted.is_empty() { kinds.push("{shorted}shorted") }
  kinds.join(", or ")
}
