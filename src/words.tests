import ./samples { all_radios, large_radio }

test "every block of every radio has a key of its own" {
  for radio in all_radios() {
    for block in radio.blocks() {
      expect block_named(radio, letter(radio, block)) == block
      expect block_named(radio, letter(radio, block).lower_ascii()) == block
    }
  }
}

expect block_named(large_radio(), 'h') is none
expect test_text(large_radio(), :inject(:mixer)) == "inject at C"
expect fault_text(large_radio(), :shorted(:rf)) == "valve B, in the RF amplifier, was shorted"

expect suspects_text(large_radio(), [:dead(:stage(:rf)), :dead(:supply(:z)), :shorted(:output)])
  == "B Z dead, or G shorted"

expect suspects_text(large_radio(), [:shorted(:output)]) == "G shorted"

test reading_text {
  :signal(:full)   => "clear signal"
  :signal(:weak)   => "faint signal"
  :signal(:absent) => "no signal"
  :volts(:full)    => "full voltage"
  :volts(:weak)    => "low voltage"
  :volts(:absent)  => "no voltage"
  :sound(:full)    => "loud sound"
  :sound(:weak)    => "faint sound"
  :sound(:absent)  => "no sound"
  :still_silent    => "still silent"
  :cured           => "it plays"
}

expect fault_text(large_radio(), :dead(:supply(:y))) == "valve Y, in the supply, was dead"
expect fault_text(large_radio(), :dead(:rectifier)) == "valve W, in the rectifier, was dead"
