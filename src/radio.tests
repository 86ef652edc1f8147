import ./samples { large_radio, small_radio }

fn read_large(fault: Fault, test: Test) -> Reading { large_radio().reading(fault, test) }

expect small_radio().faults().size == 7
expect large_radio().faults().size == 18

test "a dead stage stops the signal, and an injection after it is heard" {
  fault = Fault.dead(:stage(:first_if))
  expect read_large(fault, :measure(:stage(:mixer))) == :signal(:full)
  expect read_large(fault, :measure(:stage(:first_if))) == :signal(:absent)
  expect read_large(fault, :inject(:mixer)) == :sound(:absent)
  expect read_large(fault, :inject(:first_if)) == :sound(:full)
  expect read_large(fault, :measure(:supply(:x))) == :volts(:full)
}

test "a dead oscillator stops the mixer, and a test signal can stand in for it" {
  fault = Fault.dead(:stage(:oscillator))
  expect read_large(fault, :measure(:stage(:rf))) == :signal(:full)
  expect read_large(fault, :measure(:stage(:mixer))) == :signal(:absent)
  expect read_large(fault, :inject(:rf)) == :sound(:absent)
  expect read_large(fault, :inject(:oscillator)) == :sound(:full)
}

test "a dead supply stops every stage that shares it" {
  fault = Fault.dead(:supply(:y))
  expect read_large(fault, :measure(:supply(:y))) == :volts(:absent)
  expect read_large(fault, :measure(:rectifier)) == :volts(:full)
  expect read_large(fault, :measure(:stage(:mixer))) == :signal(:absent)
  expect read_large(fault, :inject(:detector)) == :sound(:absent)
  expect read_large(fault, :inject(:audio)) == :sound(:full)
}

test "a shorted valve weakens the other stages on its supply" {
  fault = Fault.shorted(:first_if)
  expect read_large(fault, :measure(:supply(:x))) == :volts(:weak)
  expect read_large(fault, :measure(:supply(:y))) == :volts(:full)
  expect read_large(fault, :measure(:stage(:mixer))) == :signal(:weak)
  expect read_large(fault, :measure(:stage(:first_if))) == :signal(:absent)
  expect read_large(fault, :inject(:audio)) == :sound(:weak)
}

test "only the faulty valve's replacement cures the set" {
  expect read_large(:shorted(:rf), :replace(:stage(:rf))) == :cured
  expect read_large(:shorted(:rf), :replace(:supply(:x))) == :still_silent
}
