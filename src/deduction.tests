import ./samples { large_radio, small_radio }

test "a signal at the detector clears all that it needed" {
  radio = small_radio()
  step = Step { test: :measure(:stage(:detector)), reading: :signal(:full) }
  expect narrowed(radio, radio.faults(), step) == [:dead(:stage(:audio)), :dead(:stage(:output))]
}

test "a silent set's last stage has nothing to tell" {
  radio = large_radio()
  expect all_read_alike(radio, radio.faults(), :measure(:stage(:output)))
  expect all_read_alike(radio, radio.faults(), :inject(:output))
  expect not all_read_alike(radio, radio.faults(), :measure(:rectifier))
}

test "an even split leaves fewer valves than a swap does" {
  radio = small_radio()
  expect total_left(radio, radio.faults(), :measure(:stage(:rf))) == 3 * 3 + 4 * 4
  expect total_left(radio, radio.faults(), :replace(:stage(:rf))) == 1 * 1 + 6 * 6
  expect best_probe(radio, radio.faults()) == :measure(:stage(:rf))
}

test "of two equally informative tests, the quicker is best" {
  suspects: List<Fault> = [:dead(:stage(:rf)), :dead(:supply(:y))]
  expect best_probe(small_radio(), suspects) == :measure(:supply(:y))
}

test "a supply can read three ways" {
  radio = large_radio()
  expect outcomes(radio, radio.faults(), :measure(:supply(:x)))
    == Map.of_pairs([(:volts(:full), 9), (:volts(:absent), 2), (:volts(:weak), 3)])
}

test "a test that only tells dead from shorted leaves every valve" {
  suspects: List<Fault> = [
    :dead(:stage(:rf)),
    :dead(:stage(:first_if)),
    :shorted(:rf),
    :shorted(:first_if),
  ]
  supply = Test.measure(:supply(:x))
  expect not all_read_alike(large_radio(), suspects, supply)
  expect total_left(large_radio(), suspects, supply) == 4 * 2
  expect best_probe(large_radio(), suspects) == :measure(:stage(:rf))
}

test "two faults of one valve need no telling apart" {
  expect certain_block([:dead(:stage(:rf)), :shorted(:rf)]) == :stage(:rf)
  expect certain_block([:dead(:stage(:rf)), :shorted(:mixer)]) is none
  expect certain_block([]) is none
}
