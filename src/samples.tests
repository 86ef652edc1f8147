// Sample radios, and the tests that can be taken on one.
import ./catalog { Order, order }
import ./radio { Radio, Test }

// RF, detector, audio and output in a line, on alternating supplies. It has 7 faults.
pub fn small_radio() -> Radio {
  Radio {
    wiring: Map.of_pairs([(:rf, :x), (:detector, :y), (:audio, :x), (:output, :y)]),
    can_short: false,
  }
}

// A radio with an oscillator, three supplies and valves that can short. It has 18 faults.
pub fn large_radio() -> Radio {
  Radio {
    wiring: Map.of_pairs([
      (:oscillator, :z),
      (:rf, :x),
      (:mixer, :y),
      (:first_if, :x),
      (:detector, :z),
      (:audio, :y),
      (:output, :x),
    ]),
    can_short: true,
  }
}

// Every different radio that some job number gives.
pub fn all_radios() -> List<Radio> {
  var found = Map<Text, Radio>()
  for number in 10_000..=39_999 {
    radio = order(number).radio
    found["{radio}"] = radio
  }

  found.values()
}

pub fn all_tests(radio: Radio) -> List<Test> {
  radio.probes() + radio.blocks().map(block => Test.replace(block))
}

// The tests that leave the job going, which is all but the swap that would cure the set.
pub fn harmless_tests(job: Order) -> List<Test> {
  all_tests(job.radio).filter(test => test != :replace(job.fault.block()))
}
