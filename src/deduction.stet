// What can be worked out from the readings alone. Nothing here is given the real fault.
import ./job { Step }
import ./radio { Block, Fault, Radio, Reading, Test, faults_can_be_told_apart, minutes_for }

// How many suspects are left after the test, if `real` is the fault.
pub spec fn left_if(radio: Radio, suspects: [Fault], test: Test, real: Fault) -> Int {
  suspects.count(fault => radio.reading(fault, test) == radio.reading(real, test))
}

// The same, added up over every fault that could be the real one.
pub spec fn left_overall(radio: Radio, suspects: [Fault], test: Test) -> Int {
  suspects.sum(real => left_if(radio, suspects, test, real))
}

// Whether all the suspects would give the same reading.
pub spec fn tells_nothing(radio: Radio, suspects: [Fault], test: Test) -> Bool {
  every a in suspects {
    every b in suspects { radio.reading(a, test) == radio.reading(b, test) }
  }
}

// Whether no measurement or injection leaves fewer suspects, or as few in less time.
pub spec fn is_unbeaten(radio: Radio, suspects: [Fault], chosen: Test) -> Bool {
  left = left_overall(radio, suspects, chosen)
  every test in radio.probes() {
    left < left_overall(radio, suspects, test)
      or (left == left_overall(radio, suspects, test) and minutes_for(chosen) <= minutes_for(test))
  }
}

// Whether there are suspects, and they're all in this block's valve.
pub spec fn all_in(suspects: [Fault], block: Block) -> Bool {
  suspects.size > 0 and every fault in suspects { fault.block() == block }
}

pub spec fn is_certain(suspects: [Fault]) -> Bool {
  suspects.first() is some(first) and all_in(suspects, first.block())
}

// The suspects that would give this reading.
pub fn narrowed(radio: Radio, suspects: [Fault], step: Step) -> List<Fault> {
  claim if suspects.all_distinct(fault => fault) { result.all_distinct(fault => fault) }
  claim every real: Fault {
    if radio.reading(real, step.test) == step.reading {
      result.size == left_if(radio, suspects, step.test, real)
    }
  }

  suspects.filter(fault => radio.reading(fault, step.test) == step.reading)
}

// Whether the test's reading is a foregone conclusion.
pub fn all_read_alike(radio: Radio, suspects: [Fault], test: Test) -> Bool {
  claim result == tells_nothing(radio, suspects, test)

  first = suspects.first() else return true
  suspects.all(fault => radio.reading(fault, test) == radio.reading(first, test))
}

// Supposes in turn that each suspect is the real fault, and adds up how many suspects the test
// would leave. Divided by the number of suspects, that's how many it leaves on average. The lower
// it is, the more informative the test.
pub fn total_left(radio: Radio, suspects: [Fault], test: Test) -> Int {
  claim result == left_overall(radio, suspects, test)

  readings = suspects.map(fault => radio.reading(fault, test))
  readings.sum(real => readings.count(reading => reading == real))
}

// The most informative measurement or injection, and the quickest of those that tie.
pub fn best_probe(radio: Radio, suspects: [Fault]) -> Test {
  claim radio.probes().has(result)
  claim is_unbeaten(radio, suspects, result)

  radio.probes().min_by(test => (total_left(radio, suspects, test), minutes_for(test)))
    else panic("every radio has a rectifier to measure")
}

// The valve to replace, if every suspect is in the same one.
pub fn certain_block(suspects: [Fault]) -> Block? {
  claim every block: Block { (result == block) == all_in(suspects, block) }

  block = (try suspects.first()).block()
  if suspects.all(fault => fault.block() == block) { block } else { none }
}

// How many suspects would give each reading that the test could have.
pub fn outcomes(radio: Radio, suspects: [Fault], test: Test) -> Map<Reading, Int> {
  claim every reading: Reading {
    (result.get(reading) else 0) == suspects.count(fault => radio.reading(fault, test) == reading)
  }

  var counts = Map<Reading, Int>()
  for fault in suspects { counts.increment(radio.reading(fault, test)) }
  counts
}

// While two valves are under suspicion, a test that tells nothing can always be beaten.
pub proof fn unbeaten_test_tells_something(radio: Radio, suspects: [Fault], chosen: Test) {
  require suspects.size > 0, every fault in suspects { radio.faults().has(fault) }
  require not is_certain(suspects), is_unbeaten(radio, suspects, chosen)
  claim not tells_nothing(radio, suspects, chosen)

  one = suspects[0]
  other = suspects.first_where(fault => fault.block() != one.block()) else return
  faults_can_be_told_apart(radio, one, other)
  telling = radio.probes()
      .first_where(test => radio.reading(one, test) != radio.reading(other, test))
    else return
  leaves_all_just_if_it_tells_nothing(radio, suspects, telling)
  leaves_all_just_if_it_tells_nothing(radio, suspects, chosen)
}

proof fn leaves_all_just_if_it_tells_nothing(radio: Radio, suspects: [Fault], test: Test) {
  claim if tells_nothing(radio, suspects, test) {
    left_overall(radio, suspects, test) == suspects.size * suspects.size
  } else {
    left_overall(radio, suspects, test) < suspects.size * suspects.size
  }
}
