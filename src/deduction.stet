// What can be worked out from the readings alone. Nothing here is given the real fault.
import ./job { Step }
import ./radio { Block, Fault, Radio, Reading, Test, minutes_for }

// The suspects that would give this reading.
pub fn narrowed(radio: Radio, suspects: [Fault], step: Step) -> List<Fault> {
  suspects.filter(fault => radio.reading(fault, step.test) == step.reading)
}

// Whether the test's reading is a foregone conclusion.
pub fn all_read_alike(radio: Radio, suspects: [Fault], test: Test) -> Bool {
  claim result == every a in suspects {
    every b in suspects { radio.reading(a, test) == radio.reading(b, test) }
  }

  first = suspects.first() else return true
  suspects.all(fault => radio.reading(fault, test) == radio.reading(first, test))
}

// Supposes in turn that each suspect is the real fault, and adds up how many suspects the test
// would leave. Divided by the number of suspects, that's how many it leaves on average. The lower
// it is, the more informative the test.
pub fn total_left(radio: Radio, suspects: [Fault], test: Test) -> Int {
  readings = suspects.map(fault => radio.reading(fault, test))
  readings.sum(real => readings.count(reading => reading == real))
}

// The most informative measurement or injection, and the quickest of those that tie.
pub fn best_probe(radio: Radio, suspects: [Fault]) -> Test {
  claim radio.probes().has(result)
  claim every test in radio.probes() {
    total_left(radio, suspects, result) <= total_left(radio, suspects, test)
  }

  radio.probes().min_by(test => (total_left(radio, suspects, test), minutes_for(test)))
    else panic("every radio has a rectifier to measure")
}

// The valve to replace, if every suspect is in the same one.
pub fn certain_block(suspects: [Fault]) -> Block? {
  claim if result is some(block) {
    every fault in suspects { fault.block() == block }
  }

  block = (try suspects.first()).block()
  if suspects.all(fault => fault.block() == block) { block } else { none }
}

// How many suspects would give each reading that the test could have.
pub fn outcomes(radio: Radio, suspects: [Fault], test: Test) -> Map<Reading, Int> {
  var counts = Map<Reading, Int>()
  for fault in suspects { counts.increment(radio.reading(fault, test)) }
  counts
}
