// What can be worked out from the readings alone. Nothing here is given the real fault.
import ./job { Step }
import ./radio {
  Block, Fault, Radio, Reading, Test, minutes_for, rules_out, valves_can_be_ruled_out,
}

// How many suspects are left after the test, if `real` is the fault.
pub spec fn left_if(radio: Radio, suspects: [Fault], test: Test, real: Fault) -> Int {
  suspects.count(fault => radio.reading(fault, test) == radio.reading(real, test))
}

// How many of the radio's valves are still under suspicion if the test gives this reading.
pub spec fn valves_left(radio: Radio, suspects: [Fault], test: Test, reading: Reading) -> Int {
  radio.blocks().count(block => {
    suspects.any(fault => fault.block() == block and radio.reading(fault, test) == reading)
  })
}

// The same, added up over every fault that could be the real one.
pub spec fn left_overall(radio: Radio, suspects: [Fault], test: Test) -> Int {
  suspects.sum(real => valves_left(radio, suspects, test, radio.reading(real, test)))
}

// Whether all the suspects would give the same reading.
pub spec fn tells_nothing(radio: Radio, suspects: [Fault], test: Test) -> Bool {
  every a in suspects {
    every b in suspects { radio.reading(a, test) == radio.reading(b, test) }
  }
}

// Whether no measurement or injection leaves fewer valves, or as few in less time.
pub spec fn is_unbeaten(radio: Radio, suspects: [Fault], chosen: Test) -> Bool {
  left = left_overall(radio, suspects, chosen)
  every test in radio.probes() {
    left < left_overall(radio, suspects, test)
      or (left == left_overall(radio, suspects, test) and minutes_for(chosen) <= minutes_for(test))
  }
}

// Whether there are suspects, and they're all in this block's valve.
pub spec fn all_in(suspects: [Fault], block: Block) -> Bool {
  suspects.size > 0 and every fault in suspects { fault.block() == block }
}

pub spec fn is_certain(suspects: [Fault]) -> Bool {
  suspects.first() is some(first) and all_in(suspects, first.block())
}

// Whether `suspects` has every fault of the radio that agrees with these steps, and no other.
pub spec fn fits_exactly(radio: Radio, suspects: [Fault], steps: [Step]) -> Bool {
  every fault: Fault {
    suspects.has(fault)
      == (radio.faults().has(fault)
        and every step in steps { radio.reading(fault, step.test) == step.reading })
  }
}

// The radio's faults that agree with all of these steps.
pub fn suspects_after(radio: Radio, steps: [Step]) -> List<Fault> {
  claim fits_exactly(radio, result, steps)
  claim result.all_distinct(fault => fault)

  radio.faults().filter(fault => steps.all(step => radio.reading(fault, step.test) == step.reading))
}

// The suspects that would give this reading.
pub fn narrowed(radio: Radio, suspects: [Fault], step: Step) -> List<Fault> {
  claim if suspects.all_distinct(fault => fault) { result.all_distinct(fault => fault) }
  claim every real: Fault {
    if radio.reading(real, step.test) == step.reading {
      result.size == left_if(radio, suspects, step.test, real)
    }
  }

  suspects.filter(fault => radio.reading(fault, step.test) == step.reading)
}

// Whether the test's reading is a foregone conclusion.
pub fn all_read_alike(radio: Radio, suspects: [Fault], test: Test) -> Bool {
  claim result == tells_nothing(radio, suspects, test)

  first = suspects.first() else return true
  suspects.all(fault => radio.reading(fault, test) == radio.reading(first, test))
}

// Whether any suspect is in this block's valve.
pub fn is_suspected(suspects: [Fault], block: Block) -> Bool {
  suspects.any(fault => fault.block() == block)
}

// A valve that may be either dead or shorted is two suspects, but counts once here.
pub fn valve_count(radio: Radio, suspects: [Fault]) -> Int {
  radio.blocks().count(block => is_suspected(suspects, block))
}

// Supposes in turn that each suspect is the real fault, and adds up how many valves the test
// would leave. Divided by the number of suspects, that's how many it leaves on average. The lower
// it is, the more informative the test.
pub fn total_left(radio: Radio, suspects: [Fault], test: Test) -> Int {
  claim result == left_overall(radio, suspects, test)

  valves = outcomes(radio, suspects, test)
  suspects.sum(real => valves[radio.reading(real, test)])
}

// The most informative measurement or injection, and the quickest of those that tie.
pub fn best_probe(radio: Radio, suspects: [Fault]) -> Test {
  claim radio.probes().has(result)
  claim is_unbeaten(radio, suspects, result)

  radio.probes().min_by(test => (total_left(radio, suspects, test), minutes_for(test)))
    else panic("every radio has a rectifier to measure")
}

// The valve to replace, if every suspect is in the same one.
pub fn certain_block(suspects: [Fault]) -> Block? {
  claim every block: Block { (result == block) == all_in(suspects, block) }

  block = (try suspects.first()).block()
  if suspects.all(fault => fault.block() == block) { block } else { none }
}

// How many valves would be left after each reading that the test could have.
pub fn outcomes(radio: Radio, suspects: [Fault], test: Test) -> Map<Reading, Int> {
  claim every reading: Reading {
    (result.get(reading) else 0) == valves_left(radio, suspects, test, reading)
  }

  var counts = Map<Reading, Int>()
  groups = suspects.group_by(fault => radio.reading(fault, test))
  for reading, group in groups {
    invariant every seen: Reading {
      if groups.has(seen) and not _rest.has(seen) {
        counts.get(seen) == valves_left(radio, suspects, test, seen)
      } else {
        not counts.has(seen)
      }
    }

    prove every fault: Fault {
      group.has(fault) == (suspects.has(fault) and radio.reading(fault, test) == reading)
    }

    prove valve_count(radio, group) == valves_left(radio, suspects, test, reading)
    counts[reading] = valve_count(radio, group)
  }

  counts
}

// While two valves are under suspicion, a test that tells nothing can always be beaten.
pub proof fn unbeaten_test_tells_something(radio: Radio, suspects: [Fault], chosen: Test) {
  require suspects.size > 0, every fault in suspects { radio.faults().has(fault) }
  require not is_certain(suspects), is_unbeaten(radio, suspects, chosen)
  claim not tells_nothing(radio, suspects, chosen)

  one = suspects[0]
  other = suspects.first_where(fault => fault.block() != one.block()) else return
  valves_can_be_ruled_out(radio, one, other)
  telling =
    radio.probes().first_where(test => rules_out(radio, test, one, other.block())) else return
  if not tells_nothing(radio, suspects, chosen) { return }

  // `chosen` leaves every valve, and `telling` leaves fewer if `one` is the real fault.
  prove every real in suspects {
    valves_left(radio, suspects, telling, radio.reading(real, telling))
      <= valves_left(radio, suspects, chosen, radio.reading(real, chosen))
  }

  prove radio.blocks().has(other.block())
  prove valves_left(radio, suspects, telling, radio.reading(one, telling))
    < valves_left(radio, suspects, chosen, radio.reading(one, chosen))
  prove left_overall(radio, suspects, telling) < left_overall(radio, suspects, chosen)
}
