// The prices, the suspects and the best test, worked out in the slow and obvious way. This takes
// the radio's readings as given. It mustn't call the code that it checks, or one slip would change
// both.
import ./catalog { Order }
import ./player { keys_for }
import ./radio { Fault, Radio, Test }

pub fn price(test: Test) -> Int {
  if test is :replace(_) { 10 } else if test is :measure(:supply(_) | :rectifier) { 2 } else { 3 }
}

pub fn left_by(radio: Radio, suspects: [Fault], test: Test, real: Fault) -> List<Fault> {
  suspects.filter(fault => radio.reading(fault, test) == radio.reading(real, test))
}

// The suspects that these tests leave.
pub fn left_after(job: Order, tests: [Test]) -> List<Fault> {
  var suspects = job.radio.faults()
  for test in tests { suspects = left_by(job.radio, suspects, test, job.fault) }
  suspects
}

pub fn valves(suspects: [Fault]) -> Size { Set.of(suspects.map(fault => fault.block())).size }

pub fn score(radio: Radio, suspects: [Fault], test: Test) -> Int {
  suspects.sum(real => valves(left_by(radio, suspects, test, real)))
}

pub fn average(radio: Radio, suspects: [Fault], test: Test) -> F64 {
  F64(score(radio, suspects, test)) / F64(suspects.size)
}

// Ties go by time, then to a measurement, and then to the earlier letter.
pub fn best_probe(radio: Radio, suspects: [Fault]) -> Test {
  radio.probes()
    .sorted_by(test => {
      (score(radio, suspects, test), price(test), test is :inject(_), keys_for(radio, test)[1])
    })[0]
}

pub fn next_step(radio: Radio, suspects: [Fault]) -> Test {
  block = suspects[0].block()
  is_certain = suspects.all(fault => fault.block() == block)
  if is_certain { :replace(block) } else { best_probe(radio, suspects) }
}
