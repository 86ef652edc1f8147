// One job on the bench. The fault is private to this module, which gives it out only at the end.
import ./radio { Fault, Radio, Reading, Test, minutes_for }

pub data Step { test: Test, reading: Reading }

pub type Job {
  pub readonly radio: Radio,
  fault: Fault,
  pub readonly steps: List<Step> = [],
  has_given_up: Bool = false,
}
  claim @radio.faults().has(@fault)
  // Every reading agrees with the fault.
  claim every step in @steps { step.reading == @radio.reading(@fault, step.test) }
  // The fault is fixed before the first test.
  claim every method { @fault == old @fault and identical(@radio, old @radio) }
  // No step is ever dropped or rewritten.
  claim every method { (old @steps).is_prefix_of(@steps) }
  // Nobody can see the fault and then go on testing.
  claim every method {
    if (old self).is_over() { @is_over() and @steps == old @steps }
  }

// Lets other modules' claims name the fault. Their code can't call this.
pub spec fn Job.hidden_fault(self) -> Fault { @fault }

pub fn Job.new(take radio: Radio, fault: Fault) -> Job {
  require radio.faults().has(fault)
  claim identical(result.radio, old radio) and result.fault == fault
  claim result.steps.is_empty() and not result.is_over()

  Job { radio, fault }
}

// A job that's already under way, with steps that didn't mend the set.
pub fn Job.resume(take radio: Radio, fault: Fault, kept: [Step]) -> Job {
  require radio.faults().has(fault)
  require every step in kept {
    step.reading == radio.reading(fault, step.test) and step.reading is not :cured
  }

  claim identical(result.radio, old radio) and result.fault == fault
  claim result.steps == kept and not result.is_over()

  Job { radio, fault, steps: copy kept }
}

pub fn Job.is_repaired(self) -> Bool {
  claim result == @steps.any(step => step.test == :replace(@fault.block()))

  @steps.any(step => step.reading is :cured)
}

pub fn Job.is_over(self) -> Bool {
  claim result == (@has_given_up or @steps.any(step => step.test == :replace(@fault.block())))

  @has_given_up or @is_repaired()
}

pub fn Job.revealed_fault(self) -> Fault? {
  claim if @is_over() { result == @fault } else { result is none }

  if @is_over() { @fault } else { none }
}

pub fn bench_minutes(steps: [Step]) -> Int { steps.sum(step => Int(minutes_for(step.test))) }

pub fn Job.perform(edit self, test: Test) {
  require not @is_over()
  claim @steps == old @steps + [Step { test, reading: @radio.reading(@fault, test) }]
  claim bench_minutes(@steps) == bench_minutes(old @steps) + minutes_for(test)

  // The job ends when the faulty valve is replaced, and no other action ends it.
  claim @is_over() == (test == :replace(@fault.block()))

  @steps.push(Step { test, reading: @radio.reading(@fault, test) })
}

pub fn Job.give_up(edit self) {
  claim @is_over() and @steps == old @steps

  @has_given_up = true
}
