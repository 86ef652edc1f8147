// Goes back over a job, and judges each step by what was known when it was taken.
import ./deduction {
  all_in, all_read_alike, best_probe, certain_block, fits_exactly, is_certain, is_unbeaten, left_if,
  left_overall, narrowed, suspects_after, tells_nothing, total_left, unbeaten_test_tells_something,
  valve_count, valves_left,
}
import ./job { Job, Step }
import ./radio { Block, Fault, Radio, Test, minutes_for }

// A repair is lucky if another valve was still under suspicion.
pub type Verdict = wasted | useful | lucky_repair | sure_repair

pub type Advice =
  | more_informative(Test)
  | quicker(Test)     // It's just as informative.
  | test_first(Test)  // It's less informative than the swap, but that was a guess.
  | replace(Block)    // Every suspect was in this valve.
  | nothing_better

// The measurement or injection that's advised, if one is.
pub fn Advice.probe(self) -> Test? {
  match self {
    :more_informative(test) | :quicker(test) | :test_first(test) => test
    :replace(_) | :nothing_better => none
  }
}

pub data Review {
  step: Step,
  before: List<Fault>,
  after: List<Fault>,
  verdict: Verdict,
  advice: Advice,
}

pub fn verdict(radio: Radio, suspects: [Fault], step: Step) -> Verdict {
  if step.reading is :cured {
    if certain_block(suspects) is none { :lucky_repair } else { :sure_repair }
  } else if all_read_alike(radio, suspects, step.test) {
    :wasted
  } else {
    :useful
  }
}

// This isn't given the step's reading, so it can't use hindsight.
fn advice(radio: Radio, suspects: [Fault], chosen: Test) -> Advice {
  claim is_sound(radio, suspects, chosen, result)

  if certain_block(suspects) is some(block) {
    return if chosen == :replace(block) { :nothing_better } else { :replace(block) }
  }

  best = best_probe(radio, suspects)
  saving = total_left(radio, suspects, chosen) - total_left(radio, suspects, best)
  if saving > 0 {
    :more_informative(best)
  } else if saving == 0 and minutes_for(best) < minutes_for(chosen) {
    :quicker(best)
  } else if chosen is :replace(_) {
    :test_first(best)
  } else {
    :nothing_better
  }
}

// Only one kind of advice is sound for any step.
spec fn is_sound(radio: Radio, suspects: [Fault], chosen: Test, given: Advice) -> Bool {
  if is_certain(suspects) {
    return match given {
      :replace(block) => all_in(suspects, block) and chosen != :replace(block)
      :nothing_better => chosen is :replace(block) and all_in(suspects, block)
      :more_informative(_) | :quicker(_) | :test_first(_) => false
    }
  }

  left = left_overall(radio, suspects, chosen)
  match given {
    :more_informative(test) => radio.probes().has(test)
      and is_unbeaten(radio, suspects, test)
      and left_overall(radio, suspects, test) < left
    :quicker(test) => radio.probes().has(test)
      and is_unbeaten(radio, suspects, test)
      and left_overall(radio, suspects, test) == left
      and minutes_for(test) < minutes_for(chosen)
    :test_first(test) => radio.probes().has(test)
      and is_unbeaten(radio, suspects, test)
      and is_unbeaten(radio, suspects, chosen)
      and chosen is :replace(_)
    :nothing_better => is_unbeaten(radio, suspects, chosen) and chosen is not :replace(_)
    :replace(_) => false
  }
}

pub fn review(job: Job) -> List<Review> {
  claim result.size == job.steps.size
  claim every at, each in result {
    each.step == job.steps[at]
      and fits_exactly(job.radio, each.before, job.steps[..at])
      and fits_exactly(job.radio, each.after, job.steps[..at + 1])
  }

  claim every each in result {
    each.before.all_distinct(fault => fault) and each.after.all_distinct(fault => fault)
  }

  // The real fault is never crossed off.
  claim every each in result {
    each.before.has(job.hidden_fault()) and each.after.has(job.hidden_fault())
  }

  // A step leaves as many suspects as would have read like the real fault.
  claim every each in result {
    each.after.size == left_if(job.radio, each.before, each.step.test, job.hidden_fault())
  }

  // What a test's score counted for the real fault is just the valves that the test then left.
  claim every each in result {
    reading = job.radio.reading(job.hidden_fault(), each.step.test)
    valve_count(job.radio, each.after)
      == valves_left(job.radio, each.before, each.step.test, reading)
  }

  // The swap that cures the set is lucky if another valve was under suspicion, and otherwise sure.
  // No other step is called a repair.
  claim every each in result {
    faulty = job.hidden_fault().block()
    is_cure = each.step.test == :replace(faulty)
    (each.verdict is :lucky_repair) == (is_cure and not all_in(each.before, faulty))
      and (each.verdict is :sure_repair) == (is_cure and all_in(each.before, faulty))
  }

  // Apart from the repair, a test is wasted just when all the suspects would have read the same.
  claim every each in result {
    (each.verdict is :wasted)
      == (each.step.reading is not :cured and every a in each.before {
        every b in each.before {
          job.radio.reading(a, each.step.test) == job.radio.reading(b, each.step.test)
        }
      })
  }

  // Nobody is blamed for a test that cleared a suspect.
  claim every each in result {
    if each.verdict is :wasted {
      every fault in each.before { each.after.has(fault) }
    }
  }

  claim every each in result {
    is_sound(job.radio, each.before, each.step.test, each.advice)
  }

  var reviews = List<Review>(), suspects = job.radio.faults()
  for at, step in job.steps {
    invariant reviews.size == at
    invariant fits_exactly(job.radio, suspects, job.steps[..at])
    invariant every done, each in reviews {
      each.step == job.steps[done]
        and fits_exactly(job.radio, each.before, job.steps[..done])
        and fits_exactly(job.radio, each.after, job.steps[..done + 1])
    }

    after = narrowed(job.radio, suspects, step)
    reviews.push(Review {
      step,
      before: suspects,
      after,
      verdict: verdict(job.radio, suspects, step),
      advice: advice(job.radio, suspects, step.test),
    })

    suspects = after
  }

  reviews
}

pub proof fn advice_never_misleads(job: Job, each: Review) {
  require review(job).has(each)

  // Nobody is told that a test was both wasted and well chosen.
  claim if each.verdict is :wasted { each.advice is not :nothing_better }

  // The only swap that goes without advice is one that had no other valve under suspicion.
  claim if each.step.test is :replace(block) and each.advice is :nothing_better {
    all_in(each.before, block)
  }

  // Following the advice never wastes a test or a good valve.
  claim match each.advice {
    :more_informative(test) | :quicker(test) | :test_first(test) =>
      not tells_nothing(job.radio, each.before, test)
    :replace(block) => block == job.hidden_fault().block()
    :nothing_better => true
  }

  if is_certain(each.before) { return }
  best = match each.advice {
    :more_informative(test) | :quicker(test) | :test_first(test) => test
    else => each.step.test
  }

  unbeaten_test_tells_something(job.radio, each.before, best)
}

// What an old hand would do next: the best probe, or a swap once it's certain.
pub fn best_step(radio: Radio, suspects: [Fault]) -> Test {
  claim is_sound(radio, suspects, result, :nothing_better)
  claim (result is :replace(_)) == is_certain(suspects)

  if certain_block(suspects) is some(block) { :replace(block) } else { best_probe(radio, suspects) }
}

// Whether each fault in any other valve disagrees with one of these steps.
spec fn rule_out_all_but(radio: Radio, steps: [Step], block: Block) -> Bool {
  every fault in radio.faults() {
    fault.block() == block or any step in steps { radio.reading(fault, step.test) != step.reading }
  }
}

// The whole job, if an old hand takes over after the `kept` steps. The fault only supplies the
// readings.
pub fn old_hand(radio: Radio, fault: Fault, kept: [Step] = []) -> List<Step> {
  claim kept.is_prefix_of(result)

  // The old hand mends the set, and never replaces a good valve.
  claim terminates
  claim result.any(step => step.test == :replace(fault.block()))
  claim every at, step in result {
    if at >= kept.size and step.test is :replace(block) { block == fault.block() }
  }

  // Nor does it guess: the readings have ruled out every other valve before the swap.
  claim every step in result { step.reading == radio.reading(fault, step.test) }
  claim every at, step in result {
    if at >= kept.size and step.test is :replace(block) {
      rule_out_all_but(radio, result[..at], block)
    }
  }

  var job = Job.resume(radio, fault, kept), suspects = suspects_after(radio, kept)
  while not job.is_over() {
    decreases if job.is_over() { 0 } else { suspects.size }
    invariant suspects.has(fault) and every each in suspects { radio.faults().has(each) }
    invariant fits_exactly(radio, suspects, job.steps) and kept.is_prefix_of(job.steps)
    invariant every at, step in job.steps {
      if at >= kept.size and step.test is :replace(block) {
        rule_out_all_but(radio, job.steps[..at], block)
      }
    }

    test = best_step(radio, suspects)
    prove if not is_certain(suspects) { not tells_nothing(radio, suspects, test) } by {
      unbeaten_test_tells_something(radio, suspects, test)
    }

    // Each step either cures the set or clears a suspect.
    prove test == :replace(fault.block()) or left_if(radio, suspects, test, fault) < suspects.size

    job.perform(test)
    suspects = narrowed(radio, suspects, job.steps[job.steps.size - 1])
  }

  job.steps
}
