// What the coach can say. It's given the radio and the readings, and never the job, so nothing that
// it says can depend on which suspect is the real fault.
import ./deduction { fits_exactly, narrowed, suspects_after }
import ./job { Job, Step }
import ./judge { Verdict }
import ./radio { Block, Fault, Radio, Reading }

// The suspects before and after the last step, and its verdict. With no steps, there's no verdict.
pub data Progress { before: List<Fault>, after: List<Fault>, verdict: Verdict? }

pub fn progress(radio: Radio, steps: [Step]) -> Progress {
  claim fits_exactly(radio, result.after, steps)
  claim result.before.all_distinct(fault => fault) and result.after.all_distinct(fault => fault)
  claim (result.verdict is none) == steps.is_empty()

  last = steps.last()
    else return Progress { before: radio.faults(), after: radio.faults(), verdict: none }

  before = suspects_after(radio, steps[..steps.size - 1])
  Progress {
    before,
    after: narrowed(radio, before, last),
    verdict: judge.verdict(radio, before, last),
  }
}

// After any step, the coach has the suspects and the verdict that the replay later gives that step.
pub proof fn agrees_with_the_replay(job: Job, at: Size) {
  require at < job.steps.size

  spec coached = progress(job.radio, job.steps[..at + 1])
  spec replayed = judge.review(job)[at]
  claim every fault: Fault { coached.before.has(fault) == replayed.before.has(fault) }
  claim every fault: Fault { coached.after.has(fault) == replayed.after.has(fault) }
  claim coached.verdict == replayed.verdict
}

// A step that a fault disagrees with, its position among the steps, and what the fault would have
// read there.
pub data Evidence { at: Size, step: Step, would_read: Reading }

// A fault is still a suspect if there's no evidence against it.
pub data Finding { fault: Fault, evidence: Evidence? }

// The earliest step that rules out this fault.
fn evidence_against(radio: Radio, steps: [Step], fault: Fault) -> Evidence? {
  at = try steps.find_where(step => radio.reading(fault, step.test) != step.reading)
  Evidence { at, step: steps[at], would_read: radio.reading(fault, steps[at].test) }
}

// What the steps say about each fault that this block's valve can have.
pub fn findings(radio: Radio, steps: [Step], block: Block) -> List<Finding> {
  claim result.map(each => each.fault) == radio.faults().filter(fault => fault.block() == block)

  // An answer never contradicts the list of suspects.
  claim every each in result {
    (each.evidence is none) == suspects_after(radio, steps).has(each.fault)
  }

  // The step that it names really did rule the fault out, and no earlier one had.
  claim every each in result {
    if each.evidence is some(evidence) {
      steps.get(evidence.at) == evidence.step
        and evidence.would_read == radio.reading(each.fault, evidence.step.test)
        and evidence.would_read != evidence.step.reading
        and every step in steps[..evidence.at] {
          radio.reading(each.fault, step.test) == step.reading
        }
    }
  }

  radio.faults()
    .filter(fault => fault.block() == block)
    .map(fault => Finding { fault, evidence: evidence_against(radio, steps, fault) })
}
