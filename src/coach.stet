// What the coach can say. It's given the radio and the readings, and never the job, so nothing that
// it says can depend on which suspect is the real fault.
import ./deduction { narrowed, suspects_after }
import ./job { Job, Step }
import ./radio { Fault, Radio }
import ./replay { Verdict }

// The suspects before and after the last step, and its verdict. With no steps, there's no verdict.
pub data Progress { before: List<Fault>, after: List<Fault>, verdict: Verdict? }

pub fn progress(radio: Radio, steps: [Step]) -> Progress {
  claim result.after == suspects_after(radio, steps)
  claim (result.verdict is none) == steps.is_empty()

  last = steps.last()
    else return Progress { before: radio.faults(), after: radio.faults(), verdict: none }

  before = suspects_after(radio, steps[..steps.size - 1])
  Progress {
    before,
    after: narrowed(radio, before, last),
    verdict: replay.verdict(radio, before, last),
  }
}

// After any step, the coach has the suspects and the verdict that the replay later gives that step.
pub proof fn agrees_with_the_replay(job: Job, at: Size) {
  require at < job.steps.size
  claim progress(job.radio, job.steps[..at + 1]).before == replay.review(job)[at].before
  claim progress(job.radio, job.steps[..at + 1]).after == replay.review(job)[at].after
  claim progress(job.radio, job.steps[..at + 1]).verdict == replay.review(job)[at].verdict
}
