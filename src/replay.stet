// Goes back over a finished job, and starts retries from it. A replay has a page for the start, one
// for each step, and a summary.
import random
import ./bench { Bench, Command }
import ./deduction { is_suspected, suspects_after }
import ./job { Step }
import ./judge { Review }
import ./questions { Request, WrongKey }
import ./radio { Block, Fault }
import ./words { block_named, is_key_for }

// The questions that a valve's letter answers, and the keys that open them.
pub table Question | key: Char {
  valve            | Command.valve.key
  plant            | 'p'
}

pub type Replay {
  pub readonly bench: Bench,
  pub readonly fault: Fault,
  pub readonly reviews: Frozen<List<Review>>,
  pub readonly page: Size = 0,
  pub readonly question: Question? = none,
  // The last key, if it was a wrong one.
  pub readonly wrong_key: WrongKey? = none,
  pub readonly request: Request? = none,
}
  claim @bench.job.is_over() and @reviews.value.size == @bench.job.steps.size

// There's no replay until the job is over.
pub fn Replay.of(bench: Bench) -> Replay? {
  fault = try bench.job.revealed_fault()
  Replay { bench, fault, reviews: Frozen.of(judge.review(bench.job)) }
}

pub fn Replay.is_asking(self) -> Bool { @question is not none }

pub fn Replay.summary_page(self) -> Size { @reviews.value.size + 1 }

pub fn Replay.is_on_step(self) -> Bool { 0 < @page < @summary_page() }

// The steps up to and including this page's.
pub fn Replay.steps(self) -> [Step] { @bench.job.steps.first_items(@page) }

pub fn Replay.turn_to(edit self, page: Size) {
  @page = page
  @request = none
  @close_question()
}

// How many steps a retry from here would keep: those before this page's, if it has one.
fn Replay.steps_to_keep(self) -> Size {
  if @is_on_step() { @page - 1 } else { 0 }
}

pub fn Replay.retry(self, edit rng: random.Rng) -> Bench {
  @bench.retry(@steps_to_keep(), edit rng)
}

pub fn Replay.plantable_valves(self) -> List<Block> {
  radio = @bench.job.radio
  suspects = suspects_after(radio, @bench.job.steps[..@steps_to_keep()])
  radio.blocks().filter(block => is_suspected(suspects, block))
}

pub fn Replay.ask(edit self, question: Question) { @question = question }

// Returns the retry that this key starts, if it does.
pub fn Replay.answer(edit self, key: Char, edit rng: random.Rng) -> Bench? {
  // Only a valve's letter, in answer to p, starts one, and the fault is in that valve.
  claim if result is some(retry) {
    old @question == :plant
      and is_key_for(@bench.job.radio, key, retry.job.hidden_fault().block())
      and retry.is_retry_of(@bench, @steps_to_keep())
  }

  // The letter of any valve that the kept steps leave under suspicion does start one.
  claim every fault in suspects_after(@bench.job.radio, @bench.job.steps[..@steps_to_keep()]) {
    if old @question == :plant and is_key_for(@bench.job.radio, key, fault.block()) {
      result is not none
    }
  }

  question = try @question
  if block_named(@bench.job.radio, key) is some(block) {
    match question {
      :valve => {
        @request = :about(block)
        @close_question()
      }
      :plant => {
        if @bench.plant(@steps_to_keep(), block, edit rng) is some(retry) { return retry }
        @wrong_key = WrongKey { key, reason: :ruled_out }
      }
    }
  } else if key.lower_ascii() == question.key {
    @wrong_key = none
  } else {
    @wrong_key = WrongKey { key, reason: :no_such_block }
  }

  none
}

// Closes the question, or clears the answer if none is open.
pub fn Replay.cancel(edit self) {
  if not @is_asking() { @request = none }
  @close_question()
}

fn Replay.close_question(edit self) {
  @question = none
  @wrong_key = none
}
