// Turns single keys into actions on a job. An action is two keys, such as m and then B.
// The terms that the claims use are in bench_claims.stet.
part bench_claims

import random
import ./catalog { JobNumber }
import ./deduction { suspects_after }
import ./job { Job, Step, bench_minutes }
import ./questions { Request, WrongKey }
import ./radio { Block, Fault, Radio, Test, minutes_for }
import ./words { block_named, is_key_for }

// The kinds of step, each of which costs bench time.
pub table Action | question: Str {
  measure        | "Measure at which point?"
  inject         | "Inject a signal at which point?"
  replace        | "Replace which valve?"
}

// What the next key is an answer to.
pub type Question = target(Action) | valve | give_up

// All that a key can begin, in the key line's order. A hint needs no letter, so it opens no
// question. The screen and README.md call any of these keys "an action's key".
pub table Command | key: Char | title: Str | opens: Question?  | needs_coach: Bool {
  measure         | 'm'       | "measure"  | :target(:measure) | false
  inject          | 'i'       | "inject"   | :target(:inject)  | false
  replace         | 'r'       | "replace"  | :target(:replace) | false
  hint            | 'h'       | "hint"     | none              | true
  valve           | 'v'       | "valve"    | :valve            | true
  give_up         | 's'       | "give up"  | :give_up          | false
}

// A retry is practice too. It began with `kept` steps of an earlier job.
pub type Mode = ordinary | practice | retry(kept: Size)

pub type Bench {
  pub readonly number: JobNumber,
  pub readonly model: Text,
  pub readonly mode: Mode,
  pub readonly job: Job,
  pub readonly question: Question? = none,
  // The last key, if it was a wrong one.
  pub readonly wrong_key: WrongKey? = none,
  pub readonly request: Request? = none,
}
  claim if @mode is :ordinary { @request is none and @question != :valve }
  claim if @job.is_over() { @question is none }
  // No key can change the job for another, or take back a step.
  claim every method {
    @number == old @number
      and @mode == old @mode
      and identical(@job.radio, old @job.radio)
      and @job.hidden_fault() == (old @job).hidden_fault()
      and (old @job.steps).is_prefix_of(@job.steps)
  }
  claim every method {
    if (old @job).is_over() { identical(@job, old @job) }
  }
  // A question never turns into another, so a letter can only answer the one that was begun.
  claim every method {
    old @question is none or @question is none or @question == old @question
  }

pub fn Bench.new(number: JobNumber, is_practice: Bool = false) -> Bench {
  claim result.mode == if is_practice { Mode.practice } else { Mode.ordinary }
  claim result.number == number and identical(result.job.radio, catalog.order(number).radio)
  claim result.job.hidden_fault() == catalog.order(number).fault
  claim result.job.steps.is_empty() and not result.job.is_over() and result.question is none

  order = catalog.order(number)
  mode: Mode = if is_practice { :practice } else { :ordinary }
  Bench { number, model: order.model, mode, job: Job.new(order.radio, order.fault) }
}

// Puts the same radio back on the bench, with its first `kept` steps and a fault hidden afresh.
pub fn Bench.retry(self, kept: Size, edit rng: random.Rng) -> Bench {
  proved require @job.is_over(), kept == 0 or kept < @job.steps.size
  claim result.is_retry_of(self, kept)

  // The new fault would have given every reading that's kept.
  claim every step in @job.steps[..kept] {
    @job.radio.reading(result.job.hidden_fault(), step.test) == step.reading
  }

  suspects = suspects_after(@job.radio, @job.steps[..kept])
  @retry_with(suspects[rng.below(suspects.size)], kept)
}

// The same, but with the fault in this block's valve. There's no such retry if the kept steps rule
// that valve out, since their readings would then be false.
pub fn Bench.plant(self, kept: Size, block: Block, edit rng: random.Rng) -> Bench? {
  proved require @job.is_over(), kept == 0 or kept < @job.steps.size
  claim (result is not none)
    == suspects_after(@job.radio, @job.steps[..kept]).any(suspect => suspect.block() == block)
  claim if result is some(retry) {
    retry.job.hidden_fault().block() == block and retry.is_retry_of(self, kept)
  }

  // No choice of valve can make a kept reading false.
  claim if result is some(retry) {
    every step in @job.steps[..kept] {
      @job.radio.reading(retry.job.hidden_fault(), step.test) == step.reading
    }
  }

  suspects = suspects_after(@job.radio, @job.steps[..kept])
  fault = try rng.choice(suspects.filter(suspect => suspect.block() == block))
  @retry_with(fault, kept)
}

fn Bench.retry_with(self, fault: Fault, kept: Size) -> Bench {
  Bench {
    number: @number,
    model: @model,
    mode: :retry(kept),
    job: Job.resume(@job.radio, fault, @job.steps[..kept]),
  }
}

pub fn Bench.has_coach(self) -> Bool { @mode is not :ordinary and not @job.is_over() }

pub fn Bench.offers(self, command: Command) -> Bool { @has_coach() or not command.needs_coach }

fn Bench.command_for(self, key: Char) -> Command? {
  Command.all.first_where(command => command.key == key.lower_ascii() and @offers(command))
}

// A signal can't be injected into a power supply.
pub fn Action.on(self, block: Block) -> Test? {
  match (self, block) {
    (:measure, _) => Test.measure(block)
    (:inject, :stage(stage)) => Test.inject(stage)
    (:inject, _) => none
    (:replace, _) => Test.replace(block)
  }
}

pub fn Bench.press(edit self, key: Char) {
  claim takes_just_the_test_typed(old self, key, self)
  claim other_keys_are_free(old self, key, self)
  claim ends_the_job_rightly(old self, key, self)
  claim opens_or_closes_the_question(old self, key, self)
  claim keeps_the_last_request(old self, key, self)

  if @job.is_over() { return }

  @wrong_key = none
  match @question {
    none => @begin(key)
    some(:target(action)) => if @read_letter(key) is some(block) {
      if action.on(block) is some(test) {
        @job.perform(test)
        @question = none
        @request = none
      } else {
        @wrong_key = WrongKey { key, reason: :into_supply }
      }
    }
    some(:valve) => if @read_letter(key) is some(block) {
      @request = :about(block)
      @question = none
    }
    some(:give_up) => {
      if key.lower_ascii() == 'y' { @job.give_up() }
      @question = none
    }
  }
}

fn Bench.begin(edit self, key: Char) {
  proved require @question is none, not @job.is_over()

  if @command_for(key) is some(command) {
    @question = command.opens
    if command is :hint { @request = :hint }
  } else {
    @wrong_key = WrongKey { key, reason: :no_question }
  }
}

// Returns the block that this key names, in answer to the open question. Any other key is dealt
// with here.
fn Bench.read_letter(edit self, key: Char) -> Block? {
  if block_named(@job.radio, key) is some(block) { return block }

  match @command_for(key) {
    some(command) if command.opens == @question => {}
    some(_) => {
      // Nobody can tell a slip from a change of mind, so neither command is carried out.
      @question = none
      @wrong_key = WrongKey { key, reason: :slip }
    }
    none => @wrong_key = WrongKey { key, reason: :no_such_block }
  }

  none
}

pub fn Bench.cancel(edit self) {
  claim identical(@job, old @job)

  // No question stays open, so the next letter can't be charged or give up the job.
  claim @question is none

  // The coach's words go only if there was no question to cancel.
  claim @request == if old @question is none { none } else { old @request }

  if @question is none { @request = none }
  @question = none
  @wrong_key = none
}
