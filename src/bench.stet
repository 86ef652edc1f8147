// Turns single keys into actions on a job. An action is two keys, such as m and then B.
import random
import ./catalog { JobNumber }
import ./deduction { suspects_after }
import ./job { Job, Step, bench_minutes }
import ./questions { Request, WrongKey }
import ./radio { Block, Fault, Radio, Test, minutes_for }
import ./words { block_named, is_key_for }

// The kinds of step, each of which costs bench time.
pub table Action | question: Str {
  measure        | "Measure at which point?"
  inject         | "Inject a signal at which point?"
  replace        | "Replace which valve?"
}

// What the next key is an answer to.
pub type Question = target(Action) | valve | give_up

// All that a key can begin, in the key line's order. A hint needs no letter, so it opens no
// question.
pub table Command | key: Char | title: Str | opens: Question?  | needs_coach: Bool {
  measure         | 'm'       | "measure"  | :target(:measure) | false
  inject          | 'i'       | "inject"   | :target(:inject)  | false
  replace         | 'r'       | "replace"  | :target(:replace) | false
  hint            | 'h'       | "hint"     | none              | true
  valve           | 'v'       | "valve"    | :valve            | true
  give_up         | 's'       | "give up"  | :give_up          | false
}

// A retry is practice too. It began with `kept` steps of an earlier job.
pub type Mode = ordinary | practice | retry(kept: Size)

pub type Bench {
  pub readonly number: JobNumber,
  pub readonly model: Text,
  pub readonly mode: Mode,
  pub readonly job: Job,
  pub readonly question: Question? = none,
  // The last key, if it was a wrong one.
  pub readonly wrong_key: WrongKey? = none,
  pub readonly request: Request? = none,
}
  claim if @mode is :ordinary { @request is none and @question != :valve }
  claim if @job.is_over() { @question is none }
  // No key can change the job for another, or take back a step.
  claim every method {
    @number == old @number
      and @mode == old @mode
      and identical(@job.radio, old @job.radio)
      and @job.hidden_fault() == (old @job).hidden_fault()
      and (old @job.steps).is_prefix_of(@job.steps)
  }
  claim every method {
    if (old @job).is_over() { identical(@job, old @job) }
  }
  // A question never turns into another, so a letter can only answer the one that was begun.
  claim every method {
    old @question is none or @question is none or @question == old @question
  }

pub fn Bench.new(number: JobNumber, is_practice: Bool = false) -> Bench {
  claim result.mode == if is_practice { Mode.practice } else { Mode.ordinary }
  claim result.number == number and identical(result.job.radio, catalog.order(number).radio)
  claim result.job.hidden_fault() == catalog.order(number).fault
  claim result.job.steps.is_empty() and not result.job.is_over() and result.question is none

  order = catalog.order(number)
  mode: Mode = if is_practice { :practice } else { :ordinary }
  Bench { number, model: order.model, mode, job: Job.new(order.radio, order.fault) }
}

// Whether this is a fresh retry of `earlier`. That settles all of it but the fault, so nothing else
// in it can show how the fault was chosen.
pub spec fn Bench.is_retry_of(self, earlier: Bench, kept: Size) -> Bool {
  identical(self, Bench {
    number: earlier.number,
    model: earlier.model,
    mode: :retry(kept),
    job: @job,
  })
    and identical(@job.radio, earlier.job.radio)
    and @job.steps == earlier.job.steps[..kept]
    and not @job.is_over()
}

// Puts the same radio back on the bench, with its first `kept` steps and a fault hidden afresh.
pub fn Bench.retry(self, kept: Size, edit rng: random.Rng) -> Bench {
  require @job.is_over(), kept == 0 or kept < @job.steps.size
  claim result.number == @number and identical(result.job.radio, @job.radio)
  claim result.job.steps == @job.steps[..kept] and result.mode == :retry(kept)
  claim result.has_coach() and result.question is none and result.request is none
  claim result.is_retry_of(self, kept)

  // The new fault would have given every reading that's kept.
  claim every step in @job.steps[..kept] {
    @job.radio.reading(result.job.hidden_fault(), step.test) == step.reading
  }

  suspects = suspects_after(@job.radio, @job.steps[..kept])
  @retry_with(suspects[rng.below(suspects.size)], kept)
}

// The same, but with the fault in this block's valve. There's no such retry if the kept steps rule
// that valve out, since their readings would then be false.
pub fn Bench.plant(self, kept: Size, block: Block, edit rng: random.Rng) -> Bench? {
  require @job.is_over(), kept == 0 or kept < @job.steps.size
  claim (result is not none)
    == suspects_after(@job.radio, @job.steps[..kept]).any(suspect => suspect.block() == block)
  claim if result is some(retry) {
    retry.job.hidden_fault().block() == block and retry.is_retry_of(self, kept)
  }

  // No choice of valve can make a kept reading false.
  claim if result is some(retry) {
    every step in @job.steps[..kept] {
      @job.radio.reading(retry.job.hidden_fault(), step.test) == step.reading
    }
  }

  suspects = suspects_after(@job.radio, @job.steps[..kept])
  fault = try rng.choice(suspects.filter(suspect => suspect.block() == block))
  @retry_with(fault, kept)
}

fn Bench.retry_with(self, fault: Fault, kept: Size) -> Bench {
  Bench {
    number: @number,
    model: @model,
    mode: :retry(kept),
    job: Job.resume(@job.radio, fault, @job.steps[..kept]),
  }
}

pub fn Bench.has_coach(self) -> Bool { @mode is not :ordinary and not @job.is_over() }

pub fn Bench.offers(self, command: Command) -> Bool { @has_coach() or not command.needs_coach }

fn Bench.command_for(self, key: Char) -> Command? {
  Command.all.first_where(command => command.key == key.lower_ascii() and @offers(command))
}

// The claims go by this and `key_that_opens`, so that they don't depend on the table of commands.
spec fn Bench.is_command_key(self, key: Char) -> Bool {
  key is 'm' | 'M' | 'i' | 'I' | 'r' | 'R' | 's' | 'S'
    or (@mode is not :ordinary and key is 'h' | 'H' | 'v' | 'V')
}

spec fn key_that_opens(question: Question) -> Char {
  match question {
    :target(:measure) => 'm'
    :target(:inject) => 'i'
    :target(:replace) => 'r'
    :valve => 'v'
    :give_up => 's'
  }
}

// Whether this is the key of some other command than the one that opened the question.
spec fn Bench.is_slip(self, key: Char, question: Question) -> Bool {
  @is_command_key(key) and key.lower_ascii() != key_that_opens(question)
}

// A signal can't be injected into a power supply.
pub fn Action.on(self, block: Block) -> Test? {
  match (self, block) {
    (:measure, _) => Test.measure(block)
    (:inject, :stage(stage)) => Test.inject(stage)
    (:inject, _) => none
    (:replace, _) => Test.replace(block)
  }
}

// Whether this key, in answer to the question, asks for this test.
spec fn Bench.asks_for(self, key: Char, test: Test) -> Bool {
  match test {
    :measure(block) => @question == :target(:measure) and is_key_for(@job.radio, key, block)
    :inject(stage) => @question == :target(:inject) and is_key_for(@job.radio, key, :stage(stage))
    :replace(block) => @question == :target(:replace) and is_key_for(@job.radio, key, block)
  }
}

spec fn Bench.completes_action(self, key: Char) -> Bool {
  any test: Test { @asks_for(key, test) }
}

// Any key answers the question about giving up, since all but y mean no.
spec fn Bench.is_answer(self, key: Char, question: Question) -> Bool {
  match question {
    :target(_) => @completes_action(key)
    :valve => block_named(@job.radio, key) is not none
    :give_up => true
  }
}

pub fn Bench.press(edit self, key: Char) {
  // A key that completes an action is charged for that action once, and any other key is free.
  claim if not (old self).completes_action(key) { @job.steps == old @job.steps }
  claim every test: Test {
    if (old self).asks_for(key, test) {
      bench_minutes(@job.steps) == bench_minutes(old @job.steps) + minutes_for(test)
    }
  }

  // The new step is the test that was typed, with the real fault's reading.
  claim every test: Test {
    if (old self).asks_for(key, test) {
      @job.steps
        == old @job.steps + [Step { test, reading: @job.radio.reading(@job.hidden_fault(), test) }]
    }
  }

  // Only the right swap, or a yes to giving up, ends the job and shows the fault.
  claim @job.is_over()
    == ((old @job).is_over()
      or (old self).asks_for(key, :replace(@job.hidden_fault().block()))
      or (old @question == :give_up and key is 'y' | 'Y'))

  // With no question open, a command's key opens its question, and no other key opens one.
  claim if old @question is none and not (old @job).is_over() {
    every question: Question {
      (@question == question)
        == (@is_command_key(key) and key.lower_ascii() == key_that_opens(question))
    }
  }

  // An answer closes the question, and so does a slip. Any other wrong key leaves it open.
  claim if old @question is some(asked) {
    if (old self).is_answer(key, asked) {
      @question is none
    } else if @is_slip(key, asked) {
      @question is none and @wrong_key == WrongKey { key, reason: :slip }
    } else {
      @question == asked
    }
  }

  // A key that bounces or is held down can't run up the time.
  claim if @job.steps != old @job.steps { old @question is some(:target(_)) and @question is none }
  claim if @is_command_key(key) { @job.steps == old @job.steps }
  claim if @wrong_key is not none { identical(@job, old @job) }

  // Asking the coach never changes the job.
  claim if key is 'h' | 'H' | 'v' | 'V' or old @question == :valve { identical(@job, old @job) }

  // A hint or an answer stays up until the next step, or another hint or answer.
  claim if @job.steps != old @job.steps {
    @request is none
  } else if (old self).has_coach() and old @question is none and key is 'h' | 'H' {
    @request == :hint
  } else if old @question == :valve and block_named(@job.radio, key) is some(block) {
    @request == :about(block)
  } else {
    @request == old @request
  }

  if @job.is_over() { return }

  @wrong_key = none
  match @question {
    none => @begin(key)
    some(:target(action)) => if @read_letter(key) is some(block) {
      if action.on(block) is some(test) {
        @job.perform(test)
        @question = none
        @request = none
      } else {
        @wrong_key = WrongKey { key, reason: :into_supply }
      }
    }
    some(:valve) => if @read_letter(key) is some(block) {
      @request = :about(block)
      @question = none
    }
    some(:give_up) => {
      if key.lower_ascii() == 'y' { @job.give_up() }
      @question = none
    }
  }
}

fn Bench.begin(edit self, key: Char) {
  proved require @question is none, not @job.is_over()

  if @command_for(key) is some(command) {
    @question = command.opens
    if command is :hint { @request = :hint }
  } else {
    @wrong_key = WrongKey { key, reason: :no_question }
  }
}

// Returns the block that this key names, in answer to the open question. Any other key is dealt
// with here.
fn Bench.read_letter(edit self, key: Char) -> Block? {
  if block_named(@job.radio, key) is some(block) { return block }

  match @command_for(key) {
    some(command) if command.opens == @question => {}
    some(_) => {
      // Nobody can tell a slip from a change of mind, so neither command is carried out.
      @question = none
      @wrong_key = WrongKey { key, reason: :slip }
    }
    none => @wrong_key = WrongKey { key, reason: :no_such_block }
  }

  none
}

// After a slip onto another command's key, no letter is charged, whichever action it was meant for.
// Nothing calls this. It's a function because a claim can't press keys by itself.
pub fn slip_is_free(take bench: Bench, meant: Action, slip: Char, letter: Char) -> Bool {
  proved require bench.question == :target(meant), bench.is_slip(slip, :target(meant))
  claim result

  steps = bench.job.steps
  bench.press(slip)
  bench.press(letter)
  bench.job.steps == steps
}

// Typing s and then y takes no step, whatever question was open. Nothing calls this either.
pub fn giving_up_is_free(take bench: Bench, key: Char, yes: Char) -> Bool {
  require key is 's' | 'S', yes is 'y' | 'Y'
  claim result

  steps = bench.job.steps
  bench.press(key)
  bench.press(yes)
  bench.job.steps == steps
}

pub fn Bench.cancel(edit self) {
  claim identical(@job, old @job)

  // No question stays open, so the next letter can't be charged or give up the job.
  claim @question is none

  // The coach's words go only if there was no question to cancel.
  claim @request == if old @question is none { none } else { old @request }

  if @question is none { @request = none }
  @question = none
  @wrong_key = none
}
