// Turns single keys into actions on a job. An action is two keys, such as m and then B.
import random
import ./catalog { JobNumber }
import ./deduction { suspects_after }
import ./job { Job, Step, bench_minutes }
import ./radio { Block, Fault, Radio, Test, minutes_for }
import ./words { block_named, is_key_for }

pub table Action | key: Char | question: Str {
  measure        | 'm'       | "Measure at which point?"
  inject         | 'i'       | "Inject a signal at which point?"
  replace        | 'r'       | "Replace which valve?"
}

// What the next key is an answer to.
pub type Prompt = next_action | target(Action) | valve | give_up

// A retry is practice too. It began with `kept` steps of an earlier job.
pub type Mode = ordinary | practice | retry(kept: Size)

// What the coach was last asked for.
pub type Request = hint | about(Block)

pub const give_up_key = 's'
pub const hint_key = 'h'
pub const valve_key = 'v'

pub type Bench {
  pub readonly number: JobNumber,
  pub readonly model: Text,
  pub readonly mode: Mode,
  pub readonly job: Job,
  pub readonly prompt: Prompt = :next_action,
  // The last key, if it was a wrong one.
  pub readonly mistyped: Char? = none,
  pub readonly request: Request? = none,
}
  claim if @mode is :ordinary { @request is none and @prompt is not :valve }
  claim if @job.is_over() { @prompt is :next_action }
  // No key can change the job for another, or take back a step.
  claim every method {
    @number == old @number
      and @mode == old @mode
      and identical(@job.radio, old @job.radio)
      and @job.hidden_fault() == (old @job).hidden_fault()
      and (old @job.steps).is_prefix_of(@job.steps)
  }
  claim every method {
    if (old @job).is_over() { identical(@job, old @job) }
  }
  // A question never turns into another, so a letter can only answer the one that was begun.
  claim every method {
    old @prompt is :next_action or @prompt is :next_action or @prompt == old @prompt
  }

pub fn Bench.new(number: JobNumber, is_practice: Bool = false) -> Bench {
  claim result.mode == if is_practice { Mode.practice } else { Mode.ordinary }
  claim result.number == number and identical(result.job.radio, catalog.order(number).radio)
  claim result.job.hidden_fault() == catalog.order(number).fault
  claim result.job.steps.is_empty() and not result.job.is_over() and result.prompt is :next_action

  order = catalog.order(number)
  mode: Mode = if is_practice { :practice } else { :ordinary }
  Bench { number, model: order.model, mode, job: Job.new(order.radio, order.fault) }
}

// Whether this is a fresh retry of `earlier`. That settles all of it but the fault, so nothing else
// in it can show how the fault was chosen.
pub spec fn Bench.is_retry_of(self, earlier: Bench, kept: Size) -> Bool {
  identical(self, Bench {
    number: earlier.number,
    model: earlier.model,
    mode: :retry(kept),
    job: @job,
  })
    and identical(@job.radio, earlier.job.radio)
    and @job.steps == earlier.job.steps[..kept]
    and not @job.is_over()
}

// Puts the same radio back on the bench, with its first `kept` steps and a fault hidden afresh.
pub fn Bench.retry(self, kept: Size, edit rng: random.Rng) -> Bench {
  require @job.is_over(), kept == 0 or kept < @job.steps.size
  claim result.number == @number and identical(result.job.radio, @job.radio)
  claim result.job.steps == @job.steps[..kept] and result.mode == :retry(kept)
  claim result.has_coach() and result.prompt is :next_action and result.request is none
  claim result.is_retry_of(self, kept)

  // The new fault would have given every reading that's kept.
  claim every step in @job.steps[..kept] {
    @job.radio.reading(result.job.hidden_fault(), step.test) == step.reading
  }

  suspects = suspects_after(@job.radio, @job.steps[..kept])
  @retry_with(suspects[rng.below(suspects.size)], kept)
}

// The same, but with the fault in this block's valve. There's no such retry if the kept steps rule
// that valve out, since their readings would then be false.
pub fn Bench.plant(self, kept: Size, block: Block, edit rng: random.Rng) -> Bench? {
  require @job.is_over(), kept == 0 or kept < @job.steps.size
  claim (result is not none)
    == suspects_after(@job.radio, @job.steps[..kept]).any(suspect => suspect.block() == block)
  claim if result is some(retry) {
    retry.job.hidden_fault().block() == block and retry.is_retry_of(self, kept)
  }

  // No choice of valve can make a kept reading false.
  claim if result is some(retry) {
    every step in @job.steps[..kept] {
      @job.radio.reading(retry.job.hidden_fault(), step.test) == step.reading
    }
  }

  suspects = suspects_after(@job.radio, @job.steps[..kept])
  fault = try rng.choice(suspects.filter(suspect => suspect.block() == block))
  @retry_with(fault, kept)
}

fn Bench.retry_with(self, fault: Fault, kept: Size) -> Bench {
  Bench {
    number: @number,
    model: @model,
    mode: :retry(kept),
    job: Job.resume(@job.radio, fault, @job.steps[..kept]),
  }
}

pub fn Bench.has_coach(self) -> Bool { @mode is not :ordinary and not @job.is_over() }

pub fn action_for(key: Char) -> Action? {
  Action.all.first_where(action => action.key == key.lower_ascii())
}

// Whether this key counts as an action's, for the rule on slips.
spec fn Bench.is_action_key(self, key: Char) -> Bool {
  key is 'm' | 'M' | 'i' | 'I' | 'r' | 'R' | 's' | 'S'
    or (@mode is not :ordinary and key is 'h' | 'H' | 'v' | 'V')
}

// For an action's key, the prompt that it leads to. A hint needs no letter, so it opens no
// question.
pub fn Bench.prompt_for(self, key: Char) -> Prompt? {
  if action_for(key) is some(action) { return Prompt.target(action) }
  if key.lower_ascii() == give_up_key { return Prompt.give_up }
  if @mode is :ordinary { return none }
  if key.lower_ascii() == hint_key { return Prompt.next_action }
  if key.lower_ascii() == valve_key { Prompt.valve } else { none }
}

// A signal can't be injected into a power supply.
pub fn Action.on(self, block: Block) -> Test? {
  match (self, block) {
    (:measure, _) => Test.measure(block)
    (:inject, :stage(stage)) => Test.inject(stage)
    (:inject, _) => none
    (:replace, _) => Test.replace(block)
  }
}

// Whether this key, in answer to the prompt, asks for this test.
spec fn Bench.asks_for(self, key: Char, test: Test) -> Bool {
  match test {
    :measure(block) => @prompt is :target(:measure) and is_key_for(@job.radio, key, block)
    :inject(stage) => @prompt is :target(:inject) and is_key_for(@job.radio, key, :stage(stage))
    :replace(block) => @prompt is :target(:replace) and is_key_for(@job.radio, key, block)
  }
}

// The test that this key completes.
fn Bench.test_for(self, key: Char) -> Test? {
  claim every test: Test { (result == test) == @asks_for(key, test) }

  :target(action) = @prompt else return none
  action.on(try block_named(@job.radio, key))
}

pub fn Bench.press(edit self, key: Char) {
  // A key that completes an action is charged for that action once, and any other key is free.
  claim match (old self).test_for(key) {
    some(test) => bench_minutes(@job.steps) == bench_minutes(old @job.steps) + minutes_for(test)
      and @job.steps.size == old @job.steps.size + 1
    none => @job.steps == old @job.steps
  }

  // The new step is the test that was typed, with the real fault's reading.
  claim every test: Test {
    if (old self).asks_for(key, test) {
      @job.steps
        == old @job.steps + [Step { test, reading: @job.radio.reading(@job.hidden_fault(), test) }]
    }
  }

  // Only the right swap, or a yes to giving up, ends the job and shows the fault.
  claim @job.is_over()
    == ((old @job).is_over()
      or (old self).asks_for(key, :replace(@job.hidden_fault().block()))
      or (old @prompt is :give_up and key is 'y' | 'Y'))

  claim (@prompt is :give_up)
    == (not (old @job).is_over() and old @prompt is :next_action and key is 's' | 'S')

  // With no question open, an action's key starts that action, and no other key does.
  claim if not (old @job).is_over() and old @prompt is :next_action {
    match key {
      'm' | 'M' => @prompt is :target(:measure)
      'i' | 'I' => @prompt is :target(:inject)
      'r' | 'R' => @prompt is :target(:replace)
      else => @prompt is not :target(_)
    }
  }

  // Another action's key closes the question, and any other wrong key leaves it open.
  claim if old @prompt is :target(asked) and (old self).test_for(key) is none {
    if @is_action_key(key) and key.lower_ascii() != asked.key {
      @prompt is :next_action and @mistyped == key
    } else {
      @prompt == old @prompt
    }
  }

  // A key that bounces or is held down can't run up the time.
  claim if @job.steps != old @job.steps { old @prompt is :target(_) and @prompt is :next_action }
  claim if key is 'm' | 'M' | 'i' | 'I' | 'r' | 'R' { @job.steps == old @job.steps }
  claim if @mistyped is not none { identical(@job, old @job) }

  // Asking the coach never changes the job.
  claim if key is 'h' | 'H' | 'v' | 'V' or old @prompt is :valve { identical(@job, old @job) }

  // The question about a valve opens and closes as an action's does.
  claim if old @prompt is :next_action {
    (@prompt is :valve) == ((old self).has_coach() and key is 'v' | 'V')
  }

  claim if old @prompt is :valve {
    (@prompt is :next_action)
      == (block_named(@job.radio, key) is not none
        or key is 'm' | 'M' | 'i' | 'I' | 'r' | 'R' | 's' | 'S' | 'h' | 'H')
  }

  // A hint or an answer stays up until the next step, or another hint or answer.
  claim if @job.steps != old @job.steps {
    @request is none
  } else if (old self).has_coach() and old @prompt is :next_action and key is 'h' | 'H' {
    @request == :hint
  } else if old @prompt is :valve and block_named(@job.radio, key) is some(block) {
    @request == :about(block)
  } else {
    @request == old @request
  }

  if @job.is_over() { return }

  @mistyped = none
  lower = key.lower_ascii()
  if @test_for(key) is some(test) {
    @job.perform(test)
    @prompt = :next_action
    @request = none
  } else if @prompt is :give_up {
    if lower == 'y' { @job.give_up() }
    @prompt = :next_action
  } else if @prompt is :valve and block_named(@job.radio, key) is some(block) {
    @request = :about(block)
    @prompt = :next_action
  } else if @prompt_for(key) is some(wanted) {
    if @prompt is not :next_action and @prompt != wanted {
      // Nobody can tell a slip from a change of mind, so neither action is taken.
      @prompt = :next_action
      @mistyped = key
    } else {
      @prompt = wanted
      if lower == hint_key { @request = :hint }
    }
  } else {
    @mistyped = key
  }
}

// After a slip onto another action's key, no letter is charged, whichever action it was meant for.
// Nothing calls this. It's a function because a claim can't press keys by itself.
pub fn slip_is_free(take bench: Bench, meant: Action, slip: Char, letter: Char) -> Bool {
  require bench.prompt == :target(meant)
  require slip is 'm' | 'M' | 'i' | 'I' | 'r' | 'R' | 's' | 'S'
    or (bench.has_coach() and slip is 'h' | 'H' | 'v' | 'V')
  require slip.lower_ascii() != meant.key
  claim result

  steps = bench.job.steps
  bench.press(slip)
  bench.press(letter)
  bench.job.steps == steps
}

// Typing s and then y takes no step, whatever question was open. Nothing calls this either.
pub fn giving_up_is_free(take bench: Bench, key: Char, yes: Char) -> Bool {
  require key is 's' | 'S', yes is 'y' | 'Y'
  claim result

  steps = bench.job.steps
  bench.press(key)
  bench.press(yes)
  bench.job.steps == steps
}

pub fn Bench.cancel(edit self) {
  claim identical(@job, old @job)

  // No question stays open, so the next letter can't be charged or give up the job.
  claim @prompt is :next_action

  // The coach's words go only if there was no question to cancel.
  claim @request == if old @prompt is :next_action { none } else { old @request }

  if @prompt is :next_action { @request = none }
  @prompt = :next_action
  @mistyped = none
}
