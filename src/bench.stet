// Turns single keys into actions on a job. An action is two keys, such as m and then B.
import ./catalog { JobNumber }
import ./job { Job, bench_minutes }
import ./radio { Block, Radio, Test, minutes_for }
import ./words { block_named }

pub table Action | key: Char | question: Str {
  measure        | 'm'       | "Measure at which point?"
  inject         | 'i'       | "Inject a signal at which point?"
  replace        | 'r'       | "Replace which valve?"
}

// What the next key is an answer to.
pub type Prompt = next_action | target(Action) | give_up

pub const give_up_key = 's'

pub type Bench {
  pub readonly number: JobNumber,
  pub readonly model: Text,
  pub readonly job: Job,
  pub readonly prompt: Prompt = :next_action,
  // The last key, if it meant nothing.
  pub readonly mistyped: Char? = none,
}
  claim if @job.is_over() { @prompt is :next_action }

pub fn Bench.new(number: JobNumber) -> Bench {
  order = catalog.order(number)
  Bench { number, model: order.model, job: Job.new(order.radio, order.fault) }
}

// A signal can't be injected into a power supply.
pub fn Action.on(self, block: Block) -> Test? {
  match (self, block) {
    (:measure, _) => Test.measure(block)
    (:inject, :stage(stage)) => Test.inject(stage)
    (:inject, _) => none
    (:replace, _) => Test.replace(block)
  }
}

// The test that this key completes.
fn Bench.test_for(self, key: Char) -> Test? {
  :target(action) = @prompt else return none
  action.on(try block_named(@job.radio, key))
}

pub fn Bench.press(edit self, key: Char) {
  // A key that completes an action is charged for that action once, and any other key is free.
  claim match (old self).test_for(key) {
    some(test) => bench_minutes(@job.steps) == bench_minutes(old @job.steps) + minutes_for(test)
      and @job.steps.size == old @job.steps.size + 1
    none => @job.steps == old @job.steps
  }

  // A key that bounces or is held down can't run up the time.
  claim if @job.steps != old @job.steps { old @prompt is :target(_) and @prompt is :next_action }
  claim if @mistyped is not none { identical(@job, old @job) }

  if @job.is_over() { return }

  @mistyped = none
  lower = key.lower_ascii()
  if @test_for(key) is some(test) {
    @job.perform(test)
    @prompt = :next_action
  } else if @prompt is :give_up {
    if lower == 'y' { @job.give_up() }
    @prompt = :next_action
  } else if Action.all.first_where(each => each.key == lower) is some(action) {
    @prompt = :target(action)
  } else if @prompt is :next_action and lower == give_up_key {
    @prompt = :give_up
  } else {
    @mistyped = key
  }
}

pub fn Bench.cancel(edit self) {
  claim identical(@job, old @job)

  @prompt = :next_action
  @mistyped = none
}
