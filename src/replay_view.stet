// The screen that goes back over a finished job. It has a page for the start, one for each step,
// and a summary.
import random
import extra/term_ui as ui
import ./bench { Bench, Command }
import ./coach_view { suspects_line, verdict_line }
import ./deduction { suspects_after }
import ./diagram { Mark }
import ./job { Step, bench_minutes }
import ./judge { Review }
import ./questions { Request, WrongKey }
import ./radio { Block, Fault, Radio, Test }
import ./widgets { bold, is_letter_pressed, styled }
import ./words { block_named, fault_text, letter, letters, minutes_text, reading_text, test_text }

// The questions that a valve's letter answers, and the keys that open them.
table Question | key: Char {
  valve        | Command.valve.key
  plant        | 'p'
}

// On a narrower screen, a step page's key line has no room for End.
const columns_for_end = 88

pub type Replay {
  bench: Bench,
  fault: Fault,
  reviews: Frozen<List<Review>>,
  page: Size = 0,
  // The question that's open, and its last key if that was a wrong one.
  question: Question? = none,
  wrong_key: WrongKey? = none,
  request: Request? = none,
}
  claim @reviews.value.size == @bench.job.steps.size

// There's no replay until the job is over.
pub fn Replay.of(bench: Bench) -> Replay? {
  fault = try bench.job.revealed_fault()
  Replay { bench, fault, reviews: Frozen.of(judge.review(bench.job)) }
}

pub fn Replay.is_asking(self) -> Bool { @question is not none }

fn Replay.summary_page(self) -> Size { @reviews.value.size + 1 }

// The steps up to and including this page's.
fn Replay.steps(self) -> [Step] { @bench.job.steps.first_items(@page) }

fn Replay.is_on_step(self) -> Bool { 0 < @page < @summary_page() }

// A retry keeps the steps before this page's, if it has one.
fn Replay.kept(self) -> Size {
  if @is_on_step() { @page - 1 } else { 0 }
}

pub fn Replay.retry(self, edit rng: random.Rng) -> Bench {
  // allow(slow-guard): checking that the job is over takes less than copying its steps.
  @bench.retry(@kept(), edit rng)
}

// Returns the retry to go to, if a key has planted a fault.
pub fn show(edit state: Replay, columns: Size, edit rng: random.Rng) -> Bench? {
  handle_page_keys(edit state, columns)
  if handle_question_keys(edit state, edit rng) is some(retry) { return retry }

  steps = state.steps()
  widgets.header(state.bench, "Replay, at {minutes_text(bench_minutes(steps))}")
  widgets.centered(diagram.draw(state.bench.job.radio, steps, block => state.mark(block)))

  if state.page == 0 {
    start_page(state)
  } else if state.page == state.summary_page() {
    summary_page(state)
  } else {
    step_page(state)
  }

  none
}

fn handle_page_keys(edit state: Replay, columns: Size) {
  // This comes first, so that Backspace cancels the question and doesn't turn the page.
  if state.is_asking() and widgets.is_cancel_pressed() { state.close_question() }

  if state.page < state.summary_page() {
    if ui.is_pressed(:right, help: "next") or ui.is_pressed(:enter) or ui.is_pressed(:char(' ')) {
      state.turn_to(state.page + 1)
    }

    is_crowded = state.is_on_step() and not state.is_asking() and columns < columns_for_end
    help = if is_crowded { "" } else { "summary" }
    if ui.is_pressed(:end, help: help) { state.turn_to(state.summary_page()) }
  }

  if state.page > 0 {
    if ui.is_pressed(:left, help: "back") or ui.is_pressed(:backspace) {
      state.turn_to(state.page - 1)
    }

    // On a step's page, the key line has no room for this one.
    help = if state.page == state.summary_page() { "start" } else { "" }
    if ui.is_pressed(:home, help: help) { state.turn_to(0) }
  }
}

fn handle_question_keys(edit state: Replay, edit rng: random.Rng) -> Bench? {
  var retry: Bench? = none
  if state.is_asking() {
    widgets.on_typed(key => { retry = state.answer_question(key, edit rng) })
  } else {
    for question in Question.all {
      if is_letter_pressed(question.key, help: question.name) { state.question = question }
    }

    if ui.is_pressed(:escape) { state.request = none }
  }

  retry
}

fn Replay.turn_to(edit self, page: Size) {
  @page = page
  @request = none
  @close_question()
}

fn Replay.close_question(edit self) {
  @question = none
  @wrong_key = none
}

// Returns the retry that this key starts, if it does.
fn Replay.answer_question(edit self, key: Char, edit rng: random.Rng) -> Bench? {
  // Only a valve's letter, in answer to p, starts one, and the fault is in that valve.
  claim if result is some(retry) {
    old @question == :plant
      and words.is_key_for(@bench.job.radio, key, retry.job.hidden_fault().block())
      and retry.is_retry_of(@bench, @kept())
  }

  // The letter of any valve that the kept steps leave under suspicion does start one.
  claim every fault in suspects_after(@bench.job.radio, @bench.job.steps[..@kept()]) {
    if old @question == :plant and words.is_key_for(@bench.job.radio, key, fault.block()) {
      result is not none
    }
  }

  question = try @question
  if block_named(@bench.job.radio, key) is some(block) {
    match question {
      :valve => {
        @request = :about(block)
        @close_question()
      }
      :plant => {
        // allow(slow-guard): as in `retry`.
        if @bench.plant(@kept(), block, edit rng) is some(retry) { return retry }
        @wrong_key = WrongKey { key, reason: :ruled_out }
      }
    }
  } else if key.lower_ascii() == question.key {
    @wrong_key = none
  } else {
    @wrong_key = WrongKey { key, reason: :no_such_block }
  }

  none
}

fn Replay.mark(self, block: Block) -> Mark {
  if @page == 0 { return :suspect }
  if @page == @summary_page() {
    return if block == @fault.block() { :faulty } else { :plain }
  }

  review = @reviews.value[@page - 1]
  mark = coach_view.mark(review.before, review.after, block)
  if mark is :suspect and review.step.reading is :cured { :faulty } else { mark }
}

fn page(title: Str, children: fn()) { ui.panel(title, height: :fill, padding: (1, 0), children) }

// Shows the open question, and the answer about a valve, in place of the rest of a page.
fn valve_or(state: Replay, rest: fn()) {
  radio = state.bench.job.radio
  if not state.is_asking() and state.request is none { return rest() }

  ui.label("")
  if state.request is some(:about(block)) { coach_view.answer(radio, state.steps(), block) }
  text = match state.question {
    some(:valve) => coach_view.valve_question(radio)
    some(:plant) => plant_question(radio, state.bench.job.steps[..state.kept()])
    none => return
  }

  widgets.question_line(text, state.wrong_key)
}

fn plant_question(radio: Radio, kept: [Step]) -> Text {
  suspects = suspects_after(radio, kept)
  valves = radio.blocks().filter(block => suspects.any(fault => fault.block() == block))
  "Plant the fault in which valve? ({letters(radio, valves)})"
}

fn start_page(state: Replay) {
  radio = state.bench.job.radio
  page("Before your first test", () => {
    suspects_line(radio, radio.faults(), "")
    valve_or(state, () => {
      ui.label("")
      ui.text(
        "Each test is judged by what you knew when you chose it. Its bars show how many valves"
          + " each reading would have left under suspicion. The fewer it leaves on average over"
          + " all the suspects, the more informative it is."
      )
      ui.label("")
      ui.styled_text([
        styled("(A)? still a suspect    ", Mark.suspect.style),
        styled("(A)- just cleared    ", Mark.just_cleared.style),
        styled("(A)! the fault", Mark.faulty.style),
      ])
    })
  })
}

fn step_page(state: Replay) {
  radio = state.bench.job.radio
  review = state.reviews.value[state.page - 1]
  action = "{test_text(radio, review.step.test)}, {reading_text(review.step.reading)}"
  position = "{state.page.with_commas()} of {state.reviews.value.size.with_commas()}"
  page("Step {position}: {action}", () => {
    verdict_line(review.verdict, review.before, review.after)
    suspects_line(radio, review.after, " left")
    valve_or(state, () => ui.row(gap: 2, () => {
      ui.column(width: :fill, () => {
        forecast(radio, review.before, "Your choice", review.step.test, review.advice.probe())
      })

      ui.column(width: :fill, () => advice(radio, review))
    }))
  })
}

fn advice(radio: Radio, review: Review) {
  chosen = review.step.test
  match review.advice {
    :more_informative(test) => forecast(radio, review.before, "More informative", test, chosen)
    :quicker(test) => forecast(radio, review.before, "As good, and quicker", test, chosen)
    :test_first(test) => forecast(radio, review.before, "Test before you swap", test, chosen)
    :replace(block) => {
      ui.label("Better: replace valve {letter(radio, block)}", style: bold)
      ui.text("Every suspect was in that valve, so there was no need to test any more.")
    }
    :nothing_better if review.verdict is :sure_repair => {}
    :nothing_better => {
      ui.label("Well chosen", style: bold)
      ui.text("No other measurement or injection would have been more informative.")
    }
  }
}

fn forecast(radio: Radio, suspects: [Fault], title: Str, test: Test, rival: Test?) {
  ui.label("{title}: {test_text(radio, test)}", style: bold)
  coach_view.bars(radio, suspects, test)
  coach_view.leaves_line(radio, suspects, test, rival)
}

fn summary_page(state: Replay) {
  page("Summary", () => {
    ui.label("The fault: {fault_text(state.bench.job.radio, state.fault)}.", style: bold)
    valve_or(state, () => {
      // A retry needs this row for what's said of the old hand.
      if state.bench.mode is not :retry(_) { ui.label("") }
      ui.text(own_summary(state))
      ui.label("")
      ui.text(old_hand_summary(state))
    })
  })
}

fn old_hand_summary(state: Replay) -> Text {
  job = state.bench.job
  kept = if state.bench.mode is :retry(count) { count } else { 0 }
  steps = judge.old_hand(job.radio, state.fault, job.steps[..kept])
  time = minutes_text(bench_minutes(steps))
  effort = match state.bench.mode {
    :ordinary | :practice => "takes {time}"
    :retry(0) => "takes over with no kept steps, and takes {time} in all"
    :retry(_) => "takes over after the {kept.with_noun("kept step")}, and takes {time} in all"
  }

  route = steps[kept..].map(step => test_text(job.radio, step.test)).join(", ")
  "An old hand, who never guesses, {effort}: {route}."
}

fn own_summary(state: Replay) -> Text {
  job = state.bench.job
  reviews = state.reviews.value
  wasted = reviews.filter(each => each.verdict is :wasted).map(each => each.step)
  waste = if wasted.is_empty() {
    "none wasted"
  } else {
    "{wasted.size.with_commas()} wasted ({minutes_text(bench_minutes(wasted))})"
  }

  time = minutes_text(bench_minutes(job.steps))
  effort = "{time} and {job.steps.size.with_noun("step", "steps")}, with {waste}"
  if reviews.last()?.verdict == :lucky_repair {
    return "You repaired it in {effort}. Another valve was still under suspicion, so it was a"
      + " lucky guess."
  }

  if job.is_repaired() { return "You repaired it in {effort}." }

  suspects = reviews.last()?.after else job.radio.faults()
  "You gave up after {effort}. With {suspects.size.with_noun("suspect", "suspects")} left, the"
    + " next step was to {test_text(job.radio, judge.best_step(job.radio, suspects))}."
}
