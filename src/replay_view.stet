// The screen that goes back over a finished job. It has a page for the start, one for each step,
// and a summary.
import random
import extra/term_ui as ui
import ./bench { Bench, valve_key }
import ./coach_view { suspects_line, verdict_line }
import ./diagram { Mark }
import ./job { Step, bench_minutes }
import ./radio { Block, Fault, Radio, Test }
import ./replay { Review }
import ./widgets { bold, is_letter_pressed, styled }
import ./words { block_named, fault_text, letter, minutes_text, reading_text, test_text }

pub type Replay {
  bench: Bench,
  fault: Fault,
  reviews: Frozen<List<Review>>,
  page: Size = 0,
  // Whether the question about a valve is open, and its last key if that was a wrong one.
  pub readonly is_asking: Bool = false,
  mistyped: Char? = none,
  asked_about: Block? = none,
}

// There's no replay until the job is over.
pub fn Replay.of(bench: Bench) -> Replay? {
  fault = try bench.job.revealed_fault()
  Replay { bench, fault, reviews: Frozen.of(replay.review(bench.job)) }
}

fn Replay.summary_page(self) -> Size { @reviews.value.size + 1 }

// The steps up to and including this page's.
fn Replay.steps(self) -> [Step] { @bench.job.steps.first_items(@page) }

// Puts the radio back on the bench, just before this page's step if it has one.
pub fn Replay.retry(self, edit rng: random.Rng) -> Bench {
  @bench.retry(if 0 < @page < @summary_page() { @page - 1 } else { 0 }, edit rng)
}

pub fn show(edit state: Replay) {
  handle_keys(edit state)

  steps = state.steps()
  widgets.header(state.bench, "Replay, at {minutes_text(bench_minutes(steps))}")
  widgets.centered(diagram.draw(state.bench.job.radio, steps, block => state.mark(block)))

  if state.page == 0 {
    start_page(state)
  } else if state.page == state.summary_page() {
    summary_page(state)
  } else {
    step_page(state)
  }
}

fn handle_keys(edit state: Replay) {
  // This comes first, so that Backspace cancels the question and doesn't turn the page.
  if state.is_asking and widgets.is_cancel_pressed() { state.close_question() }

  if state.page < state.summary_page() {
    if ui.is_pressed(:right, help: "next") or ui.is_pressed(:enter) or ui.is_pressed(:char(' ')) {
      state.turn_to(state.page + 1)
    }

    if ui.is_pressed(:end, help: "summary") { state.turn_to(state.summary_page()) }
  }

  if state.page > 0 {
    if ui.is_pressed(:left, help: "back") or ui.is_pressed(:backspace) {
      state.turn_to(state.page - 1)
    }

    // On a step's page, the key line has no room for this one.
    help = if state.page == state.summary_page() { "start" } else { "" }
    if ui.is_pressed(:home, help: help) { state.turn_to(0) }
  }

  if state.is_asking {
    widgets.on_typed(key => state.answer_question(key))
  } else {
    if is_letter_pressed(valve_key, help: "valve") { state.is_asking = true }
    if ui.is_pressed(:escape) { state.asked_about = none }
  }
}

fn Replay.turn_to(edit self, page: Size) {
  @page = page
  @asked_about = none
  @close_question()
}

fn Replay.close_question(edit self) {
  @is_asking = false
  @mistyped = none
}

fn Replay.answer_question(edit self, key: Char) {
  if block_named(@bench.job.radio, key) is some(block) {
    @asked_about = block
    @close_question()
  } else {
    @mistyped = if key.lower_ascii() == valve_key { none } else { key }
  }
}

fn Replay.mark(self, block: Block) -> Mark {
  if @page == 0 { return :suspect }
  if @page == @summary_page() {
    return if block == @fault.block() { :faulty } else { :plain }
  }

  review = @reviews.value[@page - 1]
  mark = coach_view.mark(review.before, review.after, block)
  if mark is :suspect and review.step.reading is :cured { :faulty } else { mark }
}

fn page(title: Str, children: fn()) { ui.panel(title, height: :fill, padding: (1, 0), children) }

// Shows the question about a valve, and its answer, in place of the rest of a page.
fn valve_or(state: Replay, rest: fn()) {
  radio = state.bench.job.radio
  if not state.is_asking and state.asked_about is none { return rest() }

  ui.label("")
  if state.asked_about is some(block) { coach_view.answer(radio, state.steps(), block) }
  if state.is_asking {
    complaint = state.mistyped.map(key => words.no_such_block_text(key)) else ""
    ui.styled_text(widgets.question_runs(coach_view.valve_question(radio), complaint), wraps: false)
  }
}

fn start_page(state: Replay) {
  radio = state.bench.job.radio
  page("Before your first test", () => {
    suspects_line(radio, radio.faults(), "")
    valve_or(state, () => {
      ui.label("")
      ui.text(
        "Each test is judged by what you knew when you chose it. Its bars show how many valves"
          + " each reading would have left under suspicion. The fewer it leaves on average over"
          + " all the suspects, the more informative it is."
      )
      ui.label("")
      ui.styled_text([
        styled("(A)? still a suspect    ", Mark.suspect.style),
        styled("(A)- just cleared    ", Mark.just_cleared.style),
        styled("(A)! the fault", Mark.faulty.style),
      ])
    })
  })
}

fn step_page(state: Replay) {
  radio = state.bench.job.radio
  review = state.reviews.value[state.page - 1]
  action = "{test_text(radio, review.step.test)}, {reading_text(review.step.reading)}"
  position = "{state.page.with_commas()} of {state.reviews.value.size.with_commas()}"
  page("Step {position}: {action}", () => {
    verdict_line(review.verdict, review.before, review.after)
    suspects_line(radio, review.after, " left")
    valve_or(state, () => ui.row(gap: 2, () => {
      ui.column(width: :fill, () => forecast(radio, review.before, "Your choice", review.step.test))
      ui.column(width: :fill, () => advice(radio, review))
    }))
  })
}

fn advice(radio: Radio, review: Review) {
  match review.advice {
    :more_informative(test) => forecast(radio, review.before, "More informative", test)
    :quicker(test) => forecast(radio, review.before, "As good, and quicker", test)
    :test_first(test) => forecast(radio, review.before, "Test before you swap", test)
    :replace(block) => {
      ui.label("Better: replace valve {letter(radio, block)}", style: bold)
      ui.text("Every suspect was in that valve, so there was no need to test any more.")
    }
    :nothing_better if review.verdict is :sure_repair => {}
    :nothing_better => {
      ui.label("Well chosen", style: bold)
      ui.text("No other measurement or injection would have been more informative.")
    }
  }
}

fn forecast(radio: Radio, suspects: [Fault], title: Str, test: Test) {
  ui.label("{title}: {test_text(radio, test)}", style: bold)
  coach_view.bars(radio, suspects, test)
  coach_view.leaves_line(radio, suspects, test)
}

fn summary_page(state: Replay) {
  page("Summary", () => {
    ui.label("The fault: {fault_text(state.bench.job.radio, state.fault)}.", style: bold)
    valve_or(state, () => {
      // A retry needs this row for what's said of the old hand.
      if state.bench.mode is not :retry(_) { ui.label("") }
      ui.text(own_summary(state))
      ui.label("")
      ui.text(old_hand_summary(state))
    })
  })
}

fn old_hand_summary(state: Replay) -> Text {
  job = state.bench.job
  kept = if state.bench.mode is :retry(count) { count } else { 0 }
  steps = replay.old_hand(job.radio, state.fault, job.steps[..kept])
  time = minutes_text(bench_minutes(steps))
  effort = match state.bench.mode {
    :ordinary | :practice => "takes {time}"
    :retry(0) => "takes over with no kept steps, and takes {time} in all"
    :retry(_) => "takes over after the {kept.with_noun("kept step")}, and takes {time} in all"
  }

  route = steps[kept..].map(step => test_text(job.radio, step.test)).join(", ")
  "An old hand, who never guesses, {effort}: {route}."
}

fn own_summary(state: Replay) -> Text {
  job = state.bench.job
  reviews = state.reviews.value
  wasted = reviews.filter(each => each.verdict is :wasted).map(each => each.step)
  waste = if wasted.is_empty() {
    "none wasted"
  } else {
    "{wasted.size.with_commas()} wasted ({minutes_text(bench_minutes(wasted))})"
  }

  time = minutes_text(bench_minutes(job.steps))
  effort = "{time} and {job.steps.size.with_noun("step", "steps")}, with {waste}"
  if reviews.last()?.verdict == :lucky_repair {
    return "You repaired it in {effort}. Another valve was still under suspicion, so it was a"
      + " lucky guess."
  }

  if job.is_repaired() { return "You repaired it in {effort}." }

  suspects = reviews.last()?.after else job.radio.faults()
  "You gave up after {effort}. With {suspects.size.with_noun("suspect", "suspects")} left, the"
    + " next step was to {test_text(job.radio, replay.best_step(job.radio, suspects))}."
}
