// Draws the pages of a replay.
import extra/term_ui as ui
import ./chart { Chart, tell_apart }
import ./diagram { Mark }
import ./job { bench_minutes }
import ./judge { Review }
import ./radio { Block, Radio }
import ./replay { Question, Replay }
import ./suspects_view { suspects_line, verdict_line }
import ./widgets { bold, styled }
import ./words { fault_text, letter, letters, minutes_text, reading_text, test_text }

pub fn show(replay: Replay) {
  steps = replay.steps()
  widgets.header(replay.bench, "Replay, at {minutes_text(bench_minutes(steps))}")
  widgets.centered(diagram.draw(replay.bench.job.radio, steps, block => mark(replay, block)))

  if replay.page == 0 {
    start_page(replay)
  } else if replay.page == replay.summary_page() {
    summary_page(replay)
  } else {
    step_page(replay)
  }
}

fn mark(replay: Replay, block: Block) -> Mark {
  if replay.page == 0 { return :suspect }
  if replay.page == replay.summary_page() {
    return if block == replay.fault.block() { :faulty } else { :plain }
  }

  review = replay.reviews.value[replay.page - 1]
  suspicion = suspects_view.mark(review.before, review.after, block)
  if suspicion is :suspect and review.step.reading is :cured { :faulty } else { suspicion }
}

// A page's `top` is always shown, but a question or an answer takes the place of its `body`.
fn page(replay: Replay, title: Str, top: fn(), body: fn()) {
  ui.panel(title, height: :fill, padding: (1, 0), () => {
    top()
    if replay.question is none and replay.request is none { return body() }

    ui.label("")
    if replay.request is some(:about(block)) {
      suspects_view.answer(replay.bench.job.radio, replay.steps(), block)
    }

    if replay.question is some(question) {
      widgets.question_line(question_text(replay, question), replay.wrong_key)
    }
  })
}

fn question_text(replay: Replay, question: Question) -> Text {
  radio = replay.bench.job.radio
  match question {
    :valve => suspects_view.valve_question(radio)
    :plant => "Plant the fault in which valve? ({letters(radio, replay.plantable_valves())})"
  }
}

fn start_page(replay: Replay) {
  radio = replay.bench.job.radio
  page(
    replay,
    "Before your first test",
    () => suspects_line(radio, radio.faults(), ""),
    () => {
      ui.label("")
      ui.text(
        "Each test is judged by what you knew when you chose it. Its bars show how many valves"
          + " each reading would have left under suspicion. The fewer it leaves on average over"
          + " all the suspects, the more informative it is."
      )
      ui.label("")
      ui.styled_text([
        styled("(A)? still a suspect    ", Mark.suspect.style),
        styled("(A)- just cleared    ", Mark.just_cleared.style),
        styled("(A)! the fault", Mark.faulty.style),
      ])
    },
  )
}

fn step_page(replay: Replay) {
  radio = replay.bench.job.radio
  review = replay.reviews.value[replay.page - 1]
  action = "{test_text(radio, review.step.test)}, {reading_text(review.step.reading)}"
  position = "{replay.page.with_commas()} of {replay.reviews.value.size.with_commas()}"
  page(
    replay,
    "Step {position}: {action}",
    () => {
      verdict_line(review.verdict, review.before, review.after)
      suspects_line(radio, review.after, " left")
    },
    () => comparison(radio, review),
  )
}

// The chart of the step that was taken, and the advice beside it.
fn comparison(radio: Radio, review: Review) {
  var chosen = Chart.new(radio, review.before, review.step.test)
  var advised = review.advice.probe().map(test => Chart.new(radio, review.before, test))
  if edit advised is some(other) { tell_apart(edit chosen, edit other) }

  ui.row(gap: 2, () => {
    ui.column(width: :fill, () => {
      ui.label("Your choice: {test_text(radio, chosen.test)}", style: bold)
      show_chart(chosen)
    })

    ui.column(width: :fill, () => {
      advice(radio, review)
      if advised is some(other) { show_chart(other) }
    })
  })
}

fn show_chart(chart: Chart) {
  chart.show_bars()
  chart.show_average()
}

fn advice(radio: Radio, review: Review) {
  match review.advice {
    :more_informative(test) => ui.label("More informative: {test_text(radio, test)}", style: bold)
    :quicker(test) => ui.label("As good, and quicker: {test_text(radio, test)}", style: bold)
    :test_first(test) => ui.label("Test before you swap: {test_text(radio, test)}", style: bold)
    :replace(block) => {
      ui.label("Better: replace valve {letter(radio, block)}", style: bold)
      ui.text("Every suspect was in that valve, so there was no need to test any more.")
    }
    :nothing_better if review.verdict is :sure_repair => {}
    :nothing_better => {
      ui.label("Well chosen", style: bold)
      ui.text("No other measurement or injection would have been more informative.")
    }
  }
}

fn summary_page(replay: Replay) {
  fault = fault_text(replay.bench.job.radio, replay.fault)
  page(
    replay,
    "Summary",
    () => ui.label("The fault: {fault}.", style: bold),
    () => {
      // A retry needs this row for what's said of the old hand.
      if replay.bench.mode is not :retry(_) { ui.label("") }
      ui.text(own_summary(replay))
      ui.label("")
      ui.text(old_hand_summary(replay))
    },
  )
}

fn old_hand_summary(replay: Replay) -> Text {
  job = replay.bench.job
  kept = if replay.bench.mode is :retry(count) { count } else { 0 }
  steps = judge.old_hand(job.radio, replay.fault, job.steps[..kept])
  time = minutes_text(bench_minutes(steps))
  effort = match replay.bench.mode {
    :ordinary | :practice => "takes {time}"
    :retry(0) => "takes over with no kept steps, and takes {time} in all"
    :retry(_) => "takes over after the {kept.with_noun("kept step")}, and takes {time} in all"
  }

  route = steps[kept..].map(step => test_text(job.radio, step.test)).join(", ")
  "An old hand, who never guesses, {effort}: {route}."
}

fn own_summary(replay: Replay) -> Text {
  job = replay.bench.job
  reviews = replay.reviews.value
  wasted = reviews.filter(each => each.verdict is :wasted).map(each => each.step)
  waste = if wasted.is_empty() {
    "none wasted"
  } else {
    "{wasted.size.with_commas()} wasted ({minutes_text(bench_minutes(wasted))})"
  }

  time = minutes_text(bench_minutes(job.steps))
  effort = "{time} and {job.steps.size.with_noun("step", "steps")}, with {waste}"
  if reviews.last()?.verdict == :lucky_repair {
    return "You repaired it in {effort}. Another valve was still under suspicion, so it was a"
      + " lucky guess."
  }

  if job.is_repaired() { return "You repaired it in {effort}." }

  suspects = reviews.last()?.after else job.radio.faults()
  "You gave up after {effort}. With {suspects.size.with_noun("suspect", "suspects")} left, the"
    + " next step was to {test_text(job.radio, judge.best_step(job.radio, suspects))}."
}
