// The screen on which a job is done. Except in practice, it doesn't list the suspects, since that's
// the apprentice's work.
import extra/term_ui as ui
import extra/tui { Style }
import ./bench { Bench, Command, Question }
import ./coach
import ./coach_view
import ./diagram { reading_style }
import ./job { Job, bench_minutes }
import ./keyboard { is_cancel_pressed, on_typed }
import ./radio { Radio, minutes_for }
import ./suspects_view
import ./widgets { bold, dim, plain, styled }
import ./words { fault_text, letters, minutes_text, reading_text, test_text }

// The price list's height, borders included, without and with its key to the diagram's signs.
const rows_for_prices = 6
const rows_with_signs = 8

pub fn show(edit bench: Bench) {
  handle_keys(edit bench)

  job = bench.job
  widgets.header(bench, "Bench time {minutes_text(bench_minutes(job.steps))}")
  if bench.has_coach() {
    progress = coach.progress(job.radio, job.steps)
    widgets.centered(
      diagram.draw(
        job.radio,
        job.steps,
        block => suspects_view.mark(progress.before, progress.after, block),
      )
    )
    panels(bench)
    coach_view.show(job.radio, job.steps, progress, bench.request)
  } else {
    faulty = job.revealed_fault().map(fault => fault.block())
    widgets.centered(diagram.draw(job.radio, job.steps, block => if faulty == block {
      :faulty
    } else {
      :plain
    }))

    panels(bench)
  }

  prompt(bench)
}

// The price list gives way when the coach leaves too few rows for it.
fn panels(bench: Bench) {
  ui.with_size((_, rows) => ui.row(() => {
    notebook(bench, rows)
    if rows >= rows_for_prices { price_list(has_signs: rows >= rows_with_signs) }
  }))
}

fn handle_keys(edit bench: Bench) {
  if bench.job.is_over() { return }

  if bench.question is none {
    for command in Command.all {
      if bench.offers(command) and ui.is_pressed(:char(command.key), help: command.title) {
        bench.press(command.key)
      }
    }

    if bench.has_coach() and ui.is_pressed(:escape) { bench.cancel() }
  } else if is_cancel_pressed() {
    bench.cancel()
  }
}

// Takes any other character, so call this after every other shortcut.
pub fn handle_typing(edit bench: Bench) { on_typed(key => bench.press(key)) }

// `rows` is its height, borders included.
fn notebook(bench: Bench, rows: Size) {
  steps = bench.job.steps
  ui.panel("Notebook", width: :fill, height: :fill, padding: (1, 0), () => {
    if steps.is_empty() {
      task = " Find it and replace it, in as little bench time as you can."
      ui.text(
        "The customer says that it's gone silent. One valve is at fault."
          + if rows >= rows_for_prices { task } else { "" }
      )
      return
    }

    // `follows_end` alone would hide a new reading while the notebook is scrolled back.
    if ui.has_changed("steps", "{steps.size}") { ui.scroll_to("notebook", steps.size) }

    if bench.has_coach() {
      // The coach speaks of the newest reading, so only the earlier ones scroll.
      earlier = steps.size - 1
      room = min(earlier, rows - 3)
      if room > 0 { entries(bench.job, earlier, :fixed(room)) }
      entry(bench.job, earlier)
    } else {
      entries(bench.job, steps.size, :fill)
    }
  })
}

fn entries(job: Job, count: Size, height: ui.Length) {
  ui.scroll_list("notebook", count, follows_end: true, takes_focus: false, height: height, at => {
    entry(job, at)
  })
}

fn entry(job: Job, at: Size) {
  step = job.steps[at]
  number = "{(at + 1).with_commas()}  ".pad_start(4)
  test_width = if at + 1 < 10_000 { 17 } else { 16 }  // A longer number needs the spare column.
  ui.styled_text([
    styled(number, dim),
    plain(test_text(job.radio, step.test).pad_end(test_width)),
    styled(reading_text(step.reading).pad_end(13), reading_style(step.reading)),
    styled("{minutes_for(step.test)} min".pad_start(6), dim),
  ])
}

fn price_list(has_signs: Bool) {
  ui.panel("Bench time", width: :fixed(31), padding: (1, 0), () => {
    price("Measure a voltage", minutes_for(:measure(:rectifier)))
    price("Measure a signal", minutes_for(:measure(:stage(:output))))
    price("Inject a signal", minutes_for(:inject(:output)))
    price("Replace a valve", minutes_for(:replace(:rectifier)))
    if has_signs {
      ui.label("✓ good  ~ weak  ✗ nothing", style: dim)
      ui.label("↓ marks an injection", style: dim)
    }
  })
}

fn price(title: Str, minutes: Int) { ui.label(title.pad_end(21) + "{minutes} min".pad_start(6)) }

fn prompt(bench: Bench) {
  job = bench.job
  if job.revealed_fault() is some(fault) {
    outcome = if job.is_repaired() {
      styled("It plays! ", Style { color: :green, bold: true })
    } else {
      styled("You gave up. ", bold)
    }

    ui.styled_text([outcome, plain("The fault: {fault_text(job.radio, fault)}.")], wraps: false)
  } else {
    widgets.question_line(question_text(job.radio, bench.question), bench.wrong_key)
  }
}

fn question_text(radio: Radio, question: Question?) -> Text {
  match question {
    none => "What next?"
    some(:give_up) => "Give up, and see the fault? (y or n)"
    some(:target(action)) => {
      targets = radio.blocks().filter(block => action.on(block) is not none)
      "{action.question} ({letters(radio, targets)})"
    }
    some(:valve) => suspects_view.valve_question(radio)
  }
}
