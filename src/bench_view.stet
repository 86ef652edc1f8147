// The screen on which a job is done. Except in practice, it doesn't list the suspects, since that's
// the apprentice's work.
import extra/term_ui as ui
import extra/tui { Style }
import ./bench { Bench, Command, Question }
import ./coach { Progress }
import ./coach_view
import ./diagram { Mark, reading_style }
import ./job { Job, bench_minutes }
import ./keyboard { is_cancel_pressed, on_typed }
import ./radio { Block, Radio, minutes_for }
import ./suspects_view
import ./widgets { bold, dim, plain, styled }
import ./words { fault_text, letters, minutes_text, reading_text, reading_width, test_text }

// A panel has a border all around it, and a space inside that on the left and right.
const border_rows = 2
const border_columns = 4

// The columns of the notebook and the price list.
const number_width = 4        // Two digits and a gap. A longer number pushes its row along.
const test_width = 17         // "replace valve A" and a gap.
const price_title_width = 21  // With a price after it, this is wider than the key to the signs.
const minutes_width = 6       // "10 min"

// The price list has four prices, and its key to the diagram's signs has two lines.
const rows_for_prices = border_rows + 4
const rows_with_signs = rows_for_prices + 2

pub fn show(edit bench: Bench) {
  handle_keys(edit bench)

  job = bench.job
  progress = if bench.has_coach() { coach.progress(job.radio, job.steps) } else { none }
  faulty = job.revealed_fault().map(fault => fault.block())
  widgets.header(bench, "Bench time {minutes_text(bench_minutes(job.steps))}")
  widgets.centered(diagram.draw(job.radio, job.steps, block => mark(progress, faulty, block)))
  panels(bench)
  if progress is some(known) { coach_view.show(job.radio, job.steps, known, bench.request) }
  prompt(bench)
}

// The coach marks the valves while it's there, and the faulty one is marked once the job is over.
fn mark(progress: Progress?, faulty: Block?, block: Block) -> Mark {
  if progress is some(known) { return suspects_view.mark(known.before, known.after, block) }
  if faulty == block { :faulty } else { :plain }
}

// The price list gives way when the coach leaves too few rows for it.
fn panels(bench: Bench) {
  ui.with_size((_, rows) => ui.row(() => {
    notebook(bench, rows)
    if rows >= rows_for_prices { price_list(has_signs: rows >= rows_with_signs) }
  }))
}

fn handle_keys(edit bench: Bench) {
  if bench.job.is_over() { return }

  if bench.question is none {
    for command in Command.all {
      if bench.offers(command) and ui.is_pressed(:char(command.key), help: command.title) {
        bench.press(command.key)
      }
    }

    if bench.has_coach() and ui.is_pressed(:escape) { bench.cancel() }
  } else if is_cancel_pressed() {
    bench.cancel()
  }
}

// Takes any other character, so call this after every other shortcut.
pub fn handle_typing(edit bench: Bench) { on_typed(key => bench.press(key)) }

// `rows` is its height, borders included.
fn notebook(bench: Bench, rows: Size) {
  steps = bench.job.steps
  ui.panel("Notebook", width: :fill, height: :fill, padding: (1, 0), () => {
    if steps.is_empty() {
      task = " Find it and replace it, in as little bench time as you can."
      ui.text(
        "The customer says that it's gone silent. One valve is at fault."
          + if rows >= rows_for_prices { task } else { "" }
      )
      return
    }

    // `follows_end` alone would hide a new reading while the notebook is scrolled back.
    if ui.has_changed("steps", "{steps.size}") { ui.scroll_to("notebook", steps.size) }

    if bench.has_coach() {
      // The coach speaks of the newest reading, so only the earlier ones scroll.
      earlier = steps.size - 1
      room = min(earlier, rows - border_rows - 1)  // The newest takes one row.
      if room > 0 { entries(bench.job, earlier, :fixed(room)) }
      entry(bench.job, earlier)
    } else {
      entries(bench.job, steps.size, :fill)
    }
  })
}

fn entries(job: Job, count: Size, height: ui.Length) {
  ui.scroll_list("notebook", count, follows_end: true, takes_focus: false, height: height, at => {
    entry(job, at)
  })
}

fn entry(job: Job, at: Size) {
  step = job.steps[at]
  number = "{(at + 1).with_commas()}  ".pad_start(number_width)

  // At 80 columns, a number with five digits needs half of the gap after the test.
  width = if at + 1 < 10_000 { test_width } else { test_width - 1 }
  ui.styled_text([
    styled(number, dim),
    plain(test_text(job.radio, step.test).pad_end(width)),
    styled(reading_text(step.reading).pad_end(reading_width), reading_style(step.reading)),
    styled(minutes_column(minutes_for(step.test)), dim),
  ])
}

fn price_list(has_signs: Bool) {
  width = price_title_width + minutes_width + border_columns
  ui.panel("Bench time", width: :fixed(width), padding: (1, 0), () => {
    price("Measure a voltage", minutes_for(:measure(:rectifier)))
    price("Measure a signal", minutes_for(:measure(:stage(:output))))
    price("Inject a signal", minutes_for(:inject(:output)))
    price("Replace a valve", minutes_for(:replace(:rectifier)))
    if has_signs {
      ui.label("✓ good  ~ weak  ✗ nothing", style: dim)
      ui.label("↓ marks an injection", style: dim)
    }
  })
}

fn price(title: Str, minutes: Int) {
  ui.label(title.pad_end(price_title_width) + minutes_column(minutes))
}

fn minutes_column(minutes: Int) -> Text { "{minutes} min".pad_start(minutes_width) }

fn prompt(bench: Bench) {
  job = bench.job
  if job.revealed_fault() is some(fault) {
    outcome = if job.is_repaired() {
      styled("It plays! ", Style { color: :green, bold: true })
    } else {
      styled("You gave up. ", bold)
    }

    ui.styled_text([outcome, plain("The fault: {fault_text(job.radio, fault)}.")], wraps: false)
  } else {
    widgets.question_line(question_text(job.radio, bench.question), bench.wrong_key)
  }
}

fn question_text(radio: Radio, question: Question?) -> Text {
  match question {
    none => "What next?"
    some(:give_up) => "Give up, and see the fault? (y or n)"
    some(:target(action)) => {
      targets = radio.blocks().filter(block => action.on(block) is not none)
      "{action.question} ({letters(radio, targets)})"
    }
    some(:valve) => suspects_view.valve_question(radio)
  }
}
