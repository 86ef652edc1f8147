// The replay's keys. The key line lists them in the order in which they're tried here.
import random
import extra/term_ui as ui
import ./bench { Bench }
import ./keyboard { is_cancel_pressed, is_letter_pressed, on_typed }
import ./replay { Question, Replay }

// On a narrower screen, a step page's key line has no room for End.
const columns_for_end = 88

// Returns the retry to go to, if a key has started one.
pub fn handle(edit replay: Replay, columns: Size, edit rng: random.Rng) -> Bench? {
  // This comes first, so that Backspace cancels the question and doesn't turn the page.
  if replay.is_asking() and is_cancel_pressed() { replay.cancel() }
  turn_pages(edit replay, columns)

  if replay.is_asking() {
    var retry: Bench? = none
    on_typed(key => { retry = replay.answer(key, edit rng) })
    return retry
  }

  for question in Question.all {
    if is_letter_pressed(question.key, help: question.name) { replay.ask(question) }
  }

  if ui.is_pressed(:escape) { replay.cancel() }
  if is_letter_pressed('t', help: "retry") { replay.retry(edit rng) } else { none }
}

fn turn_pages(edit replay: Replay, columns: Size) {
  if replay.page < replay.summary_page() {
    if ui.is_pressed(:right, help: "next") or ui.is_pressed(:enter) or ui.is_pressed(:char(' ')) {
      replay.turn_to(replay.page + 1)
    }

    is_crowded = replay.is_on_step() and not replay.is_asking() and columns < columns_for_end
    help = if is_crowded { "" } else { "summary" }
    if ui.is_pressed(:end, help: help) { replay.turn_to(replay.summary_page()) }
  }

  if replay.page > 0 {
    if ui.is_pressed(:left, help: "back") or ui.is_pressed(:backspace) {
      replay.turn_to(replay.page - 1)
    }

    // On a step's page, the key line has no room for this one.
    help = if replay.page == replay.summary_page() { "start" } else { "" }
    if ui.is_pressed(:home, help: help) { replay.turn_to(0) }
  }
}
