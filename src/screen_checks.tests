// Each of these compares a part of one screen with what the plain model says that it should show.
import ./catalog { Order }
import ./plain_model { average, best_probe, left_after, left_by, next_step, price, score, valves }
import ./player { unwrapped }
import ./radio { Block, Fault, Radio, Test }
import ./words { letter, reading_text, suspects_text, test_text }

pub fn single_spaced(text: Str) -> Text { text.words().list().join(" ") }

// Each row's words, without its borders.
pub fn rows(screen: Str) -> List<Text> { screen.lines().map(line => unwrapped(line)) }

// What's in the 40 columns from `first` on.
pub fn half(screen: Str, first: Size) -> Text {
  var text = ""
  for line in screen.lines() {
    for cell in line.pad_end(80).char_list()[first..first + 40] { text.push_char(cell) }
    text.push(' ')
  }

  single_spaced(text)
}

// The average that a chart shows.
fn figure_in(chart: Str) -> Text {
  (chart.cut_text("Leaves ").1 else panic("it shows no average")).cut(' ').0
}

pub fn check_chart(chart: Str, radio: Radio, suspects: [Fault], test: Test, places: Size = 1) {
  var squares = 0
  for reading, group in suspects.group_by(fault => radio.reading(fault, test)) {
    expect chart.contains("{reading_text(reading)} {"■".repeat(valves(group))} {valves(group)} ")
    squares += valves(group)
  }

  expect chart.count("■") == squares
  figure = average(radio, suspects, test).to_fixed(places)
  expect chart.contains("Leaves {figure} valves on average, {price(test)} min")
}

// Returns the test that should be charted beside the chosen one, if any.
fn check_advice(advice: Str, job: Order, suspects: [Fault], chosen: Test) -> Test? {
  radio = job.radio
  faulty = job.fault.block()
  if suspects.all(fault => fault.block() == faulty) {
    expect advice.contains("Better: replace valve {letter(radio, faulty)}")
      == (chosen != :replace(faulty))
    expect not advice.contains("Well chosen")
    return none
  }

  best = best_probe(radio, suspects)
  saving = score(radio, suspects, chosen) - score(radio, suspects, best)
  is_beaten = (saving, price(chosen) - price(best)) > (0, 0)
  is_guess = chosen is :replace(_)
  expect advice.contains("Well chosen") == not (is_beaten or is_guess)
  expect advice.contains("More informative") == (saving > 0)
  expect advice.contains("As good") == (is_beaten and saving == 0)
  expect advice.contains("Test before you swap") == (is_guess and not is_beaten)
  if is_beaten or is_guess {
    title = if saving > 0 {
      "More informative"
    } else if is_beaten {
      "As good, and quicker"
    } else {
      "Test before you swap"
    }

    expect advice.contains("{title}: {test_text(radio, best)}")
    return best
  }

  none
}

// What the replay and the coach both show of a step.
pub fn check_verdict(screen: Str, job: Order, before: [Fault], test: Test) {
  radio = job.radio
  after = left_by(radio, before, test, job.fault)
  is_cure = test == :replace(job.fault.block())
  verdict = if is_cure {
    if after == before { "Repaired." } else { "Lucky." }
  } else if after == before {
    "Wasted."
  } else {
    "Useful. It cleared {before.size - after.size} of {before.size} suspects."
  }

  expect screen.contains(verdict)
  count = after.size.with_noun("suspect", "suspects")
  expect rows(screen).has("{count} left: {suspects_text(radio, after)}")

  for block in radio.blocks() {
    valve = "({letter(radio, block)})"
    was_suspect = before.any(fault => fault.block() == block)
    is_suspect = after.any(fault => fault.block() == block)
    expect screen.contains("{valve}?") == (is_suspect and not is_cure)
    expect screen.contains("{valve}!") == (is_suspect and is_cure)
    expect screen.contains("{valve}-") == (was_suspect and not is_suspect)
  }
}

pub fn check_step(screen: Str, job: Order, before: [Fault], test: Test) {
  radio = job.radio
  check_verdict(screen, job, before, test)
  (choice, advice) = (half(screen, 0), half(screen, 40))
  expect choice.contains("Your choice: {test_text(radio, test)}")
  advised =
    check_advice(advice, job, before, test) else return check_chart(choice, radio, before, test)

  // Two charts show the same average only when their averages are equal.
  (mine, theirs) = (average(radio, before, test), average(radio, before, advised))
  expect (figure_in(choice) == figure_in(advice)) == (mine == theirs)

  places = if mine != theirs and mine.to_fixed(1) == theirs.to_fixed(1) { 2 } else { 1 }
  check_chart(choice, radio, before, test, places)
  check_chart(advice, radio, before, advised, places)
}

pub fn check_latest_entry(screen: Str, job: Order, taken: [Test]) {
  test = taken[taken.size - 1]
  reading = reading_text(job.radio.reading(job.fault, test))
  expect screen.contains(" {taken.size} {test_text(job.radio, test)} {reading} {price(test)} min")
  expect screen.contains("Bench time {taken.sum(price)} min")
}

pub fn check_answer(screen: Str, job: Order, taken: [Test], block: Block) {
  radio = job.radio
  var expected = List<Text>()
  for fault in radio.faults().filter(each => each.block() == block) {
    name = "{letter(radio, block)} {if fault is :dead(_) { "dead" } else { "shorted" }}"
    var count = 0
    while count < taken.size and left_after(job, taken[..count + 1]).has(fault) { count += 1 }
    expected.push(
      if taken.get(count) is some(test) {
        "{name} step {count + 1}, {test_text(radio, test)} {reading_text(radio.reading(fault, test))}"
          + " {reading_text(radio.reading(job.fault, test))}"
      } else {
        "{name} is still a suspect"
      }
    )
  }

  expect rows(screen).filter(row => row.contains(" step ") or row.contains("is still a"))
    == expected
}

// `kept` is none unless the job is a retry.
pub fn check_old_hand(summary: Str, job: Order, kept: [Test]?) {
  var suspects = left_after(job, kept else []), route = List<Test>()
  while route.last() is not some(:replace(_)) {
    test = next_step(job.radio, suspects)
    route.push(test)
    suspects = left_by(job.radio, suspects, test, job.fault)
  }

  steps = route.map(test => test_text(job.radio, test)).join(", ")
  if kept is some(tests) {
    expect summary.contains("takes over")
    expect summary.contains("takes {tests.sum(price) + route.sum(price)} min in all: {steps}.")
  } else {
    expect summary.contains("takes {route.sum(price)} min: {steps}.")
  }
}
