// Plays whole jobs by their keys, and compares the screens with a plain model. The proofs stop at
// the values that the screens are given, and this checks what's made of those.
import /test/key_codes { backspace, enter, escape, left, page_down, page_up }
import ./catalog { JobNumber, Order, order }
import ./player { Player, above_prompt, keys_for, player_after, prompt_of, unwrapped }
import ./radio { Block, Fault, Radio, Test }
import ./samples { all_tests, harmless_tests }
import ./words { fault_text, letter, letters, reading_text, suspects_text, test_text }

fn price(test: Test) -> Int {
  if test is :replace(_) { 10 } else if test is :measure(:supply(_) | :rectifier) { 2 } else { 3 }
}

fn left_by(radio: Radio, suspects: [Fault], test: Test, real: Fault) -> List<Fault> {
  suspects.filter(fault => radio.reading(fault, test) == radio.reading(real, test))
}

fn valves(suspects: [Fault]) -> Size { Set.of(suspects.map(fault => fault.block())).size }

fn score(radio: Radio, suspects: [Fault], test: Test) -> Int {
  suspects.sum(real => valves(left_by(radio, suspects, test, real)))
}

// Ties go by time, then to a measurement, and then to the earlier letter.
fn best_probe(radio: Radio, suspects: [Fault]) -> Test {
  radio.probes()
    .sorted_by(test => {
      (score(radio, suspects, test), price(test), test is :inject(_), keys_for(radio, test)[1])
    })[0]
}

fn next_step(radio: Radio, suspects: [Fault]) -> Test {
  block = suspects[0].block()
  is_certain = suspects.all(fault => fault.block() == block)
  if is_certain { :replace(block) } else { best_probe(radio, suspects) }
}

fn single_spaced(text: Str) -> Text { text.words().list().join(" ") }

// Each row's words, without its borders.
fn rows(screen: Str) -> List<Text> { screen.lines().map(line => unwrapped(line)) }

// What's in the 40 columns from `first` on.
fn half(screen: Str, first: Size) -> Text {
  var text = ""
  for line in screen.lines() {
    for cell in line.pad_end(80).char_list()[first..first + 40] { text.push_char(cell) }
    text.push(' ')
  }

  single_spaced(text)
}

fn average(radio: Radio, suspects: [Fault], test: Test) -> F64 {
  F64(score(radio, suspects, test)) / F64(suspects.size)
}

fn check_chart(chart: Str, radio: Radio, suspects: [Fault], test: Test, places: Size = 1) {
  var squares = 0
  for reading, group in suspects.group_by(fault => radio.reading(fault, test)) {
    expect chart.contains("{reading_text(reading)} {"■".repeat(valves(group))} {valves(group)} ")
    squares += valves(group)
  }

  expect chart.count("■") == squares
  figure = average(radio, suspects, test).to_fixed(places)
  expect chart.contains("Leaves {figure} valves on average, {price(test)} min")
}

// The average that a chart shows.
fn figure_in(chart: Str) -> Text {
  (chart.cut_text("Leaves ").1 else panic("it shows no average")).cut(' ').0
}

// Returns the test that should be charted beside the chosen one, if any.
fn check_advice(advice: Str, job: Order, suspects: [Fault], chosen: Test) -> Test? {
  radio = job.radio
  faulty = job.fault.block()
  if suspects.all(fault => fault.block() == faulty) {
    expect advice.contains("Better: replace valve {letter(radio, faulty)}")
      == (chosen != :replace(faulty))
    expect not advice.contains("Well chosen")
    return none
  }

  best = best_probe(radio, suspects)
  saving = score(radio, suspects, chosen) - score(radio, suspects, best)
  is_beaten = (saving, price(chosen) - price(best)) > (0, 0)
  is_guess = chosen is :replace(_)
  expect advice.contains("Well chosen") == not (is_beaten or is_guess)
  expect advice.contains("More informative") == (saving > 0)
  expect advice.contains("As good") == (is_beaten and saving == 0)
  expect advice.contains("Test before you swap") == (is_guess and not is_beaten)
  if is_beaten or is_guess {
    title = if saving > 0 {
      "More informative"
    } else if is_beaten {
      "As good, and quicker"
    } else {
      "Test before you swap"
    }

    expect advice.contains("{title}: {test_text(radio, best)}")
    return best
  }

  none
}

// What the replay and the coach both show of a step.
fn check_verdict(screen: Str, job: Order, before: [Fault], test: Test) {
  radio = job.radio
  after = left_by(radio, before, test, job.fault)
  is_cure = test == :replace(job.fault.block())
  verdict = if is_cure {
    if after == before { "Repaired." } else { "Lucky." }
  } else if after == before {
    "Wasted."
  } else {
    "Useful. It cleared {before.size - after.size} of {before.size} suspects."
  }

  expect screen.contains(verdict)
  count = after.size.with_noun("suspect", "suspects")
  expect rows(screen).has("{count} left: {suspects_text(radio, after)}")

  for block in radio.blocks() {
    valve = "({letter(radio, block)})"
    was_suspect = before.any(fault => fault.block() == block)
    is_suspect = after.any(fault => fault.block() == block)
    expect screen.contains("{valve}?") == (is_suspect and not is_cure)
    expect screen.contains("{valve}!") == (is_suspect and is_cure)
    expect screen.contains("{valve}-") == (was_suspect and not is_suspect)
  }
}

fn check_step(screen: Str, job: Order, before: [Fault], test: Test) {
  radio = job.radio
  check_verdict(screen, job, before, test)
  (choice, advice) = (half(screen, 0), half(screen, 40))
  expect choice.contains("Your choice: {test_text(radio, test)}")
  advised =
    check_advice(advice, job, before, test) else return check_chart(choice, radio, before, test)

  // Two charts show the same average only when their averages are equal.
  (mine, theirs) = (average(radio, before, test), average(radio, before, advised))
  expect (figure_in(choice) == figure_in(advice)) == (mine == theirs)

  places = if mine != theirs and mine.to_fixed(1) == theirs.to_fixed(1) { 2 } else { 1 }
  check_chart(choice, radio, before, test, places)
  check_chart(advice, radio, before, advised, places)
}

fn check_latest_entry(screen: Str, job: Order, taken: [Test]) {
  test = taken[taken.size - 1]
  reading = reading_text(job.radio.reading(job.fault, test))
  expect screen.contains(" {taken.size} {test_text(job.radio, test)} {reading} {price(test)} min")
  expect screen.contains("Bench time {taken.sum(price)} min")
}

// Takes the tests until one cures the set, or else gives up. Returns those that it took.
fn check_bench(edit player: Player, job: Order, tests: [Test]) -> List<Test> {
  radio = job.radio
  var taken = List<Test>()
  for test in tests {
    taken.push(test)
    screen = single_spaced(player.type_keys(keys_for(radio, test)))
    check_latest_entry(screen, job, taken)
    if test == :replace(job.fault.block()) {
      expect screen.contains("It plays! The fault: {fault_text(radio, job.fault)}.")
      return taken
    }
  }

  expect player.type_keys("sy").contains("You gave up. The fault: {fault_text(radio, job.fault)}.")
  taken
}

// The suspects that these tests leave.
fn left_after(job: Order, tests: [Test]) -> List<Fault> {
  var suspects = job.radio.faults()
  for test in tests { suspects = left_by(job.radio, suspects, test, job.fault) }
  suspects
}

// `kept` is none unless the job is a retry.
fn check_old_hand(summary: Str, job: Order, kept: [Test]?) {
  var suspects = left_after(job, kept else []), route = List<Test>()
  while route.last() is not some(:replace(_)) {
    test = next_step(job.radio, suspects)
    route.push(test)
    suspects = left_by(job.radio, suspects, test, job.fault)
  }

  steps = route.map(test => test_text(job.radio, test)).join(", ")
  if kept is some(tests) {
    expect summary.contains("takes over")
    expect summary.contains("takes {tests.sum(price) + route.sum(price)} min in all: {steps}.")
  } else {
    expect summary.contains("takes {route.sum(price)} min: {steps}.")
  }
}

fn check_job(job: Order, tests: [Test]) {
  var player = Player.new(job.number)
  taken = check_bench(edit player, job, tests)
  check_replay(edit player, job, taken, none)
}

// Opens the replay, and reads it through to the summary.
fn check_replay(edit player: Player, job: Order, taken: [Test], kept: [Test]?) {
  radio = job.radio
  var suspects = radio.faults(), wasted = List<Test>(), is_lucky = false
  expect player.type_keys(enter).contains("suspects: {suspects_text(radio, suspects)}")
  for at, test in taken {
    screen = player.type_keys(enter)
    reading = reading_text(radio.reading(job.fault, test))
    expect screen.contains("Step {at + 1} of {taken.size}: {test_text(radio, test)}, {reading} ")
    check_step(screen, job, suspects, test)

    after = left_by(radio, suspects, test, job.fault)
    if after == suspects and test != :replace(job.fault.block()) { wasted.push(test) }
    if after != suspects and test == :replace(job.fault.block()) { is_lucky = true }
    suspects = after
  }

  summary = single_spaced(player.type_keys(enter).replace("│", " "))
  waste = if wasted.is_empty() {
    "none wasted"
  } else {
    "{wasted.size} wasted ({wasted.sum(price)} min)"
  }

  effort = "{taken.sum(price)} min and {taken.size.with_noun("step", "steps")}, with {waste}."
  expect summary.contains("The fault: {fault_text(radio, job.fault)}.")
  expect summary.contains("({letter(radio, job.fault.block())})!") and summary.count(")!") == 1
  expect summary.contains(
    if taken.has(:replace(job.fault.block())) {
      "You repaired it in {effort}"
    } else {
      "You gave up after {effort} With {suspects.size.with_noun("suspect", "suspects")} left,"
        + " the next step was to {test_text(radio, next_step(radio, suspects))}."
    }
  )

  expect summary.contains("lucky guess") == is_lucky and summary.contains("luck") == is_lucky
  check_old_hand(summary, job, kept)
}

test "any job's screens agree with a plain model" (
  number: JobNumber,
  choices: [u8; 8],
  is_repaired: Bool,
) {
  set_time_limit(120s)
  job = order(number)
  possible = all_tests(job.radio)
  var tests = choices.map(choice => possible[choice % possible.size])
  if is_repaired { tests.push(:replace(job.fault.block())) }
  check_job(job, tests)
}

test "so do those of a job that takes every measurement and injection" {
  job = order(each(10_000, 20_000, 30_000) + each(0..6))
  check_job(job, job.radio.probes() + [Test.replace(job.fault.block())])
}

test "so do those of each of a console's 18 faults" {
  position = each(0..18)
  var job = order(30_000)
  while job.radio.faults()[position] != job.fault { job = order(job.number + 1) }
  check_job(job, job.radio.probes().first_items(3))
}

// Drawn jobs hardly ever reach a swap that tells more than any measurement or injection.
test "so do those of every swap, at a point where a guess is the most informative step" {
  job = order(30_054)
  stages = job.radio.stages()
  route: List<Test> = [:measure(:stage(stages[2])), :inject(stages[3]), :replace(:supply(:y))]
  check_job(job, route + [Test.replace(each(job.radio.blocks()))])
}

// Nor do they often reach a test that's almost as informative as the best.
test "so do those of every second step that's within a tenth of a valve of the best" {
  set_time_limit(120s)
  var close_calls = 0
  for number in 30_000..30_010 {
    job = order(number)
    possible = all_tests(job.radio)
    for first in harmless_tests(job) {
      suspects = left_after(job, [first])
      best = average(job.radio, suspects, best_probe(job.radio, suspects))
      for second in possible {
        if 0.0 < (average(job.radio, suspects, second) - best).abs() < 0.1 {
          check_job(job, [first, second])
          close_calls += 1
        }
      }
    }
  }

  expect close_calls >= 20
}

// These cost nothing: Page Up, Page Down, the help, mistyped keys and changes of mind.
const distractions: List<Text> = [page_up, page_down, "??", "h", "rh{backspace}", "sn"]

test "every reading that's paid for is shown, whatever was pressed before it" (
  number: JobNumber,
  choices: [(u8, u8); 12],
) {
  set_time_limit(120s)
  job = order(number)
  harmless = harmless_tests(job)
  var player = Player.new(number), taken = List<Test>()
  for (distraction, choice) in choices {
    _ = player.type_keys(distractions[distraction % distractions.size])
    test = harmless[choice % harmless.size]
    taken.push(test)
    check_latest_entry(single_spaced(player.type_keys(keys_for(job.radio, test))), job, taken)
  }
}

test "a slip onto another action's key is free, whatever was meant and typed around it" (
  number: JobNumber,
  choices: [(u8, u8, u8); 6],
) {
  set_time_limit(120s)
  job = order(number)
  harmless = harmless_tests(job)
  var player = Player.new(number), taken = List<Test>()
  for (choice, fumble, slip) in choices {
    test = harmless[choice % harmless.size]
    keys = keys_for(job.radio, test)
    (action, target) = (keys[..1], keys[1..])
    fumbles: List<Text> = ["", action, action.upper_ascii(), "k", "q"]
    slips = "miMIrRsS".char_list().filter(key => "{key.lower_ascii()}" != action)

    before = above_prompt(player.type_keys(""))
    screen =
      player.type_keys("{action}{fumbles[fumble % fumbles.size]}{slips[slip % slips.size]}{target}")
    expect screen.starts_with(before) and screen.contains("What next?")

    taken.push(test)
    check_latest_entry(single_spaced(player.type_keys(keys)), job, taken)
  }
}

fn check_answer(screen: Str, job: Order, taken: [Test], block: Block) {
  radio = job.radio
  var expected = List<Text>()
  for fault in radio.faults().filter(each => each.block() == block) {
    name = "{letter(radio, block)} {if fault is :dead(_) { "dead" } else { "shorted" }}"
    var count = 0
    while count < taken.size and left_after(job, taken[..count + 1]).has(fault) { count += 1 }
    expected.push(
      if taken.get(count) is some(test) {
        "{name} step {count + 1}, {test_text(radio, test)} {reading_text(radio.reading(fault, test))}"
          + " {reading_text(radio.reading(job.fault, test))}"
      } else {
        "{name} is still a suspect"
      }
    )
  }

  expect rows(screen).filter(row => row.contains(" step ") or row.contains("is still a"))
    == expected
}

// Asks for a hint and about a valve, and checks all that the coach shows.
fn check_coach(edit player: Player, job: Order, taken: [Test], choice: u8) {
  radio = job.radio
  block = radio.blocks()[choice % radio.blocks().size]
  suspects = left_after(job, taken)
  before = player.type_keys("")
  hint = player.type_keys("h")
  step = next_step(radio, suspects)
  expect hint.contains("Hint: {test_text(radio, step)} ")
  check_chart(half(hint, 0) + " " + half(hint, 40), radio, suspects, step)

  answer = player.type_keys("v{letter(radio, block)}")
  check_answer(answer, job, taken, block)
  expect player.type_keys(escape) == before

  for screen in [before, hint, answer] {
    expect prompt_of(screen) == "What next?" and not screen.contains("…")
    expect screen.contains("└────W")  // This is the diagram's last row.
    if taken.last() is some(test) {
      check_latest_entry(single_spaced(screen), job, taken)
      check_verdict(screen, job, left_after(job, taken[..taken.size - 1]), test)
    } else {
      expect screen.contains("suspects: {suspects_text(radio, suspects)}")
    }
  }
}

// Takes a test for each choice, none of which mends the set, and asks the coach all the way.
fn check_practice(edit player: Player, job: Order, edit taken: List<Test>, choices: [(u8, u8)]) {
  harmless = harmless_tests(job)
  check_coach(edit player, job, taken, 0)
  for (choice, valve) in choices {
    test = harmless[choice % harmless.size]
    taken.push(test)
    _ = player.type_keys(keys_for(job.radio, test))
    check_coach(edit player, job, taken, valve)
  }
}

test "the coach agrees with the plain model, and so does the replay afterward" (
  number: JobNumber,
  choices: [(u8, u8); 4],
) {
  set_time_limit(120s)
  job = order(number)
  var player = Player.new(number, is_practice: true), taken = List<Test>()
  check_practice(edit player, job, edit taken, choices)
  _ = player.type_keys("sy")
  check_replay(edit player, job, taken, none)

  for at, (_, choice) in reverse choices {
    block = job.radio.blocks()[choice % job.radio.blocks().size]
    page = player.type_keys("{left}v{letter(job.radio, block)}")
    check_answer(page, job, taken[..at + 1], block)
  }
}

// The fault that's revealed if the job is given up after these keys.
fn fault_after(job: Order, seed: Int, keys: Str) -> Fault {
  var player = Player.new(job.number, seed: seed)
  screen = player.type_keys("{keys}sy")
  job.radio.faults().first_where(fault => screen.contains(fault_text(job.radio, fault)))
    else panic("it names no fault")
}

test "a retry agrees with the fault that it had before its first new test" (
  number: JobNumber,
  seed: Int,
  first_try: [u8; 4],
  page: u8,
  choices: [(u8, u8); 2],
) {
  set_time_limit(120s)
  original = order(number)
  harmless = harmless_tests(original)
  tests = first_try.map(choice => harmless[choice % harmless.size])
  kept = tests[..page % tests.size]
  keys = tests.map(test => keys_for(original.radio, test)).join("")
    + "sy{enter}{enter.repeat(kept.size + 1)}t"

  // A twin with the same seed gives up at once, to learn the new fault.
  job = Order { ..original, fault: fault_after(original, seed, keys) }
  expect left_after(original, kept).has(job.fault)
  check_retry(job, seed, keys, kept, choices)
}

// Plays the retry that these keys start, through to its summary. `job` has the retry's fault.
fn check_retry(job: Order, seed: Int, keys: Str, kept: [Test], choices: [(u8, u8)]) {
  var player = player_after(keys, job.number, seed: seed), taken = copy kept
  check_practice(edit player, job, edit taken, choices)
  taken.push(:replace(job.fault.block()))
  expect player.type_keys("r{letter(job.radio, job.fault.block())}").contains("It plays!")
  check_replay(edit player, job, taken, kept)
}

test "p offers just the valves that the kept steps leave, and plants the one that's named" (
  number: JobNumber,
  seed: Int,
  first_try: [u8; 4],
  page: u8,
  valve: u8,
  choices: [(u8, u8); 1],
) {
  set_time_limit(120s)
  original = order(number)
  radio = original.radio
  harmless = harmless_tests(original)
  tests = first_try.map(choice => harmless[choice % harmless.size])
  position = page % (tests.size + 2)  // The opening page and the summary keep no steps.
  kept = tests[..if 1 <= position <= tests.size { position - 1 } else { 0 }]
  keys = tests.map(test => keys_for(radio, test)).join("") + "sy{enter}{enter.repeat(position)}p"

  suspects = left_after(original, kept)
  offered = radio.blocks().filter(block => suspects.any(fault => fault.block() == block))
  question = "Plant the fault in which valve? ({letters(radio, offered)})"
  var player = Player.new(number, seed: seed)
  expect rows(player.type_keys(keys)).has(question)
  for block in radio.blocks().filter(block => not offered.has(block)) {
    key = letter(radio, block)
    expect rows(player.type_keys("{key}")).has("{question} Kept steps rule out {key}.")
  }

  named = offered[valve % offered.size]
  planting = "{keys}{letter(radio, named)}"
  job = Order { ..original, fault: fault_after(original, seed, planting) }
  expect job.fault.block() == named and suspects.has(job.fault)
  check_retry(job, seed, planting, kept, choices)
}
