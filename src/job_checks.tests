// Each of these plays a job or a part of one by its keys, and checks every screen on the way.
import /test/key_codes { enter, escape }
import ./catalog { Order }
import ./plain_model { left_after, left_by, next_step, price }
import ./player { Player, keys_for, player_after, prompt_of }
import ./radio { Fault, Test }
import ./samples { harmless_tests }
import ./screen_checks {
  check_answer, check_chart, check_latest_entry, check_old_hand, check_step, check_verdict, half,
  single_spaced,
}
import ./words { fault_text, letter, reading_text, suspects_text, test_text }

pub fn check_job(job: Order, tests: [Test]) {
  var player = Player.new(job.number)
  taken = check_bench(edit player, job, tests)
  check_replay(edit player, job, taken, none)
}

// Takes the tests until one cures the set, or else gives up. Returns those that it took.
fn check_bench(edit player: Player, job: Order, tests: [Test]) -> List<Test> {
  radio = job.radio
  var taken = List<Test>()
  for test in tests {
    taken.push(test)
    screen = single_spaced(player.type_keys(keys_for(radio, test)))
    check_latest_entry(screen, job, taken)
    if test == :replace(job.fault.block()) {
      expect screen.contains("It plays! The fault: {fault_text(radio, job.fault)}.")
      return taken
    }
  }

  expect player.type_keys("sy").contains("You gave up. The fault: {fault_text(radio, job.fault)}.")
  taken
}

// Opens the replay, and reads it through to the summary.
pub fn check_replay(edit player: Player, job: Order, taken: [Test], kept: [Test]?) {
  radio = job.radio
  var suspects = radio.faults(), wasted = List<Test>(), is_lucky = false
  expect player.type_keys(enter).contains("suspects: {suspects_text(radio, suspects)}")
  for at, test in taken {
    screen = player.type_keys(enter)
    reading = reading_text(radio.reading(job.fault, test))
    expect screen.contains("Step {at + 1} of {taken.size}: {test_text(radio, test)}, {reading} ")
    check_step(screen, job, suspects, test)

    after = left_by(radio, suspects, test, job.fault)
    if after == suspects and test != :replace(job.fault.block()) { wasted.push(test) }
    if after != suspects and test == :replace(job.fault.block()) { is_lucky = true }
    suspects = after
  }

  summary = single_spaced(player.type_keys(enter).replace("│", " "))
  waste = if wasted.is_empty() {
    "none wasted"
  } else {
    "{wasted.size} wasted ({wasted.sum(price)} min)"
  }

  effort = "{taken.sum(price)} min and {taken.size.with_noun("step", "steps")}, with {waste}."
  expect summary.contains("The fault: {fault_text(radio, job.fault)}.")
  expect summary.contains("({letter(radio, job.fault.block())})!") and summary.count(")!") == 1
  expect summary.contains(
    if taken.has(:replace(job.fault.block())) {
      "You repaired it in {effort}"
    } else {
      "You gave up after {effort} With {suspects.size.with_noun("suspect", "suspects")} left,"
        + " the next step was to {test_text(radio, next_step(radio, suspects))}."
    }
  )

  expect summary.contains("lucky guess") == is_lucky and summary.contains("luck") == is_lucky
  check_old_hand(summary, job, kept)
}

// Asks for a hint and about a valve, and checks all that the coach shows.
fn check_coach(edit player: Player, job: Order, taken: [Test], choice: u8) {
  radio = job.radio
  block = radio.blocks()[choice % radio.blocks().size]
  suspects = left_after(job, taken)
  before = player.type_keys("")
  hint = player.type_keys("h")
  step = next_step(radio, suspects)
  expect hint.contains("Hint: {test_text(radio, step)} ")
  check_chart(half(hint, 0) + " " + half(hint, 40), radio, suspects, step)

  answer = player.type_keys("v{letter(radio, block)}")
  check_answer(answer, job, taken, block)
  expect player.type_keys(escape) == before

  for screen in [before, hint, answer] {
    expect prompt_of(screen) == "What next?" and not screen.contains("…")
    expect screen.contains("└────W")  // This is the diagram's last row.
    if taken.last() is some(test) {
      check_latest_entry(single_spaced(screen), job, taken)
      check_verdict(screen, job, left_after(job, taken[..taken.size - 1]), test)
    } else {
      expect screen.contains("suspects: {suspects_text(radio, suspects)}")
    }
  }
}

// Takes a test for each choice, none of which mends the set, and asks the coach all the way.
pub fn check_practice(
  edit player: Player,
  job: Order,
  edit taken: List<Test>,
  choices: [(u8, u8)],
) {
  harmless = harmless_tests(job)
  check_coach(edit player, job, taken, 0)
  for (choice, valve) in choices {
    test = harmless[choice % harmless.size]
    taken.push(test)
    _ = player.type_keys(keys_for(job.radio, test))
    check_coach(edit player, job, taken, valve)
  }
}

// The fault that's revealed if the job is given up after these keys.
pub fn fault_after(job: Order, seed: Int, keys: Str) -> Fault {
  var player = Player.new(job.number, seed: seed)
  screen = player.type_keys("{keys}sy")
  job.radio.faults().first_where(fault => screen.contains(fault_text(job.radio, fault)))
    else panic("it names no fault")
}

// Plays the retry that these keys start, through to its summary. `job` has the retry's fault.
pub fn check_retry(job: Order, seed: Int, keys: Str, kept: [Test], choices: [(u8, u8)]) {
  var player = player_after(keys, job.number, seed: seed), taken = copy kept
  check_practice(edit player, job, edit taken, choices)
  taken.push(:replace(job.fault.block()))
  expect player.type_keys("r{letter(job.radio, job.fault.block())}").contains("It plays!")
  check_replay(edit player, job, taken, kept)
}
