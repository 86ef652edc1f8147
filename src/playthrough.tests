// Plays whole jobs by their keys, and compares the screens with a plain model. The proofs stop at
// the values that the screens are given, and this checks what's made of those.
import /test/key_codes { backspace, enter, left, page_down, page_up }
import ./catalog { JobNumber, Order, order }
import ./job_checks { check_job, check_practice, check_replay, check_retry, fault_after }
import ./plain_model { average, best_probe, left_after }
import ./player { Player, above_prompt, keys_for }
import ./radio { Test }
import ./samples { all_tests, harmless_tests }
import ./screen_checks { check_answer, check_latest_entry, rows, single_spaced }
import ./words { letter, letters }

test "any job's screens agree with a plain model" (
  number: JobNumber,
  choices: [u8; 8],
  is_repaired: Bool,
) {
  set_time_limit(120s)
  job = order(number)
  possible = all_tests(job.radio)
  var tests = choices.map(choice => possible[choice % possible.size])
  if is_repaired { tests.push(:replace(job.fault.block())) }
  check_job(job, tests)
}

test "so do those of a job that takes every measurement and injection" {
  job = order(each(10_000, 20_000, 30_000) + each(0..6))
  check_job(job, job.radio.probes() + [Test.replace(job.fault.block())])
}

test "so do those of each of a console's 18 faults" {
  position = each(0..18)
  var job = order(30_000)
  while job.radio.faults()[position] != job.fault { job = order(job.number + 1) }
  check_job(job, job.radio.probes().first_items(3))
}

// Drawn jobs hardly ever reach a swap that tells more than any measurement or injection.
test "so do those of every swap, at a point where a guess is the most informative step" {
  job = order(30_054)
  stages = job.radio.stages()
  route: List<Test> = [:measure(:stage(stages[2])), :inject(stages[3]), :replace(:supply(:y))]
  check_job(job, route + [Test.replace(each(job.radio.blocks()))])
}

// Nor do they often reach a test that's almost as informative as the best.
test "so do those of every second step that's within a tenth of a valve of the best" {
  set_time_limit(120s)
  var close_calls = 0
  for number in 30_000..30_010 {
    job = order(number)
    possible = all_tests(job.radio)
    for first in harmless_tests(job) {
      suspects = left_after(job, [first])
      best = average(job.radio, suspects, best_probe(job.radio, suspects))
      for second in possible {
        if 0.0 < (average(job.radio, suspects, second) - best).abs() < 0.1 {
          check_job(job, [first, second])
          close_calls += 1
        }
      }
    }
  }

  expect close_calls >= 20
}

// These cost nothing: Page Up, Page Down, the help, mistyped keys and changes of mind.
const distractions: List<Text> = [page_up, page_down, "??", "h", "rh{backspace}", "sn"]

test "every reading that's paid for is shown, whatever was pressed before it" (
  number: JobNumber,
  choices: [(u8, u8); 12],
) {
  set_time_limit(120s)
  job = order(number)
  harmless = harmless_tests(job)
  var player = Player.new(number), taken = List<Test>()
  for (distraction, choice) in choices {
    _ = player.type_keys(distractions[distraction % distractions.size])
    test = harmless[choice % harmless.size]
    taken.push(test)
    check_latest_entry(single_spaced(player.type_keys(keys_for(job.radio, test))), job, taken)
  }
}

test "a slip onto another action's key is free, whatever was meant and typed around it" (
  number: JobNumber,
  choices: [(u8, u8, u8); 6],
) {
  set_time_limit(120s)
  job = order(number)
  harmless = harmless_tests(job)
  var player = Player.new(number), taken = List<Test>()
  for (choice, fumble, slip) in choices {
    test = harmless[choice % harmless.size]
    keys = keys_for(job.radio, test)
    (action, target) = (keys[..1], keys[1..])
    fumbles: List<Text> = ["", action, action.upper_ascii(), "k", "q"]
    slips = "miMIrRsS".char_list().filter(key => "{key.lower_ascii()}" != action)

    before = above_prompt(player.type_keys(""))
    screen =
      player.type_keys("{action}{fumbles[fumble % fumbles.size]}{slips[slip % slips.size]}{target}")
    expect screen.starts_with(before) and screen.contains("What next?")

    taken.push(test)
    check_latest_entry(single_spaced(player.type_keys(keys)), job, taken)
  }
}

test "the coach agrees with the plain model, and so does the replay afterward" (
  number: JobNumber,
  choices: [(u8, u8); 4],
) {
  set_time_limit(120s)
  job = order(number)
  var player = Player.new(number, is_practice: true), taken = List<Test>()
  check_practice(edit player, job, edit taken, choices)
  _ = player.type_keys("sy")
  check_replay(edit player, job, taken, none)

  for at, (_, choice) in reverse choices {
    block = job.radio.blocks()[choice % job.radio.blocks().size]
    page = player.type_keys("{left}v{letter(job.radio, block)}")
    check_answer(page, job, taken[..at + 1], block)
  }
}

test "a retry agrees with the fault that it had before its first new test" (
  number: JobNumber,
  seed: Int,
  first_try: [u8; 4],
  page: u8,
  choices: [(u8, u8); 2],
) {
  set_time_limit(120s)
  original = order(number)
  harmless = harmless_tests(original)
  tests = first_try.map(choice => harmless[choice % harmless.size])
  kept = tests[..page % tests.size]
  keys = tests.map(test => keys_for(original.radio, test)).join("")
    + "sy{enter}{enter.repeat(kept.size + 1)}t"

  // A twin with the same seed gives up at once, to learn the new fault.
  job = Order { ..original, fault: fault_after(original, seed, keys) }
  expect left_after(original, kept).has(job.fault)
  check_retry(job, seed, keys, kept, choices)
}

test "p offers just the valves that the kept steps leave, and plants the one that's named" (
  number: JobNumber,
  seed: Int,
  first_try: [u8; 4],
  page: u8,
  valve: u8,
  choices: [(u8, u8); 1],
) {
  set_time_limit(120s)
  original = order(number)
  radio = original.radio
  harmless = harmless_tests(original)
  tests = first_try.map(choice => harmless[choice % harmless.size])
  position = page % (tests.size + 2)  // The opening page and the summary keep no steps.
  kept = tests[..if 1 <= position <= tests.size { position - 1 } else { 0 }]
  keys = tests.map(test => keys_for(radio, test)).join("") + "sy{enter}{enter.repeat(position)}p"

  suspects = left_after(original, kept)
  offered = radio.blocks().filter(block => suspects.any(fault => fault.block() == block))
  question = "Plant the fault in which valve? ({letters(radio, offered)})"
  var player = Player.new(number, seed: seed)
  expect rows(player.type_keys(keys)).has(question)
  for block in radio.blocks().filter(block => not offered.has(block)) {
    key = letter(radio, block)
    expect rows(player.type_keys("{key}")).has("{question} Kept steps rule out {key}.")
  }

  named = offered[valve % offered.size]
  planting = "{keys}{letter(radio, named)}"
  job = Order { ..original, fault: fault_after(original, seed, planting) }
  expect job.fault.block() == named and suspects.has(job.fault)
  check_retry(job, seed, planting, kept, choices)
}
