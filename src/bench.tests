import ./radio { Stage }
import ./samples { all_radios }

// Job 30000 has seven stages, A to G. Its fault is that valve D is dead.
fn typed(keys: Str) -> Bench {
  var bench = Bench.new(30_000)
  for key in keys.chars { bench.press(key) }
  bench
}

fn tests_from(keys: Str) -> List<Test> { typed(keys).job.steps.map(step => step.test) }

test "an action's key and a letter make a test, in either case" {
  expect tests_from("mbIAmWRy")
    == [:measure(:stage(:mixer)), :inject(:oscillator), :measure(:rectifier), :replace(:supply(:y))]
}

test "a mistyped key is free, and the question stays open" {
  for keys in ["b", "mh", "ix", "iw", "r1", "mk", "mé"] {
    expect tests_from(keys).is_empty() and typed(keys).wrong_key?.key == keys.chars.last()
  }

  expect tests_from("mhb") == [:measure(:stage(:mixer))] and typed("mhb").wrong_key is none
}

expect tests_from("mmmbbb") == [:measure(:stage(:mixer))]
expect tests_from("rmb").is_empty()
expect tests_from("mrrd") == [:replace(:stage(:second_if))]
expect typed("rd").job.is_repaired() and tests_from("rdma").size == 1

test "an action can be canceled" {
  var bench = typed("r")
  bench.cancel()
  bench.press('d')
  expect bench.job.steps.is_empty()
}

test "giving up takes a yes" {
  expect typed("sy").job.is_over() and typed("sy").job.steps.is_empty()
  for keys in ["s", "y", "ss", "sny", "my"] { expect not typed(keys).job.is_over() }
}

test "no set has a letter that's also a command's key" {
  for radio in all_radios() {
    for command in Command.all { expect block_named(radio, command.key) is none }
  }
}

// How often each fault is hidden, in this many tries at a retry that keeps `kept` steps. If a
// valve's letter is given, the fault is planted there.
fn retried_faults(bench: Bench, kept: Size, tries: Size, valve: Char? = none) -> Map<Fault, Int> {
  named = valve.map(key => block_named(bench.job.radio, key) else panic("the set has that valve"))
  var rng = random.new(1), counts = Map<Fault, Int>()
  for _ in 0..tries {
    var retry = match named {
      some(block) => bench.plant(kept, block, edit rng) else continue
      none => bench.retry(kept, edit rng)
    }

    for key in "sy".chars { retry.press(key) }
    counts.increment(retry.job.revealed_fault() else panic("it was given up"))
  }

  counts
}

test "a retry hides each suspect about equally often, the old fault included" {
  four = retried_faults(typed("mcmdrd"), 1, 4000)
  stages: List<Stage> = [:second_if, :detector, :audio, :output]
  expect Set.of(four.keys()) == Set.of(stages.map(stage => Fault.dead(:stage(stage))))
  expect four.values().all(count => 910 <= count <= 1090)  // The mean is 1,000, give or take 27.

  // It's the faults that are equally likely, and not the valves.
  nine = retried_faults(typed("mbrd"), 1, 4500)

  // 500, give or take 21.
  expect nine.size == 9 and nine.values().all(count => 430 <= count <= 570)
  expect retried_faults(typed("mbrd"), 0, 500).size == 18
}

test "a planted valve is dead or shorted about equally often" {
  counts = retried_faults(typed("mamdrd"), 1, 2000, valve: 'c')
  expect Set.of(counts.keys()) == Set.of([Fault.dead(:stage(:first_if)), Fault.shorted(:first_if)])
  expect counts.values().sum() == 2000
  expect counts.values().all(count => 930 <= count <= 1070)  // 1,000, give or take 22.
}

test "only a fault that fits the kept readings is planted" {
  // A short in E would have made the signal at C faint.
  expect retried_faults(typed("mcmdrd"), 1, 50, valve: 'e')
    == Map.of_pairs([(Fault.dead(:stage(:detector)), 50)])

  // The clear signal came through B, and a new valve in A didn't help.
  expect retried_faults(typed("mcmdrd"), 1, 50, valve: 'b').is_empty()
  expect retried_faults(typed("rard"), 1, 50, valve: 'a').is_empty()
  expect retried_faults(typed("rard"), 0, 50, valve: 'a').size == 2
}
