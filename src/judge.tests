import ./catalog { JobNumber }
import ./samples { all_radios, all_tests, harmless_tests, large_radio, small_radio }

fn reviews_of(radio: Radio, fault: Fault, tests: [Test]) -> List<Review> {
  var job = Job.new(radio, fault)
  for test in tests {
    if not job.is_over() { job.perform(test) }
  }

  review(job)
}

test "a job is judged step by step" {
  reviews = reviews_of(small_radio(), :dead(:stage(:audio)), [
    :replace(:stage(:output)),
    :measure(:stage(:detector)),
    :measure(:supply(:x)),
    :replace(:stage(:audio)),
  ])
  expect reviews.map(each => each.after.size) == [6, 1, 1, 1]
  expect reviews.map(each => each.verdict) == [:useful, :useful, :wasted, :sure_repair]
  expect reviews.map(each => each.advice) == [
    :more_informative(:measure(:stage(:rf))),
    :more_informative(:measure(:stage(:rf))),
    :replace(:stage(:audio)),
    :nothing_better,
  ]
}

test "a test that clears just one suspect isn't wasted, but repeating it is" {
  reviews = reviews_of(large_radio(), :shorted(:rf), [:measure(:rectifier), :measure(:rectifier)])
  expect reviews.map(each => each.verdict) == [:useful, :wasted]
}

test "a guess that works is lucky, and still gets advice" {
  reviews = reviews_of(small_radio(), :dead(:rectifier), [:replace(:rectifier)])
  expect reviews[0].verdict == :lucky_repair and reviews[0].advice is :more_informative(_)
}

test "with two valves left, a test is quicker than a swap" {
  tests: List<Test> = [:measure(:stage(:detector)), :replace(:stage(:output))]
  reviews = reviews_of(small_radio(), :dead(:stage(:audio)), tests)
  expect reviews[1].advice == :quicker(:measure(:stage(:audio)))
}

// Counts the valves that the test would leave by really trying it on each of them.
fn left_by_trial(radio: Radio, suspects: [Fault], test: Test) -> Int {
  suspects.sum(real => {
    after = reviews_of(radio, real, [test])[0].after
    Set.of(suspects.filter(fault => after.has(fault)).map(fault => fault.block())).size
  })
}

test "a more informative test leaves fewer valves when it's tried" (
  number: JobNumber,
  choices: [u8; 4],
) {
  order = catalog.order(number)
  tests = all_tests(order.radio)
  for each in reviews_of(
    order.radio,
    order.fault,
    choices.map(choice => tests[choice % tests.size]),
  ) {
    expect each.after.has(order.fault)
    expect Set.of(each.after).size == each.after.size
    if each.advice is :more_informative(better) {
      expect left_by_trial(order.radio, each.before, better)
        < left_by_trial(order.radio, each.before, each.step.test)
    }
  }
}

test "the old hand mends every fault of every radio with a few tests and one swap" {
  set_time_limit(120s)
  for radio in all_radios() {
    for fault in radio.faults() {
      steps = old_hand(radio, fault)
      expect steps.size <= 6
      expect steps.count(step => step.test is :replace(_)) == 1
      expect steps.last()?.reading == :cured
    }
  }
}

test "a repair is sure when the valve is known, even if it may be either dead or shorted" {
  suspects: List<Fault> = [:dead(:stage(:rf)), :shorted(:rf)]
  swap = Test.replace(:stage(:rf))
  expect verdict(large_radio(), suspects, Step { test: swap, reading: :cured }) == :sure_repair
  expect advice(large_radio(), suspects, swap) == :nothing_better

  // This would tell the two apart, so it isn't wasted, but there's no need for it.
  step = Step { test: :measure(:supply(:x)), reading: :volts(:weak) }
  expect verdict(large_radio(), suspects, step) == :useful
  expect advice(large_radio(), suspects, step.test) == :replace(:stage(:rf))
}

// The summary has room to list this many.
test "the old hand needs at most six more steps, whatever steps were kept" (
  number: JobNumber,
  choices: [u8; 3],
) {
  order = catalog.order(number)
  harmless = harmless_tests(order)
  var job = Job.new(order.radio, order.fault)
  for choice in choices {
    job.perform(harmless[choice % harmless.size])
    route = old_hand(order.radio, order.fault, job.steps)[job.steps.size..]
    expect route.size <= 6 and route.count(step => step.test is :replace(_)) == 1
  }
}
