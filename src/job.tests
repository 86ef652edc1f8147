import ./samples { small_radio }

fn dead_audio() -> Job { Job.new(small_radio(), :dead(:stage(:audio))) }

test "each action is recorded and charged, until the right valve is replaced" {
  var job = dead_audio()
  job.perform(:measure(:stage(:detector)))
  job.perform(:measure(:supply(:x)))
  job.perform(:inject(:audio))
  job.perform(:replace(:stage(:output)))
  expect bench_minutes(job.steps) == 3 + 2 + 3 + 10
  expect job.revealed_fault() is none

  job.perform(:replace(:stage(:audio)))
  expect job.steps.map(step => step.reading)
    == [:signal(:full), :volts(:full), :sound(:full), :still_silent, :cured]
  expect job.is_repaired() and job.revealed_fault() == :dead(:stage(:audio))
}

test "giving up reveals the fault, and isn't a repair" {
  var job = dead_audio()
  job.give_up()
  expect not job.is_repaired() and job.revealed_fault() == :dead(:stage(:audio))
}
