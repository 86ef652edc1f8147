import ./radio { Block, Reading, Strength, Test }
import ./samples { all_radios }

// The reading as a technician would work it out: by carrying the signal through the set one stage
// at a time. It calls none of the radio's own rules.
fn traced_reading(radio: Radio, fault: Fault, test: Test) -> Reading {
  is_broken = fault is :dead(:rectifier)
  var volts = Map.of(Supply.all, supply => (supply, if is_broken { 0 } else { 2 }))
  if fault is :dead(:supply(supply)) { volts[supply] = 0 }
  if fault is :shorted(stage) { volts[radio.wiring[stage]] = 1 }

  var outputs = Map<Stage, Int>(), carried = 2
  for stage, supply in radio.wiring {
    input = match stage {
      :oscillator => 2
      :mixer => min(carried, outputs[:oscillator])
      else => carried
    }

    var output = min(input, volts[supply])
    if fault == :dead(:stage(stage)) or fault == :shorted(stage) { output = 0 }
    if test == :inject(stage) { output = 2 }
    outputs[stage] = output
    if stage is not :oscillator { carried = output }
  }

  match test {
    :measure(:stage(stage)) => :signal(Strength.all[outputs[stage]])
    :measure(:supply(supply)) => :volts(Strength.all[volts[supply]])
    :measure(:rectifier) => :volts(if is_broken { :absent } else { :full })
    :inject(_) => :sound(Strength.all[carried])
    :replace(:stage(stage)) if fault == :shorted(stage) => :cured
    :replace(block) => if fault == :dead(block) { :cured } else { :still_silent }
  }
}

test "every reading of every radio matches a trace of the signal" {
  for radio in all_radios() {
    tests = radio.probes() + radio.blocks().map(block => Test.replace(block))
    for fault in radio.faults() {
      for test in tests {
        expect radio.reading(fault, test) == traced_reading(radio, fault, test)
      }
    }
  }
}

test "every fault silences its radio, and can be told from every other without a swap" {
  for radio in all_radios() {
    var patterns = Set<List<Reading>>()
    for fault in radio.faults() {
      expect radio.reading(fault, :measure(:stage(:output))) == :signal(:absent)
      patterns.add(radio.probes().map(test => radio.reading(fault, test)))
    }

    expect patterns.size == radio.faults().size
  }
}

test "every supply is shared" {
  for radio in all_radios() {
    expect radio.supplies().size >= 2
    for supply in radio.supplies() { expect radio.wiring.values().count(it => it == supply) >= 2 }
  }
}

test "a job number always gives the same job" (number: JobNumber) {
  expect order(number) == order(number)
  expect order(number).radio.faults().has(order(number).fault)
}

test "a level's jobs are of that level" (level: Level, seed: Int) {
  var rng = random.new(seed)
  expect level_of(level.any_job(edit rng)) == level
}

test "a console's 18 faults come up about equally often" {
  var counts = List.filled(18, 0)
  for number in 30_000..=39_999 {
    job = order(number)
    counts[job.radio.faults().find(job.fault) else panic("it isn't this radio's fault")] += 1
  }

  expect counts.all(count => 480 <= count <= 630)  // The mean is 556, give or take 23.
}
