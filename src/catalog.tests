import codec
import sha256 { Sha256 }
import ./radio { Block, Reading, Strength, Test }
import ./samples { all_radios, all_tests }

// The reading as a technician would work it out: by carrying the signal through the set one stage
// at a time. It calls none of the radio's own rules.
fn traced_reading(radio: Radio, fault: Fault, test: Test) -> Reading {
  is_broken = fault is :dead(:rectifier)
  var volts = Map.of(Supply.all, supply => (supply, if is_broken { 0 } else { 2 }))
  if fault is :dead(:supply(supply)) { volts[supply] = 0 }
  if fault is :shorted(stage) { volts[radio.wiring[stage]] = 1 }

  var outputs = Map<Stage, Int>(), carried = 2
  for stage, supply in radio.wiring {
    input = match stage {
      :oscillator => 2
      :mixer => min(carried, outputs[:oscillator])
      else => carried
    }

    var output = min(input, volts[supply])
    if fault == :dead(:stage(stage)) or fault == :shorted(stage) { output = 0 }
    if test == :inject(stage) { output = 2 }
    outputs[stage] = output
    if stage is not :oscillator { carried = output }
  }

  match test {
    :measure(:stage(stage)) => :signal(Strength.all[outputs[stage]])
    :measure(:supply(supply)) => :volts(Strength.all[volts[supply]])
    :measure(:rectifier) => :volts(if is_broken { :absent } else { :full })
    :inject(_) => :sound(Strength.all[carried])
    :replace(:stage(stage)) if fault == :shorted(stage) => :cured
    :replace(block) => if fault == :dead(block) { :cured } else { :still_silent }
  }
}

test "every reading of every radio matches a trace of the signal" {
  for radio in all_radios() {
    tests = all_tests(radio)
    for fault in radio.faults() {
      for test in tests {
        expect radio.reading(fault, test) == traced_reading(radio, fault, test)
      }
    }
  }
}

test "every fault silences its radio, and can be told from every other without a swap" {
  for radio in all_radios() {
    var patterns = Set<List<Reading>>()
    for fault in radio.faults() {
      expect radio.reading(fault, :measure(:stage(:output))) == :signal(:absent)
      patterns.add(radio.probes().map(test => radio.reading(fault, test)))
    }

    expect patterns.size == radio.faults().size
  }
}

test "every supply is shared" {
  for radio in all_radios() {
    expect radio.supplies().size >= 2
    for supply in radio.supplies() { expect radio.wiring.values().count(it => it == supply) >= 2 }
  }
}

// A job in words that don't depend on how its types happen to print.
fn description(number: JobNumber) -> Text {
  job = order(number)
  wiring = job.radio.wiring.map((stage, supply) => "{stage.label}/{supply.name}").join(" ")
  fault = match job.fault {
    :dead(:stage(stage)) => "{stage.label} dead"
    :dead(:supply(supply)) => "{supply.name} dead"
    :dead(:rectifier) => "rectifier dead"
    :shorted(stage) => "{stage.label} shorted"
  }

  "{job.model}: {wiring}, {fault}, of {job.radio.faults().size} faults"
}

test description {
  10_000 => "Tansley Envoy: RF/x Det/x Tone/x Audio/y Out/y, y dead, of 8 faults"
  19_999 => "Tansley Nocturne: RF/x Det/y Tone/x Audio/x Out/y, Det dead, of 8 faults"
  20_000 => "Tansley Nocturne: Osc/x Mixer/x IF/x Det/y Tone/y Audio/y Out/x, Det dead, of 10 faults"
  29_999 => "Bellwether Minstrel: Osc/x Mixer/y IF/x Det/x Tone/y Audio/x Out/y, y dead, of 10 faults"
  30_000 => "Tansley Pilgrim: Osc/z Mixer/y IF/x IF 2/z Det/y Audio/x Out/x, IF 2 dead, of 18 faults"
  39_999 => "Corvus Regent: Osc/x Mixer/y IF/z IF 2/x Det/z Audio/y Out/x, Mixer dead, of 18 faults"
}

fn fingerprint(first: JobNumber, last: JobNumber) -> Text {
  var hash = Sha256.new()
  for number in first..=last { hash.add("{order(number).number} {description(number)}\n") }
  codec.hex(hash.digest()[..16])
}

// People write job numbers down and pass them on. If this fails, some number now gives another
// job, so undo that, and don't update the fingerprint.
test "every job number gives the job that it always has" {
  expect fingerprint(10_000, 19_999) == "bbe70200c9a9f388c5bfd49fa2a27f35"
  expect fingerprint(20_000, 29_999) == "e7072c85b6fe32600c3fb0429c7b72b2"
  expect fingerprint(30_000, 39_999) == "566f9bcba64d26e01fdf53f4be11f8c9"
}

test "a job number always gives the same job" (number: JobNumber) {
  expect order(number) == order(number)
  expect order(number).radio.faults().has(order(number).fault)
}

test "every set is as the menu describes it, and only a console's valves can short" {
  for number in 10_000..=39_999 {
    radio = order(number).radio
    shape = (radio.stages().size, radio.supplies().size, radio.stages().has(:oscillator))
    expect match number {
      10_000..=19_999 => shape is (4 | 5, 2, false)
      20_000..=29_999 => shape is (6 | 7, 2, true)
      else => shape is (7, 3, true)
    }

    expect radio.faults().any(fault => fault is :shorted(_)) == (number >= 30_000)
  }
}

test "a level's jobs are of that level" (level: Level, seed: Int) {
  var rng = random.new(seed)
  expect level_of(level.any_job(edit rng)) == level
}

test "a console's 18 faults come up about equally often" {
  var counts = List.filled(18, 0)
  for number in 30_000..=39_999 {
    job = order(number)
    counts[job.radio.faults().find(job.fault) else panic("it isn't this radio's fault")] += 1
  }

  expect counts.all(count => 480 <= count <= 630)  // The mean is 556, give or take 23.
}

test "the faults of the smaller sets come up about equally often" {
  var counts_by_size = Map<Int, List<Int>>()
  for number in 10_000..=29_999 {
    job = order(number)
    faults = job.radio.faults()
    edit counts = counts_by_size.get_or_insert(faults.size, List.filled(faults.size, 0))
    counts[faults.find(job.fault) else panic("it isn't this radio's fault")] += 1
  }

  expect counts_by_size.keys().sorted() == [7, 8, 9, 10]
  for size, counts in counts_by_size {
    // A count's standard deviation is a little under the root of the mean.
    mean = counts.sum() / size
    expect counts.all(count => (count - mean).abs() <= 3 * mean.isqrt())
  }
}
