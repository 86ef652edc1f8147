// Invents the radio and the fault for a job number. The same number always gives the same job.
import random
import ./radio { Fault, Radio, Stage, Supply }

pub table Level | title: Str    | summary: Str {
  kitchen       | "kitchen set" | "4 or 5 stages in a line, on two supplies"
  table_top     | "table set"   | "6 or 7 stages, with an oscillator on a side branch"
  console       | "console"     | "7 stages on three supplies, and valves can short"
}

const jobs_per_level = 10_000

// Its first digit is the level.
pub type JobNumber = Int where 10_000 <= it <= 39_999, "must be from 10000 to 39999"

pub data Order { number: JobNumber, model: Text, radio: Radio, fault: Fault }

const makers: List<Text> = ["Halcyon", "Marlowe", "Corvus", "Bellwether", "Tansley", "Orrery"]
const models: List<Text> = ["Regent", "Skylark", "Envoy", "Minstrel", "Pilgrim", "Nocturne"]

pub fn level_of(number: JobNumber) -> Level { Level.all[number / jobs_per_level - 1] }

pub fn Level.any_job(self, edit rng: random.Rng) -> JobNumber {
  (Int(self) + 1) * jobs_per_level + rng.below(jobs_per_level)
}

// Every fault is equally likely, which the replay's averages rely on.
pub fn order(number: JobNumber) -> Order {
  var rng = random.new(number)
  radio = invent_radio(level_of(number), edit rng)
  fault = pick(radio.faults(), edit rng)
  Order { number, model: "{pick(makers, edit rng)} {pick(models, edit rng)}", radio, fault }
}

fn pick<T: Copy>(choices: [T], edit rng: random.Rng) -> T { choices[rng.below(choices.size)] }

fn invent_radio(level: Level, edit rng: random.Rng) -> Radio {
  stages = invent_stages(level, edit rng)

  // The supplies are dealt out like cards, so that each is shared by at least two stages.
  supply_count = if level is :console { 3 } else { 2 }
  var supplies = List.filled_by(stages.size, at => Supply.all[at % supply_count])
  rng.shuffle(edit supplies)

  var wiring = Map<Stage, Supply>()
  for at, stage in stages { wiring[stage] = supplies[at] }
  Radio { wiring, can_short: level is :console }
}

fn invent_stages(level: Level, edit rng: random.Rng) -> List<Stage> {
  straight: List<Stage> = [:rf, :detector, :audio, :output]
  superhet: List<Stage> = [:oscillator, :mixer, :first_if, :detector, :audio, :output]
  extras: List<Stage> = [:rf, :second_if, :tone]
  fitted = match level {
    :kitchen => straight + rng.sample([Stage.tone], rng.below(2))
    :table_top => superhet + rng.sample(extras, rng.below(2))
    :console => superhet + rng.sample(extras, 1)
  }

  fitted.sorted_by(stage => Int(stage))
}
