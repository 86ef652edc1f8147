// The blocks of a radio, the faults that it can have, and what each test reads under each fault.

// The stages that a radio may have, in the order that the signal passes them. The oscillator is a
// side branch, which joins at the mixer.
pub table Stage | label: Str | title: Str {
  oscillator    | "Osc"      | "oscillator"
  rf            | "RF"       | "RF amplifier"
  mixer         | "Mixer"    | "mixer"
  first_if      | "IF"       | "IF amplifier"
  second_if     | "IF 2"     | "second IF amplifier"
  detector      | "Det"      | "detector"
  tone          | "Tone"     | "tone control"
  audio         | "Audio"    | "audio amplifier"
  output        | "Out"      | "output stage"
}

pub type Supply = x | y | z

// Every block has one valve, and one test point at its output. The rectifier feeds every supply.
pub type Block = stage(Stage) | supply(Supply) | rectifier

// A dead valve passes nothing. Nor does a shorted one, which also drags its supply low.
pub type Fault = dead(Block) | shorted(Stage)

pub type Test = measure(Block) | inject(Stage) | replace(Block)

pub type Strength = absent | weak | full

pub type Reading = signal(Strength) | volts(Strength) | sound(Strength) | still_silent | cured

// No more would fit across the screen, and a ninth would be lettered I, which is the key to inject.
const max_stages = 7

pub data Radio {
  // The stages that are fitted, in order, each with the supply that powers it.
  wiring: Map<Stage, Supply>,
  can_short: Bool,
} where @wiring.size <= max_stages

pub fn Fault.block(self) -> Block {
  match self {
    :dead(block) => block
    :shorted(stage) => :stage(stage)
  }
}

pub table minutes_for(test: Test) -> Size {
  :measure(:stage(_)) => 3
  :measure(_)         => 2
  :inject(_)          => 3
  :replace(_)         => 10
}

// Whether the signal at `later`'s output has come through this stage.
fn Stage.feeds(self, later: Stage) -> Bool {
  Int(self) <= Int(later) and not (self is :oscillator and later is :rf)
}

pub fn Radio.stages(self) -> List<Stage> { @wiring.keys() }

pub fn Radio.supplies(self) -> List<Supply> {
  Supply.all.filter(supply => @wiring.values().has(supply))
}

pub spec fn Radio.is_fitted(self, block: Block) -> Bool {
  match block {
    :stage(stage) => @wiring.has(stage)
    :supply(supply) => @wiring.values().has(supply)
    :rectifier => true
  }
}

pub fn Radio.blocks(self) -> List<Block> {
  claim every block: Block { result.has(block) == @is_fitted(block) }
  claim result.all_distinct(block => block)

  @stages().map(stage => Block.stage(stage))
    + [Block.rectifier]
    + @supplies().map(supply => Block.supply(supply))
}

pub fn Radio.faults(self) -> List<Fault> {
  claim every fault: Fault {
    result.has(fault) == (@is_fitted(fault.block()) and (fault is :dead(_) or @can_short))
  }

  // A fault that was listed twice would count double in every average.
  claim result.all_distinct(fault => fault)

  dead = @blocks().map(block => Fault.dead(block))
  if @can_short { dead + @stages().map(stage => Fault.shorted(stage)) } else { dead }
}

// The tests that change no part: every measurement and every injection.
pub fn Radio.probes(self) -> List<Test> {
  claim every test: Test {
    result.has(test) == match test {
      :measure(block) => @is_fitted(block)
      :inject(stage) => @is_fitted(:stage(stage))
      :replace(_) => false
    }
  }

  @blocks().map(block => Test.measure(block)) + @stages().map(stage => Test.inject(stage))
}

fn Radio.voltage(self, fault: Fault, supply: Supply) -> Strength {
  match fault {
    :dead(:rectifier) => :absent
    :dead(:supply(dead)) if dead == supply => :absent
    :shorted(stage) if @wiring.get(stage) == supply => :weak
    else => :full
  }
}

// A stage that has a good valve works as well as its supply does.
fn Radio.gain(self, fault: Fault, stage: Stage, supply: Supply) -> Strength {
  if fault.block() == :stage(stage) { :absent } else { @voltage(fault, supply) }
}

// A signal is as strong as the weakest stage on its path lets it be.
fn Radio.weakest(self, fault: Fault, is_on_path: fn(Stage) -> Bool) -> Strength {
  if @wiring.any((stage, supply) => is_on_path(stage) and @gain(fault, stage, supply) is :absent) {
    :absent
  } else if @wiring.any(
    (stage, supply) => is_on_path(stage) and @gain(fault, stage, supply) is :weak
  ) {
    :weak
  } else {
    :full
  }
}

// What `test` reads if the radio has this fault and no other.
pub fn Radio.reading(self, fault: Fault, test: Test) -> Reading {
  // Replacing the faulty valve cures the set, and nothing else does.
  claim (result is :cured) == (test == :replace(fault.block()))

  match test {
    :measure(:stage(point)) => :signal(@weakest(fault, stage => stage.feeds(point)))
    :measure(:supply(supply)) => :volts(@voltage(fault, supply))
    :measure(:rectifier) => :volts(if fault is :dead(:rectifier) { :absent } else { :full })
    // The test signal stands in for all that feeds the point, and is heard through the rest.
    :inject(point) => :sound(@weakest(fault, stage => not stage.feeds(point)))
    :replace(block) => if block == fault.block() { :cured } else { :still_silent }
  }
}

// A measurement that reads differently under two different faults.
spec fn telling_apart(radio: Radio, a: Fault, b: Fault) -> Test {
  match (a.block(), b.block()) {
    (:rectifier, _) | (_, :rectifier) => :measure(:rectifier)
    (:supply(supply), _) | (_, :supply(supply)) => :measure(:supply(supply))
    // One is dead and the other is shorted, and only that one drags the supply low.
    (:stage(one), :stage(other)) if one == other => :measure(:supply(radio.wiring.get(one) else :x))
    // Some signal gets past the earlier stage if the fault is in the later one.
    (:stage(one), :stage(other)) =>
      :measure(:stage(if Int(one) < Int(other) { one } else { other }))
  }
}

// Any two faults of any radio can be told apart without a swap.
pub proof fn faults_can_be_told_apart(radio: Radio, a: Fault, b: Fault) {
  require radio.faults().has(a), radio.faults().has(b), a != b
  claim any test in radio.probes() { radio.reading(a, test) != radio.reading(b, test) }

  telling = telling_apart(radio, a, b)
  prove radio.probes().has(telling) and radio.reading(a, telling) != radio.reading(b, telling)
}

// Whether no fault in this block's valve would give the reading that `real` does.
pub spec fn rules_out(radio: Radio, test: Test, real: Fault, block: Block) -> Bool {
  every fault: Fault {
    if fault.block() == block { radio.reading(fault, test) != radio.reading(real, test) }
  }
}

// Telling two faults apart may still leave both valves under suspicion, since either may have
// another fault. But whatever the fault is, some test rules out any other valve altogether.
pub proof fn valves_can_be_ruled_out(radio: Radio, real: Fault, other: Fault) {
  require radio.faults().has(real), radio.faults().has(other), real.block() != other.block()
  claim any test in radio.probes() { rules_out(radio, test, real, other.block()) }

  telling = telling_apart(radio, real, other)
  prove radio.probes().has(telling) and rules_out(radio, telling, real, other.block())
}
