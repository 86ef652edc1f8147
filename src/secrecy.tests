// Until a job is over, the screen may depend on the fault only through the readings. These tests
// play jobs that have the same radio and different faults side by side.
import random
import extra/tui { Run, Style }
import /test/key_codes { backspace, enter }
import ./catalog { JobNumber, Level, Order, order }
import ./player { Player, keys_for }
import ./radio { Reading }
import ./samples { all_tests, harmless_tests }
import ./words { letter }

// All that can be seen, colors included, apart from the job's number and the model's name.
data Look { heading: Text, heading_styles: List<Style>, rows: List<List<Run>>, cursor: (Int, Int)? }

fn look_after(edit player: Player, job: Order, keys: Str) -> Look {
  frame = player.frame_after(keys)
  runs = frame.runs()
  heading = runs[0].map(run => run.text).join("").replace("{job.number}: {job.model}", "")
  Look {
    heading: heading.words().list().join(" "),
    heading_styles: runs[0].map(run => run.style),
    rows: runs[1..],
    cursor: frame.cursor,
  }
}

// For each choice of stages in the level, jobs that share one radio and have as many different
// faults as any radio's jobs do.
fn lookalikes(level: Level) -> List<List<Order>> {
  first = 10_000 * (Int(level) + 1)
  var by_radio = Map<Text, List<Order>>()
  for number in first..first + 10_000 {
    job = order(number)
    edit jobs = by_radio.get_or_insert("{job.radio}", [])
    if jobs.all(other => other.fault != job.fault) { jobs.push(job) }
  }

  by_radio.values()
    .group_by(jobs => jobs[0].radio.stages())
    .map((_, groups) => groups.sorted_by(jobs => -jobs.size)[0])
}

// These show each prompt and complaint and the help, and ask too soon for the replay and a new job.
const free_keys = "bn{enter}??snmh{backspace}iw{backspace}r{backspace}mr"

test "two jobs look the same through every test that they read alike" {
  set_time_limit(120s)
  for jobs in lookalikes(each(Level.all)) {
    radio = jobs[0].radio
    expect jobs.size >= min(radio.faults().size, 14)

    for at, one in jobs {
      other = jobs[(at + 1) % jobs.size]
      alike = harmless_tests(one)
        .filter(test => radio.reading(one.fault, test) == radio.reading(other.fault, test))
      var first = Player.new(one.number), second = Player.new(other.number)
      for keys in [Text("")]
          + alike.map(test => keys_for(radio, test))
          + free_keys.chars.map(key => "{key}") {
        expect look_after(edit first, one, keys) == look_after(edit second, other, keys)
      }
    }
  }
}

test "unfinished jobs with the same readings look the same, in any order of tests" {
  set_time_limit(120s)
  var rng = random.new(1)
  for jobs in lookalikes(each(Level.all)) {
    radio = jobs[0].radio
    var compared = 0
    for _ in 0..4 {
      tests = rng.sample(all_tests(radio), 5)
      var seen = Map<List<Reading>, Look>()
      for job in jobs {
        var player = Player.new(job.number), readings = List<Reading>()
        for test in tests {
          if test == :replace(job.fault.block()) { break }
          readings.push(radio.reading(job.fault, test))
          look = look_after(edit player, job, keys_for(radio, test))
          if seen.has(readings) { compared += 1 }
          expect seen.get_or_insert(readings, look) == look
        }
      }
    }

    expect compared >= jobs.size
  }
}

test "the coach says the same whichever suspect is the real fault" {
  set_time_limit(120s)
  var rng = random.new(1)
  for jobs in lookalikes(each(Level.all)) {
    radio = jobs[0].radio
    tests = rng.sample(radio.probes(), 3)
    questions = rng.sample(radio.blocks(), 3).map(block => "v{letter(radio, block)}")
    var seen = Map<List<Reading>, List<Look>>(), compared = 0
    for job in jobs {
      var player = Player.new(job.number, is_practice: true)
      for count in 0..=tests.size {
        step = if count == 0 { "" } else { keys_for(radio, tests[count - 1]) }
        var looks = List<Look>()
        for keys in [step, "h", questions[count % questions.size], "vk", "m"] {
          looks.push(look_after(edit player, job, keys))
        }

        readings = tests[..count].map(test => radio.reading(job.fault, test))
        if seen.has(readings) { compared += 1 }
        expect seen.get_or_insert(readings, looks) == looks
      }
    }

    expect compared >= jobs.size
  }
}

test "a retry looks the same whichever fault it hides" {
  job = order(30_000)
  var seen = Map<Text, Look>(), endings = Set<Text>()
  for seed in 0..12 {
    var player = Player.new(job.number, seed: seed)
    for keys in ["mcmdrd{enter}{enter}{enter}t", "h", "vd", "ve", "mg"] {
      look = look_after(edit player, job, keys)
      expect seen.get_or_insert(keys, look) == look
    }

    endings.add(player.type_keys("sy"))
  }

  expect endings.size == 4
}

test "a planted retry looks like t's, whichever valve was named" {
  set_time_limit(120s)
  job = order(30_000)

  // The keys to a page, the valves that can be named there, and a test that they all read alike.
  (page, valves, test) = each(
    ("mcmdrd{enter}{enter}{enter}", "defg", "mg"),
    ("mamdrd{enter}{enter}{enter}vd", "bcdefgxy", "mw"),
    ("mcrd{enter}{enter}{enter}{enter}", "abcdefgwxyz", "mg"),
  )

  // Nor may a slip in the question show, or a letter that bounces.
  var seen = Map<Int, Look>()
  for start in [Text("t")] + valves.chars.map(key => "pk{key}") {
    var player = Player.new(job.number)
    for at, keys in [page + start, start[start.size - 1..], "h", "vd", "vy", "??", test, "h"] {
      look = look_after(edit player, job, keys)
      expect seen.get_or_insert(at, look) == look
    }
  }
}
