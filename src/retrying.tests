// Retries jobs with t, by the keys. Job 30000 hides D dead, and job 30054 hides C shorted.
import /test/key_codes { end, enter, left, right }
import ./player { Player, key_line_of, screen_after, to_page, unwrapped }

test "t puts the radio back on the bench, as practice, just before the page's step" {
  var player = Player.new(30_000)
  page = player.type_keys("mcmdrd{enter}" + right.repeat(2))
  expect key_line_of(page)
    == "right next  left back  v valve  p plant  t retry  n new job  ? help  q quit"

  screen = player.type_keys(each("t", "T"))
  for text in [
    "Retry · Job 30000: Tansley Pilgrim console",
    "Bench time 3 min",
    "1  measure at C     clear signal  3 min",
    "4 suspects left: D E F G dead",
    "│ (C)-│ ✓ │ (D)?│   │",
  ] {
    expect screen.contains(text)
  }

  expect not screen.contains("measure at D")
  hint = player.type_keys("h")
  expect hint.contains("Hint: measure at E") and hint.contains("Leaves 2.0 valves")
}

test "t keeps no steps on the opening page, the first step or the summary" {
  var player = Player.new(30_000)
  screen = player.type_keys(each("mcmdrd", "mcsy", "sy") + enter + each("", right, end) + "t")
  for text in ["Retry · Job 30000", "Bench time 0 min", "The customer says", "18 suspects: "] {
    expect screen.contains(text)
  }
}

test "a retry leaves the menu's setting as it was" {
  (toggle, setting) = each(("", "Practice is off"), ("p", "Practice is on"))
  var player = Player.new(none)
  expect player.type_keys("{toggle}1sy{enter}" + each("t", "pa")).starts_with(" Retry · Job 1")
  expect player.type_keys("syn").contains(setting)
}

// The letter of the faulty valve, on a screen that names it.
fn faulty_valve(screen: Str) -> Text { (screen.cut_text("The fault: valve ").1 else "?")[..1] }

test "in a retry's summary the old hand takes over, and both times include the kept step" {
  var seen = Set<Text>()
  for seed in 0..20 {
    var player = Player.new(30_000, seed: seed)
    summary = unwrapped(player.type_keys("mcmdrd{enter}{right}{right}tsy{enter}{end}"))
    valve = faulty_valve(summary)
    seen.add(valve)
    second = if valve is "D" | "E" { "D" } else { "F" }
    expect summary.contains("You gave up after 3 min and 1 step, with none wasted.")
    expect summary.contains(
      "takes over after the 1 kept step, and takes 19 min in all: measure at E,"
        + " measure at {second}, replace valve {valve}."
    )
  }

  expect seen.keys().sorted() == ["D", "E", "F", "G"]
}

test "a retry agrees with a kept swap, has its own replay, and can be retried in turn" {
  set_time_limit(120s)
  var seen = Set<Text>()
  for seed in 0..20 {
    var player = Player.new(30_054, seed: seed)
    bench = player.type_keys("mcidryrc{enter}{right.repeat(4)}t")
    for text in [
      "1  measure at C",
      "2  inject at D",
      "3  replace valve Y  still silent",
      "Bench time 16 min",
      "4 suspects left: A B C dead, or C shorted",
    ] {
      expect bench.contains(text)
    }

    measured = player.type_keys("ma")
    summary = unwrapped(player.type_keys("sy{enter}{end}"))
    valve = faulty_valve(summary)
    seen.add(if summary.contains("was shorted") { "{valve} shorted" } else { "{valve} dead" })
    (reading, minutes) = if valve == "A" { ("no signal", 29) } else { ("clear signal", 32) }
    expect measured.contains("4  measure at A     {reading}")
    expect summary.contains("You gave up after 19 min and 4 steps")
    expect summary.contains("after the 3 kept steps, and takes {minutes} min in all: measure at A,")
    expect player.type_keys(left).contains("Step 4 of 4: measure at A, {reading}")
    expect player.type_keys(left).contains("Step 3 of 4: replace valve Y, still silent")

    again = player.type_keys(end + "t")
    for text in ["Retry · Job 30054", "The customer says", "Bench time 0 min", "18 suspects: "] {
      expect again.contains(text)
    }

    expect unwrapped(player.type_keys("sy{enter}{end}")).contains("takes over with no kept steps")
  }

  expect seen.keys().sorted() == ["A dead", "B dead", "C dead", "C shorted"]
  expect screen_after(to_page("sy", 1), job: 30_054).contains("valve C, in the mixer, was shorted")
}
