import /test/key_codes { backspace, enter, escape, left, right }
import ./player { Player, header_of, player_after, unwrapped }

test "README.md's example runs as it's shown" {
  var player = Player.new(30_000)
  expect player.type_keys("mc").contains("1  measure at C     clear signal")
  bench = player.type_keys("md")
  expect bench.contains("2  measure at D     no signal") and bench.contains("(C) │ ✓ │ (D) │ ✗ │")
  mended = player.type_keys("rd")
  expect mended.contains("It plays!") and mended.contains("Bench time 16 min")

  page = player.type_keys(enter + right)
  for text in [
    "Useful. It cleared 14 of 18 suspects.",
    "4 suspects left: D E F G dead",
    "Your choice: measure at C              More informative: measure at B",
    "Leaves 5.7 valves on average, 3 min    Leaves 5.2 valves on average, 3 min",
  ] {
    expect page.contains(text)
  }
}

test "a small terminal gets a notice, and the job waits until it's larger" {
  var player = Player.new(30_000)
  player.session.resize(each((79, 24), (80, 23)))
  expect player.type_keys("ma").contains("needs 80 columns and 24 rows")
  player.session.resize((80, 24))
  expect player.type_keys("").contains("Bench time 0 min")
}

test "a question waits behind that notice, where only q does anything" {
  var player = player_after("r")
  player.session.resize((79, 24))
  var quitter = copy player
  _ = quitter.type_keys("q")
  expect quitter.session.has_quit()

  _ = player.type_keys("d")
  player.session.resize((80, 24))
  waiting = player.type_keys("")
  expect waiting.contains("Replace which valve?") and waiting.contains("Bench time 0 min")
  mended = player.type_keys("d")
  expect mended.contains("It plays!") and mended.contains("Bench time 10 min")
}

test "the menu gives a job of the level that's picked" {
  (key, heading) = each(("1", "Job 1"), ("2", "Job 2"), ("3", "Job 3"))
  var player = Player.new(none)
  expect player.type_keys("").contains("Find the Dead Stage")
  expect player.type_keys(key).contains(heading)
}

test "n leads to another job, but only when this one is over" {
  var player = Player.new(none)
  first = player.type_keys("1")
  expect player.type_keys("n").contains("What next?")
  expect player.type_keys(each("syn", "sy{enter}n")).contains("Which will you take?")
  expect header_of(player.type_keys("1")) != header_of(first)
}

test "a job that's done with Caps Lock on can be left with it on" {
  var player = Player.new(30_000)
  expect player.type_keys("MCMDRD").contains("It plays!")
  expect player.type_keys("N").contains("Which will you take?")
  _ = player.type_keys("Q")
  expect player.session.has_quit()
}

// The screen is put in lower case, since a complaint quotes the key as it was typed.
fn outcome(keys: Str, columns: Int, last_key: Char) -> (Text, Bool) {
  var player = Player.new(none)
  _ = player.type_keys(keys)
  player.session.resize((columns, 24))
  screen = player.type_keys("{last_key}")
  (screen.lower_ascii(), player.session.has_quit())
}

test "on every screen, a capital does what its small letter does" {
  keys = each(
    "",
    "?",
    "3",
    "3?",
    "3m",
    "3i",
    "3r",
    "3s",
    "3sy",
    "3sy{enter}",
    "3sy{enter}?",
    "3sy{enter}v",
    "3sy{enter}p",
    "p3",
    "p3m",
    "p3v",
    "p3h",
  )
  columns = each(80, 79)
  for capital in "ABCDEFGHIJKLMNOPQRSTUVWXYZ".chars {
    expect outcome(keys, columns, capital) == outcome(keys, columns, capital.lower_ascii())
  }
}

test "the help is free, and keys don't reach the job behind it" {
  var player = Player.new(30_000)
  before = player.type_keys("mb")
  help = player.type_keys("?rd")
  expect help.contains("How to find the fault") and help.contains("A new valve cures the set")
  expect player.type_keys(each(escape, enter, "?", "q")) == before
  expect not player.session.has_quit()
}

test "any keys give a screen that isn't cut short" (choices: [u8; 40]) {
  keys = [
    "1",
    "3",
    "m",
    "i",
    "r",
    "a",
    "b",
    "g",
    "w",
    "z",
    "sy",
    "n",
    "?",
    enter,
    backspace,
    left,
    "p",
    "h",
    "v",
    "t",
  ]
  var player = Player.new(none)
  for choice in choices {
    expect not player.type_keys(keys[choice % keys.size]).contains("…")
  }
}

test "nothing sticks out around the help" {
  (columns, rows) = each((80, 24), (81, 25), (120, 40))
  var player = Player.new(none)
  player.session.resize((columns, rows))
  lines = player.type_keys(each("", "1ma", "3ma", "3masy{enter}{enter}") + "?").lines()
  expect lines[0].starts_with("╭ How to find the fault") and lines[0].ends_with("─╮")
  for line in lines[1..rows - 2] {
    expect line.starts_with("│ ") and line.ends_with(" │") and line.count("│") == 2
  }

  expect lines[rows - 2] == "╰{"─".repeat(columns - 2)}╯" and lines[rows - 1] == "escape close"
}

test "p turns practice on and off for the sets that are picked from then on" {
  var player = Player.new(none)
  expect player.type_keys("").contains("Practice is off")
  expect player.type_keys("p").contains("Practice is on")
  header = header_of(player.type_keys("3"))
  expect header.starts_with(" Practice · Job 3") and header.contains("console")
  expect player.type_keys("syn").contains("Practice is on")

  ordinary = player.type_keys("P1")
  expect ordinary.starts_with(" Job 1") and not ordinary.contains("Practice")
  expect player.type_keys("psyn").contains("Practice is off")
}

test "a number gives the same job in practice, and the menu is left with practice on" {
  var player = Player.new(30_000, is_practice: true)
  expect player.type_keys("").contains("Practice · Job 30000: Tansley Pilgrim console")
  screen = player.type_keys("mcmdrd")
  expect screen.contains("It plays! The fault: valve D") and screen.contains("Bench time 16 min")
  expect player.type_keys(enter).contains("Practice · Job 30000")
  expect player.type_keys("n").contains("Practice is on")
}

test "the help explains the keys for practice, and all of it is in view" {
  var player = Player.new(none)
  player.session.resize((80, each(24, 29, 30)))
  help = unwrapped(player.type_keys("?"))
  for text in ["The signal passes", "p turns it on", "h gives a hint", "v and a letter", "t puts"] {
    expect help.contains(text)
  }

  expect help.contains("among the suspects at that point.") and not help.contains("…")
  expect help.contains(
    "p and a letter does the same, but plants the fault in that valve, if it's a suspect then."
  )
}
