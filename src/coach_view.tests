import ./player { Player }

// Job 30000 has seven stages, A to G. Its fault is that valve D is dead.
fn practice_after(keys: Str, job: Int = 30_000) -> Text {
  var player = Player.new(job, is_practice: true)
  player.type_keys(keys)
}

// The letters of the valves that have this sign on the diagram.
fn marked(screen: Str, sign: Str) -> Text {
  "ABCDEFGWXYZ".chars
    .map(valve => "{valve}")
    .filter(valve => screen.contains("({valve}){sign}"))
    .join("")
}

test "practice starts with every valve under suspicion" {
  screen = practice_after("")
  expect screen.contains("18 suspects: A B C D E F G W X Y Z dead, or A B C D E F G shorted")
  expect marked(screen, "?") == "ABCDEFGWXYZ"
  expect screen.contains("Measure a voltage     2 min") and not screen.contains("…")
}

test "the coach judges the last step, and marks what it cleared" {
  useful = practice_after("mb")
  expect useful.contains("Useful. It cleared 9 of 18 suspects.")
  expect useful.contains("9 suspects left: C D E F G X dead, or C F G shorted")
  expect marked(useful, "-") == "ABWYZ" and marked(useful, "?") == "CDEFGX"

  wasted = practice_after("mbmdmg")
  expect wasted.contains("Wasted. All 4 suspects would have given the same reading.")
  expect wasted.contains("4 suspects left: C D X dead, or C shorted")
  expect marked(wasted, "-") == "" and marked(wasted, "?") == "CDX"
}

test "the coach leaves when the job is over" {
  screen = practice_after(each("mbrd", "mbsy"))
  expect not screen.contains("suspect") and marked(screen, "?") == "" and marked(screen, "!") == "D"
}

test "the newest reading stays in view while the notebook is scrolled back" {
  screen = practice_after("ma".repeat(5) + "ia\x1b[5~\x1b[5~")
  expect screen.contains(" 1  measure at A") and screen.contains(" 6  inject at A      no sound")
}

// What's between a console's diagram and the prompt, with each row's end trimmed.
fn below_diagram(screen: Str) -> Text {
  screen.lines()[14..22].map(row => Text(row.trim_end())).join("\n")
}

test "a hint is the old hand's next step, with its chart, and costs nothing" {
  screen = practice_after("h")
  expect screen.contains("Bench time 0 min") and screen.contains("What next?")
  expect below_diagram(screen) == """
    ╭ Notebook ────────────────────────────────────────────────────────────────────╮
    │ The customer says that it's gone silent. One valve is at fault.              │
    ╰──────────────────────────────────────────────────────────────────────────────╯
     The coach knows only your readings. Press h for a hint.
     18 suspects: A B C D E F G W X Y Z dead, or A B C D E F G shorted
     Hint: measure at B                      clear signal ■■■■■■ 6
     Leaves 5.2 valves on average, 3 min     no signal    ■■■■■ 5
                                             faint signal ■■ 2
    """

  expect below_diagram(practice_after("hmbH")) == """
    ╭ Notebook ────────────────────────────────────────────────────────────────────╮
    │  1  measure at B     clear signal  3 min                                     │
    ╰──────────────────────────────────────────────────────────────────────────────╯
     Useful. It cleared 9 of 18 suspects.
     9 suspects left: C D E F G X dead, or C F G shorted
     Hint: measure at D                      no signal    ■■■ 3
     Leaves 2.8 valves on average, 3 min     clear signal ■■■ 3
                                             faint signal ■■ 2
    """
}

test "the hint is a swap once the valve is certain" {
  screen = practice_after("mbrcidmyh", job: 10_000)
  for text in [
    "Bench time 18 min",
    "4  measure at Y",
    "1 suspect left: Y dead",
    "Hint: replace valve Y",
    "it plays     ■ 1",
    "Leaves 1.0 valves on average, 10 min",
  ] {
    expect screen.contains(text)
  }
}

test "a hint stays up until the next step, or Esc with no question open" {
  for keys in ["m", "m\x1b", "m\x7f", "\x7f", "mr", "mk", "k", "sn", "s\x1b", "?\x1b", "h"] {
    expect practice_after("h{keys}").contains("Hint: measure at B")
  }

  for keys in ["mb", "\x1b", "m\x1b\x1b", "sy"] {
    expect not practice_after("h{keys}").contains("Hint")
  }
}

test "in practice, h closes a question as another action's key does" {
  action = each("m", "i", "R")
  expect practice_after("{action}h").contains("What next? That was another action's key")
  screen = practice_after("{action}He")
  expect screen.contains("Bench time 0 min") and not screen.contains("Hint")
}
