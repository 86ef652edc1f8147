import ./player { Player }

// Job 30000 has seven stages, A to G. Its fault is that valve D is dead.
fn practice_after(keys: Str, job: Int = 30_000) -> Text {
  var player = Player.new(job, is_practice: true)
  player.type_keys(keys)
}

// The letters of the valves that have this sign on the diagram.
fn marked(screen: Str, sign: Str) -> Text {
  "ABCDEFGWXYZ".chars
    .map(valve => "{valve}")
    .filter(valve => screen.contains("({valve}){sign}"))
    .join("")
}

test "practice starts with every valve under suspicion" {
  screen = practice_after("")
  expect screen.contains("18 suspects: A B C D E F G W X Y Z dead, or A B C D E F G shorted")
  expect marked(screen, "?") == "ABCDEFGWXYZ"
  expect screen.contains("Measure a voltage     2 min") and not screen.contains("…")
}

test "the coach judges the last step, and marks what it cleared" {
  useful = practice_after("mb")
  expect useful.contains("Useful. It cleared 9 of 18 suspects.")
  expect useful.contains("9 suspects left: C D E F G X dead, or C F G shorted")
  expect marked(useful, "-") == "ABWYZ" and marked(useful, "?") == "CDEFGX"

  wasted = practice_after("mbmdmg")
  expect wasted.contains("Wasted. All 4 suspects would have given the same reading.")
  expect wasted.contains("4 suspects left: C D X dead, or C shorted")
  expect marked(wasted, "-") == "" and marked(wasted, "?") == "CDX"
}

test "the coach leaves when the job is over" {
  screen = practice_after(each("mbrd", "mbsy"))
  expect not screen.contains("suspect") and marked(screen, "?") == "" and marked(screen, "!") == "D"
}

test "the newest reading stays in view while the notebook is scrolled back" {
  screen = practice_after("ma".repeat(5) + "ia\x1b[5~\x1b[5~")
  expect screen.contains(" 1  measure at A") and screen.contains(" 6  inject at A      no sound")
}
