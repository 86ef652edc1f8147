// Plants faults with p, by the keys. Job 10000 hides Y dead, and job 30000 hides D dead.
import /test/key_codes { backspace, end, enter, escape, right }
import ./player { Player, above_prompt, player_after, prompt_of, to_page, unwrapped }

const question = "Plant the fault in which valve?"

// Types the keys, and expects all of these on the screen.
fn check(edit player: Player, keys: Str, texts: [Str]) {
  screen = unwrapped(player.type_keys(keys))
  for text in texts { expect screen.contains(text) }
  expect not screen.contains("…")
}

test "p and a letter start a retry with the fault in that valve" {
  var player = player_after(to_page("mbmyry", 2), job: 10_000, seed: each(0..6))
  check(edit player, "p", ["Step 2 of 3", "{question} (C D E Y)"])
  check(edit player, "d", ["Retry", "Bench time 3 min", "4 suspects left: C D E Y dead"])
  check(edit player, "h", ["1 measure at B clear signal", "Hint: inject at D"])
  check(edit player, "my", ["2 measure at Y full voltage"])
  check(edit player, "mc", ["3 measure at C clear signal"])
  check(edit player, "md", ["4 measure at D no signal"])
  check(edit player, "rd", ["It plays!", "Bench time 21 min"])
  check(edit player, enter + end, ["The fault: valve D,", "was dead.", "takes 19 min in all"])
}

test "the valve that was at fault can be named again" {
  var player = player_after(to_page("mbmyry", 2), job: 10_000, seed: each(0..6))
  var other = player_after(to_page("mbmyry", 2), job: 10_000)
  expect player.type_keys("py") == other.type_keys(each("pd", "t"))
  check(edit player, "my", ["2 measure at Y no voltage"])
  check(edit player, "ry", ["It plays!", "Bench time 15 min"])
  check(edit player, enter + end, ["takes 18 min in all"])
}

test "on the opening page or the summary, p keeps no steps" {
  var player = player_after(to_page("sy", 0))
  fresh: List<Str> = ["Retry", "The customer says", "Bench time 0 min", "18 suspects: "]
  check(edit player, "PY", fresh)
  check(edit player, "h", ["Hint: measure at B"])
  check(edit player, "ma", ["1 measure at A clear signal"])
  check(edit player, "mb", ["2 measure at B no signal"])
  check(edit player, "my", ["3 measure at Y no voltage"])
  check(edit player, "sy{enter}" + end, ["valve Y, in the supply, was dead", "takes 17 min in all"])
  check(edit player, "pw", fresh)
  check(edit player, "mw", ["1 measure at W no voltage"])
}

test "the choice is for that one retry alone" {
  set_time_limit(120s)
  var player = player_after(to_page("sy", 0)), endings = Set<Text>()
  plant = each("py", "pysy{enter}{end}pw")
  for _ in 0..200 {
    endings.add(prompt_of(player.type_keys("{plant}sy{enter}{end}tsy")))
    if endings.size == 18 { break }
    _ = player.type_keys(enter)
  }

  expect endings.size == 18
  var again = Player.new(30_000)
  check(edit again, "sy", ["The fault: valve D,", "was dead."])
}

test "a valve that can be dead or shorted may be either" {
  set_time_limit(120s)
  var seen = Set<Bool>()
  for seed in 0..10 {
    var player = player_after(to_page("mamdrd", 2), seed: seed)
    check(edit player, "pc", ["1 measure at A clear signal", "13 suspects left"])
    check(edit player, "mc", ["2 measure at C no signal"])
    screen = unwrapped(player.type_keys("mx"))
    is_dead = screen.contains("3 measure at X full voltage")
    expect is_dead or screen.contains("3 measure at X low voltage")
    state = if is_dead { "was dead." } else { "was shorted." }
    check(edit player, "sy{enter}" + end, ["The fault: valve C,", state, "takes 21 min in all"])
    seen.add(is_dead)
  }

  expect seen.size == 2
}

test "a wrong key leaves the question open, until it's canceled" {
  var player = player_after(to_page("mbmyry", 1), job: 10_000)
  page = player.type_keys(each("", "vd"))
  asked = player.type_keys("p")
  for key in "ztnqvV?m".chars {
    check(edit player, "{key}", ["Step 1 of 3", question, "This set has no '{key}'."])
  }

  expect player.type_keys(each("p", "P")) == asked and not player.session.has_quit()
  expect player.type_keys(each(backspace, escape)) == page
}

test "once the page is turned, a letter starts nothing" {
  var player = player_after(to_page("mbmyry", 1), job: 10_000)
  var other = player_after(to_page("mbmyry", 2), job: 10_000)
  page = other.type_keys("")
  expect player.type_keys("p" + right) == page and player.type_keys("d") == page
}

test "p is a wrong key while v's question is open" {
  var player = player_after(to_page("mbmyry", 1), job: 10_000)
  check(edit player, "vp", ["Ask about which valve?", "This set has no 'p'."])
  check(edit player, "d", ["Replay", "Step 1 of 3", "D dead is still a suspect"])
}

test "a valve that the kept steps rule out is refused, and another can be named" {
  var player = player_after(to_page("mbmyry", 2), job: 10_000)
  check(edit player, "pa", ["Step 2 of 3", "{question} (C D E Y) Kept steps rule out A."])
  check(edit player, "crc", ["Retry", "It plays!"])
}

test "the longest question fits, with its complaint and an answer" {
  var player = player_after(to_page("rard", 1))
  check(edit player, "vepk", ["Valve E", "(A B C D E F G W X Y Z) This set has no 'k'."])
  check(edit player, right + "vepa", ["Valve E", "(B C D E F G W X Y Z) Kept steps rule out A."])
}

test "at the bench, p is a wrong key" {
  var player = Player.new(30_000, is_practice: each(false, true))
  before = above_prompt(player.type_keys(""))
  for key in ["p", "d"] {
    screen = player.type_keys(key)
    expect screen.starts_with(before) and screen.contains("What next? Press m, i or r first")
  }
}
