import /test/key_codes { backspace, escape, page_up }
import ./catalog
import ./player { Player, key_line_of, player_after, prompt_of, screen_after }

test "each reading goes in the notebook, and the time adds up" {
  screen = screen_after("mbIAmxra")
  for line in [
    "Job 30000: Tansley Pilgrim console",
    "Bench time 18 min",
    "1  measure at B     clear signal  3 min",
    "2  inject at A      no sound      3 min",
    "3  measure at X     full voltage  2 min",
    "4  replace valve A  still silent 10 min",
  ] {
    expect screen.contains(line)
  }
}

test "the price list gives what each action is charged" {
  screen = screen_after("")
  for line in [
    "Measure a voltage     2 min",
    "Measure a signal      3 min",
    "Inject a signal       3 min",
    "Replace a valve      10 min",
  ] {
    expect screen.contains(line)
  }
}

expect screen_after("i").contains("Inject a signal at which point? (A B C D E F G)")
expect screen_after("ix").contains("Not into a power supply.")
expect screen_after("mh").contains("This set has no 'h'.")
expect screen_after("b").contains("Press m, i or r first")
expect screen_after("r{escape}d").contains("Bench time 0 min")
expect screen_after("sy").contains("You gave up. The fault: valve D, in the second IF")

test "Esc and Backspace cancel any question, so its answer then does nothing" {
  (question, answer) = each(("m", "a"), ("i", "a"), ("r", "d"), ("s", "y"))
  screen = screen_after(question + each(escape, backspace) + answer)
  expect screen.contains("Bench time 0 min") and screen.contains("What next?")
}

expect screen_after("mre").contains("Bench time 0 min")

test "a slip onto another action's key does nothing, and the prompt says so" {
  var player = Player.new(30_000)
  expect player.type_keys(each("mr", "rm", "IR"))
    .contains("What next? That was another action's key, so nothing was done.")

  screen = player.type_keys(each("e", "E"))
  expect screen.contains("Bench time 0 min") and screen.contains("The customer says")

  later = player.type_keys("mmke")
  expect later.contains("1  measure at E     no signal     3 min")
  expect later.contains("Bench time 3 min")
}

test "a question's own key clears the complaint, and leaves the question open" {
  var player = Player.new(30_000)
  question = "Replace which valve? (A B C D E F G W X Y Z)"
  expect prompt_of(player.type_keys("rk")) == "{question} This set has no 'k'."
  expect prompt_of(player.type_keys("r")) == question
}

test "after an injection into a supply is refused, another point can be named" {
  var player = Player.new(30_000)
  expect prompt_of(player.type_keys("iw")).ends_with("Not into a power supply.")
  screen = player.type_keys("a")
  expect screen.contains("1  inject at A") and screen.contains("Bench time 3 min")
}

test "the repair ends the job, and nothing is charged after it" {
  screen = screen_after("rdmara")
  expect screen.contains("It plays! The fault: valve D") and screen.contains("Bench time 10 min")
}

test "the notebook follows a long job, and scrolls back" {
  expect screen_after("ma".repeat(30)).contains("30  measure at A")
  expect screen_after("ma".repeat(9) + page_up).contains(" 1  measure at A")
}

test "a new reading is shown, even if the notebook was scrolled back" {
  expect screen_after("ma".repeat(9) + "{page_up}ia").contains("10  inject at A      no sound")
}

test "q doesn't quit in the middle of an action" {
  var player = player_after("mq")
  expect not player.session.has_quit()
  _ = player.type_keys("{escape}q")
  expect player.session.has_quit()
}

test "q quits after the repair, whatever was pressed since" {
  var player = player_after("rdmq")
  expect player.session.has_quit()
}

test "jobs with the same radio look the same, whatever their faults" {
  var seen = Map<Text, Text>()
  for number in 10_000..10_200 {
    var player = Player.new(number)
    below_header = player.type_keys("r").lines()[1..].join("\n")
    expect seen.get_or_insert("{catalog.order(number).radio}", below_header) == below_header
  }

  expect seen.size < 20
}

test "the keys for practice are just wrong keys in an ordinary job" {
  for key in "hvptHVPT".chars {
    expect screen_after("{key}") == screen_after("k")
    expect screen_after("m{key}").contains("This set has no '{key}'.")
  }

  screen = screen_after("mvc")
  expect screen.contains("1  measure at C     clear signal  3 min")
  expect screen.contains("Bench time 3 min") and not screen.contains("suspect")
  expect key_line_of(screen) == "m measure  i inject  r replace  s give up  ? help  q quit"
}
