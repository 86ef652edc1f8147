// Types s, with and without a question open. Job 10000 hides Y dead, and job 30000 hides D dead.
import /test/key_codes { enter }
import ./catalog { JobNumber }
import ./player { Player, above_prompt, header_of, player_after, prompt_of, screen_after }

const nothing_done = "What next? That was another action's key, so nothing was done."

test "after s, another key just means no" {
  is_practice = each(false, true)
  var player = player_after("s", is_practice: is_practice)
  screen = player.type_keys(each("q", "?", "m", "s", "h", "v"))
  expect screen == screen_after("", is_practice: is_practice) and prompt_of(screen) == "What next?"
  expect not player.session.has_quit()

  // That key began nothing, so there's no question for the next one to answer.
  expect above_prompt(player.type_keys(each("d", "y"))) == above_prompt(screen)
}

test "s closes an action's question, so y then does nothing" {
  (keys, yes) = each(("rs", "y"), ("ms", "y"), ("is", "y"), ("RS", "Y"))
  var player = Player.new(30_000)
  expect prompt_of(player.type_keys(keys)) == nothing_done

  screen = player.type_keys(yes)
  for text in ["The customer says", "Bench time 0 min", "What next?"] {
    expect screen.contains(text)
  }

  ending = player.type_keys("sy")
  expect ending.contains("You gave up. The fault: valve D, in the second IF amplifier, was dead.")
  expect ending.contains("Bench time 0 min")
}

test "r, s and y don't mend a set whose fault is in Y" {
  var player = Player.new(10_000)
  screen = player.type_keys("rsy")
  expect screen.contains("What next?") and screen.contains("Bench time 0 min")

  mended = player.type_keys("ry")
  expect mended.contains("It plays!") and mended.contains("Bench time 10 min")
}

test "once s has closed a question, s and y give up" {
  var player = Player.new(10_000)
  screen = player.type_keys("rssy")
  expect screen.contains("You gave up.") and screen.contains("Bench time 0 min")
}

test "s closes the question about a valve, and the hint stays up" {
  var player = Player.new(30_000, is_practice: true)
  expect prompt_of(player.type_keys("hvs")) == nothing_done

  screen = player.type_keys("y")
  expect screen.contains("Hint: measure at B") and screen.contains("What next?")
  expect not screen.contains("Valve Y")
}

test "in a replay, s is just a wrong key" {
  (key, question) = each(("p", "Plant the fault in which valve?"), ("v", "Ask about which valve?"))
  var player = Player.new(30_000)
  expect player.type_keys("sy{enter}{key}s")
    .contains("{question} (A B C D E F G W X Y Z) This set has no 's'.")
}

// The bench time in the header.
fn time_shown(screen: Str) -> Text {
  header_of(screen).cut_text("Bench time").1 else panic("it isn't the bench")
}

// These take steps, ask the coach and make mistakes, but can't leave the bench.
const earlier_keys = "mirshvabwxk"

test "s and y cost no bench time, whatever was typed before them" (
  number: JobNumber,
  choices: [u8; 6],
) {
  set_time_limit(120s)
  earlier = choices.map(choice => "{Char(earlier_keys[choice % earlier_keys.size])}").join("")
  for (is_practice, start) in [(false, ""), (true, ""), (false, "sy{enter}t")] {
    player = player_after(start + earlier, number, is_practice)
    for last_key in ["m", "i", "r", "v", "s", "h"] {
      var twin = copy player
      before = time_shown(twin.type_keys(last_key))
      expect time_shown(twin.type_keys("sy")) == before
    }
  }
}
