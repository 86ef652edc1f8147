// Types keys that arrive in pieces. A Player's input stops after each call, as if the link had held
// up the rest. Job 30000 hides D dead.
import ./player { Player }

test "an arrow that breaks off cancels an action, so its late piece isn't charged" {
  (action, front, rest) = each(("r", "\x1b[", "D"), ("r", "\x1bO", "D"), ("m", "\x1b[", "C"))
  var player = Player.new(30_000)
  _ = player.type_keys(action + front)
  screen = player.type_keys(rest)
  for text in ["The customer says", "Bench time 0 min", "What next?"] {
    expect screen.contains(text)
  }
}

test "a whole arrow leaves an action's question open" {
  var player = Player.new(30_000)
  expect player.type_keys("r" + each("\x1b[D", "\x1bOD")).contains("Replace which valve?")
  screen = player.type_keys("d")
  expect screen.contains("It plays!") and screen.contains("Bench time 10 min")
}

test "in a replay, an arrow that breaks off neither plants a fault nor asks about a valve" {
  var player = Player.new(30_000)
  opening = player.type_keys("mcmdrd\r")
  _ = player.type_keys(each("p", "v") + "\x1b[")
  expect player.type_keys("C") == opening
}

test "with no question open, a key that breaks off leaves a hint or an answer up" {
  (keys, shown) = each(("h", "Hint: measure at B"), ("vd", "Valve D"), ("sy\rvd", "Valve D"))
  var player = Player.new(30_000, is_practice: true)
  before = player.type_keys(keys)
  expect before.contains(shown) and player.type_keys(each("\x1b[", "\x1bO")) == before
}
