// Types keys that arrive in pieces. A Player's input stops after each call, as if the link had held
// up the rest. Job 30000 hides D dead.
import /test/key_codes { enter, escape, home, left, page_down }
import ./player { Player, header_of, player_after }

test "an arrow that breaks off cancels an action, so its late piece isn't charged" {
  (action, front, rest) = each(("r", "\x1b[", "D"), ("r", "\x1bO", "D"), ("m", "\x1b[", "C"))
  var player = player_after(action + front)
  screen = player.type_keys(rest)
  for text in ["The customer says", "Bench time 0 min", "What next?"] {
    expect screen.contains(text)
  }
}

test "a whole arrow leaves an action's question open" {
  var player = Player.new(30_000)
  expect player.type_keys("r" + each(left, "\x1bOD")).contains("Replace which valve?")
  screen = player.type_keys("d")
  expect screen.contains("It plays!") and screen.contains("Bench time 10 min")
}

test "in a replay, an arrow that breaks off neither plants a fault nor asks about a valve" {
  var player = Player.new(30_000)
  opening = player.type_keys("mcmdrd{enter}")
  _ = player.type_keys(each("p", "v") + "\x1b[")
  expect player.type_keys("C") == opening
}

test "with no question open, a key that breaks off leaves a hint or an answer up" {
  (keys, shown) = each(("h", "Hint: measure at B"), ("vd", "Valve D"), ("sy{enter}vd", "Valve D"))
  var player = Player.new(30_000, is_practice: true)
  before = player.type_keys(keys)
  expect before.contains(shown) and player.type_keys(each("\x1b[", "\x1bO")) == before
}

// Every question at the bench and in a replay, some of them with a hint or an answer behind them.
const questions: List<Text> = [
  "m",
  "i",
  "r",
  "s",
  "hr",
  "v",
  "vdv",
  "sy{enter}tr",
  "sy{enter}v",
  "sy{enter}p",
  "sy{enter}vdp",
  "mcsy{enter}{enter}p",
  "mcsy{enter}{enter}{enter}p",
]

// Places where none is open.
const pauses: List<Text> = ["", "k", "h", "vd", "rd", "sy{enter}", "sy{enter}vd"]

// The ways that terminals send the four arrows, plain and with Ctrl.
fn arrows() -> List<Text> {
  ["\x1b[", "\x1bO", "\x1b[1;5", "\x1bO5"].flat_map(
    front => "ABCD".chars.map(last => "{front}{last}")
  )
}

// Home, Page Down, F2 in two forms, and a key that the program has no name for.
const other_keys: List<Text> = [home, page_down, "\x1bOQ", "\x1b[[B", "\x1b[E"]

// What would be on the screen after these pieces.
fn screen_if_typed(take player: Player, pieces: [Str]) -> Text {
  for piece in pieces { _ = player.type_keys(piece) }
  player.type_keys("")
}

test "wherever an arrow is split, it takes no step and starts no retry" {
  set_time_limit(120s)
  player = player_after(each(questions + pauses), is_practice: true)

  // The header has the bench time, and says whether this is a retry.
  header = header_of(screen_if_typed(player, []))
  for arrow in arrows() {
    for cut in 1..arrow.size {
      screen = screen_if_typed(player, [arrow[..cut], arrow[cut..]])
      expect header_of(screen) == header
    }
  }
}

test "any key that breaks off does to a question what Esc does, and otherwise nothing" {
  set_time_limit(120s)
  keys = each(questions + pauses)
  player = player_after(keys, is_practice: true)
  expected = screen_if_typed(player, [if questions.has(keys) { escape } else { "" }])
  for key in arrows() + other_keys {
    for cut in 2..key.size { expect screen_if_typed(player, [key[..cut]]) == expected }
  }
}

test "a whole key that has no use changes nothing, even with a question open" {
  player = player_after(each(questions), is_practice: true)
  for key in ["\x1b[1;5D", "\x1b[[B", "\x1bOQ", "\x1b[E", "\x1bOE", "\x1b[99~"] {
    expect screen_if_typed(player, [key]) == screen_if_typed(player, [])
  }
}
