// Job 30000 hides D dead.
import /test/key_codes { backspace, end, enter, escape, home, left, right }
import ./player { Player, key_line_of, player_after }

test "the pages stop at each end" {
  var player = Player.new(30_000)
  expect player.type_keys("mcrd{enter}" + left).contains("Before your first test")
  expect player.type_keys(end + right + right).contains("Summary")
  expect player.type_keys(left).contains("Step 2 of 2")
}

test "every page's key line shows p, and leaves out End only where there's no room" {
  columns = each(80, 87, 88, 120)
  var player = Player.new(30_000)
  player.session.resize((columns, 24))
  common = "v valve  p plant  t retry  n new job  ? help  q quit"
  expect key_line_of(player.type_keys("mcrd{enter}")) == "right next  end summary  {common}"
  for _ in 0..2 {
    expect key_line_of(player.type_keys(right))
      == "right next  {if columns >= 88 { "end summary  " } else { "" }}left back  {common}"
  }

  expect key_line_of(player.type_keys(each("v", "p")))
    == "escape cancel  right next  end summary  left back"
  expect key_line_of(player.type_keys(backspace + end)) == "left back  home start  {common}"
}

test "v answers on every page, from the steps up to and including it" {
  var player = Player.new(30_000)
  opening = player.type_keys("mvcmdrd{enter}ve")
  expect opening.contains("E dead is still a suspect")
  expect opening.contains("E shorted is still a suspect")

  shorted = "E shorted   step 1, measure at C            faint signal      clear signal"
  first = player.type_keys(right + "VE")
  expect first.contains("E dead is still a suspect") and first.contains(shorted)

  dead = "E dead      step 2, measure at D            clear signal      no signal"
  for title in ["Step 2 of 3", "Step 3 of 3", "Summary"] {
    page = player.type_keys(right + "ve")
    expect page.contains(title) and page.contains(dead) and page.contains(shorted)
  }
}

test "turning the page clears the question or its answer" {
  turn = each(right, left, end, home, enter, " ")
  var player = Player.new(30_000), asker = Player.new(30_000)
  expect asker.type_keys(
    "mcmdrd{enter}{enter}" + each("v", "vk", "ve", "vev", "p", "pk", "vep") + turn
  ) == player.type_keys("mcmdrd{enter}{enter}" + turn)
}

test "the replay's question takes wrong keys, and is canceled, as the bench's is" {
  var player = Player.new(30_000)
  page = player.type_keys("mcmdrd{enter}" + each("", right, end))
  answered = player.type_keys("ve")
  for key in "hknqt?".chars {
    screen = player.type_keys("v{key}")
    expect screen.contains("which valve? (A B C D E F G W X Y Z) This set has no '{key}'.")
    expect screen.contains("Valve E") and not screen.contains("…")
  }

  expect not player.type_keys("v").contains("has no") and not player.session.has_quit()
  expect player.type_keys(each(escape, backspace)) == answered
  expect player.type_keys(escape) == page
}

test "Backspace cancels an open question, and otherwise turns the page back" {
  var player = player_after("mcmdrd{enter}  ")
  screen = player.type_keys("vep{backspace}")
  expect screen.contains("Step 2 of 3") and screen.contains("Valve E")
  expect not screen.contains("which valve?")

  earlier = player.type_keys(backspace)
  expect earlier.contains("Step 1 of 3") and earlier.contains("Your choice: measure at C")
  expect not earlier.contains("Valve E")
}
