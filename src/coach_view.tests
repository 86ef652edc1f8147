import /test/key_codes { backspace, escape, page_up }
import ./player { Player, above_prompt, console_rows, key_line_of, prompt_of, screen_after }

// The letters of the valves that have this sign on the diagram.
fn marked(screen: Str, sign: Str) -> Text {
  "ABCDEFGWXYZ".chars
    .map(valve => "{valve}")
    .filter(valve => screen.contains("({valve}){sign}"))
    .join("")
}

test "practice starts with every valve under suspicion" {
  screen = screen_after("", is_practice: true)
  expect screen.contains("18 suspects: A B C D E F G W X Y Z dead, or A B C D E F G shorted")
  expect marked(screen, "?") == "ABCDEFGWXYZ"
  expect screen.contains("Measure a voltage     2 min") and not screen.contains("…")
}

test "the coach judges the last step, and marks what it cleared" {
  useful = screen_after("mb", is_practice: true)
  expect useful.contains("Useful. It cleared 9 of 18 suspects.")
  expect useful.contains("9 suspects left: C D E F G X dead, or C F G shorted")
  expect marked(useful, "-") == "ABWYZ" and marked(useful, "?") == "CDEFGX"

  wasted = screen_after("mbmdmg", is_practice: true)
  expect wasted.contains("Wasted. All 4 suspects would have given the same reading.")
  expect wasted.contains("4 suspects left: C D X dead, or C shorted")
  expect marked(wasted, "-") == "" and marked(wasted, "?") == "CDX"
}

test "the coach leaves when the job is over" {
  screen = screen_after(each("mbrd", "mbsy"), is_practice: true)
  expect not screen.contains("suspect") and marked(screen, "?") == "" and marked(screen, "!") == "D"
}

test "the price list and its key to the signs are shown where the coach leaves room" {
  (keys, rows_for_prices, rows_for_signs) = each(("", 24, 26), ("h", 27, 29))
  for rows in 24..=30 {
    var player = Player.new(30_000, is_practice: true)
    player.session.resize((80, rows))
    screen = player.type_keys(keys)
    expect screen.contains("Measure a voltage") == (rows >= rows_for_prices)
    expect screen.contains("↓ marks an injection") == (rows >= rows_for_signs)
  }
}

test "a new valve says so, unless it has a mark to show" {
  expect screen_after("ra").contains("A new")

  var player = Player.new(30_000, is_practice: true)
  expect marked(player.type_keys("ra"), "-") == "A"
  expect player.type_keys("mb").contains("A new")
}

test "the newest reading stays in view while the notebook is scrolled back" {
  keys = "ma".repeat(5) + "ia{page_up}{page_up}"
  expect screen_after(keys, is_practice: true).contains(" 1  measure at A")
  screen = screen_after(
    keys + each("", "h", "va", "vw", "h{escape}"),
    job: each(10_000, 20_000, 30_000),
    is_practice: true,
  )
  expect screen.contains(" 6  inject at A      no sound") and not screen.contains("…")
}

// What's between a console's diagram and the prompt, with each row's end trimmed.
fn below_diagram(screen: Str) -> Text {
  above_prompt(screen).lines()[console_rows..].map(row => Text(row.trim_end())).join("\n")
}

test "a hint is the old hand's next step, with its chart, and costs nothing" {
  screen = screen_after("h", is_practice: true)
  expect screen.contains("Bench time 0 min") and screen.contains("What next?")
  expect below_diagram(screen) == """
    ╭ Notebook ────────────────────────────────────────────────────────────────────╮
    │ The customer says that it's gone silent. One valve is at fault.              │
    ╰──────────────────────────────────────────────────────────────────────────────╯
     The coach knows only your readings. Press h for a hint, or v about a valve.
     18 suspects: A B C D E F G W X Y Z dead, or A B C D E F G shorted
     Hint: measure at B                      clear signal ■■■■■■ 6
     Leaves 5.2 valves on average, 3 min     no signal    ■■■■■ 5
                                             faint signal ■■ 2
    """

  expect below_diagram(screen_after("hmbH", is_practice: true)) == """
    ╭ Notebook ────────────────────────────────────────────────────────────────────╮
    │  1  measure at B     clear signal  3 min                                     │
    ╰──────────────────────────────────────────────────────────────────────────────╯
     Useful. It cleared 9 of 18 suspects.
     9 suspects left: C D E F G X dead, or C F G shorted
     Hint: measure at D                      no signal    ■■■ 3
     Leaves 2.8 valves on average, 3 min     clear signal ■■■ 3
                                             faint signal ■■ 2
    """
}

test "the hint is a swap once the valve is certain" {
  screen = screen_after("mbrcidmyh", job: 10_000, is_practice: true)
  for text in [
    "Bench time 18 min",
    "4  measure at Y",
    "1 suspect left: Y dead",
    "Hint: replace valve Y",
    "it plays     ■ 1",
    "Leaves 1.0 valves on average, 10 min",
  ] {
    expect screen.contains(text)
  }
}

test "a hint stays up until the next step, or Esc with no question open" {
  for keys in [
    "m",
    "m{escape}",
    "m{backspace}",
    backspace,
    "mr",
    "mk",
    "k",
    "sn",
    "s{escape}",
    "?{escape}",
    "h",
  ] {
    expect screen_after("h{keys}", is_practice: true).contains("Hint: measure at B")
  }

  for keys in ["mb", escape, "m{escape}{escape}", "sy"] {
    expect not screen_after("h{keys}", is_practice: true).contains("Hint")
  }
}

test "in practice, h closes a question as another action's key does" {
  action = each("m", "i", "R")
  expect screen_after("{action}h", is_practice: true)
    .contains("What next? That was another action's key")
  screen = screen_after("{action}He", is_practice: true)
  expect screen.contains("Bench time 0 min") and not screen.contains("Hint")
}

test "an answer names the earliest step that ruled out each of the valve's faults" {
  var player = Player.new(30_000, is_practice: true)
  expect player.type_keys("mbmdmgv").contains("Ask about which valve? (A B C D E F G W X Y Z)")
  expect below_diagram(player.type_keys("d")) == """
    ╭ Notebook ────────────────────────────────────────────────────────────────────╮
    │  3  measure at G     no signal     3 min                                     │
    ╰──────────────────────────────────────────────────────────────────────────────╯
     Wasted. All 4 suspects would have given the same reading.
     4 suspects left: C D X dead, or C shorted
     Valve D     Ruled out by                    Would have read   You got
     D dead is still a suspect
     D shorted   step 1, measure at B            faint signal      clear signal
    """

  expect below_diagram(player.type_keys("VF")).lines()[5..].join("\n") == """
     Valve F     Ruled out by                    Would have read   You got
     F dead      step 2, measure at D            clear signal      no signal
     F shorted   step 2, measure at D            faint signal      no signal
    """

  screen = player.type_keys("vw")
  expect screen.contains(
    "W dead      step 1, measure at B            no signal         clear signal"
  )
  expect not screen.contains("W shorted") and screen.contains("Bench time 9 min")
}

test "a swap can rule a fault out, and only a console's valves are spoken of as shorted" {
  screen = screen_after("mbrcidmyvc", job: 10_000, is_practice: true)
  expect screen.contains(
    "C dead      step 2, replace valve C         it plays          still silent"
  )
  expect not screen.contains("shorted")
}

test "a slip between v and another action's key gives no answer, and costs nothing" {
  keys = each("mv", "vr", "mh", "vh", "IV", "vM", "vs", "VS")
  expect screen_after(keys, job: 10_000, is_practice: true)
    .contains("What next? That was another action's key")
  expect screen_after("{keys}e", job: 10_000, is_practice: true)
    == screen_after("e", job: 10_000, is_practice: true)
}

test "the question about a valve stays open after a wrong key, until it's canceled" {
  var player = Player.new(10_000, is_practice: true)
  start = player.type_keys("")
  expect player.type_keys("vz").contains("which valve? (A B C D E W X Y) This set has no 'z'.")
  expect player.type_keys("vkq?").contains("which valve?") and not player.session.has_quit()
  expect player.type_keys(each(escape, backspace)) == start
}

test "v again clears the complaint, and leaves its question open" {
  var player = Player.new(30_000, is_practice: true)
  question = "Ask about which valve? (A B C D E F G W X Y Z)"
  expect prompt_of(player.type_keys("vk")) == "{question} This set has no 'k'."
  expect prompt_of(player.type_keys("v")) == question
  expect player.type_keys("d").contains("Valve D")
}

test "an answer stays up as a hint does, and each takes the other's place" {
  for keys in ["v", "v{escape}", "vk", "vm", "mh", "m{escape}"] {
    expect screen_after("vd{keys}", is_practice: true).contains("D dead is still a suspect")
  }

  for keys in ["h", "ve", "mb", escape] {
    expect not screen_after("vd{keys}", is_practice: true).contains("Valve D")
  }

  expect screen_after("hv", is_practice: true).contains("Hint")
    and not screen_after("hvd", is_practice: true).contains("Hint")
}

expect key_line_of(screen_after("", is_practice: true))
  == "m measure  i inject  r replace  h hint  v valve  s give up  ? help  q quit"
