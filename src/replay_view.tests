import ./catalog { JobNumber }
import ./player { Player }

const right = "\x1b[C"
const left = "\x1b[D"
const end = "\x1b[F"

// Job 30000 has seven stages, A to G. Its fault is that valve D is dead.
fn replay_page(job_keys: Str, number: Size) -> Text {
  var player = Player.new(30_000)
  player.type_keys(job_keys + "\r" + right.repeat(number))
}

test "a step shows the suspects left, and a more informative test beside the chosen one" {
  lines = replay_page("mwmbrd", 2).lines().map(line => Text(line))
  expect lines[4]
    == "│ (A)-│       │ (B)-│ ✓ │ (C)?│   │ (D)?│   │ (E)?│   │ (F)?│   │ (G)?│    \\|"
  expect lines[14..23].join("\n") == """
    ╭ Step 2 of 3: measure at B, clear signal ─────────────────────────────────────╮
    │ Useful. It cleared 8 of 17 suspects.                                         │
    │ 9 suspects left: C D E F G X dead, or C F G shorted                          │
    │ Your choice: measure at B              More informative: measure at C        │
    │ clear signal ■■■■■■■■■ 9               no signal    ■■■■■■■■■ 9              │
    │ no signal    ■■■■■■ 6                  clear signal ■■■■ 4                   │
    │ faint signal ■■ 2                      faint signal ■■■■ 4                   │
    │ Leaves 7.1 on average, in 3 min        Leaves 6.6 on average, in 3 min       │
    ╰──────────────────────────────────────────────────────────────────────────────╯
    """
}

expect replay_page("rd", 0).contains("18 suspects: A B C D E F G W X Y Z dead, or A B C D E F G")
expect replay_page("rd", 1).contains("Lucky.")
expect replay_page("mcrd", 1).contains("Well chosen")
expect replay_page("mbmbrd", 2).contains("Wasted. All 9 suspects would have given the same reading")
expect replay_page("mcmdrd", 3).contains("Repaired. Your tests had ruled out every other valve.")
expect replay_page("mcmdmard", 3).contains("Better: replace valve D")
expect replay_page("mbicmdrd", 4).contains("As good, and quicker: measure at X")

test "the summary adds up the waste, and shows an old hand's way" {
  summary = replay_page("mcmcrard", 5)
  expect summary.contains("You repaired it in 26 min and 4 steps, with 2 wasted (13 min).")
  expect summary.contains("takes 19 min: measure at C, measure at E,")
}

test "after giving up, the summary says what to try next" {
  expect replay_page("sy", 1)
    .contains("after 0 min and 0 steps, with none wasted. With 18 suspects")
  expect replay_page("mcmdsy", 3).contains("next step was to replace valve D.")
}

test "there's no replay until the job is over" {
  expect replay_page("mc", 1).contains("What next?")
}

test "the pages stop at each end" {
  var player = Player.new(30_000)
  expect player.type_keys("mcrd\r" + left).contains("Before your first test")
  expect player.type_keys(end + right + right).contains("Summary")
  expect player.type_keys(left).contains("Step 2 of 2")
}

test "no page of any replay is cut short" (number: JobNumber, choices: [(u8, u8); 5]) {
  var player = Player.new(number)
  radio = catalog.order(number).radio
  for (action, block) in choices {
    key = letter(radio, radio.blocks()[block % radio.blocks().size])
    _ = player.type_keys("{Char("mir"[action % 3])}{key}")
  }

  var screen = player.type_keys("\x7fsy\r")
  while not screen.contains("Summary") {
    expect screen.contains("Replay") and not screen.contains("…")
    screen = player.type_keys(right)
  }

  expect not screen.contains("…")
}

test "a guessed swap isn't praised, even when no test would have told more" {
  var player = Player.new(30_054)
  page = player.type_keys("mcidryrc\r" + right.repeat(4))
  expect page.contains("Lucky.") and page.contains("2 suspects left")
  for praise in ["Well chosen", "More informative", "As good"] { expect not page.contains(praise) }
  expect page.contains("Test before you swap: measure at Y")
}

test "the summary calls a repair a lucky guess only if it was one" {
  var player = Player.new(30_054)
  expect player.type_keys("mcidryrc\r" + end).contains("it was a lucky guess.")
  expect not replay_page("mcmdrd", 4).lower_ascii().contains("luck")
}
