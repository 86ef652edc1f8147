import /test/key_codes { backspace, end, enter, left, right }
import ./catalog { JobNumber }
import ./player { Player, console_rows, screen_after, to_page }
import ./words { letter }

test "a step shows the suspects left, and a more informative test beside the chosen one" {
  lines = screen_after(to_page("mwmbrd", 2)).lines().map(line => Text(line))
  expect lines[4]
    == "│ (A)-│       │ (B)-│ ✓ │ (C)?│   │ (D)?│   │ (E)?│   │ (F)?│   │ (G)?│    \\|"
  expect lines[console_rows..lines.size - 1].join("\n") == """
    ╭ Step 2 of 3: measure at B, clear signal ─────────────────────────────────────╮
    │ Useful. It cleared 8 of 17 suspects.                                         │
    │ 9 suspects left: C D E F G X dead, or C F G shorted                          │
    │ Your choice: measure at B              More informative: inject at D         │
    │ clear signal ■■■■■■ 6                  loud sound   ■■■■■ 5                  │
    │ no signal    ■■■■ 4                    no sound     ■■■■■ 5                  │
    │ faint signal ■■ 2                      faint sound  ■■ 2                     │
    │ Leaves 4.8 valves on average, 3 min    Leaves 4.6 valves on average, 3 min   │
    ╰──────────────────────────────────────────────────────────────────────────────╯
    """
}

expect screen_after(to_page("rd", 0))
  .contains("18 suspects: A B C D E F G W X Y Z dead, or A B C D E F G")

expect screen_after(to_page("rd", 1)).contains("Lucky.")
expect screen_after(to_page("mbrd", 1)).contains("Well chosen")

expect screen_after(to_page("mbmbrd", 2))
  .contains("Wasted. All 9 suspects would have given the same reading")

expect screen_after(to_page("mcmdrd", 3))
  .contains("Repaired. Your tests had ruled out every other valve.")

expect screen_after(to_page("mcmdmard", 3)).contains("Better: replace valve D")
expect screen_after(to_page("mbicmdrd", 4)).contains("As good, and quicker: measure at X")

test "the summary adds up the waste, and shows an old hand's way" {
  summary = screen_after(to_page("mcmcrard", 5))
  expect summary.contains("You repaired it in 26 min and 4 steps, with 2 wasted (13 min).")
  expect summary.contains("takes 21 min: measure at B, measure at D,")
}

test "after giving up, the summary says what to try next" {
  expect screen_after(to_page("sy", 1))
    .contains("after 0 min and 0 steps, with none wasted. With 18 suspects")
  expect screen_after(to_page("mcmdsy", 3)).contains("next step was to replace valve D.")
}

test "there's no replay until the job is over" {
  expect screen_after(to_page("mc", 1)).contains("What next?")
}

test "no page of any replay is cut short" (number: JobNumber, choices: [(u8, u8); 5]) {
  var player = Player.new(number)
  radio = catalog.order(number).radio
  for (action, block) in choices {
    key = letter(radio, radio.blocks()[block % radio.blocks().size])
    _ = player.type_keys("{Char("mir"[action % 3])}{key}")
  }

  var screen = player.type_keys("{backspace}sy{enter}")
  while not screen.contains("Summary") {
    expect screen.contains("Replay") and not screen.contains("…")
    screen = player.type_keys(right)
  }

  expect not screen.contains("…")
}

test "a guessed swap isn't praised, even when no test would have told more" {
  page = screen_after(to_page("mcidryrc", 4), job: 30_054)
  expect page.contains("Lucky.") and page.contains("2 suspects left")
  for praise in ["Well chosen", "More informative", "As good"] { expect not page.contains(praise) }
  expect charts(page) == """
    Your choice: replace valve C           Test before you swap: measure at A
    still silent ■■ 2                      clear signal ■■ 2
    it plays     ■ 1                       no signal    ■ 1
    Leaves 1.5 valves on average, 10 min   Leaves 1.8 valves on average, 3 min
    """

  injection = screen_after(to_page("mcidryrc", 2), job: 30_054)
  expect injection.contains("Well chosen") and injection.contains("Leaves 3.3 valves")
}

test "the summary calls a repair a lucky guess only if it was one" {
  expect screen_after(to_page("mcidryrc", 5), job: 30_054).contains("it was a lucky guess.")
  expect not screen_after(to_page("mcmdrd", 4)).lower_ascii().contains("luck")
}

// The charts on a console's step page, with each row trimmed. They fill the five rows below the
// title, the verdict and the suspects.
fn charts(page: Str) -> Text {
  top = console_rows + 3
  rows = page.lines()[top..top + 5].map(line => Text(line.replace("│", "").trim()))
  rows.filter(row => not row.is_empty()).join("\n")
}

test "a swap at the start leaves far more valves than a measurement" {
  expect screen_after(to_page("mrrd", 1)).contains("Lucky.")
  expect charts(screen_after(to_page("mrrd", 1))) == """
    Your choice: replace valve D           More informative: measure at B
    still silent ■■■■■■■■■■ 10             clear signal ■■■■■■ 6
    it plays     ■ 1                       no signal    ■■■■■ 5
    Leaves 9.0 valves on average, 10 min   faint signal ■■ 2
    Leaves 5.2 valves on average, 3 min
    """
  expect screen_after(to_page("mrrd", 2)).contains("You repaired it in 10 min and 1 step")
  expect screen_after(to_page("mrrd", 2)).contains("lucky guess")
}

test "a test that's sure to settle the valve is well chosen" {
  page = screen_after(to_page("maierymfsy", 4), job: 30_001)
  expect page.contains("Useful. It cleared 2 of 3 suspects.")
  expect charts(page) == """
    Your choice: measure at F              Well chosen
    no signal    ■ 1                       No other measurement or injection
    clear signal ■ 1                       would have been more informative.
    Leaves 1.0 valves on average, 3 min
    """
}

test "it beats a quicker one that may not" {
  expect charts(screen_after(to_page("maierymysy", 4), job: 30_001)) == """
    Your choice: measure at Y              More informative: measure at F
    full voltage ■■ 2                      no signal    ■ 1
    low voltage  ■ 1                       clear signal ■ 1
    Leaves 1.7 valves on average, 2 min    Leaves 1.0 valves on average, 3 min
    """
  expect screen_after(to_page("maierymysy", 5), job: 30_001)
    .contains("next step was to measure at F.")
}

test "the verdict counts faults, and the charts and the old hand count valves" {
  expect screen_after(to_page("mcmdrd", 1)).contains("It cleared 14 of 18 suspects.")
  expect charts(screen_after(to_page("mcmdrd", 1))) == """
    Your choice: measure at C              More informative: measure at B
    no signal    ■■■■■■■ 7                 clear signal ■■■■■■ 6
    clear signal ■■■■ 4                    no signal    ■■■■■ 5
    faint signal ■■■■ 4                    faint signal ■■ 2
    Leaves 5.7 valves on average, 3 min    Leaves 5.2 valves on average, 3 min
    """
  expect charts(screen_after(to_page("mcmdrd", 3))) == """
    Your choice: replace valve D
    it plays     ■ 1
    Leaves 1.0 valves on average, 10 min
    """

  summary = screen_after(to_page("mcmdrd", 4))
  expect summary.contains("takes 21 min: measure at B, measure at D, ")
  expect summary.contains("measure at X, measure at C, replace valve D.")
}

test "a kitchen set has one fault to a valve" {
  page = screen_after(to_page("mbsy", 1), job: 10_000)
  for text in ["no signal    ■■■■ 4", "clear signal ■■■■ 4", "Leaves 4.0 valves", "Well chosen"] {
    expect page.contains(text)
  }

  summary = screen_after(to_page("mbsy", 2), job: 10_000)
  expect summary.contains("takes 18 min: measure at B, inject at D, ")
  expect summary.contains("measure at Y, replace valve Y.")
}

// No line of a chart is longer.
expect screen_after(to_page("rwrwsy", 2)).contains("│ Leaves 10.0 valves on average, 10 min ")

test "the first page explains the bars, and still has room for the marks" {
  page = screen_after(to_page("rd", 0))
  expect page.contains("many valves each reading would have left") and not page.contains("…")
  expect page.contains("(A)! the fault")
}

test "a long job's counts and times have commas" {
  set_time_limit(120s)
  var player = Player.new(30_000)
  bench = player.type_keys("ma".repeat(1001))
  expect bench.contains("Job 30000") and bench.contains("Bench time 3,003 min")
  expect bench.contains("1,001  measure at A     clear signal  3 min")

  summary = player.type_keys("sy{enter}" + end)
  expect summary.contains("Replay, at 3,003 min")
  expect summary.contains("after 3,003 min and 1,001 steps, with 1,000 wasted (3,000 min).")
  expect player.type_keys(left).contains("Step 1,001 of 1,001: ")
}

test "a new valve says so on every page where it has no mark to show" {
  expect screen_after(to_page("rambrd", 1)).contains("(A)-")
  for page in 2..=4 {
    screen = screen_after(to_page("rambrd", page))
    expect screen.contains("A new") and not screen.contains("D new")
    expect screen.contains("(D)!") == (page >= 3)
  }
}

test "averages that differ, but would read alike, are both shown to two places" {
  page = screen_after(to_page("rzmbsy", 2), job: 30_418)
  expect page.contains("Your choice: measure at B              More informative: measure at C")
  expect page.contains(
    "Leaves 4.82 valves on average, 3 min   Leaves 4.76 valves on average, 3 min"
  )
  expect not page.contains("…")

  other = screen_after(to_page("iaiesy", 2))
  expect other.contains("Your choice: inject at E               More informative: measure at B")
  expect other.contains(
    "Leaves 4.94 valves on average, 3 min   Leaves 4.88 valves on average, 3 min"
  )
}

test "every other average keeps one place" {
  first = screen_after(to_page("rzmbsy", 1), job: 30_418)
  expect first.contains("Leaves 9.5 valves") and first.contains("Leaves 5.2 valves")

  equal = screen_after(to_page("mcmdry", 2), job: 10_000)
  expect equal.contains("Your choice: measure at D              As good, and quicker: measure at Y")
  expect equal.contains(
    "Leaves 1.7 valves on average, 3 min    Leaves 1.7 valves on average, 2 min"
  )

  var player = Player.new(30_418, is_practice: true)
  hint = player.type_keys("rzh")
  expect hint.contains("Hint: measure at C") and hint.contains("Leaves 4.8 valves on average")
}
