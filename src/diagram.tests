import ./job { Job }
import ./samples { all_radios, large_radio, small_radio }

test "readings and new valves are noted on the diagram" {
  var job = Job.new(large_radio(), :shorted(:first_if))
  job.perform(:measure(:stage(:mixer)))
  job.perform(:measure(:rectifier))
  job.perform(:measure(:supply(:x)))
  job.perform(:inject(:oscillator))
  job.perform(:replace(:supply(:x)))
  job.perform(:replace(:stage(:first_if)))
  expect draw(job.radio, job.steps, _ => :plain).text().trim_end() == `
              ┌────────────────┐
    ┌─────┐↓✗ │\|/┌─────┐   ┌──┴──┐   ┌─────┐   ┌─────┐   ┌─────┐   ┌─────┐    /| ♪
    │ Osc ├─A─┘ └─┤  RF ├─B─┤Mixer├─C─┤  IF ├─D─┤ Det ├─E─┤Audio├─F─┤ Out ├─G─[ |))
    │ (A) │       │ (B) │   │ (C) │ ~ │D new│   │ (E) │   │ (F) │   │ (G) │    \| ♫
    └──┬──┘       └──┬──┘   └──┬──┘   └──┬──┘   └──┬──┘   └──┬──┘   └──┬──┘
       │             ●───────●─│─────────●─────────│─────────│─────────●
       │                     │ ●──────────────●────│─────────●
       ●─────────────────────│────────────────│────●───────────●
                             X ~              Y                Z
    ┌───────────────┐  ┌─────┴──────┐   ┌─────┴──────┐   ┌─────┴──────┐
    │Rectifier  (W) │  │Supply X new│   │Supply  (Y) │   │Supply  (Z) │
    └───────┬───────┘  └─────┬──────┘   └─────┬──────┘   └─────┬──────┘
            └────W✓──────────┴────────────────┴────────────────┘
    `
}

test "each block shows its mark" {
  picture = draw(small_radio(), [], block => match block {
    :stage(:rf) => :just_cleared
    :stage(:detector) => :faulty
    :supply(_) => :suspect
    else => :cleared
  })

  expect picture.text().trim_end() == `

     \|/┌─────┐   ┌─────┐   ┌─────┐   ┌─────┐    /|
      └─┤  RF ├─A─┤ Det ├─B─┤Audio├─C─┤ Out ├─D─[ |
        │ (A)-│   │ (B)!│   │ (C) │   │ (D) │    \|
        └──┬──┘   └──┬──┘   └──┬──┘   └──┬──┘
           ●─────────│───────●─●         │
                     ●───────│───────────●────●
                             X                Y
    ┌───────────────┐  ┌─────┴──────┐   ┌─────┴──────┐
    │Rectifier  (W) │  │Supply  (X)?│   │Supply  (Y)?│
    └───────┬───────┘  └─────┬──────┘   └─────┬──────┘
            └────W───────────┴────────────────┘
    `
}

// Reads the picture as an apprentice would: down from a valve to a dot, along that rail, and down
// from another of its dots. It returns the letters that this leads to.
fn supplies_reached(cells: [List<Char>], valve: Char) -> List<Char> {
  column = cells[3].find(valve) else panic("valve {valve} isn't drawn")
  rail = follow_down(cells, column, 5)
  expect cells[rail][column] == '●'

  var reached = List<Char>()
  for other, cell in cells[rail] {
    between = cells[rail][min(column, other)..max(column, other)]
    if cell == '●' and not between.has(' ') {
      end = cells[follow_down(cells, other, rail + 1)][other]
      if end is 'X' | 'Y' | 'Z' { reached.push(end) }
    }
  }

  reached
}

fn follow_down(cells: [List<Char>], column: Int, top: Int) -> Int {
  var row = top
  while cells[row][column] == '│' { row += 1 }
  row
}

test "every radio fits the screen, and each stage's wire leads to its own supply and no other" {
  set_time_limit(120s)
  for radio in all_radios() {
    picture = draw(radio, [], _ => :plain)
    expect picture.columns <= 80 and picture.rows <= 13

    cells = picture.text().lines().map(line => line.pad_end(80).char_list())
    for stage, supply in radio.wiring {
      expect supplies_reached(cells, letter(radio, :stage(stage)))
        == [letter(radio, :supply(supply))]
    }
  }
}
