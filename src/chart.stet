// Charts how many valves each of a test's readings would leave, for a hint or a replay's page.
import extra/term_ui as ui
import ./deduction { outcomes, total_left }
import ./diagram { reading_style }
import ./radio { Fault, Radio, Reading, Test, minutes_for }
import ./widgets { dim, plain, styled }
import ./words { reading_text, reading_width }

// No test has more than three readings.
pub const max_bars = 3

pub type Chart {
  pub readonly test: Test,
  valves_left: Map<Reading, Int>,
  average: F64,
  decimal_places: Size = 1,
}

pub fn Chart.new(radio: Radio, suspects: [Fault], test: Test) -> Chart {
  Chart {
    test,
    valves_left: outcomes(radio, suspects, test),
    average: F64(total_left(radio, suspects, test)) / F64(suspects.size),
  }
}

// Gives both charts a second decimal place if their averages differ but would read alike. Two are
// always enough, since averages over 18 suspects or fewer differ by at least 1/18.
pub fn tell_apart(edit one: Chart, edit other: Chart) {
  if one.average != other.average and one.average_text() == other.average_text() {
    one.decimal_places = 2
    other.decimal_places = 2
  }
}

fn Chart.average_text(self) -> Text { @average.to_fixed(@decimal_places) }

// Each reading has a row, with a square for each valve.
pub fn Chart.show_bars(self) {
  for outcome in @valves_left.entry_list().sorted_by(each => -each.value) {
    ui.styled_text([
      plain(reading_text(outcome.key).pad_end(reading_width)),
      styled("■".repeat(outcome.value), reading_style(outcome.key)),
      plain(" {outcome.value}"),
    ])
  }
}

pub fn Chart.show_average(self) {
  ui.label("Leaves {@average_text()} valves on average, {minutes_for(@test)} min", style: dim)
}
