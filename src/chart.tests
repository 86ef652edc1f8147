fn chart_of(total: Int, count: Int) -> Chart {
  Chart { test: :measure(:rectifier), valves_left: Map(), average: F64(total) / F64(count) }
}

// A radio has at most 11 valves and 18 faults, and a test leaves at least one valve.
test "any two averages over the same suspects read alike only if they're equal" {
  set_time_limit(120s)
  count = each(1..=18)
  for total in count..=11 * count {
    for other_total in total..=11 * count {
      var one = chart_of(total, count), other = chart_of(other_total, count)
      tell_apart(edit one, edit other)
      expect (one.average_text() == other.average_text()) == (total == other_total)
    }
  }
}
