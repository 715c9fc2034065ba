// How a report prints its numbers. The other tests of calibrating check its lines where they arise.

// A script has to be able to read each number as plain digits, however large it is. The reports are
// put together by hand, since a real one with such counts would be slow to make.
test "no number in a printed report has a separator" (drawn: u32) {
  (size, count) = (each(0, 1, 2, 999, 1000, 12_345), Int(drawn) + 1000)
  pruning = Report {
    discarded: Table.new(1, size + 1, List.filled(size + 1, i8(0))),
    discarded_count: count,
    largest_discarded: 128,
    total_magnitude: count + size,
    lost_by_row: [count],
    swaps: List.filled(size, Swap { column: 0, other_column: 4, gain: 1 }),
  }

  report = CalibrationReport {
    pruning,
    corrections: [0],
    comparison: Comparison {
      input_count: count,
      changed: List.filled(size, 0),
      largest_errors: [0],
    },
    plain_swap_count: count,
    plain_changed_count: count,
  }

  usual = UsualWinner { swap_count: count, changed_count: count }
  for text in [
    "{pruning}",
    "{CalibrationReport { ..report, without_allowance: usual }}",
    "{CalibrationReport { ..report, refused_changed_count: count }}",
  ] {
    expect text.contains(if size == 1 { " 1 column swap:" } else { "column swaps:" })
    for line in text.lines() {
      for word in line.words() {
        // A share is the only number that isn't whole, and is at most 100.0%.
        if word.ends_with("%)") or not word.bytes.any(byte => byte.is_digit()) { continue }
        expect word.trim_prefix("(").trim_suffix(",").to_u64() is not none
      }
    }
  }
}
