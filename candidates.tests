// The corrections that a candidate's biases get.
import ./fixtures { one_row }
import ./model { Rows }
import ./samples { Sample, drawn_biases, drawn_rows, table_of }

test "a correction is the mean of what was discarded, with halves away from zero" {
  dense = table_of(one_row)
  found = calibrate(dense, [10], [[1, 0, 0, 0], [0, 1, 0, 0]])
  expect found.report.corrections == [2] and found.classifier.biases == [12]
  expect found.report.comparison.largest_errors == [1]
  expect found.classifier.scores([1, 1, 1, 1]) == [19]
  expect calibrate(dense, [10], [[-1, 0, 0, 0], [0, -1, 0, 0]]).report.corrections == [-2]

  // Rounding to even would give 2 here, and rounding up would give 1 for a third.
  expect calibrate(dense, [-10], [[1, 2, 0, 0], [0, 0, 0, 0]]).report.corrections == [3]
  expect calibrate(dense, [10], [[1, 0, 0, 0], [0, 0, 0, 0], [0, 0, 0, 0]]).report.corrections
    == [0]
}

test "a corrected bias stops at the nearer end of 32 bits" {
  dense = table_of(one_row)
  stopped = calibrate(dense, [2_147_483_646], [[1, 1, 0, 0]])
  expect stopped.classifier.biases == [2_147_483_647] and stopped.report.corrections == [1]
  expect stopped.report.comparison.largest_errors == [2]

  found = calibrate(dense, [2_147_483_647], [[1, 0, 0, 0]])
  expect found.report.corrections == [0]
  expect found.classifier.scores([1, 1, 1, 1]) == [2_147_483_654]
  expect calibrate(dense, [2_147_483_646], [[1, 0, 0, 0]]).report.corrections == [1]
  expect calibrate(dense, [-2_147_483_647], [[-1, 0, 0, 0]]).report.corrections == [-1]
  expect calibrate(dense, [-2_147_483_648], [[-1, 0, 0, 0]]).report.corrections == [0]
}

test "a correction may pass 32 bits, if its bias has room" {
  (row, sample) = (List.filled(300_000, i8(-128)), List.filled(300_000, i8(-128)))
  found = calibrate(table_of([row]), [-2_000_000_000], [sample], max_swaps: 0)
  expect found.report.corrections == [2_457_600_000] and found.classifier.biases == [457_600_000]
}

test "a row that's switched off leaves the others their corrections" {
  (last_bias, last_correction, last_error) = each((-2_147_483_648, 0, 4), (-2_147_483_646, -2, 2))
  dense = table_of([[5, 5, 4, 4], [7, 7, 0, 0], [-1, -1, -1, -1]])
  samples: Rows = [[1, 1, 1, 1], [2, 2, 1, 1], [4, 4, 1, 1], [1, 1, 2, 2]]
  Calibration { classifier, report } = calibrate(dense, [0, 1, i32(last_bias)], samples)
  expect report.corrections == [10, 0, last_correction]
  expect classifier == Classifier.new(prune(dense).packed, [10, 1, -2_147_483_648])
  expect report.comparison.changed == [1] and report.comparison.largest_errors == [6, 0, last_error]
  expect classifier.scores(samples[0]) == [20, 15, -2_147_483_650]
}

test "a row that's switched off still takes a positive correction" {
  Calibration { classifier, report } =
    calibrate(table_of(one_row), [-2_147_483_648], [[1, 1, 0, 0]])
  expect report.corrections == [3] and classifier.biases == [-2_147_483_645]
  expect report.comparison.largest_errors == [0]
}

// Either bias keeps its row from ever winning, and only the milder has room for any correction.
test "it doesn't matter how far a row is switched off" (sample: Sample, place: u8) {
  rows = drawn_rows(sample.height + 1, sample.width, sample.mix, sample.seed)
  off = place % rows.size
  var mild = drawn_biases(rows.size, :uniform, sample.seed)
  mild[off] = -2_000_000_000
  var lowest = copy mild
  lowest[off] = i32.min_value()

  allowances: List<Size?> = [none, 0, 1_000_000]
  for allowance in allowances {
    expected = calibrate(table_of(rows), mild, sample.inputs(), none, allowance).report
    found = calibrate(table_of(rows), lowest, sample.inputs(), none, allowance).report
    var corrections = copy expected.corrections
    corrections[off] = max(corrections[off], 0)
    expect found.corrections == corrections and found.pruning == expected.pruning
    expect found.comparison.changed == expected.comparison.changed
  }
}
