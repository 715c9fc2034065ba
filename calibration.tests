import ./model { Rows }
import ./samples { table_of }

test "a correction is the mean of what was discarded, with halves away from zero" {
  dense = table_of([[1, 2, 3, 4]])
  found = calibrate(dense, [10], [[1, 0, 0, 0], [0, 1, 0, 0]])
  expect found.report.corrections == [2] and found.classifier.biases == [12]
  expect found.report.comparison.largest_errors == [1]
  expect found.classifier.scores([1, 1, 1, 1]) == [19]
  expect calibrate(dense, [10], [[-1, 0, 0, 0], [0, -1, 0, 0]]).report.corrections == [-2]

  // Rounding to even would give 2 here, and rounding up would give 1 for a third.
  expect calibrate(dense, [-10], [[1, 2, 0, 0], [0, 0, 0, 0]]).report.corrections == [3]
  expect calibrate(dense, [10], [[1, 0, 0, 0], [0, 0, 0, 0], [0, 0, 0, 0]]).report.corrections
    == [0]
}

test "a candidate is passed over if a bias wouldn't fit" {
  dense = table_of([[1, 2, 3, 4]])
  found = calibrate(dense, [2_147_483_647], [[1, 0, 0, 0]])
  expect found.report.corrections == [0]
  expect found.classifier.scores([1, 1, 1, 1]) == [2_147_483_654]
  expect calibrate(dense, [2_147_483_646], [[1, 0, 0, 0]]).report.corrections == [1]
  expect calibrate(dense, [-2_147_483_647], [[-1, 0, 0, 0]]).report.corrections == [-1]
  expect calibrate(dense, [-2_147_483_648], [[-1, 0, 0, 0]]).report.corrections == [0]
}

const two_rows: Rows = [[5, 5, 4, 4], [7, 7, 0, 0]]

test "corrections win if they change fewer samples" {
  samples: Rows = [[1, 1, 1, 1], [2, 2, 1, 1], [4, 4, 1, 1], [1, 1, 2, 2]]
  Calibration { classifier, report } = calibrate(table_of(two_rows), [0, 1], samples)
  expect report.corrections == [10, 0] and report.plain_changed_count == 2
  expect report.comparison == Comparison { input_count: 4, changed: [1], largest_errors: [6, 0] }

  held_back = classifier.compare(table_of(two_rows), [0, 1], [[9, 9, 6, 6], [0, 0, 1, 1]])
  expect held_back.changed == [0] and held_back.largest_errors == [38, 0]
}

test "plain pruning wins if corrections would change more samples" {
  samples: Rows = [[1, 1, 0, 0], [2, 2, 0, 0], [0, 0, 0, 0], [9, 9, 6, 6]]
  Calibration { classifier, report } = calibrate(table_of(two_rows), [0, 1], samples)
  expect classifier.biases == [0, 1] and report.corrections == [0, 0]
  expect report.comparison == Comparison { input_count: 4, changed: [3], largest_errors: [48, 0] }
}

const wider_rows: Rows = [[4, 2, 3, 1, 9, 9, 6, 8], [0, 8, 4, 8, 8, 6, 5, 3]]

const wider_samples: Rows = [
  [1, 0, 2, 2, 0, 2, 0, 2],
  [0, 1, 3, 0, 1, 1, 3, 0],
  [3, 2, 2, 3, 2, 0, 1, 3],
]

test "fewer swaps win if they change fewer samples" {
  dense = table_of(wider_rows)
  Calibration { classifier, report } = calibrate(dense, [0, 0], wider_samples)
  expect classifier.packed.column_order() == [0, 4, 2, 3, 1, 5, 6, 7]
  expect report.corrections == [19, 21] and report.comparison.largest_errors == [11, 7]
  expect wider_samples.map(sample => classifier.scores(sample)) == [[57, 49], [37, 43], [73, 77]]
  expect "{report}" == """
    {prune(dense, max_swaps: 1).report}
    Swaps used: 1 of 2
    Decisions changed: 0 of 3 (1 with plain pruning)
    """
}

test "calibrating keeps to a limit on swaps" {
  report = calibrate(table_of(wider_rows), [0, 0], wider_samples, max_swaps: 0).report
  expect report.corrections == [25, 21] and report.comparison.changed == [1]
  expect report.plain_swap_count == 0
}

test "a tie goes to a corrected candidate with the most swaps" {
  dense = Table.new(4, 1024, List.filled_by(4096, at => i8(if at % 8 < 4 { 100 } else { 1 })))
  ones = List.filled(1024, i8(1))
  Calibration { classifier, report } = calibrate(dense, [0, 5, 5, -5], [ones])
  expect report.pruning.swaps.size == 256 and report.corrections == [512; 4]
  expect classifier.scores(ones) == [51_712, 51_717, 51_717, 51_707]
  expect classifier.decide(ones) == 1
  expect classifier.to_bytes().size <= 3882
}

fn expect_refused(bytes: [u8]) {
  expect Classifier.from_bytes(bytes) fails _
  expect Packed.from_bytes(bytes) fails _
}

test "a calibrated classifier loads back, but not as a table or with any damage" {
  classifier = calibrate(table_of(wider_rows), [0, 0], wider_samples).classifier
  saved = classifier.to_bytes()
  expect saved.size <= 47
  expect Classifier.from_bytes(saved) == classifier and classifier.biases == [19, 21]
  expect Packed.from_bytes(saved) fails :is_a_classifier
  expect_refused(saved + [0])
  for at in 0..saved.size {
    expect_refused(saved[..at])
    for flips in 1..256 {
      var damaged = copy saved
      damaged[at] ^= u8(flips)
      expect_refused(damaged)
    }
  }
}

test "calibrating refuses whatever has the wrong size" {
  dense = table_of(two_rows)
  expect calibrate(dense, [0, 1], []) fails :no_inputs
  expect calibrate(dense, [0, 1, 2], [[1, 1, 1, 1]]) fails :wrong_bias_count(2, 3)
  expect calibrate(dense, [0, 1], [[1, 1, 1, 1], [1, 1, 1]]) fails :wrong_input_size(4, 3)
}
