// Which candidate wins when there's no allowance.
import ./contest { Contest }
import ./fixtures { striped, two_rows, wider_rows, wider_samples }
import ./model { Rows }
import ./samples { Mix, Sample, table_of }

test "corrections win if they change fewer samples" {
  samples: Rows = [[1, 1, 1, 1], [2, 2, 1, 1], [4, 4, 1, 1], [1, 1, 2, 2]]
  Calibration { classifier, report } = calibrate(table_of(two_rows), [0, 1], samples)
  expect report.corrections == [10, 0] and report.plain_changed_count == 2
  expect report.comparison == Comparison { input_count: 4, changed: [1], largest_errors: [6, 0] }

  held_back = classifier.compare(table_of(two_rows), [0, 1], [[9, 9, 6, 6], [0, 0, 1, 1]])
  expect held_back.changed == [0] and held_back.largest_errors == [38, 0]
}

test "plain pruning wins if corrections would change more samples" {
  samples: Rows = [[1, 1, 0, 0], [2, 2, 0, 0], [0, 0, 0, 0], [9, 9, 6, 6]]
  Calibration { classifier, report } = calibrate(table_of(two_rows), [0, 1], samples)
  expect classifier.biases == [0, 1] and report.corrections == [0, 0]
  expect report.comparison == Comparison { input_count: 4, changed: [3], largest_errors: [48, 0] }
}

test "fewer swaps win if they change fewer samples" {
  dense = table_of(wider_rows)
  Calibration { classifier, report } = calibrate(dense, [0, 0], wider_samples)
  expect classifier.packed.column_order() == [0, 4, 2, 3, 1, 5, 6, 7]
  expect report.corrections == [19, 21] and report.comparison.largest_errors == [11, 7]
  expect wider_samples.map(sample => classifier.scores(sample)) == [[57, 49], [37, 43], [73, 77]]
  expect "{report}" == """
    {prune(dense, max_swaps: 1).report}
    Swaps used: 1 of 2
    Decisions changed: 0 of 3 (1 with plain pruning)
    """
}

test "calibrating keeps to a limit on swaps" {
  report = calibrate(table_of(wider_rows), [0, 0], wider_samples, max_swaps: 0).report
  expect report.corrections == [25, 21] and report.comparison.changed == [1]
  expect report.plain_swap_count == 0
}

test "a tie goes to a corrected candidate with the most swaps" {
  dense = striped(4, 1024)
  ones = List.filled(1024, i8(1))
  Calibration { classifier, report } = calibrate(dense, [0, 5, 5, -5], [ones])
  expect report.pruning.swaps.size == 256 and report.corrections == [512; 4]
  expect classifier.scores(ones) == [51_712, 51_717, 51_717, 51_707]
  expect classifier.decide(ones) == 1
  expect classifier.to_bytes().size <= 3882
}

test "a candidate whose corrections are all zero still wins a tie with plain pruning" {
  samples: Rows = [[0, 0, 0, 0, 1, 0, 0, 0], [-1, 0, 0, 0, 0, -1, 0, 0]]
  report = calibrate(table_of(wider_rows), [0, 0], samples).report
  expect report.corrections == [0, 0]
  expect "{report}".lines().last_items(2)
    == ["Swaps used: 1 of 2", "Decisions changed: 0 of 2 (0 with plain pruning)"]
}

test "calibrating refuses whatever has the wrong size" {
  dense = table_of(two_rows)
  expect calibrate(dense, [0, 1], []) fails :no_inputs
  expect calibrate(dense, [0, 1, 2], [[1, 1, 1, 1]]) fails :wrong_bias_count(2, 3)
  expect calibrate(dense, [0, 1], [[1, 1, 1, 1], [1, 1, 1]]) fails :wrong_input_size(4, 3)
}

test "calibrating blames missing samples first, and then the biases" {
  dense = table_of(two_rows)
  expect calibrate(dense, [0, 1, 2], []) fails :no_inputs
  expect calibrate(dense, [0, 1, 2], [[1, 1, 1]]) fails :wrong_bias_count(2, 3)
}

fn expect_same_winner(contest: Contest) {
  usual = contest.calibrate(allowance: none)
  contest.expect_candidate(usual, contest.winner())
  expect usual.report.without_allowance is none and usual.report.refused_changed_count is none
}

test "calibrating chooses what the model chooses" (sample: Sample, limit: u8?) {
  expect_same_winner(Contest.of_sample(sample, limit))
}

test "calibrating chooses what the model chooses on many samples" {
  expect_same_winner(Contest.with_many_samples(each(Mix.all), u32(each(0..12))))
}
