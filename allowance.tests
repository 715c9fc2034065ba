// What an allowance does to the usual winner, and what the report then says.
import ./contest { Contest }
import ./fixtures { striped, two_rows, wider_rows, wider_samples }
import ./model { Rows }
import ./samples { Mix, Sample, table_of }

test "an allowance gives up swaps that barely help" {
  dense = table_of(wider_rows)
  Calibration { classifier, report } = calibrate(dense, [0, 0], wider_samples, allowance: 1)
  expect classifier.packed.column_order() == [0, 1, 2, 3, 4, 5, 6, 7]
  expect report.corrections == [25, 21]
  expect wider_samples.map(sample => classifier.scores(sample)) == [[53, 49], [52, 43], [61, 77]]
  expect report.comparison == Comparison { input_count: 3, changed: [1], largest_errors: [12, 7] }
  expect classifier.to_bytes().size == 44
  expect report.without_allowance == UsualWinner { swap_count: 1, changed_count: 0 }
  expect "{report}" == """
    Nonzero weights discarded: 7 of 16
    Largest magnitude discarded: 8
    Magnitude lost: 29 of 84 (34.5%)
    Without the 0 column swaps: 29 of 84 (34.5%)
    Swaps used: 0 of 2
    Decisions changed: 1 of 3 (1 with plain pruning)
    Without the allowance: 1 of 2 swaps, 0 of 3 changed
    """
}

test "an allowance that's too small changes nothing" {
  dense = table_of(wider_rows)
  found = calibrate(dense, [0, 0], wider_samples, allowance: 0)
  expect found == calibrate(dense, [0, 0], wider_samples)
  expect found.report.pruning.swaps.size == 1 and found.report.corrections == [19, 21]
  expect found.report.comparison.changed.is_empty() and found.classifier.to_bytes().size == 47
  expect "{found.report}".lines().size == 6
}

test "an allowance is counted from the usual winner's changes" {
  dense = table_of(wider_rows)
  samples: Rows = [
    [5, 0, 0, 0, 1, 5, 1, 1],
    [5, 5, 0, 2, 5, 5, 0, 2],
    [2, 1, 2, 1, 2, 0, 4, 0],
    [3, 5, 4, 1, 2, 5, 0, 3],
  ]

  kept = calibrate(dense, [0, 3], samples, allowance: 1)
  expect kept.report.pruning.swaps.size == 1 and kept.classifier.biases == [19, 20]
  expect kept.report.comparison.changed == [1]

  Calibration { classifier, report } =
    calibrate(dense, [0, 3], samples, allowance: each(2, 1_000_000, 1 << 56))
  expect report.pruning.swaps.is_empty() and classifier.biases == [26, 20]
  expect report.comparison.changed == [1, 2, 3]
  expect "{report}".ends_with("\nWithout the allowance: 1 of 2 swaps, 1 of 4 changed")
}

test "an allowance works together with a limit on swaps" {
  dense = table_of(wider_rows)
  samples: Rows = [[0, 1, 0, 3, 1, 0, 0, 2], [0, 2, 1, 2, 1, 1, 2, 2], [0, 0, 2, 1, 1, 0, 0, 1]]
  kept = calibrate(dense, [0, 0], samples, allowance: 0).report
  expect kept.pruning.swaps.size == 2 and kept.corrections == [7, 12]

  report = calibrate(dense, [0, 0], samples, max_swaps: 1, allowance: 0).report
  expect report.pruning.swaps.is_empty() and report.corrections == [21, 12]
  expect report.comparison.changed == [2]
  expect "{report}".ends_with("\nWithout the allowance: 1 of 1 swaps, 1 of 3 changed")
}

test "an allowance of 0 gives up the swaps on a tie" {
  (dense, ones) = (striped(4, 1024), List.filled(1024, i8(1)))
  Calibration { classifier, report } = calibrate(dense, [0, 5, 5, -5], [ones], allowance: 0)
  expect report.pruning.swaps.is_empty() and report.corrections == [25_856; 4]
  expect report.without_allowance == UsualWinner { swap_count: 256, changed_count: 0 }
  expect classifier.scores(ones) == [51_712, 51_717, 51_717, 51_707]
  expect classifier.to_bytes().size == 2602
  expect calibrate(dense, [0, 5, 5, -5], [ones]).classifier.to_bytes().size == 3882
}

test "an allowance counts only the samples, even if there's just one" {
  dense = table_of(wider_rows)
  samples: Rows = [[1, 3, 2, 3, 1, 3, 2, 0]]
  held_back: Rows = [[1, 0, 0, 2, 2, 0, 1, 2]]
  Calibration { classifier, report } = calibrate(dense, [0, 0], samples, allowance: 0)
  expect report.pruning.swaps.is_empty() and report.corrections == [21, 18]
  expect report.without_allowance == UsualWinner { swap_count: 2, changed_count: 0 }
  expect report.comparison.changed.is_empty()
  expect classifier.compare(dense, [0, 0], held_back).changed == [0]

  usual = calibrate(dense, [0, 0], samples)
  expect usual.report.corrections == [19, 18]
  expect usual.classifier.compare(dense, [0, 0], held_back).changed.is_empty()
}

test "a candidate with a row that's switched off competes like any other" {
  dense = table_of(wider_rows + [List.filled(8, i8(-1))])
  biases: List<i32> = [0, 0, -2_147_483_648]
  usual = calibrate(dense, biases, wider_samples)
  expect usual.report.pruning.swaps.size == 1 and usual.report.plain_swap_count == 2
  expect usual.report.corrections == [19, 21, 0] and usual.report.comparison.changed.is_empty()
  expect usual.classifier.to_bytes().size == 56

  Calibration { classifier, report } = calibrate(dense, biases, wider_samples, allowance: 1)
  expect report.pruning.swaps.is_empty() and report.corrections == [25, 21, 0]
  expect report.comparison.changed == [1] and classifier.to_bytes().size == 53
}

test "an allowance gives up the swaps even if the biases then stop short" {
  (dense, ones) = (striped(4, 1024), List.filled(1024, i8(1)))
  usual = calibrate(dense, [2_147_483_000; 4], [ones]).report
  expect usual.pruning.swaps.size == 256 and usual.corrections == [512; 4]
  expect "{usual}".lines().size == 6

  report = calibrate(dense, [2_147_483_000; 4], [ones], allowance: 5).report
  expect report.pruning.swaps.is_empty() and report.corrections == [647; 4]
  expect report.comparison.largest_errors == [25_209; 4]
  expect "{report}".ends_with("\nWithout the allowance: 256 of 256 swaps, 0 of 1 changed")
}

test "a winner with no swaps stays, whatever the allowance" {
  samples: Rows = [[1, 1, 0, 0], [2, 2, 0, 0], [0, 0, 0, 0], [9, 9, 6, 6]]
  Calibration { classifier, report } = calibrate(table_of(two_rows), [0, 1], samples, allowance: 10)
  expect classifier.biases == [0, 1] and report.comparison.changed == [3]
  expect "{report}".lines().size == 6
}

fn expect_allowance_unused(found: Calibration, usual: Calibration, count: Int) {
  expect found.classifier == usual.classifier
  expect found.report == CalibrationReport { ..usual.report, refused_changed_count: count }
  changed = "{count} of {usual.report.comparison.input_count}"
  expect "{found.report}" == """
    {usual.report}
    Allowance not used: no swaps would change {changed}, more than plain pruning
    """
}

// This is rule 7 in NOTES.md. The corrections with no swaps would be 31 and 26.
test "the swaps stay if giving them up would be worse than plain pruning" {
  dense = table_of(wider_rows)
  samples: Rows = [[1, 1, 2, 2, 2, 2, 1, 3], [0, 0, 3, 1, 1, 2, 3, 1]]
  usual = calibrate(dense, [0, 0], samples)
  unswapped = Classifier.new(prune(dense, max_swaps: 0).packed, [31, 26])
  expect usual.report.pruning.swaps.size == 2 and usual.report.plain_changed_count == 0
  expect unswapped.compare(dense, [0, 0], samples).changed.size == 1
  expect_allowance_unused(
    calibrate(dense, [0, 0], samples, allowance: each(1, 1_000_000)),
    usual,
    1,
  )
}

test "a report says why an allowance that was enough wasn't used" {
  dense = table_of(wider_rows)
  samples: Rows = [[1, 0, 0, 2, 2, 0, 1, 2], [1, 3, 2, 3, 1, 3, 2, 0]]
  usual = calibrate(dense, [0, 0], samples)
  expect "{usual.report}".lines().size == 6
  expect calibrate(dense, [0, 0], samples, allowance: 0) == usual

  Calibration { classifier, report } =
    calibrate(dense, [0, 0], samples, allowance: each(1, 1_000_000))
  expect classifier == usual.classifier and report.corrections == [13, 15]
  expect "{report}" == """
    {prune(dense).report}
    Swaps used: 2 of 2
    Decisions changed: 0 of 2 (0 with plain pruning)
    Allowance not used: no swaps would change 1 of 2, more than plain pruning
    """
}

test "a limit on swaps can make plain pruning too good for an allowance" {
  Calibration { classifier, report } =
    calibrate(table_of(wider_rows), [0, 0], wider_samples, max_swaps: 1, allowance: 1)
  expect report.pruning.swaps.size == 1 and report.corrections == [19, 21]
  expect report.comparison.changed.is_empty() and classifier.to_bytes().size == 47
  expect "{report}".lines().last()
    == "Allowance not used: no swaps would change 1 of 3, more than plain pruning"
}

fn expect_same_outcomes(contest: Contest) {
  (usual, winner) = (contest.calibrate(allowance: none), contest.winner())
  winner_changed_count = contest.changed(winner).size
  for allowance in [0, 1, 3, 1_000_000] {
    found = contest.calibrate(allowance)
    if contest.affordable(allowance) is some(unswapped) {
      count = contest.changed(unswapped).size
      if count > contest.changed(contest.plain()).size {
        expect_allowance_unused(found, usual, count)
      } else {
        contest.expect_candidate(found, unswapped)
        expect found.report.without_allowance
          == UsualWinner { swap_count: winner.swap_count, changed_count: winner_changed_count }
        expect found.report.refused_changed_count is none
      }
    } else {
      expect found == usual
    }

    // This is rule 9 in NOTES.md.
    expect found.report.comparison.changed.size <= winner_changed_count + allowance
    expect found.classifier.to_bytes().size <= usual.classifier.to_bytes().size
  }
}

test "an allowance does what the model says" (sample: Sample, limit: u8?) {
  expect_same_outcomes(Contest.of_sample(sample, limit))
}

test "an allowance does what the model says on many samples" {
  expect_same_outcomes(Contest.with_many_samples(each(Mix.all), u32(each(0..12))))
}
