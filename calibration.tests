import ./fixtures { one_row, striped, two_rows, wider_rows, wider_samples }
import ./model { Rows }
import ./samples { Mix, Sample, drawn_biases, drawn_rows, table_of }

test "a correction is the mean of what was discarded, with halves away from zero" {
  dense = table_of(one_row)
  found = calibrate(dense, [10], [[1, 0, 0, 0], [0, 1, 0, 0]])
  expect found.report.corrections == [2] and found.classifier.biases == [12]
  expect found.report.comparison.largest_errors == [1]
  expect found.classifier.scores([1, 1, 1, 1]) == [19]
  expect calibrate(dense, [10], [[-1, 0, 0, 0], [0, -1, 0, 0]]).report.corrections == [-2]

  // Rounding to even would give 2 here, and rounding up would give 1 for a third.
  expect calibrate(dense, [-10], [[1, 2, 0, 0], [0, 0, 0, 0]]).report.corrections == [3]
  expect calibrate(dense, [10], [[1, 0, 0, 0], [0, 0, 0, 0], [0, 0, 0, 0]]).report.corrections
    == [0]
}

test "a corrected bias stops at the nearer end of 32 bits" {
  dense = table_of(one_row)
  stopped = calibrate(dense, [2_147_483_646], [[1, 1, 0, 0]])
  expect stopped.classifier.biases == [2_147_483_647] and stopped.report.corrections == [1]
  expect stopped.report.comparison.largest_errors == [2]

  found = calibrate(dense, [2_147_483_647], [[1, 0, 0, 0]])
  expect found.report.corrections == [0]
  expect found.classifier.scores([1, 1, 1, 1]) == [2_147_483_654]
  expect calibrate(dense, [2_147_483_646], [[1, 0, 0, 0]]).report.corrections == [1]
  expect calibrate(dense, [-2_147_483_647], [[-1, 0, 0, 0]]).report.corrections == [-1]
  expect calibrate(dense, [-2_147_483_648], [[-1, 0, 0, 0]]).report.corrections == [0]
}

test "corrections win if they change fewer samples" {
  samples: Rows = [[1, 1, 1, 1], [2, 2, 1, 1], [4, 4, 1, 1], [1, 1, 2, 2]]
  Calibration { classifier, report } = calibrate(table_of(two_rows), [0, 1], samples)
  expect report.corrections == [10, 0] and report.plain_changed_count == 2
  expect report.comparison == Comparison { input_count: 4, changed: [1], largest_errors: [6, 0] }

  held_back = classifier.compare(table_of(two_rows), [0, 1], [[9, 9, 6, 6], [0, 0, 1, 1]])
  expect held_back.changed == [0] and held_back.largest_errors == [38, 0]
}

test "a row that's switched off leaves the others their corrections" {
  (last_bias, last_correction, last_error) = each((-2_147_483_648, 0, 4), (-2_147_483_646, -2, 2))
  dense = table_of([[5, 5, 4, 4], [7, 7, 0, 0], [-1, -1, -1, -1]])
  samples: Rows = [[1, 1, 1, 1], [2, 2, 1, 1], [4, 4, 1, 1], [1, 1, 2, 2]]
  Calibration { classifier, report } = calibrate(dense, [0, 1, i32(last_bias)], samples)
  expect report.corrections == [10, 0, last_correction]
  expect classifier == Classifier.new(prune(dense).packed, [10, 1, -2_147_483_648])
  expect report.comparison.changed == [1] and report.comparison.largest_errors == [6, 0, last_error]
  expect classifier.scores(samples[0]) == [20, 15, -2_147_483_650]
}

test "plain pruning wins if corrections would change more samples" {
  samples: Rows = [[1, 1, 0, 0], [2, 2, 0, 0], [0, 0, 0, 0], [9, 9, 6, 6]]
  Calibration { classifier, report } = calibrate(table_of(two_rows), [0, 1], samples)
  expect classifier.biases == [0, 1] and report.corrections == [0, 0]
  expect report.comparison == Comparison { input_count: 4, changed: [3], largest_errors: [48, 0] }
}

test "fewer swaps win if they change fewer samples" {
  dense = table_of(wider_rows)
  Calibration { classifier, report } = calibrate(dense, [0, 0], wider_samples)
  expect classifier.packed.column_order() == [0, 4, 2, 3, 1, 5, 6, 7]
  expect report.corrections == [19, 21] and report.comparison.largest_errors == [11, 7]
  expect wider_samples.map(sample => classifier.scores(sample)) == [[57, 49], [37, 43], [73, 77]]
  expect "{report}" == """
    {prune(dense, max_swaps: 1).report}
    Swaps used: 1 of 2
    Decisions changed: 0 of 3 (1 with plain pruning)
    """
}

test "calibrating keeps to a limit on swaps" {
  report = calibrate(table_of(wider_rows), [0, 0], wider_samples, max_swaps: 0).report
  expect report.corrections == [25, 21] and report.comparison.changed == [1]
  expect report.plain_swap_count == 0
}

test "a tie goes to a corrected candidate with the most swaps" {
  dense = striped(4, 1024)
  ones = List.filled(1024, i8(1))
  Calibration { classifier, report } = calibrate(dense, [0, 5, 5, -5], [ones])
  expect report.pruning.swaps.size == 256 and report.corrections == [512; 4]
  expect classifier.scores(ones) == [51_712, 51_717, 51_717, 51_707]
  expect classifier.decide(ones) == 1
  expect classifier.to_bytes().size <= 3882
}

test "an allowance gives up swaps that barely help" {
  dense = table_of(wider_rows)
  Calibration { classifier, report } = calibrate(dense, [0, 0], wider_samples, allowance: 1)
  expect classifier.packed.column_order() == [0, 1, 2, 3, 4, 5, 6, 7]
  expect report.corrections == [25, 21]
  expect wider_samples.map(sample => classifier.scores(sample)) == [[53, 49], [52, 43], [61, 77]]
  expect report.comparison == Comparison { input_count: 3, changed: [1], largest_errors: [12, 7] }
  expect classifier.to_bytes().size == 44
  expect report.without_allowance == UsualWinner { swap_count: 1, changed_count: 0 }
  expect "{report}" == """
    Nonzero weights discarded: 7 of 16
    Largest magnitude discarded: 8
    Magnitude lost: 29 of 84 (34.5%)
    Without the 0 column swaps: 29 of 84 (34.5%)
    Swaps used: 0 of 2
    Decisions changed: 1 of 3 (1 with plain pruning)
    Without the allowance: 1 of 2 swaps, 0 of 3 changed
    """
}

test "an allowance that's too small changes nothing" {
  dense = table_of(wider_rows)
  found = calibrate(dense, [0, 0], wider_samples, allowance: 0)
  expect found == calibrate(dense, [0, 0], wider_samples)
  expect found.report.pruning.swaps.size == 1 and found.report.corrections == [19, 21]
  expect found.report.comparison.changed.is_empty() and found.classifier.to_bytes().size == 47
  expect "{found.report}".lines().size == 6
}

test "an allowance is counted from the usual winner's changes" {
  dense = table_of(wider_rows)
  samples: Rows = [
    [5, 0, 0, 0, 1, 5, 1, 1],
    [5, 5, 0, 2, 5, 5, 0, 2],
    [2, 1, 2, 1, 2, 0, 4, 0],
    [3, 5, 4, 1, 2, 5, 0, 3],
  ]

  kept = calibrate(dense, [0, 3], samples, allowance: 1)
  expect kept.report.pruning.swaps.size == 1 and kept.classifier.biases == [19, 20]
  expect kept.report.comparison.changed == [1]

  Calibration { classifier, report } =
    calibrate(dense, [0, 3], samples, allowance: each(2, 1_000_000, 1 << 56))
  expect report.pruning.swaps.is_empty() and classifier.biases == [26, 20]
  expect report.comparison.changed == [1, 2, 3]
  expect "{report}".ends_with("\nWithout the allowance: 1 of 2 swaps, 1 of 4 changed")
}

test "an allowance works together with a limit on swaps" {
  dense = table_of(wider_rows)
  samples: Rows = [[0, 1, 0, 3, 1, 0, 0, 2], [0, 2, 1, 2, 1, 1, 2, 2], [0, 0, 2, 1, 1, 0, 0, 1]]
  kept = calibrate(dense, [0, 0], samples, allowance: 0).report
  expect kept.pruning.swaps.size == 2 and kept.corrections == [7, 12]

  report = calibrate(dense, [0, 0], samples, max_swaps: 1, allowance: 0).report
  expect report.pruning.swaps.is_empty() and report.corrections == [21, 12]
  expect report.comparison.changed == [2]
  expect "{report}".ends_with("\nWithout the allowance: 1 of 1 swaps, 1 of 3 changed")
}

test "an allowance of 0 gives up the swaps on a tie" {
  (dense, ones) = (striped(4, 1024), List.filled(1024, i8(1)))
  Calibration { classifier, report } = calibrate(dense, [0, 5, 5, -5], [ones], allowance: 0)
  expect report.pruning.swaps.is_empty() and report.corrections == [25_856; 4]
  expect report.without_allowance == UsualWinner { swap_count: 256, changed_count: 0 }
  expect classifier.scores(ones) == [51_712, 51_717, 51_717, 51_707]
  expect classifier.to_bytes().size == 2602
  expect calibrate(dense, [0, 5, 5, -5], [ones]).classifier.to_bytes().size == 3882
}

test "an allowance counts only the samples, even if there's just one" {
  dense = table_of(wider_rows)
  samples: Rows = [[1, 3, 2, 3, 1, 3, 2, 0]]
  held_back: Rows = [[1, 0, 0, 2, 2, 0, 1, 2]]
  Calibration { classifier, report } = calibrate(dense, [0, 0], samples, allowance: 0)
  expect report.pruning.swaps.is_empty() and report.corrections == [21, 18]
  expect report.without_allowance == UsualWinner { swap_count: 2, changed_count: 0 }
  expect report.comparison.changed.is_empty()
  expect classifier.compare(dense, [0, 0], held_back).changed == [0]

  usual = calibrate(dense, [0, 0], samples)
  expect usual.report.corrections == [19, 18]
  expect usual.classifier.compare(dense, [0, 0], held_back).changed.is_empty()
}

test "a candidate with a row that's switched off competes like any other" {
  dense = table_of(wider_rows + [List.filled(8, i8(-1))])
  biases: List<i32> = [0, 0, -2_147_483_648]
  usual = calibrate(dense, biases, wider_samples)
  expect usual.report.pruning.swaps.size == 1 and usual.report.plain_swap_count == 2
  expect usual.report.corrections == [19, 21, 0] and usual.report.comparison.changed.is_empty()
  expect usual.classifier.to_bytes().size == 56

  Calibration { classifier, report } = calibrate(dense, biases, wider_samples, allowance: 1)
  expect report.pruning.swaps.is_empty() and report.corrections == [25, 21, 0]
  expect report.comparison.changed == [1] and classifier.to_bytes().size == 53
}

test "an allowance gives up the swaps even if the biases then stop short" {
  (dense, ones) = (striped(4, 1024), List.filled(1024, i8(1)))
  usual = calibrate(dense, [2_147_483_000; 4], [ones]).report
  expect usual.pruning.swaps.size == 256 and usual.corrections == [512; 4]
  expect "{usual}".lines().size == 6

  report = calibrate(dense, [2_147_483_000; 4], [ones], allowance: 5).report
  expect report.pruning.swaps.is_empty() and report.corrections == [647; 4]
  expect report.comparison.largest_errors == [25_209; 4]
  expect "{report}".ends_with("\nWithout the allowance: 256 of 256 swaps, 0 of 1 changed")
}

test "a winner with no swaps stays, whatever the allowance" {
  samples: Rows = [[1, 1, 0, 0], [2, 2, 0, 0], [0, 0, 0, 0], [9, 9, 6, 6]]
  Calibration { classifier, report } = calibrate(table_of(two_rows), [0, 1], samples, allowance: 10)
  expect classifier.biases == [0, 1] and report.comparison.changed == [3]
  expect "{report}".lines().size == 6
}

fn expect_allowance_unused(found: Calibration, usual: Calibration, count: Int) {
  expect found.classifier == usual.classifier
  expect found.report == CalibrationReport { ..usual.report, refused_changed_count: count }
  changed = "{count} of {usual.report.comparison.input_count}"
  expect "{found.report}" == """
    {usual.report}
    Allowance not used: no swaps would change {changed}, more than plain pruning
    """
}

// This is rule 7 in NOTES.md. The corrections with no swaps would be 31 and 26.
test "the swaps stay if giving them up would be worse than plain pruning" {
  dense = table_of(wider_rows)
  samples: Rows = [[1, 1, 2, 2, 2, 2, 1, 3], [0, 0, 3, 1, 1, 2, 3, 1]]
  usual = calibrate(dense, [0, 0], samples)
  unswapped = Classifier.new(prune(dense, max_swaps: 0).packed, [31, 26])
  expect usual.report.pruning.swaps.size == 2 and usual.report.plain_changed_count == 0
  expect unswapped.compare(dense, [0, 0], samples).changed.size == 1
  expect_allowance_unused(
    calibrate(dense, [0, 0], samples, allowance: each(1, 1_000_000)),
    usual,
    1,
  )
}

test "a report says why an allowance that was enough wasn't used" {
  dense = table_of(wider_rows)
  samples: Rows = [[1, 0, 0, 2, 2, 0, 1, 2], [1, 3, 2, 3, 1, 3, 2, 0]]
  usual = calibrate(dense, [0, 0], samples)
  expect "{usual.report}".lines().size == 6
  expect calibrate(dense, [0, 0], samples, allowance: 0) == usual

  Calibration { classifier, report } =
    calibrate(dense, [0, 0], samples, allowance: each(1, 1_000_000))
  expect classifier == usual.classifier and report.corrections == [13, 15]
  expect "{report}" == """
    {prune(dense).report}
    Swaps used: 2 of 2
    Decisions changed: 0 of 2 (0 with plain pruning)
    Allowance not used: no swaps would change 1 of 2, more than plain pruning
    """
}

test "a limit on swaps can make plain pruning too good for an allowance" {
  Calibration { classifier, report } =
    calibrate(table_of(wider_rows), [0, 0], wider_samples, max_swaps: 1, allowance: 1)
  expect report.pruning.swaps.size == 1 and report.corrections == [19, 21]
  expect report.comparison.changed.is_empty() and classifier.to_bytes().size == 47
  expect "{report}".lines().last()
    == "Allowance not used: no swaps would change 1 of 3, more than plain pruning"
}

test "calibrating refuses whatever has the wrong size" {
  dense = table_of(two_rows)
  expect calibrate(dense, [0, 1], []) fails :no_inputs
  expect calibrate(dense, [0, 1, 2], [[1, 1, 1, 1]]) fails :wrong_bias_count(2, 3)
  expect calibrate(dense, [0, 1], [[1, 1, 1, 1], [1, 1, 1]]) fails :wrong_input_size(4, 3)
}

fn expect_same_winner(rows: Rows, biases: [i32], samples: Rows, max_swaps: Size?) {
  (dense, layer) = (table_of(rows), model.Layer { rows, biases: copy biases })
  made =
    prune(dense, max_swaps).report.swaps.map(swap => (Int(swap.column), Int(swap.other_column)))
  candidates = model.candidates(layer, samples, made)
  winner = model.winner(layer, samples, candidates)
  winner_changed_count = model.changed(layer, winner.layer, samples).size

  usual = calibrate(dense, biases, samples, max_swaps)
  expect_candidate(usual, winner, candidates[0], layer, samples)
  expect usual.report.without_allowance is none and usual.report.refused_changed_count is none

  for allowance in [0, 1, 3, 1_000_000] {
    found = calibrate(dense, biases, samples, max_swaps, allowance)
    if model.affordable(layer, samples, candidates, allowance) is some(unswapped) {
      count = model.changed(layer, unswapped.layer, samples).size
      if count > model.changed(layer, candidates[0].layer, samples).size {
        expect_allowance_unused(found, usual, count)
      } else {
        expect_candidate(found, unswapped, candidates[0], layer, samples)
        expect found.report.without_allowance
          == UsualWinner { swap_count: winner.swap_count, changed_count: winner_changed_count }
        expect found.report.refused_changed_count is none
      }
    } else {
      expect found == usual
    }

    // These are the rules on allowances in NOTES.md.
    expect found.report.comparison.changed.size <= winner_changed_count + allowance
    expect found.classifier.to_bytes().size <= usual.classifier.to_bytes().size
  }
}

fn expect_candidate(
  found: Calibration,
  winner: model.Candidate,
  plain: model.Candidate,
  layer: model.Layer,
  samples: Rows,
) {
  Calibration { classifier, report } = found
  expect classifier.packed.to_table() == table_of(winner.layer.rows)
  expect classifier.biases == winner.layer.biases and report.corrections == winner.corrections
  expect report.pruning.swaps.size == winner.swap_count
    and report.plain_swap_count == plain.swap_count
  expect report.comparison.changed == model.changed(layer, winner.layer, samples)
  expect report.comparison.largest_errors == model.largest_errors(layer, winner.layer, samples)
  expect report.plain_changed_count == model.changed(layer, plain.layer, samples).size

  // These are the rules in NOTES.md.
  expect report.comparison.changed.size <= report.plain_changed_count
  expect prune(table_of(layer.rows), max_swaps: winner.swap_count)
    == Pruning { packed: classifier.packed, report: report.pruning }
}

test "calibrating chooses what the model chooses" (sample: Sample, limit: u8?) {
  max_swaps = limit.map(count => Size(count % 20))
  expect_same_winner(sample.rows(), sample.biases(), sample.inputs(), max_swaps)
}

// With many samples, the candidates seldom tie, so any of them may win.
test "calibrating chooses what the model chooses on many samples" {
  (mix, seed) = (each(Mix.all), u32(each(0..12)))
  spectra = drawn_rows(30, 41, mix, ~seed)
    .map(row => row.map(bin => if seed % 3 == 0 { bin } else { bin & 127 }))
  expect_same_winner(drawn_rows(4, 41, mix, seed), drawn_biases(4, mix, seed), spectra, none)
}

// Either bias keeps its row from ever winning, and only the milder has room for any correction.
test "it doesn't matter how far a row is switched off" (sample: Sample, place: u8) {
  rows = drawn_rows(sample.height + 1, sample.width, sample.mix, sample.seed)
  off = place % rows.size
  var mild = drawn_biases(rows.size, :uniform, sample.seed)
  mild[off] = -2_000_000_000
  var lowest = copy mild
  lowest[off] = i32.min_value()

  allowances: List<Size?> = [none, 0, 1_000_000]
  for allowance in allowances {
    expected = calibrate(table_of(rows), mild, sample.inputs(), none, allowance).report
    found = calibrate(table_of(rows), lowest, sample.inputs(), none, allowance).report
    var corrections = copy expected.corrections
    corrections[off] = max(corrections[off], 0)
    expect found.corrections == corrections and found.pruning == expected.pruning
    expect found.comparison.changed == expected.comparison.changed
  }
}

test "a correction may pass 32 bits, if its bias has room" {
  (row, sample) = (List.filled(300_000, i8(-128)), List.filled(300_000, i8(-128)))
  found = calibrate(table_of([row]), [-2_000_000_000], [sample], max_swaps: 0)
  expect found.report.corrections == [2_457_600_000] and found.classifier.biases == [457_600_000]
}

// A script has to be able to read each number as plain digits, however large it is. The reports are
// put together by hand, since a real one with such counts would be slow to make.
test "no number in a printed report has a separator" (drawn: u32) {
  (size, count) = (each(0, 1, 2, 999, 1000, 12_345), Int(drawn) + 1000)
  pruning = Report {
    discarded: Table.new(1, size + 1, List.filled(size + 1, i8(0))),
    discarded_count: count,
    largest_discarded: 128,
    total_magnitude: count + size,
    lost_by_row: [count],
    swaps: List.filled(size, Swap { column: 0, other_column: 4, gain: 1 }),
  }

  report = CalibrationReport {
    pruning,
    corrections: [0],
    comparison: Comparison {
      input_count: count,
      changed: List.filled(size, 0),
      largest_errors: [0],
    },
    plain_swap_count: count,
    plain_changed_count: count,
  }

  usual = UsualWinner { swap_count: count, changed_count: count }
  for text in [
    "{pruning}",
    "{CalibrationReport { ..report, without_allowance: usual }}",
    "{CalibrationReport { ..report, refused_changed_count: count }}",
  ] {
    expect text.contains(if size == 1 { " 1 column swap:" } else { "column swaps:" })
    for line in text.lines() {
      for word in line.words() {
        // A share is the only number that isn't whole, and is at most 100.0%.
        if word.ends_with("%)") or not word.bytes.any(byte => byte.is_digit()) { continue }
        expect word.trim_prefix("(").trim_suffix(",").to_u64() is not none
      }
    }
  }
}

test "calibrating blames missing samples first, and then the biases" {
  dense = table_of(two_rows)
  expect calibrate(dense, [0, 1, 2], []) fails :no_inputs
  expect calibrate(dense, [0, 1, 2], [[1, 1, 1]]) fails :wrong_bias_count(2, 3)
}

test "a row that's switched off still takes a positive correction" {
  Calibration { classifier, report } =
    calibrate(table_of(one_row), [-2_147_483_648], [[1, 1, 0, 0]])
  expect report.corrections == [3] and classifier.biases == [-2_147_483_645]
  expect report.comparison.largest_errors == [0]
}

test "a candidate whose corrections are all zero still wins a tie with plain pruning" {
  samples: Rows = [[0, 0, 0, 0, 1, 0, 0, 0], [-1, 0, 0, 0, 0, -1, 0, 0]]
  report = calibrate(table_of(wider_rows), [0, 0], samples).report
  expect report.corrections == [0, 0]
  expect "{report}".lines().last_items(2)
    == ["Swaps used: 1 of 2", "Decisions changed: 0 of 2 (0 with plain pruning)"]
}
