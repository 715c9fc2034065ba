// Prunes a whole classifier, and chooses its swaps and biases by how it decides on some samples.
part of twooffour

pub data Calibration { classifier: Classifier, report: CalibrationReport }

pub data CalibrationReport {
  // The usual report of the classifier's table. Its swaps are the ones that were used.
  pruning: Report,

  // What was added to each bias. They're zeros if plain pruning won.
  corrections: List<Int>,

  // The classifier against the dense table, on the samples.
  comparison: Comparison,

  // How many swaps plain pruning makes, and how many of the samples' decisions it changes.
  plain_swap_count: Int,
  plain_changed_count: Int,
}

data Candidate { classifier: Classifier, pruning: Report, corrections: List<Int> }

// The candidates' counts of swaps rise from none to all in this many steps.
const swap_steps = 8

// Tries plain pruning, and then each eighth of its swaps with the biases corrected for what was
// discarded. The one that changes the fewest of the samples' decisions wins. A tie goes to a
// corrected one, and then to the most swaps.
pub fn calibrate(
  dense: Table,
  biases: [i32],
  samples: [List<i8>],
  max_swaps: Size? = none,
) -> Calibration fails Problem {
  // These check every size, before any time is spent on the search.
  if samples.is_empty() { fail :no_inputs }
  decisions = samples.map(sample => first_highest(dense_scores(dense, biases, sample)))
  totals = column_totals(dense.columns, samples)

  plain = prune(dense, max_swaps)
  swaps = copy plain.report.swaps
  var best = Candidate {
    classifier: Classifier.new(take plain.packed, copy biases),
    pruning: take plain.report,
    corrections: List.filled(dense.rows, 0),
  }

  plain_changed_count = count_changed(best.classifier, samples, decisions)
  var fewest = plain_changed_count
  for step in 0..=swap_steps {
    pruning = prune_as(dense, replay(dense.columns, swaps[..step * swaps.size / swap_steps]))
    candidate = corrected(pruning, biases, totals, samples.size) else continue
    count = count_changed(candidate.classifier, samples, decisions)

    // The candidates come in rising order of preference, so the later one takes a tie.
    if count <= fewest { (best, fewest) = (candidate, count) }
  }

  Candidate { classifier, pruning, corrections } = take best
  comparison = classifier.compare(dense, biases, samples)
  Calibration {
    classifier,
    report: CalibrationReport {
      pruning,
      corrections,
      comparison,
      plain_swap_count: swaps.size,
      plain_changed_count,
    },
  }
}

fn column_totals(columns: Size, samples: [List<i8>]) -> List<Int> {
  var totals = List.filled(columns, 0)
  for sample in samples {
    for column, edit total in totals { total += sample[column] }
  }

  totals
}

// Returns none if a corrected bias wouldn't fit in 32 bits.
fn corrected(
  take pruning: Pruning,
  biases: [i32],
  totals: [Int],
  sample_count: Size,
) -> Candidate? {
  corrections = List.filled_by(
    biases.size,
    row => mean_product(pruning.report.discarded.row(row), totals, sample_count),
  )
  var new_biases = List<i32>()
  for row, bias in biases { new_biases.push(try i32.of(bias + corrections[row])) }
  Candidate {
    classifier: Classifier.new(take pruning.packed, new_biases),
    pruning: take pruning.report,
    corrections,
  }
}

// A dense product less a pruned one is the product of the discarded weights. So its sum over the
// samples is their product with the columns' totals, and no sample has to be multiplied.
fn mean_product(discarded: [i8], totals: [Int], sample_count: Size) -> Int {
  var sum = 0
  for column, weight in discarded { sum += weight * totals[column] }
  sum.mul_div(1, sample_count, :half_up) else panic("there's at least one sample")
}

fn count_changed(classifier: Classifier, samples: [List<i8>], decisions: [Int]) -> Int {
  var count = 0
  for number, sample in samples {
    if classifier.decide(sample) != decisions[number] { count += 1 }
  }

  count
}

pub CalibrationReport is Shown {
  fn text(self) -> Text {
    changed = "{@comparison.changed.size} of {@comparison.input_count}"
    """
      {@pruning}
      Swaps used: {@pruning.swaps.size} of {@plain_swap_count}
      Decisions changed: {changed} ({@plain_changed_count} with plain pruning)
      """
  }
}
