// Prunes a whole classifier, and chooses its swaps and biases by how it decides on some samples.
part of twooffour

pub data Calibration { classifier: Classifier, report: CalibrationReport }

// Tries plain pruning, and then each eighth of its swaps with the biases corrected for what was
// discarded. The one that changes the fewest of the samples' decisions wins. A tie goes to a
// corrected one, and then to the most swaps.
//
// With an allowance, that winner gives way to the corrected candidate with no swaps, if that
// changes at most so many more samples, and no more than plain pruning does. If it fails only the
// second test, the report says so.
pub fn calibrate(
  dense: Table,
  biases: [i32],
  samples: [List<i8>],
  max_swaps: Size? = none,
  allowance: Size? = none,
) -> Calibration fails Problem {
  spec usual = prune(dense, max_swaps)
  spec made = usual.report.swaps
  spec used = result.report.pruning.swaps
  spec table = result.classifier.packed.to_table()
  spec new_biases = result.classifier.biases
  spec changed = changed_inputs(dense, biases, table, new_biases, samples)
  spec plain_changed = changed_inputs(dense, biases, usual.packed.to_table(), biases, samples)

  claim terminates
  claim succeeds == can_run(dense, biases, samples)

  // Calibrating never leaves the caller worse off.
  claim if succeeds { changed.size <= plain_changed.size }

  // The table and its report are those of plain pruning's first swaps.
  claim if succeeds { used.is_prefix_of(made) }
  claim if succeeds { is_pruned(dense, table, order_after(dense.columns, used)) }
  claim if succeeds {
    is_plain(dense, result.classifier.packed, result.report.pruning)
  }

  // The winner is one of the candidates. No corrected one should have beaten it, unless an
  // allowance gave up the swaps.
  claim if succeeds {
    any step in 0..=8 { used.size == eighths(step, made.size) }
  }

  claim if succeeds {
    corrected_biases(dense, biases, table, samples) == new_biases
      or (new_biases == biases and used == made)
  }

  claim if succeeds and allowance is none {
    result.report.without_allowance is none and result.report.refused_changed_count is none
  }

  claim if succeeds and result.report.without_allowance is none {
    every step in 0..=8 {
      count = eighths(step, made.size)
      if prune_after(dense, made[..count]) returns rival {
        rival_table = rival.packed.to_table()
        outranks(table, new_biases, used.size, rival_table, count, dense, biases, samples)
      }
    }
  }

  // Giving up the swaps gives up all of them. The lemmas in allowance.stet say when it happens.
  claim if succeeds and result.report.without_allowance is not none {
    used.is_empty()
      and result.classifier.packed.has_own_order()
      and corrected_biases(dense, biases, table, samples) == new_biases
  }

  // The rest of the report is true.
  claim if succeeds { are_added(biases, result.report.corrections, new_biases) }
  claim if succeeds {
    result.report.comparison == result.classifier.compare(dense, biases, samples)
  }

  claim if succeeds {
    result.report.plain_swap_count == made.size
      and result.report.plain_changed_count == plain_changed.size
  }

  // This checks every size, before any time is spent on the search.
  target = Target.new(dense, biases, samples)

  target.calibration_from(target.find_usual_winner(max_swaps), allowance)
}

// Reports on the usual winner, or on the candidate that the allowance takes in its place.
fn Target.calibration_from(self, take choice: Choice, allowance: Size?) -> Calibration {
  proved require @counts_unswapped(choice.counts.unswapped_changed_count)

  // This lets the lemmas in allowance.stet compare two calls that differ only in their allowance.
  claim if succeeds { @gives(result, old choice, allowance) }

  Choice { winner, counts } = take choice
  outcome = counts.outcome_of(allowance)

  // Making that candidate again is quick, and saves keeping it in memory.
  Candidate { classifier, pruning, corrections } = if outcome is :swaps_given_up {
    @corrected([])
  } else {
    winner
  }

  report = CalibrationReport {
    pruning,
    corrections,
    comparison: classifier.compare(@dense, @biases, @samples),
    plain_swap_count: counts.plain_swap_count,
    plain_changed_count: counts.plain_changed_count,
    without_allowance: if outcome is :swaps_given_up { counts.winner } else { none },
    refused_changed_count: if outcome is :refused { counts.unswapped_changed_count } else { none },
  }

  Calibration { classifier, report }
}

// Whether these are exactly what `prune` gives, with any limit that has it make the same swaps.
spec fn is_plain(dense: Table, packed: Packed, report: Report) -> Bool {
  opaque
  every limit: Size? {
    if prune(dense, limit) returns limited and limited.report.swaps == report.swaps {
      limited == Pruning { packed, report }
    }
  }
}
