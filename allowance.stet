// When an allowance gives up the usual winner's swaps, and what callers can rely on if they give
// one.
part of twooffour

// An allowance has no effect if there's none, if the winner has no swaps, or if it isn't enough.
type Outcome = no_effect | swaps_given_up | refused

fn Counts.outcome_of(self, allowance: Size?) -> Outcome {
  allowed = allowance else return :no_effect
  cost = @unswapped_changed_count - @winner.changed_count
  if @winner.swap_count == 0 or cost > allowed { return :no_effect }

  // However large the allowance is, calibrating mustn't do worse than plain pruning.
  if @unswapped_changed_count > @plain_changed_count { :refused } else { :swaps_given_up }
}

// How many of the samples' decisions its classifier changes.
spec fn Calibration.changes(self, dense: Table, biases: [i32], samples: [List<i8>]) -> Int {
  changed_inputs(dense, biases, @classifier.packed.to_table(), @classifier.biases, samples).size
}

// An allowance gives up the usual winner's swaps exactly when the corrected candidate with none
// costs no more than it allows, and does no worse than plain pruning. If only plain pruning
// stands in the way, the report gains that candidate's count. Otherwise it changes nothing.
pub proof fn allowance_is_followed(
  dense: Table,
  biases: [i32],
  samples: [List<i8>],
  max_swaps: Size?,
  allowance: Size,
) {
  claim if calibrate(dense, biases, samples, max_swaps) returns usual
      and calibrate(dense, biases, samples, max_swaps, allowance) returns found
      and prune_after(dense, []) returns unswapped {
    pruned = unswapped.packed.to_table()
    new_biases = corrected_biases(dense, biases, pruned, samples)
    swap_count = usual.report.pruning.swaps.size
    changed_count = usual.changes(dense, biases, samples)
    count = changed_inputs(dense, biases, pruned, new_biases, samples).size
    if swap_count == 0 or count > changed_count + allowance {
      found == usual
    } else if count > usual.report.plain_changed_count {
      found.classifier == usual.classifier
        and found.report == CalibrationReport { ..usual.report, refused_changed_count: count }
    } else {
      found.report.without_allowance is some(given_up)
        and given_up.swap_count == swap_count
        and given_up.changed_count == changed_count
        and found.report.refused_changed_count is none
    }
  }
}

// If the allowance was enough and the swaps stayed, the report says why.
pub proof fn unused_allowance_is_explained(
  dense: Table,
  biases: [i32],
  samples: [List<i8>],
  max_swaps: Size?,
  allowance: Size,
) {
  claim if calibrate(dense, biases, samples, max_swaps, allowance) returns found
      and prune_after(dense, []) returns unswapped {
    pruned = unswapped.packed.to_table()
    new_biases = corrected_biases(dense, biases, pruned, samples)
    count = changed_inputs(dense, biases, pruned, new_biases, samples).size
    if count <= found.changes(dense, biases, samples) + allowance
        and not found.report.pruning.swaps.is_empty() {
      found.report.refused_changed_count == count and count > found.report.plain_changed_count
    }
  }
}

// An allowance never costs more changed samples than it allows, and never any room.
pub proof fn allowance_does_no_harm(
  dense: Table,
  biases: [i32],
  samples: [List<i8>],
  max_swaps: Size?,
  allowance: Size,
) {
  claim if calibrate(dense, biases, samples, max_swaps) returns usual
      and calibrate(dense, biases, samples, max_swaps, allowance) returns found {
    found.changes(dense, biases, samples) <= usual.changes(dense, biases, samples) + allowance
  }

  claim if calibrate(dense, biases, samples, max_swaps) returns usual
      and calibrate(dense, biases, samples, max_swaps, allowance) returns found {
    found.classifier.to_bytes().size <= usual.classifier.to_bytes().size
  }

  if calibrate(dense, biases, samples, max_swaps) returns usual
      and calibrate(dense, biases, samples, max_swaps, allowance) returns found
      and found.report.without_allowance is not none {
    own_order_saves_smallest(found.classifier, usual.classifier)
  }
}
