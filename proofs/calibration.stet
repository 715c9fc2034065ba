// Why the columns' totals give a row's correction, and what's true of the best candidate so far.
part of twooffour

spec fn column_total(samples: [List<i8>], column: Int) -> Int {
  last = samples.last() else return 0
  column_total(samples[..samples.size - 1], column) + (last.get(column) else 0)
}

spec fn are_totals(totals: [Int], samples: [List<i8>]) -> Bool {
  (every sample in samples { sample.size == totals.size })
    and every column, total in totals { total == column_total(samples, column) }
}

// Whether the discarded weights are all that the pruned table lacks.
spec fn is_difference(discarded: Table, dense: Table, pruned: Table) -> Bool {
  discarded.rows == dense.rows
    and discarded.columns == dense.columns
    and every row in 0..dense.rows {
      every column in 0..dense.columns {
        discarded.at(row, column) == dense.at(row, column) - pruned.at(row, column)
      }
    }
}

proof fn shortfall_by_column(
  dense: Table,
  pruned: Table,
  discarded: Table,
  samples: [List<i8>],
  row: Int,
) {
  require is_difference(discarded, dense, pruned), 0 <= row < dense.rows
  require every sample in samples { sample.size == dense.columns }
  decreases samples.size
  claim shortfall(dense, pruned, samples, row) == range_list(0, dense.columns)
    .sum(column => discarded.at(row, column) * column_total(samples, column))

  if samples.size > 0 {
    shortfall_by_column(dense, pruned, discarded, samples[..samples.size - 1], row)
    one_more_sample(dense, pruned, discarded, samples, row, dense.columns)
  }
}

proof fn one_more_sample(
  dense: Table,
  pruned: Table,
  discarded: Table,
  samples: [List<i8>],
  row: Int,
  columns: Int,
) {
  spec (earlier, last) = (samples[..samples.size - 1], samples[samples.size - 1])

  require samples.size >= 1, last.size == dense.columns
  require is_difference(discarded, dense, pruned),
    0 <= row < dense.rows,
    0 <= columns <= dense.columns
  decreases columns

  claim range_list(0, columns)
      .sum(column => discarded.at(row, column) * column_total(samples, column))
    == range_list(0, columns)
        .sum(column => discarded.at(row, column) * column_total(earlier, column))
      + range_list(0, columns).sum(column => dense.at(row, column) * last[column])
      - range_list(0, columns).sum(column => pruned.at(row, column) * last[column])

  if columns > 0 {
    one_more_sample(dense, pruned, discarded, samples, row, columns - 1)
  }
}

spec fn Target.changes(self, candidate: Candidate) -> Int {
  Classifier { packed, biases } = candidate.classifier
  changed_inputs(@dense, @biases, packed.to_table(), biases, @samples).size
}

// Whether the corrected candidate with no swaps changes this many samples.
spec fn Target.counts_unswapped(self, count: Int) -> Bool {
  if prune_after(@dense, []) returns unswapped {
    pruned = unswapped.packed.to_table()
    new_biases = corrected_biases(@dense, @biases, pruned, @samples)
    count == changed_inputs(@dense, @biases, pruned, new_biases, @samples).size
  }
}

// Whether it's plain pruning, which makes these swaps, or a corrected candidate.
spec fn Target.is_candidate(self, candidate: Candidate, swaps: [Swap]) -> Bool {
  Classifier { packed, biases } = candidate.classifier
  used = candidate.pruning.swaps
  packed.rows == @dense.rows
    and packed.columns == @dense.columns
    and is_plain(@dense, packed, candidate.pruning)
    and is_pruned(@dense, packed.to_table(), order_after(@dense.columns, used))
    and used.is_prefix_of(swaps)
    and (any step in 0..=8 { used.size == eighths(step, swaps.size) })
    and are_added(@biases, candidate.corrections, biases)
    and (corrected_biases(@dense, @biases, packed.to_table(), @samples) == biases
      or (biases == @biases and used == swaps))
}

// Whether it outranks one step's corrected candidate.
spec fn Target.leads(self, candidate: Candidate, swaps: [Swap], step: Int) -> Bool {
  require 0 <= step <= 8

  Classifier { packed, biases } = candidate.classifier
  count = eighths(step, swaps.size)
  if prune_after(@dense, swaps[..count]) returns rival {
    outranks(
      packed.to_table(),
      biases,
      candidate.pruning.swaps.size,
      rival.packed.to_table(),
      count,
      @dense,
      @biases,
      @samples,
    )
  }
}

// Whether its winner is the best of the candidates that these swaps give, and its counts are true.
spec fn Target.is_choice(self, choice: Choice, swaps: [Swap]) -> Bool {
  Choice { winner, counts } = choice
  @is_candidate(winner, swaps)
    and (every step in 0..=8 { @leads(winner, swaps, step) })
    and counts.winner.swap_count == winner.pruning.swaps.size
    and counts.winner.changed_count == @changes(winner)
    and counts.winner.changed_count <= counts.plain_changed_count
    and counts.plain_swap_count == swaps.size
    and @counts_unswapped(counts.unswapped_changed_count)
}

// Whether what's found is the choice's winner, or else the candidate that the allowance takes in
// its place.
spec fn Target.gives(self, found: Calibration, choice: Choice, allowance: Size?) -> Bool {
  Calibration { classifier, report } = found
  Choice { winner, counts } = choice
  outcome = counts.outcome_of(allowance)
  report.without_allowance == (if outcome is :swaps_given_up { counts.winner } else { none })
    and report.refused_changed_count
      == (if outcome is :refused { counts.unswapped_changed_count } else { none })
    and report.plain_changed_count == counts.plain_changed_count
    and if outcome is :swaps_given_up {
      found.changes(@dense, @biases, @samples) == counts.unswapped_changed_count
    } else {
      classifier == winner.classifier
        and report.pruning == winner.pruning
        and report.corrections == winner.corrections
    }
}

// A corrected candidate that changes no more than the best so far outranks the earlier steps too.
proof fn lead_passes_on(
  target: Target,
  best: Candidate,
  next: Candidate,
  swaps: [Swap],
  step: Int,
) {
  spec pruned = next.classifier.packed.to_table()

  require 0 <= step <= 8, next.pruning.swaps.size == eighths(step, swaps.size)
  require corrected_biases(target.dense, target.biases, pruned, target.samples)
    == next.classifier.biases
  require target.changes(next) <= target.changes(best)
  require every done in 0..step { target.leads(best, swaps, done) }

  claim every done in 0..step { target.leads(next, swaps, done) }
}
