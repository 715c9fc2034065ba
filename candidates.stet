// Makes the candidates that calibrating chooses from, and finds the usual winner among them.
part of twooffour

// What the candidates are measured against: the dense table's decision on each sample, and each
// column's total over the samples.
type Target {
  dense: read Table,
  biases: [i32],
  samples: [List<i8>],
  decisions: List<Int>,
  totals: List<Int>,
}
  claim can_run(@dense, @biases, @samples), @decisions.size == @samples.size
  claim every number, sample in @samples { @decisions[number] == decision(@dense, @biases, sample) }
  claim @totals.size == @dense.columns, are_totals(@totals, @samples)

data Candidate { classifier: Classifier, pruning: Report, corrections: List<Int> }

// The usual winner, which is the same with any allowance.
data Choice { winner: Candidate, counts: Counts }

// All that an allowance and a report need to know of the candidates. The unswapped one is the
// corrected candidate with no swaps.
data Counts {
  winner: UsualWinner,
  plain_swap_count: Int,
  plain_changed_count: Int,
  unswapped_changed_count: Int,
}

// The candidates' counts of swaps rise from none to all in this many steps.
const swap_steps = 8

// Tries every candidate, and keeps only the best so far in memory.
fn Target.find_usual_winner(self, max_swaps: Size?) -> Choice {
  spec usual = prune(@dense, max_swaps)

  claim succeeds and @is_choice(result, usual.report.swaps)
  claim succeeds
    and result.counts.plain_changed_count
      == changed_inputs(@dense, @biases, usual.packed.to_table(), @biases, @samples).size

  var best = @plain(max_swaps)
  swaps = copy best.pruning.swaps
  plain_changed_count = @count_changed(best.classifier)
  var fewest = plain_changed_count, unswapped_changed_count = 0
  for step in 0..swap_steps + 1 {
    invariant @is_candidate(best, swaps), fewest == @changes(best), fewest <= plain_changed_count
    invariant every done in 0..step { @leads(best, swaps, done) }
    invariant if step > 0 { @counts_unswapped(unswapped_changed_count) }

    // With few swaps, a step may have the same candidate as the one before it.
    swap_count = step * swaps.size / swap_steps
    prove swap_count == eighths(step, swaps.size)
    prove if step > 0 {
      (step - 1) * swaps.size / swap_steps == eighths(step - 1, swaps.size)
    }

    if step > 0 and swap_count == (step - 1) * swaps.size / swap_steps { continue }

    candidate = @corrected(swaps[..swap_count])
    count = @count_changed(candidate.classifier)
    if step == 0 { unswapped_changed_count = count }
    prove @is_candidate(candidate, swaps)
    prove if count <= fewest {
      every done in 0..step { @leads(candidate, swaps, done) }
    } by {
      lead_passes_on(self, best, candidate, swaps, step)
    }

    // The candidates come in rising order of preference, so the later one takes a tie.
    if count <= fewest { (best, fewest) = (candidate, count) }
  }

  counts = Counts {
    winner: UsualWinner { swap_count: best.pruning.swaps.size, changed_count: fewest },
    plain_swap_count: swaps.size,
    plain_changed_count,
    unswapped_changed_count,
  }

  Choice { winner: best, counts }
}

// Plain pruning, with the caller's biases as they are.
fn Target.plain(self, max_swaps: Size?) -> Candidate {
  spec usual = prune(@dense, max_swaps)

  claim succeeds
    and result.classifier.packed == usual.packed
    and result.classifier.biases == @biases
    and result.pruning == usual.report
    and @is_candidate(result, usual.report.swaps)

  Pruning { packed, report } = prune(@dense, max_swaps)
  prove eighths(8, report.swaps.size) == report.swaps.size
  Candidate {
    classifier: Classifier.new(packed, copy @biases),
    pruning: report,
    corrections: List.filled(@dense.rows, 0),
  }
}

// Prunes with swaps that a search has already found.
fn prune_after(dense: Table, swaps: [Swap]) -> Pruning {
  claim result.report.swaps == swaps, is_plain(dense, result.packed, result.report)
  claim result.packed.rows == dense.rows, result.packed.columns == dense.columns
  claim is_pruned(dense, result.packed.to_table(), order_after(dense.columns, swaps))
  claim is_difference(result.report.discarded, dense, result.packed.to_table())
  claim if swaps.is_empty() { result.packed.has_own_order() }

  prune_as(dense, replay(dense.columns, swaps))
}

fn Target.new(dense: Table, biases: [i32], samples: [List<i8>]) -> Target fails Problem {
  claim succeeds == can_run(dense, biases, samples)
  claim if succeeds {
    result.dense == dense and result.biases == biases and result.samples == samples
  }

  if samples.is_empty() { fail :no_inputs }

  var decisions = List<Int>(), totals = List.filled(dense.columns, 0)
  for number, sample in samples {
    invariant decisions.size == number,
      every done in 0..number { decisions[done] == decision(dense, biases, samples[done]) }

    decisions.push(first_highest(dense_scores(dense, biases, sample)))
    for column, edit total in totals { total += sample[column] }
  }

  Target { dense, biases, samples, decisions, totals }
}

// A corrected bias that wouldn't fit in 32 bits stops at the nearer end.
fn Target.corrected(self, swaps: [Swap]) -> Candidate {
  spec expected = prune_after(@dense, swaps)
  spec pruned = expected.packed.to_table()

  claim succeeds
    and result.classifier.packed == expected.packed
    and result.pruning == expected.report
    and result.pruning.swaps == swaps
    and is_plain(@dense, result.classifier.packed, result.pruning)
    and is_pruned(@dense, pruned, order_after(@dense.columns, swaps))
    and result.classifier.biases == corrected_biases(@dense, @biases, pruned, @samples)
    and are_added(@biases, result.corrections, result.classifier.biases)

  // A row that has room gets its whole correction, whatever the other rows' biases are.
  claim succeeds and every row, added in result.corrections {
    wanted = correction(@dense, pruned, @samples, row)
    if i32.min_value() <= @biases[row] + wanted <= i32.max_value() { added == wanted }
  }

  Pruning { packed, report } = prune_after(@dense, swaps)
  means = List.filled_by(
    @biases.size,
    row => mean_product(report.discarded.row(row), @totals, @samples.size),
  )
  prove every row, mean in means { mean == correction(@dense, pruned, @samples, row) } by {
    shortfall_by_column(@dense, pruned, report.discarded, @samples, row)
  }

  biases = List.filled_by(
    @biases.size,
    row => i32((@biases[row] + means[row]).clamp(i32.min_value(), i32.max_value())),
  )
  corrections = List.filled_by(@biases.size, row => Int(biases[row]) - @biases[row])
  Candidate { classifier: Classifier.new(packed, biases), pruning: report, corrections }
}

// A dense product less a pruned one is the product of the discarded weights. So its sum over the
// samples is their product with the columns' totals, and no sample has to be multiplied.
fn mean_product(discarded: [i8], totals: [Int], sample_count: Size) -> Int {
  require discarded.size == totals.size
  claim result == nearest_mean(
    range_list(0, discarded.size).sum(column => discarded[column] * totals[column]),
    sample_count,
  )

  var sum = 0
  for at, weight in discarded {
    invariant sum == range_list(0, at).sum(column => discarded[column] * totals[column])

    sum += weight * totals[at]
  }

  sum.mul_div(1, sample_count, :half_up) else panic("there's at least one sample")
}

fn Target.count_changed(self, classifier: Classifier) -> Int {
  spec pruned = classifier.packed.to_table()

  proved require classifier.packed.columns == @dense.columns
  claim succeeds
    and result == changed_inputs(@dense, @biases, pruned, classifier.biases, @samples).size

  var count = 0
  for number, sample in @samples {
    // The count is right for the samples so far.
    invariant count
      == changed_inputs(@dense, @biases, pruned, classifier.biases, @samples[..number]).size

    if classifier.decide(sample) != @decisions[number] { count += 1 }
  }

  count
}
