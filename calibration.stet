// Prunes a whole classifier, and chooses its swaps and biases by how it decides on some samples.
part of twooffour

pub data Calibration { classifier: Classifier, report: CalibrationReport }

pub data CalibrationReport {
  // The usual report of the classifier's table. Its swaps are the ones that were used.
  pruning: Report,

  // What was added to each bias. They're zeros if plain pruning won.
  corrections: List<Int>,

  // The classifier against the dense table, on the samples.
  comparison: Comparison,

  // How many swaps plain pruning makes, and how many of the samples' decisions it changes.
  plain_swap_count: Int,
  plain_changed_count: Int,

  // This is none unless the allowance gave up the swaps.
  without_allowance: UsualWinner? = none,

  // This is none unless the allowance was enough and the swaps stayed. Then it's how many samples
  // the corrected candidate with no swaps changes, which is more than plain pruning does.
  refused_changed_count: Int? = none,
}

// How many swaps the usual winner used, and how many of the samples' decisions it changed.
pub data UsualWinner { swap_count: Int, changed_count: Int }

// What the candidates are measured against: the dense table's decision on each sample, and each
// column's total over the samples.
type Target {
  dense: read Table,
  biases: [i32],
  samples: [List<i8>],
  decisions: List<Int>,
  totals: List<Int>,
}
  claim can_run(@dense, @biases, @samples), @decisions.size == @samples.size
  claim every number, sample in @samples { @decisions[number] == decision(@dense, @biases, sample) }
  claim @totals.size == @dense.columns, are_totals(@totals, @samples)

data Candidate { classifier: Classifier, pruning: Report, corrections: List<Int> }

// The usual winner, and all that an allowance needs to know of the candidates.
data Choice {
  winner: Candidate,
  changed_count: Int,
  plain_swap_count: Int,
  plain_changed_count: Int,
  unswapped_changed_count: Int,
}

// The candidates' counts of swaps rise from none to all in this many steps.
const swap_steps = 8

// Tries plain pruning, and then each eighth of its swaps with the biases corrected for what was
// discarded. The one that changes the fewest of the samples' decisions wins. A tie goes to a
// corrected one, and then to the most swaps.
//
// With an allowance, that winner gives way to the corrected candidate with no swaps, if that
// changes at most so many more samples, and no more than plain pruning does. If it fails only the
// second test, the report says so.
pub fn calibrate(
  dense: Table,
  biases: [i32],
  samples: [List<i8>],
  max_swaps: Size? = none,
  allowance: Size? = none,
) -> Calibration fails Problem {
  spec usual = prune(dense, max_swaps)
  spec made = usual.report.swaps
  spec used = result.report.pruning.swaps
  spec table = result.classifier.packed.to_table()
  spec sums = result.classifier.biases
  spec changed = changed_inputs(dense, biases, table, sums, samples)
  spec plain_changed = changed_inputs(dense, biases, usual.packed.to_table(), biases, samples)

  claim terminates
  claim succeeds == can_run(dense, biases, samples)

  // Calibrating never leaves the caller worse off.
  claim if succeeds { changed.size <= plain_changed.size }

  // The table and its report are those of plain pruning's first swaps.
  claim if succeeds { used.is_prefix_of(made) }
  claim if succeeds { is_pruned(dense, table, order_after(dense.columns, used)) }
  claim if succeeds {
    is_plain(dense, result.classifier.packed, result.report.pruning)
  }

  // The winner is one of the candidates. No corrected one should have beaten it, unless an
  // allowance gave up the swaps.
  claim if succeeds {
    any step in 0..=8 { used.size == eighths(step, made.size) }
  }

  claim if succeeds {
    corrected_biases(dense, biases, table, samples) == sums or (sums == biases and used == made)
  }

  claim if succeeds and allowance is none {
    result.report.without_allowance is none and result.report.refused_changed_count is none
  }

  claim if succeeds and result.report.without_allowance is none {
    every step in 0..=8 {
      count = eighths(step, made.size)
      if prune_after(dense, made[..count]) returns rival {
        outranks(table, sums, used.size, rival.packed.to_table(), count, dense, biases, samples)
      }
    }
  }

  // Giving up the swaps gives up all of them. The lemmas at the end of this file say when it
  // happens.
  claim if succeeds and result.report.without_allowance is not none {
    used.is_empty()
      and result.classifier.packed.has_own_order()
      and corrected_biases(dense, biases, table, samples) == sums
  }

  // The rest of the report is true.
  claim if succeeds { are_added(biases, result.report.corrections, sums) }
  claim if succeeds {
    result.report.comparison == result.classifier.compare(dense, biases, samples)
  }

  claim if succeeds {
    result.report.plain_swap_count == made.size
      and result.report.plain_changed_count == plain_changed.size
  }

  // The usual winner is the same with any allowance, which lets the lemmas compare two calls.
  claim if succeeds {
    Target.new(dense, biases, samples) returns measure
      and measure.usual_choice(max_swaps) returns best
      and measure.gives(result, best, allowance)
  }

  // This checks every size, before any time is spent on the search.
  target = Target.new(dense, biases, samples)

  choice = target.usual_choice(max_swaps)
  Choice { plain_swap_count, plain_changed_count, .. } = choice
  without_allowance = choice.given_up(allowance)
  refused_changed_count = choice.refused(allowance)
  Candidate { classifier, pruning, corrections } = if without_allowance is not none {
    // Making it again is quick, and saves keeping it in memory.
    target.corrected([])
  } else {
    take choice.winner
  }

  comparison = classifier.compare(dense, biases, samples)
  Calibration {
    classifier,
    report: CalibrationReport {
      pruning,
      corrections,
      comparison,
      plain_swap_count,
      plain_changed_count,
      without_allowance,
      refused_changed_count,
    },
  }
}

// Describes the winner if the allowance gives up its swaps, and returns none if it stays.
fn Choice.given_up(self, allowance: Size?) -> UsualWinner? {
  if not @is_covered_by(allowance) or @refused(allowance) is not none { return none }
  UsualWinner { swap_count: @winner.pruning.swaps.size, changed_count: @changed_count }
}

// However large the allowance is, calibrating mustn't do worse than plain pruning. If that's all
// that keeps the swaps, this returns how many samples would change without them.
fn Choice.refused(self, allowance: Size?) -> Int? {
  count = @unswapped_changed_count
  if @is_covered_by(allowance) and count > @plain_changed_count { count } else { none }
}

// Whether the winner has swaps, and the allowance is enough to give them up.
fn Choice.is_covered_by(self, allowance: Size?) -> Bool {
  allowed = allowance else return false
  @winner.pruning.swaps.size > 0 and @unswapped_changed_count - @changed_count <= allowed
}

// Whether these are exactly what `prune` gives, with any limit that has it make the same swaps.
spec fn is_plain(dense: Table, packed: Packed, report: Report) -> Bool {
  opaque
  every limit: Size? {
    if prune(dense, limit) returns limited and limited.report.swaps == report.swaps {
      limited == Pruning { packed, report }
    }
  }
}

fn Target.usual_choice(self, max_swaps: Size?) -> Choice {
  spec usual = prune(@dense, max_swaps)
  spec made = usual.report.swaps

  claim succeeds and @is_choice(result, made)
  claim succeeds
    and result.plain_changed_count
      == changed_inputs(@dense, @biases, usual.packed.to_table(), @biases, @samples).size

  Pruning { packed, report } = prune(@dense, max_swaps)
  plain = Candidate {
    classifier: Classifier.new(packed, copy @biases),
    pruning: report,
    corrections: List.filled(@dense.rows, 0),
  }

  prove eighths(8, plain.pruning.swaps.size) == plain.pruning.swaps.size
  plain_changed_count = @count_changed(plain.classifier)
  @choose(plain, plain_changed_count)
}

fn Target.choose(self, take plain: Candidate, plain_changed_count: Int) -> Choice {
  proved require plain.classifier.biases == @biases, @is_candidate(plain, plain.pruning.swaps)
  proved require plain_changed_count == @changes(plain)
  claim succeeds and @is_choice(result, (old plain).pruning.swaps)
  claim succeeds and result.plain_changed_count == plain_changed_count

  swaps = copy plain.pruning.swaps
  var best = plain, fewest = plain_changed_count, unswapped_changed_count = 0
  for step in 0..swap_steps + 1 {
    invariant @is_candidate(best, swaps), fewest == @changes(best), fewest <= plain_changed_count
    invariant every done in 0..step { @leads(best, swaps, done) }
    invariant if step > 0 { @counts_unswapped(unswapped_changed_count) }

    // With few swaps, a step may have the same candidate as the one before it.
    swap_count = step * swaps.size / swap_steps
    prove swap_count == eighths(step, swaps.size)
    prove if step > 0 {
      (step - 1) * swaps.size / swap_steps == eighths(step - 1, swaps.size)
    }

    if step > 0 and swap_count == (step - 1) * swaps.size / swap_steps { continue }

    candidate = @corrected(swaps[..swap_count])
    count = @count_changed(candidate.classifier)
    if step == 0 { unswapped_changed_count = count }
    prove @is_candidate(candidate, swaps)
    prove @leads(candidate, swaps, step)
    prove if count > fewest { @leads(best, swaps, step) }
    prove if count <= fewest {
      every done in 0..step { @leads(candidate, swaps, done) }
    } by {
      lead_passes_on(self, best, candidate, swaps, step)
    }

    // The candidates come in rising order of preference, so the later one takes a tie.
    if count <= fewest { (best, fewest) = (candidate, count) }
  }

  Choice {
    winner: best,
    changed_count: fewest,
    plain_swap_count: swaps.size,
    plain_changed_count,
    unswapped_changed_count,
  }
}

// Prunes with swaps that a search has already found.
fn prune_after(dense: Table, swaps: [Swap]) -> Pruning {
  claim result.report.swaps == swaps, is_plain(dense, result.packed, result.report)
  claim result.packed.rows == dense.rows, result.packed.columns == dense.columns
  claim is_pruned(dense, result.packed.to_table(), order_after(dense.columns, swaps))
  claim is_difference(result.report.discarded, dense, result.packed.to_table())
  claim if swaps.is_empty() { result.packed.has_own_order() }

  prune_as(dense, replay(dense.columns, swaps))
}

fn Target.new(dense: Table, biases: [i32], samples: [List<i8>]) -> Target fails Problem {
  claim succeeds == can_run(dense, biases, samples)
  claim if succeeds {
    result.dense == dense and result.biases == biases and result.samples == samples
  }

  if samples.is_empty() { fail :no_inputs }

  var decisions = List<Int>(), totals = List.filled(dense.columns, 0)
  for number, sample in samples {
    invariant decisions.size == number,
      every done in 0..number { decisions[done] == decision(dense, biases, samples[done]) }

    decisions.push(first_highest(dense_scores(dense, biases, sample)))
    for column, edit total in totals { total += sample[column] }
  }

  Target { dense, biases, samples, decisions, totals }
}

// A corrected bias that wouldn't fit in 32 bits stops at the nearer end.
fn Target.corrected(self, swaps: [Swap]) -> Candidate {
  spec expected = prune_after(@dense, swaps)
  spec pruned = expected.packed.to_table()

  claim succeeds
    and result.classifier.packed == expected.packed
    and result.pruning == expected.report
    and result.pruning.swaps == swaps
    and is_plain(@dense, result.classifier.packed, result.pruning)
    and is_pruned(@dense, pruned, order_after(@dense.columns, swaps))
    and result.classifier.biases == corrected_biases(@dense, @biases, pruned, @samples)
    and are_added(@biases, result.corrections, result.classifier.biases)

  // A row that has room gets its whole correction, whatever the other rows' biases are.
  claim succeeds and every row, added in result.corrections {
    wanted = correction(@dense, pruned, @samples, row)
    if i32.min_value() <= @biases[row] + wanted <= i32.max_value() { added == wanted }
  }

  Pruning { packed, report } = prune_after(@dense, swaps)
  means = List.filled_by(
    @biases.size,
    row => mean_product(report.discarded.row(row), @totals, @samples.size),
  )
  prove every row, mean in means { mean == correction(@dense, pruned, @samples, row) } by {
    shortfall_by_column(@dense, pruned, report.discarded, @samples, row)
  }

  biases = List.filled_by(
    @biases.size,
    row => i32((@biases[row] + means[row]).clamp(i32.min_value(), i32.max_value())),
  )
  corrections = List.filled_by(@biases.size, row => Int(biases[row]) - @biases[row])
  Candidate { classifier: Classifier.new(packed, biases), pruning: report, corrections }
}

// A dense product less a pruned one is the product of the discarded weights. So its sum over the
// samples is their product with the columns' totals, and no sample has to be multiplied.
fn mean_product(discarded: [i8], totals: [Int], sample_count: Size) -> Int {
  require discarded.size == totals.size
  claim result == nearest_mean(
    range_list(0, discarded.size).sum(column => discarded[column] * totals[column]),
    sample_count,
  )

  var sum = 0
  for at, weight in discarded {
    invariant sum == range_list(0, at).sum(column => discarded[column] * totals[column])

    sum += weight * totals[at]
  }

  sum.mul_div(1, sample_count, :half_up) else panic("there's at least one sample")
}

fn Target.count_changed(self, classifier: Classifier) -> Int {
  spec pruned = classifier.packed.to_table()

  proved require classifier.packed.columns == @dense.columns
  claim succeeds
    and result == changed_inputs(@dense, @biases, pruned, classifier.biases, @samples).size

  var count = 0
  for number, sample in @samples {
    // The count is right for the samples so far.
    invariant count
      == changed_inputs(@dense, @biases, pruned, classifier.biases, @samples[..number]).size

    if classifier.decide(sample) != @decisions[number] { count += 1 }
  }

  count
}

pub CalibrationReport is Shown {
  fn text(self) -> Text {
    changed = "{@comparison.changed.size} of {@comparison.input_count}"
    lines = """
      {@pruning}
      Swaps used: {@pruning.swaps.size} of {@plain_swap_count}
      Decisions changed: {changed} ({@plain_changed_count} with plain pruning)
      """

    if @refused_changed_count is some(count) {
      cost = "no swaps would change {count} of {@comparison.input_count}"
      return "{lines}\nAllowance not used: {cost}, more than plain pruning"
    }

    usual = @without_allowance else return lines
    swaps = "{usual.swap_count} of {@plain_swap_count} swaps"
    usual_changed = "{usual.changed_count} of {@comparison.input_count} changed"
    "{lines}\nWithout the allowance: {swaps}, {usual_changed}"
  }
}

// How many of the samples' decisions its classifier changes.
spec fn Calibration.changes(self, dense: Table, biases: [i32], samples: [List<i8>]) -> Int {
  changed_inputs(dense, biases, @classifier.packed.to_table(), @classifier.biases, samples).size
}

// An allowance gives up the usual winner's swaps exactly when the corrected candidate with none
// costs no more than it allows, and does no worse than plain pruning. If only plain pruning
// stands in the way, the report gains that candidate's count. Otherwise it changes nothing.
pub proof fn allowance_is_followed(
  dense: Table,
  biases: [i32],
  samples: [List<i8>],
  max_swaps: Size?,
  allowance: Size,
) {
  claim if calibrate(dense, biases, samples, max_swaps) returns usual
      and calibrate(dense, biases, samples, max_swaps, allowance) returns found
      and prune_after(dense, []) returns unswapped {
    pruned = unswapped.packed.to_table()
    sums = corrected_biases(dense, biases, pruned, samples)
    swap_count = usual.report.pruning.swaps.size
    changed_count = usual.changes(dense, biases, samples)
    count = changed_inputs(dense, biases, pruned, sums, samples).size
    if swap_count == 0 or count > changed_count + allowance {
      found == usual
    } else if count > usual.report.plain_changed_count {
      found.classifier == usual.classifier
        and found.report == CalibrationReport { ..usual.report, refused_changed_count: count }
    } else {
      found.report.without_allowance is some(given_up)
        and given_up.swap_count == swap_count
        and given_up.changed_count == changed_count
        and found.report.refused_changed_count is none
    }
  }
}

// If the allowance was enough and the swaps stayed, the report says why.
pub proof fn unused_allowance_is_explained(
  dense: Table,
  biases: [i32],
  samples: [List<i8>],
  max_swaps: Size?,
  allowance: Size,
) {
  claim if calibrate(dense, biases, samples, max_swaps, allowance) returns found
      and prune_after(dense, []) returns unswapped {
    pruned = unswapped.packed.to_table()
    sums = corrected_biases(dense, biases, pruned, samples)
    count = changed_inputs(dense, biases, pruned, sums, samples).size
    if count <= found.changes(dense, biases, samples) + allowance
        and not found.report.pruning.swaps.is_empty() {
      found.report.refused_changed_count == count and count > found.report.plain_changed_count
    }
  }
}

// An allowance never costs more changed samples than it allows, and never any room.
pub proof fn allowance_does_no_harm(
  dense: Table,
  biases: [i32],
  samples: [List<i8>],
  max_swaps: Size?,
  allowance: Size,
) {
  claim if calibrate(dense, biases, samples, max_swaps) returns usual
      and calibrate(dense, biases, samples, max_swaps, allowance) returns found {
    found.changes(dense, biases, samples) <= usual.changes(dense, biases, samples) + allowance
  }

  claim if calibrate(dense, biases, samples, max_swaps) returns usual
      and calibrate(dense, biases, samples, max_swaps, allowance) returns found {
    found.classifier.to_bytes().size <= usual.classifier.to_bytes().size
  }

  if calibrate(dense, biases, samples, max_swaps) returns usual
      and calibrate(dense, biases, samples, max_swaps, allowance) returns found
      and found.report.without_allowance is not none {
    own_order_saves_smallest(found.classifier, usual.classifier)
  }
}
