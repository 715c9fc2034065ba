// What pruning discarded. It's measured by comparing the packed table with the original.
part proofs/report

import ./network { is_order }
import ./proofs/losses {
  group_has_loss, least_pair, loss_at, loss_is_least_pair, row_has_loss, size_in,
}
import ./proofs/sums { four_more, sum_in_order }
import ./rules {
  group_loss, group_weights, is_pruned, keeps_only, keeps_two_largest, least_loss, row_loss,
}
import ./search { Swap }
import ./table { Table }

pub data Report {
  // Each discarded weight in its original place, and a zero for each one that was kept.
  discarded: Table,

  // How many discarded weights weren't zero already, and the largest magnitude among them.
  discarded_count: Int,
  largest_discarded: Int,

  // The sum of the magnitudes in the original table.
  total_magnitude: Int,

  // The magnitude that each row lost. Its output is off by at most this times the largest magnitude
  // in the input.
  lost_by_row: List<Int>,

  // The swaps that were accepted, in the order they were made.
  swaps: List<Swap>,
}

// The total magnitude of the discarded weights.
pub fn Report.lost(self) -> Int { @lost_by_row.sum() }

// What would have been lost with the columns left in their original order.
pub fn Report.lost_without_swaps(self) -> Int { @lost() + @swaps.sum(made => made.gain) }

// Whether the counts and totals are those of the original and of the discarded weights.
pub spec fn Report.adds_up(self, original: Table) -> Bool {
  sizes = @discarded.weights.map(weight => Int(weight).abs())
  @discarded_count == @discarded.weights.count(weight => weight != 0)
    and sizes.has(@largest_discarded)
    and (every size in sizes { size <= @largest_discarded })
    and @total_magnitude == original.weights.sum(weight => weight.abs())
    and @lost_by_row.size == original.rows
    and every row, lost in @lost_by_row {
      lost == range_list(0, original.columns).sum(column => @discarded.at(row, column).abs())
    }
}

// Reports on what pruning took from the original.
pub fn build_report(original: Table, take pruned: Table, take swaps: List<Swap>) -> Report {
  require pruned.rows == original.rows, pruned.columns == original.columns
  claim result.discarded.rows == original.rows, result.discarded.columns == original.columns
  claim every at, weight in original.weights {
    pruned.weights[at] + result.discarded.weights[at] == weight
  }

  claim result.adds_up(original), result.swaps == swaps

  // A weight was either kept or zeroed, so its difference fits in an i8.
  var differences = pruned.into_weights()
  subtract_from(original.weights, edit differences)
  discarded = original.with_weights(differences)
  Report {
    discarded_count: nonzero_count(discarded.weights),
    largest_discarded: largest_magnitude(discarded.weights),
    total_magnitude: total_magnitude(original.weights),
    lost_by_row: List.filled_by(original.rows, row => total_magnitude(discarded.row(row))),
    discarded,
    swaps,
  }
}

simd fn subtract_from(whole: [i8], edit part: [i8]) {
  require part.size == whole.size
  claim every at, weight in part { weight == whole[at] - (old part)[at] }

  for at, edit weight in part { weight = whole[at] - weight }
}

simd fn nonzero_count(weights: [i8]) -> Int { weights.count(weight => weight != 0) }

simd fn total_magnitude(weights: [i8]) -> Int {
  claim result == weights.sum(weight => weight.abs())

  var total = 0
  for weight in weights { total += weight.abs() }
  total
}

simd fn largest_magnitude(weights: [i8]) -> Int {
  claim every weight in weights { weight.abs() <= result }
  claim weights.is_empty() or any weight in weights { weight.abs() == result }

  var largest: u8 = 0
  for weight in weights { largest = max(largest, weight.abs()) }
  largest
}

pub Report is Shown {
  fn text(self) -> Text {
    swaps = if @swaps.size == 1 { "1 column swap" } else { "{@swaps.size} column swaps" }
    """
      Nonzero weights discarded: {@discarded_count} of {@discarded.weights.size}
      Largest magnitude discarded: {@largest_discarded}
      Magnitude lost: {share(@lost(), @total_magnitude)}
      Without the {swaps}: {share(@lost_without_swaps(), @total_magnitude)}
      """
  }
}

fn share(part: Int, whole: Int) -> Text {
  percent = if whole == 0 { 0.0 } else { 100.0 * F64(part) / F64(whole) }
  "{part} of {whole} ({percent.to_fixed(1)}%)"
}
