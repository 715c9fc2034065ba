// Keeps two weights in every group of four, and multiplies straight from the packed form.

pub module

part allowance, calibration, calibration_report, candidates, proofs/calibration

import ./network { is_order }
import ./order { Order }
import ./packed { dense_scores, first_highest, own_order_saves_smallest, pack }
import ./problem
import ./proofs/losses { gains_add_up }
import ./report { build_report, report_has_loss }
import ./rules {
  are_added, can_run, changed_inputs, corrected_biases, correction, decision, eighths, is_pruned,
  least_loss, nearest_mean, order_after, outranks, reduces_loss, row_loss, shortfall,
}
import ./search { Arrangement, arrange, replay }
import ./table

pub type Gain = search.Gain

pub type Classifier = packed.Classifier
pub type Comparison = packed.Comparison
pub type Damage = problem.Damage
pub type Packed = packed.Packed
pub type Problem = problem.Problem
pub type Report = report.Report
pub type Swap = search.Swap
pub type Table = table.Table

pub data Pruning { packed: Packed, report: Report }

// Swaps columns for as long as that reduces the total magnitude lost, and then keeps the two
// largest magnitudes in each group of four. The search's time grows with the square of the table's
// width. `max_swaps` stops it after that many swaps, which saves no time if fewer are useful. With
// 0, there's no search, and the columns stay where they are.
pub fn prune(original: Table, max_swaps: Size? = none) -> Pruning {
  spec pruned = result.packed.to_table()
  spec grouped = result.packed.column_order()
  spec swaps = result.report.swaps

  claim terminates

  // The order has each column once. Each of its groups keeps two weights unchanged, and discards
  // none that's larger.
  claim grouped.size == original.columns, is_order(grouped)
  claim is_pruned(original, pruned, grouped)

  // The reported swaps are the only ones, and each reduces the total magnitude lost by its gain.
  claim grouped == order_after(original.columns, swaps)
  claim every at in 0..swaps.size { reduces_loss(original, swaps, at) }
  claim if max_swaps is some(limit) { swaps.size <= limit }

  // Nothing is invented or hidden, and the report's losses are the real ones.
  claim result.report.discarded.rows == original.rows
  claim result.report.discarded.columns == original.columns
  claim every at, weight in original.weights {
    pruned.weights[at] + result.report.discarded.weights[at] == weight
  }

  claim result.report.adds_up(original)
  claim every row, lost in result.report.lost_by_row { lost == row_loss(original, row, grouped) }
  claim result.report.lost() == least_loss(original, grouped)
  claim result.report.lost_without_swaps() == least_loss(original, range_list(0, original.columns))

  // Reordering never leaves the caller worse off.
  claim result.report.lost() <= least_loss(original, range_list(0, original.columns)) - swaps.size

  arrangement = arrange(original, max_swaps)
  proof gains_add_up(original, arrangement.swaps, arrangement.swaps.size)
  prune_as(original, arrangement)
}

// Keeps the two largest in each of the arrangement's groups, and reports on the rest.
fn prune_as(original: Table, take arrangement: Arrangement) -> Pruning {
  proved require arrangement.columns.size == original.columns

  order = Order.of(arrangement.columns) else panic("swaps leave every column in one place")
  survivors = pack(original, order)
  spec listed = arrangement.columns
  measured = build_report(original, survivors.to_table(), arrangement.swaps)
  proof report_has_loss(measured, original, survivors.to_table(), listed)
  Pruning { report: measured, packed: survivors }
}
