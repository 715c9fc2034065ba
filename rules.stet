// The words that the package's promises are made in. They follow SPEC.md, and call none of the code
// that they judge.
import ./proofs/losses { loss_is_least_pair }
import ./search { Swap }
import ./table { Table }

// Plain multiplication, in exact arithmetic.
pub spec fn row_product(table: Table, input: [i8], row: Int) -> Int {
  range_list(0, input.size).sum(column => table.at(row, column) * input[column])
}

pub spec fn is_product(output: [Int], table: Table, input: [i8]) -> Bool {
  output.size == table.rows
    and input.size == table.columns
    and every row, total in output { total == row_product(table, input, row) }
}

// A row's product plus its bias.
pub spec fn score(table: Table, biases: [i32], input: [i8], row: Int) -> Int {
  row_product(table, input, row) + (biases.get(row) else 0)
}

pub spec fn are_scores(output: [Int], table: Table, biases: [i32], input: [i8]) -> Bool {
  output.size == table.rows
    and every row, total in output { total == score(table, biases, input, row) }
}

// The row with the highest score, and the first of those that tie.
pub spec fn decision(table: Table, biases: [i32], input: [i8]) -> Int {
  best_row(table, biases, input, table.rows)
}

// The same, among the first few rows.
pub spec fn best_row(table: Table, biases: [i32], input: [i8], rows: Int) -> Int {
  claim 0 <= result < max(rows, 1)
  claim every row in 0..rows {
    lead = score(table, biases, input, result) - score(table, biases, input, row)
    lead > 0 or (lead == 0 and result <= row)
  }

  if rows <= 1 { return 0 }
  best = best_row(table, biases, input, rows - 1)
  if score(table, biases, input, rows - 1) > score(table, biases, input, best) {
    rows - 1
  } else {
    best
  }
}

// Whether there's a bias for each row, and one or more inputs with a number for each column.
pub spec fn can_run(table: Table, biases: [i32], inputs: [List<i8>]) -> Bool {
  biases.size == table.rows
    and inputs.size >= 1
    and every input in inputs { input.size == table.columns }
}

// The numbers of the inputs that two tables, each with its biases, decide differently.
pub spec fn changed_inputs(
  dense: Table,
  biases: [i32],
  pruned: Table,
  pruned_biases: [i32],
  inputs: [List<i8>],
) -> [Int] {
  last = inputs.last() else return []
  earlier = changed_inputs(dense, biases, pruned, pruned_biases, inputs[..inputs.size - 1])
  if decision(dense, biases, last) == decision(pruned, pruned_biases, last) {
    earlier
  } else {
    earlier + [inputs.size - 1]
  }
}

// The largest magnitude of the difference between a row's two scores.
pub spec fn largest_error(
  dense: Table,
  biases: [i32],
  pruned: Table,
  pruned_biases: [i32],
  inputs: [List<i8>],
  row: Int,
) -> Int {
  last = inputs.last() else return 0
  earlier = largest_error(dense, biases, pruned, pruned_biases, inputs[..inputs.size - 1], row)
  max(earlier, (score(dense, biases, last, row) - score(pruned, pruned_biases, last, row)).abs())
}

// The sum, over the samples, of a row's dense product less its pruned one.
pub spec fn shortfall(dense: Table, pruned: Table, samples: [List<i8>], row: Int) -> Int {
  last = samples.last() else return 0
  shortfall(dense, pruned, samples[..samples.size - 1], row)
    + row_product(dense, last, row)
    - row_product(pruned, last, row)
}

// The integer that's nearest to a mean, with halves away from zero.
pub spec fn nearest_mean(total: Int, count: Int) -> Int {
  opaque
  if count <= 0 {
    0
  } else if total >= 0 {
    (2 * total + count) / (2 * count)
  } else {
    -((count - 2 * total) / (2 * count))
  }
}

pub spec fn correction(dense: Table, pruned: Table, samples: [List<i8>], row: Int) -> Int {
  nearest_mean(shortfall(dense, pruned, samples, row), samples.size)
}

// The nearest number that fits in 32 bits.
pub spec fn nearest_bias(wanted: Int) -> i32 {
  i32.of(wanted) else if wanted < 0 { i32.min_value() } else { i32.max_value() }
}

// Each bias with as much of its own row's correction as fits.
pub spec fn corrected_biases(
  dense: Table,
  biases: [i32],
  pruned: Table,
  samples: [List<i8>],
) -> [i32] {
  opaque
  range_list(0, biases.size)
    .map(row => nearest_bias(biases[row] + correction(dense, pruned, samples, row)))
}

// How many of plain pruning's swaps a candidate uses.
pub spec fn eighths(step: Int, swaps: Int) -> Int {
  opaque

  require 0 <= step <= 8, swaps >= 0

  claim 0 <= result <= swaps

  step * swaps / 8
}

pub spec fn are_added(biases: [i32], corrections: [Int], new_biases: [i32]) -> Bool {
  corrections.size == biases.size
    and new_biases.size == biases.size
    and every row, bias in new_biases { bias == biases[row] + corrections[row] }
}

// Whether a table with its own biases and count of swaps does at least as well as a rival that's
// corrected. A tie goes to a corrected one, and then to the most swaps.
pub spec fn outranks(
  table: Table,
  own_biases: [i32],
  swaps: Int,
  rival: Table,
  rival_swaps: Int,
  dense: Table,
  biases: [i32],
  samples: [List<i8>],
) -> Bool {
  rival_biases = corrected_biases(dense, biases, rival, samples)
  lead = changed_inputs(dense, biases, rival, rival_biases, samples).size
    - changed_inputs(dense, biases, table, own_biases, samples).size
  lead > 0
    or (lead == 0
      and corrected_biases(dense, biases, table, samples) == own_biases
      and swaps >= rival_swaps)
}

// One row's weights in a group of the order. The last group may be short.
pub spec fn group_weights(table: Table, row: Int, order: [Int], group: Int) -> [i8] {
  require 0 <= 4 * group <= order.size

  order[4 * group..min(4 * group + 4, order.size)].map(column => table.at(row, column))
}

// Two weights are kept unchanged, or the only one. The rest become zero, and none of those was
// larger in magnitude than a kept one. A tie goes to the earlier.
pub spec fn keeps_two_largest(given: [i8], pruned: [i8]) -> Bool {
  opaque
  pruned.size == given.size and any one in 0..given.size {
    any other in 0..given.size { keeps_only(given, pruned, one, other) }
  }
}

pub spec fn keeps_only(given: [i8], pruned: [i8], one: Int, other: Int) -> Bool {
  require pruned.size == given.size, 0 <= one < given.size, 0 <= other < given.size

  (one != other or given.size == 1) and every at in 0..given.size {
    if at == one or at == other {
      pruned[at] == given[at]
    } else {
      pruned[at] == 0 and beats(given, one, at) and beats(given, other, at)
    }
  }
}

spec fn beats(given: [i8], kept: Int, lost: Int) -> Bool {
  require 0 <= kept < given.size, 0 <= lost < given.size

  (larger, smaller) = (Int(given[kept]).abs(), Int(given[lost]).abs())
  larger > smaller or (larger == smaller and kept < lost)
}

// Whether every group of the order has kept its two largest, in every row.
pub spec fn is_pruned(original: Table, pruned: Table, order: [Int]) -> Bool {
  pruned.rows == original.rows
    and pruned.columns == original.columns
    and every row in 0..original.rows {
      every group in 0..order.size.ceil_div(4) {
        keeps_two_largest(
          group_weights(original, row, order, group),
          group_weights(pruned, row, order, group),
        )
      }
    }
}

// The magnitude that a group loses by keeping its two largest.
pub spec fn group_loss(weights: [i8]) -> Int {
  opaque
  sizes = weights.map(weight => Int(weight).abs()).sorted()
  sizes[..max(sizes.size - 2, 0)].sum()
}

pub spec fn row_loss(table: Table, row: Int, order: [Int]) -> Int {
  opaque
  range_list(0, order.size.ceil_div(4))
    .sum(group => group_loss(group_weights(table, row, order, group)))
}

// The magnitude that's lost if every group of the order keeps its two largest.
pub spec fn least_loss(table: Table, order: [Int]) -> Int {
  opaque
  range_list(0, table.rows).sum(row => row_loss(table, row, order))
}

// The order after some swaps, starting from the caller's own.
pub spec fn order_after(columns: Int, swaps: [Swap]) -> [Int] {
  claim result.size == max(columns, 0)

  made = swaps.last() else return range_list(0, columns)
  order_after(columns, swaps[..swaps.size - 1]).map(column => {
    if column == made.column {
      Int(made.other_column)
    } else if column == made.other_column {
      Int(made.column)
    } else {
      column
    }
  })
}

// Whether a swap lowered the total magnitude lost, and by the gain that it reports.
pub spec fn reduces_loss(table: Table, swaps: [Swap], at: Int) -> Bool {
  require 0 <= at < swaps.size

  before = least_loss(table, order_after(table.columns, swaps[..at]))
  after = least_loss(table, order_after(table.columns, swaps[..at + 1]))
  after < before and before - after == swaps[at].gain
}

// These examples were worked out by hand, and keep the words above from drifting.
pub proof fn words_fit_examples() {
  claim keeps_two_largest([1, -9, 3, 7], [0, -9, 0, 7])
  claim keeps_two_largest([127, 127, -128], [127, 0, -128])
  claim not keeps_two_largest([1, -9, 3, 7], [0, 0, 3, 7])
  claim not keeps_two_largest([1, -9, 3, 7], [0, -9, 0, 0])
  claim not keeps_two_largest([1, -9, 3, 7], [0, -9, 3, 7])
  claim not keeps_two_largest([1, -9, 3, 7], [0, 9, 0, 7])
  claim not keeps_two_largest([5, 5, 5, 5], [0, 0, 5, 5])
  claim group_loss([1, -9, 3, 7]) == 4 by { loss_is_least_pair([1, -9, 3, 7]) }
  claim group_loss([127, 127, -128]) == 127 by { loss_is_least_pair([127, 127, -128]) }
  claim group_loss([8, 9]) == 0
  claim nearest_mean(5, 2) == 3, nearest_mean(-5, 2) == -3
  claim nearest_mean(4, 3) == 1, nearest_mean(-4, 3) == -1, nearest_mean(5, 3) == 2
  claim nearest_bias(-7) == -7, nearest_bias(2_147_483_648) == 2_147_483_647
  claim nearest_bias(-2_147_483_649) == -2_147_483_648
}
