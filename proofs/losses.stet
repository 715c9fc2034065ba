// Puts the loss of rules.stet in terms of each group's four magnitudes.
import ../rules { group_loss, group_weights, least_loss, order_after, reduces_loss, row_loss }
import ../search { Swap }
import ../table { Table }

// The magnitude in a place, or zero in the padding of a short group.
pub spec fn size_at(table: Table, row: Int, order: [Int], place: Int) -> u8 {
  table.at(row, order.get(place) else -1).abs()
}

pub spec fn least_pair(a: Int, b: Int, c: Int, d: Int) -> Int {
  opaque
  min(min(min(a + b, a + c), min(a + d, b + c)), min(b + d, c + d))
}

pub spec fn loss_at(table: Table, row: Int, order: [Int], group: Int) -> Int {
  least_pair(
    size_at(table, row, order, 4 * group),
    size_at(table, row, order, 4 * group + 1),
    size_at(table, row, order, 4 * group + 2),
    size_at(table, row, order, 4 * group + 3),
  )
}

pub spec fn size_in(weights: [i8], at: Int) -> Int { Int(weights.get(at) else 0).abs() }

pub proof fn loss_is_least_pair(weights: [i8]) {
  require weights.size <= 4
  claim group_loss(weights) == least_pair(
    size_in(weights, 0),
    size_in(weights, 1),
    size_in(weights, 2),
    size_in(weights, 3),
  )

  sizes = weights.map(weight => Int(weight).abs())
  (a, b, c, d) =
    (size_in(weights, 0), size_in(weights, 1), size_in(weights, 2), size_in(weights, 3))
  if weights.size == 4 {
    prove sizes == [a, b, c, d]
    four_are_sorted(a, b, c, d, sizes.sorted())
  }
}

proof fn four_are_sorted(a: Int, b: Int, c: Int, d: Int, sorted: [Int]) {
  require is_permutation(sorted, [a, b, c, d]),
    sorted.size == 4,
    sorted[0] <= sorted[1] <= sorted[2] <= sorted[3]
  claim sorted[..2].sum() == least_pair(a, b, c, d)

  // Both lists have the same total once each item is capped at the second smallest.
  permutation_sum(sorted, [a, b, c, d], size => min(size, sorted[1]))
}

pub proof fn group_has_loss(table: Table, row: Int, order: [Int], group: Int) {
  require 0 <= 4 * group <= order.size
  claim group_loss(group_weights(table, row, order, group)) == loss_at(table, row, order, group)

  weights = group_weights(table, row, order, group)

  loss_is_least_pair(weights)
}

pub proof fn row_has_loss(table: Table, row: Int, order: [Int]) {
  claim row_loss(table, row, order)
    == range_list(0, order.size.ceil_div(4)).sum(group => loss_at(table, row, order, group))

  prove every group in 0..order.size.ceil_div(4) {
    group_loss(group_weights(table, row, order, group)) == loss_at(table, row, order, group)
  } by {
    group_has_loss(table, row, order, group)
  }

  unfold row_loss(table, row, order)
}

// How much less the first few rows lose in one order than in another.
pub spec fn saved_up_to(table: Table, before: [Int], after: [Int], rows: Int) -> Int {
  if rows <= 0 { return 0 }
  saved_up_to(table, before, after, rows - 1)
    + row_loss(table, rows - 1, before)
    - row_loss(table, rows - 1, after)
}

pub proof fn rows_save_all(table: Table, before: [Int], after: [Int]) {
  claim saved_up_to(table, before, after, table.rows)
    == least_loss(table, before) - least_loss(table, after)
}

pub proof fn swap_changes_two_groups(
  table: Table,
  row: Int,
  order: [Int],
  after: [Int],
  one: Int,
  other: Int,
) {
  require 0 <= one < order.size,
    0 <= other < order.size,
    one / 4 != other / 4,
    after == order.swapped(one, other)
  claim row_loss(table, row, order) - row_loss(table, row, after)
    == loss_at(table, row, order, one / 4)
      - loss_at(table, row, after, one / 4)
      + loss_at(table, row, order, other / 4)
      - loss_at(table, row, after, other / 4)

  row_has_loss(table, row, order)

  sums_differ_twice(
    order.size.ceil_div(4),
    one / 4,
    other / 4,
    group => loss_at(table, row, order, group),
    group => loss_at(table, row, after, group),
  )
}

proof fn sums_differ_twice(count: Int, one: Int, other: Int, f: fn(Int) -> Int, g: fn(Int) -> Int) {
  require 0 <= one < count,
    0 <= other < count,
    one != other,
    every at in 0..count { at == one or at == other or f(at) == g(at) }
  claim range_list(0, count).sum(f) - range_list(0, count).sum(g)
    == f(one) - g(one) + f(other) - g(other)

  sum_differs_at(range_list(0, count), one, f, at => if at == one { g(at) } else { f(at) })
  sum_differs_at(range_list(0, count), other, g, at => if at == one { g(at) } else { f(at) })
}

// The gains add up to all that the swaps saved.
pub proof fn gains_add_up(table: Table, swaps: [Swap], count: Int) {
  require 0 <= count <= swaps.size, every at in 0..swaps.size { reduces_loss(table, swaps, at) }
  decreases count
  claim least_loss(table, order_after(table.columns, swaps[..count]))
      + swaps[..count].sum(made => made.gain)
    == least_loss(table, range_list(0, table.columns))
  claim swaps[..count].sum(made => made.gain) >= count

  if count > 0 { gains_add_up(table, swaps, count - 1) }
}

pub proof fn loss_is_not_negative(table: Table, order: [Int]) {
  claim least_loss(table, order) >= 0

  prove every row in 0..table.rows { row_loss(table, row, order) >= 0 } by {
    row_has_loss(table, row, order)
    prove every group in 0..order.size.ceil_div(4) { loss_at(table, row, order, group) >= 0 }
  }
}
