// Why the loss that a report measures is the one that the search reduced.
part of report

pub proof fn report_has_loss(report: Report, original: Table, pruned: Table, order: [Int]) {
  require is_order(order),
    order.size == original.columns,
    is_pruned(original, pruned, order),
    report.adds_up(original)
  require report.discarded.rows == original.rows, report.discarded.columns == original.columns
  require every at, weight in original.weights {
    pruned.weights[at] + report.discarded.weights[at] == weight
  }

  claim every row, lost in report.lost_by_row { lost == row_loss(original, row, order) }
  claim report.lost_by_row.sum() == least_loss(original, order)

  prove every row, lost in report.lost_by_row { lost == row_loss(original, row, order) } by {
    row_is_discarded(original, pruned, report.discarded, order, row)
  }
}

proof fn row_is_discarded(
  original: Table,
  pruned: Table,
  discarded: Table,
  order: [Int],
  row: Int,
) {
  require is_order(order), is_pruned(original, pruned, order), 0 <= row < original.rows
  require every column in 0..order.size {
    pruned.at(row, column) + discarded.at(row, column) == original.at(row, column)
  }

  claim range_list(0, order.size).sum(column => discarded.at(row, column).abs())
    == row_loss(original, row, order)

  groups_are_discarded(original, pruned, discarded, order, row, order.size.ceil_div(4))
  row_has_loss(original, row, order)
  prove range_list(0, order.size).sum(place => lost_at(discarded, row, order, place))
    == order.sum(column => discarded.at(row, column).abs())
  sum_in_order(order, column => discarded.at(row, column).abs())
}

spec fn lost_at(discarded: Table, row: Int, order: [Int], place: Int) -> Int {
  if order.get(place) is some(column) { discarded.at(row, column).abs() } else { 0 }
}

proof fn groups_are_discarded(
  original: Table,
  pruned: Table,
  discarded: Table,
  order: [Int],
  row: Int,
  groups: Int,
) {
  require is_order(order),
    is_pruned(original, pruned, order),
    0 <= row < original.rows,
    0 <= groups <= order.size.ceil_div(4)
  require every column in 0..order.size {
    pruned.at(row, column) + discarded.at(row, column) == original.at(row, column)
  }

  decreases groups
  claim range_list(0, min(4 * groups, order.size))
      .sum(place => lost_at(discarded, row, order, place))
    == range_list(0, groups).sum(group => loss_at(original, row, order, group))

  if groups > 0 {
    last = groups - 1
    groups_are_discarded(original, pruned, discarded, order, row, last)
    (given, kept) =
      (group_weights(original, row, order, last), group_weights(pruned, row, order, last))
    group_has_loss(original, row, order, last)
    smallest_are_discarded(given, kept)

    four_more(4 * last, order.size, place => lost_at(discarded, row, order, place))
  }
}

spec fn lost_in(given: [i8], kept: [i8], at: Int) -> Int {
  (Int(given.get(at) else 0) - Int(kept.get(at) else 0)).abs()
}

proof fn smallest_are_discarded(given: [i8], kept: [i8]) {
  spec lost = lost_in(given, kept, 0)
    + lost_in(given, kept, 1)
    + lost_in(given, kept, 2)
    + lost_in(given, kept, 3)

  require given.size <= 4, keeps_two_largest(given, kept)

  claim group_loss(given) == lost

  loss_is_least_pair(given)
  prove every one in 0..given.size {
    every other in 0..given.size {
      if keeps_only(given, kept, one, other) { group_loss(given) == lost }
    }
  } by {
    rest_are_least(given, kept, one, other)
  }
}

proof fn rest_are_least(given: [i8], kept: [i8], one: Int, other: Int) {
  require given.size <= 4,
    kept.size == given.size,
    0 <= one < given.size,
    0 <= other < given.size,
    keeps_only(given, kept, one, other)
  claim least_pair(size_in(given, 0), size_in(given, 1), size_in(given, 2), size_in(given, 3))
    == lost_in(given, kept, 0)
      + lost_in(given, kept, 1)
      + lost_in(given, kept, 2)
      + lost_in(given, kept, 3)

  prove every at in 0..4 {
    if at == one or at == other {
      lost_in(given, kept, at) == 0
    } else {
      lost_in(given, kept, at) == size_in(given, at)
        and size_in(given, at) <= min(size_in(given, one), size_in(given, other))
    }
  }
}
