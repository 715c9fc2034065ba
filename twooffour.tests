// The rules in NOTES.md, checked through the calls that a user makes.
import ./fixtures { small_rows, striped, swaps_as_tuples }
import ./model { magnitude }
import ./samples { Mix, Sample, drawn_rows, table_of }

test "packed multiplication equals plain multiplication by the pruned table" (sample: Sample) {
  rows = sample.rows()
  pruning = prune(table_of(rows))
  pruned = model.prune(rows, pruning.packed.column_order())
  expect pruning.packed.to_table() == table_of(pruned)
  expect pruning.packed.multiply(sample.input()) == model.multiply(pruned, sample.input())
}

test "no discarded weight is larger than a kept one in its group" (sample: Sample) {
  pruning = prune(table_of(sample.rows()))
  pruned = pruning.packed.to_table()
  for row in 0..pruned.rows {
    for group in pruning.packed.column_order().chunks(4) {
      kept = group.map(column => magnitude(pruned.row(row)[column])).filter(size => size > 0)
      discarded = group.map(column => magnitude(pruning.report.discarded.row(row)[column]))
      expect kept.size <= 2
      expect kept.size == 2 or discarded.all(size => size == 0)
      expect discarded.all(lost => kept.all(size => lost <= size))
    }
  }
}

test "reordering never loses more than leaving the columns alone" (sample: Sample) {
  rows = sample.rows()
  given_order = List.filled_by(sample.width, column => column)
  swapped = prune(table_of(rows))
  unswapped = prune(table_of(rows), max_swaps: 0)
  expect unswapped.packed.column_order() == given_order
  expect unswapped.report.lost() == model.loss(rows, given_order)
  expect swapped.report.lost_without_swaps() == unswapped.report.lost()
  expect swapped.report.lost() <= unswapped.report.lost() - swapped.report.swaps.size
}

// The claims only say that no swap is bad, so they'd let `prune` stop too soon.
test "prune makes the plain search's swaps, up to any limit" {
  rows = drawn_rows(9, 70, each(Mix.all))
  expected = model.swaps(rows)
  expect expected.size > 1
  expect swaps_as_tuples(prune(table_of(rows)).report.swaps) == expected
  for limit in 0..=expected.size + 1 {
    limited = prune(table_of(rows), max_swaps: limit)
    expect swaps_as_tuples(limited.report.swaps) == expected.first_items(limit)
  }
}

test "replaying the first swaps prunes as a limit does" {
  table = table_of(drawn_rows(9, 70, each(Mix.all)))
  swaps = prune(table).report.swaps
  for limit in 0..=swaps.size {
    expect prune_as(table, replay(table.columns, swaps[..limit])) == prune(table, max_swaps: limit)
  }
}

test "pruning a pruned table in its own groups loses nothing more" (sample: Sample) {
  once = prune(table_of(sample.rows()), max_swaps: 0).packed.to_table()
  again = prune(once)
  expect again.report.swaps.is_empty()
  expect again.packed.to_table() == once
}

test "what's kept and what's reported add up to the original" (sample: Sample) {
  original = table_of(sample.rows())
  pruning = prune(original)
  pruned = pruning.packed.to_table()
  discarded = pruning.report.discarded.weights
  for at, weight in original.weights {
    expect [(weight, i8(0)), (i8(0), weight)].has((pruned.weights[at], discarded[at]))
  }

  expect pruning.report.total_magnitude == original.weights.sum(weight => magnitude(weight))
  expect pruning.report.lost() == discarded.sum(weight => magnitude(weight))
  expect pruning.report.discarded_count == discarded.count(weight => weight != 0)
  expect pruning.report.largest_discarded == discarded.map(weight => magnitude(weight)).max()
}

test "an output is off by no more than its row's loss times the largest input" (sample: Sample) {
  input = sample.input()
  pruning = prune(table_of(sample.rows()))
  exact = model.multiply(sample.rows(), input)
  largest = input.map(value => magnitude(value)).max() else panic("an input isn't empty")
  for row, output in pruning.packed.multiply(input) {
    expect (output - exact[row]).abs() <= pruning.report.lost_by_row[row] * largest
  }
}

// A generated test seldom draws a sample this large.
test "the largest samples are pruned and reported as the model says" {
  rows = drawn_rows(36, 70, each(Mix.all))
  pruning = prune(table_of(rows))
  order = pruning.packed.column_order()
  pruned = pruning.packed.to_table()
  expect pruned == table_of(model.prune(rows, order))
  expect pruning.report.lost_by_row == rows.map(row => model.loss([row], order))
  expect pruning.report.lost_without_swaps() == model.loss(rows, order.sorted())
  for at, weight in table_of(rows).weights {
    expect pruned.weights[at] + pruning.report.discarded.weights[at] == weight
  }
}

test "a report prints as a summary" {
  pruning = prune(table_of(small_rows), max_swaps: 1)
  expect pruning.report.lost_by_row == [3, 4]
  expect "{pruning.report}" == """
    Nonzero weights discarded: 3 of 16
    Largest magnitude discarded: 4
    Magnitude lost: 7 of 384 (1.8%)
    Without the 1 column swap: 98 of 384 (25.5%)
    """
}

test "a table of zeros loses nothing" {
  expect "{prune(table_of([[0, 0, 0, 0]])).report}".contains("Magnitude lost: 0 of 0 (0.0%)")
}

test "a report writes a large count of swaps in one way" {
  line = "Without the 1024 column swaps: 413696 of 827392 (50.0%)"
  dense = striped(4, 4096)
  expect "{prune(dense).report}".lines().last() == line
  report = calibrate(dense, [0; 4], [List.filled(4096, i8(1))]).report
  expect "{report}".contains("\n{line}\nSwaps used: 1024 of 1024\n")
}
