import ./fixtures { swaps_as_tuples }
import ./model
import ./samples { Mix, Sample, drawn_rows, table_of }

// Replays the swaps on the model, one at a time.
fn expect_honest_swaps(rows: model.Rows, arrangement: Arrangement) {
  var order = List.filled_by(rows[0].size, place => place)
  var lost = model.loss(rows, order)
  for made in arrangement.swaps {
    one = order.find(made.column) else panic("not a column")
    other = order.find(made.other_column) else panic("not a column")
    order.swap(one, other)

    lost_after = model.loss(rows, order)
    expect lost_after < lost
    expect lost - lost_after == made.gain
    lost = lost_after
  }

  expect arrangement.columns == order
}

test "every swap reduces the loss by what it says" (sample: Sample) {
  expect_honest_swaps(sample.rows(), arrange(table_of(sample.rows()), none))
}

type Few = Int where 1 <= it <= 9

test "no useful swap is left" (height: Few, width: samples.Width, mix: Mix, seed: u32) {
  rows = drawn_rows(height, width, mix, seed)
  expect model.best_gain(rows, arrange(table_of(rows), none).columns) == 0
}

test "no useful swap is left in a table of many blocks" {
  rows = drawn_rows(5, 203, each(Mix.all))
  arrangement = arrange(table_of(rows), none)
  expect_honest_swaps(rows, arrangement)
  expect model.best_gain(rows, arrangement.columns) == 0
}

test "the swaps are the plain search's" (height: Few, width: samples.Width, mix: Mix, seed: u32) {
  rows = drawn_rows(height, width, mix, seed)
  expect swaps_as_tuples(arrange(table_of(rows), none).swaps) == model.swaps(rows)
}

test "the swaps are the plain search's in a table of many blocks" {
  rows = drawn_rows(5, 150, each(Mix.all))
  expect swaps_as_tuples(arrange(table_of(rows), none).swaps) == model.swaps(rows)
}

test "a table that's priced in strips gets the same swaps" (sample: Sample, strip_height: Few) {
  table = table_of(sample.rows())
  expect arrange(table, none, strip_height) == arrange(table, none)
}

test "crowded weights are spread out, best swap first" {
  arrangement = arrange(table_of([[9, 8, 7, 6, 0, 0, 0, 0]]), none)
  expect arrangement.columns == [4, 5, 2, 3, 0, 1, 6, 7]
  expect arrangement.swaps
    == [Swap { column: 0, other_column: 4, gain: 7 }, Swap { column: 1, other_column: 5, gain: 6 }]
}

test "a swap that changes nothing isn't made" {
  expect arrange(table_of([List.filled(12, i8(each(0, 5, -128)))]), none).swaps.is_empty()
}

test "a swap isn't made for one row at a greater cost to another" {
  rows: model.Rows = [[9, 9, 9, 0, 0], [0, 50, 50, 0, 60], [50, 0, 50, 0, 60], [50, 50, 0, 0, 60]]
  expect model.best_gain(rows, [0, 1, 2, 3, 4]) == 0
  expect arrange(table_of(rows), none).swaps.is_empty()
}

test "a short last group takes part, but stays short" {
  expect arrange(table_of([[5, 6, 7, 8, 0]]), none).columns == [0, 4, 2, 3, 1]
}

test "a limit stops the same search early" (sample: Sample, limit: u8) {
  table = table_of(sample.rows())
  limited = arrange(table, Size(limit % 8))
  expect limited.swaps == arrange(table, none).swaps.first_items(limit % 8)
  expect_honest_swaps(sample.rows(), limited)
}
