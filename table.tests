import ./model
import ./samples { Sample, table_of }

test "a table holds its weights row by row" {
  table = Table.new(2, 3, [1, 2, 3, -4, 5, -6])
  expect table.row(1) == [-4, 5, -6]
  expect table.multiply([1, 10, 100]) == [321, -554]
}

test "a shape that doesn't match the weights is refused" {
  expect Table.new(0, 4, []) fails :empty_table
  expect Table.new(4, 0, []) fails :empty_table
  expect Table.new(-1, -1, [1]) fails :empty_table
  expect Table.new(2, 2, [1, 2, 3]) fails :wrong_weight_count(2, 2, 3)
  expect Table.new(1 << 32, 1 << 32, []) fails :wrong_weight_count(..)
}

test "plain multiplication refuses an input of the wrong size" {
  expect Table.new(1, 2, [1, 2]).multiply([1, 2, 3]) fails :wrong_input_size(2, 3)
}

test "plain multiplication agrees with the model" (sample: Sample) {
  rows = sample.rows()
  expect table_of(rows).multiply(sample.input()) == model.multiply(rows, sample.input())
}

test "a plain sum may pass 32 bits" {
  lowest = List.filled(200_000, i8(-128))
  expect table_of([lowest]).multiply(lowest) == [200_000 * 128 * 128]
}
