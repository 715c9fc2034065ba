// A dense table of weights, which is what callers start from.
import ./problem { Problem }
import ./rules { is_product }

// The weights are stored row by row. A row gives one output, and a column takes one input.
pub type Table {
  pub readonly rows: Size,
  pub readonly columns: Size,
  pub readonly weights: List<i8>,
} where rows >= 1, columns >= 1, weights.size == rows * columns

pub Table is Equal

// A weight, or zero if the table has no such row or column.
pub spec fn Table.at(self, row: Int, column: Int) -> i8 {
  opaque
  if 0 <= row < @rows and 0 <= column < @columns {
    @weights.get(row * @columns + column) else 0
  } else {
    0
  }
}

pub fn Table.new(rows: Int, columns: Int, take weights: List<i8>) -> Table fails Problem {
  claim succeeds == (rows >= 1 and columns >= 1 and weights.size == rows * columns)
  claim if succeeds {
    result.rows == rows and result.columns == columns and result.weights == weights
  }

  if rows < 1 or columns < 1 { fail :empty_table }
  if rows.checked_mul(columns) != weights.size {
    fail :wrong_weight_count(rows, columns, weights.size)
  }

  Table { rows, columns, weights }
}

// A table of the same shape that holds other weights.
pub fn Table.with_weights(self, take weights: List<i8>) -> Table {
  require weights.size == @weights.size

  Table { rows: @rows, columns: @columns, weights }
}

internal fn Table.into_weights(take self) -> List<i8> { take @weights }

pub fn Table.row(self, row: Int) -> [i8] {
  require 0 <= row < @rows
  claim result.size == @columns
  claim every column, weight in result { weight == @at(row, column) }

  @weights[row * @columns..(row + 1) * @columns]
}

// Plain multiplication: each output is the sum of a row's weights times the inputs.
pub fn Table.multiply(self, input: [i8]) -> List<Int> fails Problem {
  claim succeeds == (input.size == @columns)
  claim if succeeds { is_product(result, self, input) }

  if input.size != @columns { fail :wrong_input_size(@columns, input.size) }
  List.filled_by(@rows, row => dot(@row(row), input))
}

// A product is at most 2^14 in magnitude, so an i32 holds the sum of this many without wrapping.
const products_per_sum = 1 << 16

simd fn dot(weights: [i8], input: [i8]) -> Int {
  require weights.size == input.size
  claim result == range_list(0, input.size).sum(at => weights[at] * input[at])

  var total = 0
  for start in 0..input.size by products_per_sum {
    invariant total == range_list(0, start).sum(at => weights[at] * input[at])

    var sum: i32 = 0
    for at in start..min(start + products_per_sum, input.size) {
      invariant total + sum == range_list(0, at).sum(done => weights[done] * input[done])
      invariant -(at - start) * (1 << 14) <= sum <= (at - start) * (1 << 14)

      sum = sum +% i32(weights[at]) * i32(input[at])
    }

    total += sum
  }

  total
}
