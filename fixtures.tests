// Tables that several files of tests share, and short ways to prune them. samples.tests has the
// random ones.
import ./model { Rows }
import ./order { Order }
import ./packed { Classifier, Packed, pack }
import ./samples { table_of }
import ./search { Swap }
import ./table { Table }
import ./twooffour { prune }

pub const one_row: Rows = [[1, 2, 3, 4]]
pub const two_rows: Rows = [[5, 5, 4, 4], [7, 7, 0, 0]]

// README.md's example of pruning, and the order that pruning gives it.
pub const small_rows: Rows = [[9, -8, 7, 1, 0, 2, 0, 3], [-128, 127, 90, 0, 4, 0, 0, 5]]
pub const small_order: List<Int> = [4, 1, 2, 3, 0, 5, 6, 7]
pub const small_input: List<i8> = [1, 2, 3, 4, 5, 6, 7, 8]

pub fn small_table() -> Packed { prune(table_of(small_rows)).packed }

// The example in docs/calibrating.md.
pub const wider_rows: Rows = [[4, 2, 3, 1, 9, 9, 6, 8], [0, 8, 4, 8, 8, 6, 5, 3]]

pub const wider_samples: Rows = [
  [1, 0, 2, 2, 0, 2, 0, 2],
  [0, 1, 3, 0, 1, 1, 3, 0],
  [3, 2, 2, 3, 2, 0, 1, 3],
]

// Half of the groups have four large weights, and the other half have none.
pub fn striped(rows: Size, columns: Size) -> Table {
  row = List.filled_by(columns, column => i8(if column % 8 < 4 { 100 } else { 1 }))
  Table.new(rows, columns, row.repeat(rows))
}

pub fn classifier_of(rows: Rows, take biases: List<i32>) -> Classifier {
  Classifier.new(prune(table_of(rows)).packed, biases)
}

pub fn packed_in(rows: Rows, columns: [Int]) -> Packed {
  require rows.size >= 1, columns.size == rows[0].size

  pack(table_of(rows), Order.of(columns) else panic("not an order"))
}

pub fn packed_as_given(rows: Rows) -> Packed { pack(table_of(rows), :unchanged(rows[0].size)) }

// Each swap's two columns and its gain, as the model lists them.
pub fn swaps_as_tuples(swaps: [Swap]) -> List<(Int, Int, Int)> {
  swaps.map(made => (Int(made.column), Int(made.other_column), Int(made.gain)))
}
