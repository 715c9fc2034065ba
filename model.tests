// A slow and obvious version of the package, written from the spec's words. It works on plain lists
// of rows, and calls none of the package's code.

pub type Rows = List<List<i8>>

pub fn multiply(rows: Rows, input: [i8]) -> List<Int> {
  rows.map(row => {
    var sum = 0
    for column, weight in row { sum += Int(weight) * Int(input[column]) }
    sum
  })
}
