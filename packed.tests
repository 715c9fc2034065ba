import ./model
import ./samples { Sample, drawn_input, drawn_rows, table_of }

test "packing keeps what the model keeps" (sample: Sample) {
  rows = sample.rows()
  expect pack(table_of(rows)).to_table() == table_of(model.prune(rows))
}

test "packing works on each side of a band, a group, a slice and a tile" {
  rows = drawn_rows(each(1, 15, 16, 17, 33), each(1, 2, 3, 4, 5, 16, 17, 32, 33, 49), :uniform)
  expect pack(table_of(rows)).to_table() == table_of(model.prune(rows))
}

fn packed_size(rows: Size, columns: Size) -> Int {
  pack(table_of(drawn_rows(rows, columns, :uniform))).size_in_bytes()
}

// A group takes 20 bits. A short band only adds the slack for one load: 52 bytes for three rows.
test packed_size {
  16, 32 => 320
  64, 64 => 2560
  3, 256 => 532
}

fn expect_exact_product(rows: model.Rows, input: [i8]) {
  expect pack(table_of(rows)).multiply(input) == model.multiply(model.prune(rows), input)
}

test "packed multiplication is plain multiplication by the pruned table" (sample: Sample) {
  expect_exact_product(sample.rows(), sample.input())
}

test "multiplication works on each side of a band, a group, a slice and a tile" {
  width = each(1, 2, 3, 4, 5, 16, 17, 32, 33, 49)
  expect_exact_product(
    drawn_rows(each(1, 15, 16, 17, 33), width, :uniform),
    drawn_input(width, :uniform),
  )
}

test "multiplication works across the kernel's runs of columns" {
  width = each(max_run - 1, max_run, max_run + 1, 2 * max_run + 37)
  expect_exact_product(drawn_rows(each(2, 17), width, :uniform), drawn_input(width, :uniform))
}

test "the largest products neither saturate nor wrap" {
  width = 270_000
  (weight, input) = (i8(each(-128, 127)), i8(each(-128, 127)))
  packed = pack(table_of([List.filled(width, weight)]))
  expect packed.multiply(List.filled(width, input)) == [width / 2 * Int(weight) * Int(input)]
}

test "multiply_into overwrites its output, unless a size is wrong" {
  packed = pack(table_of([[1, 2, 3, 4], [-8, 7, 0, 0]]))
  var output = [55, 66], too_long = [0, 0, 0]
  expect packed.multiply_into([1, 1, 1], edit output) fails :wrong_input_size(4, 3)
  expect packed.multiply_into([1, 1, 1, 1], edit too_long) fails :wrong_output_size(2, 3)
  expect output == [55, 66]

  packed.multiply_into([1, 1, 1, 1], edit output)
  expect output == [7, -1]
}
