import ./fixtures { packed_as_given, packed_in }
import ./model
import ./samples { Sample, drawn_input, drawn_rows, orders_to_try, shuffled, table_of }

fn expect_same_survivors(rows: model.Rows) {
  for columns in orders_to_try(rows[0].size) {
    packed = packed_in(rows, columns)
    expect packed.column_order() == columns
    expect packed.to_table() == table_of(model.prune(rows, columns))
  }
}

test "packing keeps what the model keeps" (sample: Sample) { expect_same_survivors(sample.rows()) }

test "packing works on each side of a band, a group, a slice and a tile" {
  rows = drawn_rows(
    each(1, 8, 9, 15, 16, 17, 33, 49, 64, 65, 130),
    each(1, 2, 3, 4, 5, 16, 17, 32, 33, 49),
    :uniform,
  )
  expect_same_survivors(rows)
}

fn packed_size(rows: Size, columns: Size) -> Int {
  packed_as_given(drawn_rows(rows, columns, :uniform)).size_in_bytes()
}

// A group takes 20 bits, and a row has a sum of four bytes for each run. A short band only adds the
// slack for one load: 52 bytes for three rows.
test packed_size {
  16, 32   => 384
  64, 64   => 2816
  3, 256   => 544
  16, 4096 => 41_216
}

test "the size counts the column order" {
  expect packed_in(drawn_rows(16, 32, :uniform), shuffled(32, 1)).size_in_bytes() == 384 + 64
}

fn expect_exact_product(rows: model.Rows, input: [i8]) {
  for columns in orders_to_try(input.size) {
    expected = model.multiply(model.prune(rows, columns), input)
    expect packed_in(rows, columns).multiply(input) == expected
  }
}

test "packed multiplication is plain multiplication by the pruned table" (sample: Sample) {
  expect_exact_product(sample.rows(), sample.input())
}

test "multiplication works on each side of a band, a group, a slice and a tile" {
  width = each(1, 2, 3, 4, 5, 16, 17, 32, 33, 49)
  expect_exact_product(
    drawn_rows(each(1, 8, 9, 15, 16, 17, 33, 49, 64, 65, 130), width, :uniform),
    drawn_input(width, :uniform),
  )
}

test "multiplication works on each side of each count of input vectors" {
  width = 64 * each(1, 2, 3, 4, 5, 8, 9) + each(-1, 0, 1)
  expect_exact_product(drawn_rows(3, width, :uniform), drawn_input(width, :uniform))
}

test "multiplication works across the kernel's runs of columns" {
  width = each(run_width - 1, run_width, run_width + 1, 2 * run_width + 37)
  expect_exact_product(drawn_rows(each(2, 17, 65), width, :uniform), drawn_input(width, :uniform))
}

test "some bands can be multiplied without the others" {
  width = each(37, run_width + 37)
  (first_row, end) = each((0, 64), (64, 192), (128, 200), (192, 200))
  (packed, input) =
    (packed_in(drawn_rows(200, width, :uniform), shuffled(width, 1)), drawn_input(width, :uniform))
  var output = List.filled(end - first_row, 55)
  packed.multiply_rows(first_row, input, edit output)
  expect output == packed.to_table().multiply(input)[first_row..end]
}

test "the largest products neither saturate nor wrap" {
  width = 270_000
  (weight, input) = (i8(each(-128, 127)), i8(each(-128, 127)))
  packed = packed_as_given([List.filled(width, weight)])
  expect packed.multiply(List.filled(width, input)) == [width / 2 * Int(weight) * Int(input)]
}

test "multiply_into overwrites its output, unless a size is wrong" {
  packed = packed_as_given([[1, 2, 3, 4], [-8, 7, 0, 0]])
  var output = [55, 66], too_long = [0, 0, 0]
  expect packed.multiply_into([1, 1, 1], edit output) fails :wrong_input_size(4, 3)
  expect packed.multiply_into([1, 1, 1, 1], edit too_long) fails :wrong_output_size(2, 3)
  expect output == [55, 66]

  packed.multiply_into([1, 1, 1, 1], edit output)
  expect output == [7, -1]
}
