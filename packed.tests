import random
import ./model
import ./samples { Sample, drawn_input, drawn_rows, table_of }

fn shuffled(size: Size, seed: u32) -> List<Int> {
  var columns = List.filled_by(size, place => place), rng = random.new(seed)
  rng.shuffle(edit columns)
  columns
}

// Each check is made both with the columns left alone and with them shuffled.
fn orders_to_try(size: Size) -> List<List<Int>> {
  [List.filled_by(size, place => place), shuffled(size, u32(size))]
}

fn packed_in(rows: model.Rows, columns: [Int]) -> Packed {
  pack(table_of(rows), Order.of(columns) else panic("not an order"))
}

fn packed_as_given(rows: model.Rows) -> Packed { pack(table_of(rows), :unchanged(rows[0].size)) }

fn expect_same_survivors(rows: model.Rows) {
  for columns in orders_to_try(rows[0].size) {
    packed = packed_in(rows, columns)
    expect packed.column_order() == columns
    expect packed.to_table() == table_of(model.prune(rows, columns))
  }
}

test "packing keeps what the model keeps" (sample: Sample) { expect_same_survivors(sample.rows()) }

test "packing works on each side of a band, a group, a slice and a tile" {
  rows = drawn_rows(each(1, 15, 16, 17, 33), each(1, 2, 3, 4, 5, 16, 17, 32, 33, 49), :uniform)
  expect_same_survivors(rows)
}

fn packed_size(rows: Size, columns: Size) -> Int {
  packed_as_given(drawn_rows(rows, columns, :uniform)).size_in_bytes()
}

// A group takes 20 bits. A short band only adds the slack for one load: 52 bytes for three rows.
test packed_size {
  16, 32 => 320
  64, 64 => 2560
  3, 256 => 532
}

test "the size counts the column order" {
  expect packed_in(drawn_rows(16, 32, :uniform), shuffled(32, 1)).size_in_bytes() == 320 + 32
}

fn expect_exact_product(rows: model.Rows, input: [i8]) {
  for columns in orders_to_try(input.size) {
    expected = model.multiply(model.prune(rows, columns), input)
    expect packed_in(rows, columns).multiply(input) == expected
  }
}

test "packed multiplication is plain multiplication by the pruned table" (sample: Sample) {
  expect_exact_product(sample.rows(), sample.input())
}

test "multiplication works on each side of a band, a group, a slice and a tile" {
  width = each(1, 2, 3, 4, 5, 16, 17, 32, 33, 49)
  expect_exact_product(
    drawn_rows(each(1, 15, 16, 17, 33), width, :uniform),
    drawn_input(width, :uniform),
  )
}

test "multiplication works across the kernel's runs of columns" {
  width = each(max_run - 1, max_run, max_run + 1, 2 * max_run + 37)
  expect_exact_product(drawn_rows(each(2, 17), width, :uniform), drawn_input(width, :uniform))
}

test "the largest products neither saturate nor wrap" {
  width = 270_000
  (weight, input) = (i8(each(-128, 127)), i8(each(-128, 127)))
  packed = packed_as_given([List.filled(width, weight)])
  expect packed.multiply(List.filled(width, input)) == [width / 2 * Int(weight) * Int(input)]
}

test "multiply_into overwrites its output, unless a size is wrong" {
  packed = packed_as_given([[1, 2, 3, 4], [-8, 7, 0, 0]])
  var output = [55, 66], too_long = [0, 0, 0]
  expect packed.multiply_into([1, 1, 1], edit output) fails :wrong_input_size(4, 3)
  expect packed.multiply_into([1, 1, 1, 1], edit too_long) fails :wrong_output_size(2, 3)
  expect output == [55, 66]

  packed.multiply_into([1, 1, 1, 1], edit output)
  expect output == [7, -1]
}
