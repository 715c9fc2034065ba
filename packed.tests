import random
import ./fixtures { one_row, packed_as_given, packed_in, small_table }
import ./model
import ./samples { Sample, drawn_input, drawn_rows, orders_to_try, shuffled, table_of }

fn expect_same_survivors(rows: model.Rows) {
  for columns in orders_to_try(rows[0].size) {
    packed = packed_in(rows, columns)
    expect packed.column_order() == columns
    expect packed.to_table() == table_of(model.prune(rows, columns))
  }
}

test "packing keeps what the model keeps" (sample: Sample) { expect_same_survivors(sample.rows()) }

test "packing works on each side of a band, a group, a slice and a tile" {
  rows = drawn_rows(
    each(1, 8, 9, 15, 16, 17, 33, 49, 64, 65, 130),
    each(1, 2, 3, 4, 5, 16, 17, 32, 33, 49),
    :uniform,
  )
  expect_same_survivors(rows)
}

fn packed_size(rows: Size, columns: Size) -> Int {
  packed_as_given(drawn_rows(rows, columns, :uniform)).size_in_bytes()
}

// A group takes 20 bits, and a row has a sum of four bytes for each run. A short band only adds the
// slack for one load: 52 bytes for three rows.
test packed_size {
  16, 32   => 384
  64, 64   => 2816
  3, 256   => 544
  16, 4096 => 41_216
}

test "the size counts the column order" {
  expect packed_in(drawn_rows(16, 32, :uniform), shuffled(32, 1)).size_in_bytes() == 384 + 64
}

fn expect_exact_product(rows: model.Rows, input: [i8]) {
  for columns in orders_to_try(input.size) {
    expected = model.multiply(model.prune(rows, columns), input)
    expect packed_in(rows, columns).multiply(input) == expected
  }
}

test "packed multiplication is plain multiplication by the pruned table" (sample: Sample) {
  expect_exact_product(sample.rows(), sample.input())
}

test "multiplication works on each side of a band, a group, a slice and a tile" {
  width = each(1, 2, 3, 4, 5, 16, 17, 32, 33, 49)
  expect_exact_product(
    drawn_rows(each(1, 8, 9, 15, 16, 17, 33, 49, 64, 65, 130), width, :uniform),
    drawn_input(width, :uniform),
  )
}

test "multiplication works on each side of each count of input vectors" {
  width = 64 * each(1, 2, 3, 4, 5, 8, 9) + each(-1, 0, 1)
  expect_exact_product(drawn_rows(3, width, :uniform), drawn_input(width, :uniform))
}

test "multiplication works across the kernel's runs of columns" {
  width = each(run_width - 1, run_width, run_width + 1, 2 * run_width + 37)
  expect_exact_product(drawn_rows(each(2, 17, 65), width, :uniform), drawn_input(width, :uniform))
}

test "some bands can be multiplied without the others" {
  width = each(37, run_width + 37)
  (first_row, end) = each((0, 64), (64, 192), (128, 200), (192, 200))
  (packed, input) =
    (packed_in(drawn_rows(200, width, :uniform), shuffled(width, 1)), drawn_input(width, :uniform))
  var output = List.filled(end - first_row, 55)
  packed.multiply_rows(first_row, input, edit output)
  expect output == packed.to_table().multiply(input)[first_row..end]
}

test "the largest products neither saturate nor wrap" {
  width = 270_000
  (weight, input) = (i8(each(-128, 127)), i8(each(-128, 127)))
  packed = packed_as_given([List.filled(width, weight)])
  expect packed.multiply(List.filled(width, input)) == [width / 2 * Int(weight) * Int(input)]
}

test "multiply_into overwrites its output, unless a size is wrong" {
  packed = packed_as_given([[1, 2, 3, 4], [-8, 7, 0, 0]])
  var output = [55, 66], too_long = [0, 0, 0]
  expect packed.multiply_into([1, 1, 1], edit output) fails :wrong_input_size(4, 3)
  expect packed.multiply_into([1, 1, 1, 1], edit too_long) fails :wrong_output_size(2, 3)
  expect output == [55, 66]

  packed.multiply_into([1, 1, 1, 1], edit output)
  expect output == [7, -1]
}

// Two rows of five columns, in the order 4, 1, 2, 3, 0. Later versions have to go on reading these.
const version_1_sample: List<u8> = [
  '2', 'o', 'f', '4', 1,
  0, 0, 0, 0, 0, 0, 0, 2,
  0, 0, 0, 0, 0, 0, 0, 5,
  1, 4, 1, 2, 3, 0,
  0xfd, 9, 4, 0, 0b0100_1110,
  7, 0x80, 6, 0, 0b0100_0100,
]

const version_2_sample: List<u8> = [
  '2', 'o', 'f', '4', 2,
  0xff, 0xff, 0xff, 0xff, 0xff, 0xff, 0xff, 0xfd,
  0xff, 0xff, 0xff, 0xff, 0xff, 0xff, 0xff, 0xfa,
  1, 0b10_001_100, 0b0_000_011_0,
  0xfd, 9, 4, 0, 0b0100_1110,
  7, 0x80, 6, 0, 0b0100_0100,
  0xf1, 0x3f, 0xab, 0xdd,
]

test "the saved format is the documented one" {
  packed = packed_in([[9, 2, -3, 4, 1], [-128, 6, 0, 5, 7]], [4, 1, 2, 3, 0])
  expect packed.to_bytes() == version_2_sample
  expect Packed.from_bytes(version_2_sample) == packed
  expect Packed.from_bytes(version_1_sample) == packed
}

fn expect_saved_as_documented(rows: model.Rows) {
  for columns in orders_to_try(rows[0].size) {
    packed = packed_in(rows, columns)
    saved = packed.to_bytes()
    expect saved == model.saved(rows, columns, 2)
    expect Packed.from_bytes(saved) == packed
    in_version_1 = model.saved(rows, columns, 1)
    expect Packed.from_bytes(in_version_1) == packed
    expect saved.size <= in_version_1.size + 4
  }
}

test "a table is saved as the model saves it, and loads from either version" (sample: Sample) {
  expect_saved_as_documented(sample.rows())
}

test "a table is saved as the model saves it across bands and runs" {
  expect_saved_as_documented(drawn_rows(each(2, 65), run_width + each(0, 1, 37), :uniform))
}

// Changes a byte as a faulty writer would, which leaves any checksum right.
fn miswritten(saved: [u8], at: Size, byte: u8) -> List<u8> {
  var bytes = copy saved
  bytes[at] = byte
  if saved[4] == 2 { model.with_checksum(bytes[..bytes.size - 4]) } else { bytes }
}

test "an impossible position is refused in any group" {
  saved = model.saved(drawn_rows(1, 280, :uniform), List.filled_by(280, place => place), each(1, 2))
  bytes = miswritten(saved, header_size + 140 + each(0..35), each(0b0100_0101, 0b0011_0100))
  expect Packed.from_bytes(bytes) fails :damaged(:bad_position)
}

test "a saved table reads back the same" (sample: Sample) {
  for columns in orders_to_try(sample.width) {
    packed = packed_in(sample.rows(), columns)
    expect Packed.from_bytes(packed.to_bytes()) == packed
  }
}

test "a saved order reads back at each of its widths" {
  (width, bits_each) = each((256, 8), (260, 9), (65_536, 16), (65_540, 17))
  (rows, columns) = (drawn_rows(1, width, :uniform), shuffled(width, 1))
  packed = packed_in(rows, columns)
  saved = packed.to_bytes()
  expect saved.size
    == header_size + (width * bits_each).ceil_div(8) + (width / 4 * 20).ceil_div(8) + 4
  expect Packed.from_bytes(saved) == packed
  expect Packed.from_bytes(model.saved(rows, columns, 1)) == packed
}

// No table that fits in a test has an order this wide.
test "columns of any width are written as the model writes them" {
  width = each(1..=56)
  columns = [(1 << width) - 1, 0, 1 << (width - 1), 1, 0x5a_c3_96_0f_e1_78_2d % (1 << width)]
  expect order_bytes(columns, width) == model.in_bits(columns, width)
}

fn load_with(saved: [u8], at: Size, byte: u8) -> Packed {
  Packed.from_bytes(miswritten(saved, at, byte))
}

test "impossible bytes of version 1 are refused" {
  saved = version_1_sample
  expect load_with(saved, 0, 'x') fails :not_a_packed_table
  expect load_with(saved, 4, 2) fails :damaged(:wrong_size)
  expect load_with(saved, 12, 0) fails :empty_table
  expect load_with(saved, each(5, 6, 13, 14), 0xff) fails :damaged(:wrong_size)
  expect Packed.from_bytes(saved + [0]) fails :damaged(:wrong_size)
  expect load_with(saved, 21, 2) fails :damaged(:bad_order)
  expect load_with(saved, 22, 1) fails :damaged(:bad_order)
  expect load_with(saved, 22, 5) fails :damaged(:bad_order)
  expect load_with(saved, 31, 0b0100_1010) fails :damaged(:bad_position)
  expect load_with(saved, 31, 0b1001_1110) fails :damaged(:bad_position)
  expect load_with(saved, 30, 1) fails :damaged(:bad_position)
}

test "impossible bytes of version 2 are refused, even with the right checksum" {
  saved = version_2_sample
  expect load_with(saved, 0, 'x') fails :not_a_packed_table
  expect load_with(saved, each(12, 20), 0xff) fails :empty_table
  expect load_with(saved, each(5, 6, 12, 13, 14, 20), 0) fails :damaged(:wrong_size)
  expect Packed.from_bytes(model.with_checksum(saved)) fails :damaged(:wrong_size)
  expect load_with(saved, 21, 2) fails :damaged(:bad_order)
  expect load_with(saved, 22, 0b10_001_001) fails :damaged(:bad_order)
  expect load_with(saved, 22, 0b10_001_101) fails :damaged(:bad_order)
  expect load_with(saved, 28, 0b0100_1010) fails :damaged(:bad_position)
  expect load_with(saved, 28, 0b1001_1110) fails :damaged(:bad_position)
  expect load_with(saved, 27, 1) fails :damaged(:bad_position)
}

test "any other version is unknown, however little follows it" {
  version = u8(each(0, 3, 255))
  bytes = miswritten(version_2_sample, 4, version)
  expect Packed.from_bytes(bytes[..each(5..=bytes.size)]) fails :unknown_version(version)
}

test "bytes that are cut short are refused" {
  saved = each(version_1_sample, version_2_sample)
  expect Packed.from_bytes(saved[..each(4..saved.size)]) fails :damaged(:wrong_size)
}

test "whatever is accepted with one byte miswritten still multiplies exactly" {
  input: List<i8> = [3, -128, 127, 50, -7]
  saved = each(version_1_sample, version_2_sample)
  at = each(0..saved.size)
  for byte in 0..256 {
    packed = load_with(saved, at, u8(byte)) catch _ { continue }
    given = input.first_items(packed.columns)
    expect packed.multiply(given) == packed.to_table().multiply(given)
  }
}

test "a saved weight that flips from 3 to 131 is refused" {
  var saved = small_table().to_bytes()
  saved[saved.find_bytes([9, 7, 3]).map(at => at + 2) else panic("3 is saved after 9 and 7")] = 131
  expect Packed.from_bytes(saved) fails :damaged(:bad_checksum)
}

fn is_refused(bytes: [u8]) -> Bool {
  _ = Packed.from_bytes(bytes) catch _ { return true }
  false
}

test "a saved table with any one byte changed is refused" (sample: Sample, flips: u8) {
  for columns in orders_to_try(sample.width) {
    var saved = packed_in(sample.rows().first_items(4), columns).to_bytes()
    for at in 0..saved.size {
      saved[at] ^= flips
      expect is_refused(saved) == (flips != 0)
      saved[at] ^= flips
    }
  }
}

test "a saved table with wider damage is refused" (sample: Sample) {
  saved = packed_in(sample.rows(), shuffled(sample.width, sample.seed)).to_bytes()
  var damaged = copy saved, rng = random.new(sample.seed)
  for _ in 0..20 {
    damaged[rng.below(saved.size)] = u8(rng.below(256))
    expect is_refused(damaged) == (damaged != saved)
  }
}

test "a changed weight is blamed on the checksum, even in a short group's empty place" {
  var saved = version_2_sample
  saved[24 + each(0, 5) + each(0..4)] ^= each(0x01, 0x80, 0xff)
  expect Packed.from_bytes(saved) fails :damaged(:bad_checksum)
}

test "the small table is refused with any byte changed to any other value" {
  saved = small_table().to_bytes()
  at = each(0..saved.size)
  for flips in 1..256 {
    var damaged = copy saved
    damaged[at] ^= u8(flips)
    expect is_refused(damaged)
  }
}

test "the small table is refused with bytes missing or added" {
  saved = small_table().to_bytes()
  expect is_refused(saved[..each(0..saved.size)])
  expect Packed.from_bytes(saved + [0]) fails :damaged(:wrong_size)
}

// With four columns, an order of version 1 is as long as a checksum, so the sizes would agree.
test "damage can't pass a table off as version 1" {
  var saved = packed_as_given([[1, 0, 0, 0], [0, 0, 3, 2]]).to_bytes()
  (saved[4], saved[21]) = (1, 1)
  expect Packed.from_bytes(saved) fails :damaged(:wrong_size)
}

type ClassifierWidth = Int where 64 <= it <= 2048

test "four shuffled rows save in fewer bytes than dense ones" (width: ClassifierWidth) {
  expect packed_in(drawn_rows(4, width, :uniform), shuffled(width, 1)).to_bytes().size < 4 * width
}

test "spare bits are ignored, and are saved again as zeros" {
  unordered = packed_as_given(one_row).to_bytes()
  expect unordered.size == 29

  (saved, at, written, with_spare_bits) =
    each((unordered, 24, 0x0e, 0xfe), (version_2_sample, 23, 0x06, 0x86))
  expect saved[at] == written
  loaded = load_with(saved, at, u8(with_spare_bits))
  expect loaded == Packed.from_bytes(saved) and loaded.to_bytes() == saved
}

test "a saved order that moves nothing loads as no order at all" {
  packed = packed_as_given(one_row)
  saved = packed.to_bytes()
  with_order = model.with_checksum(concat([saved[..21], [1, 0xe4], saved[22..25]]))
  expect saved.size == 29 and with_order.size == 30

  loaded = Packed.from_bytes(with_order)
  expect loaded == packed and loaded.size_in_bytes() == packed.size_in_bytes()
  expect loaded.to_bytes() == saved
}
