// Saving and loading, of both tables and classifiers.
import codec
import random
import ./fixtures {
  classifier_of, one_row, packed_as_given, packed_in, small_input, small_order, small_rows,
  small_table, striped, wider_rows, wider_samples,
}
import ./model
import ./samples { Sample, drawn_rows, orders_to_try, shuffled, table_of }
import ./twooffour { calibrate, prune }

// Two rows of five columns, in the order 4, 1, 2, 3, 0. Later versions have to go on reading these.
const version_1_sample: List<u8> = [
  '2', 'o', 'f', '4', 1,
  0, 0, 0, 0, 0, 0, 0, 2,
  0, 0, 0, 0, 0, 0, 0, 5,
  1, 4, 1, 2, 3, 0,
  0xfd, 9, 4, 0, 0b0100_1110,
  7, 0x80, 6, 0, 0b0100_0100,
]

const version_2_sample: List<u8> = [
  '2', 'o', 'f', '4', 2,
  0xff, 0xff, 0xff, 0xff, 0xff, 0xff, 0xff, 0xfd,
  0xff, 0xff, 0xff, 0xff, 0xff, 0xff, 0xff, 0xfa,
  1, 0b10_001_100, 0b0_000_011_0,
  0xfd, 9, 4, 0, 0b0100_1110,
  7, 0x80, 6, 0, 0b0100_0100,
  0xf1, 0x3f, 0xab, 0xdd,
]

// One row of four columns, with the bias -2. Later versions have to go on reading this.
const classifier_sample: List<u8> = [
  '2', 'o', '4', 'c', 2,
  0xff, 0xff, 0xff, 0xff, 0xff, 0xff, 0xff, 0xfe,
  0xff, 0xff, 0xff, 0xff, 0xff, 0xff, 0xff, 0xfb,
  0,
  3, 4, 0b0000_1110,
  0xfe, 0xff, 0xff, 0xff,
  0x42, 0x74, 0x89, 0xf7,
]

fn small_table_in_version_1() -> List<u8> {
  hex = "326f66340100000000000000020000000000000008010401020300050607f8090703c97f805a05c9"
  codec.from_hex(hex) else panic("it's hexadecimal")
}

// Changes a byte as a faulty writer would, which leaves any checksum right.
fn miswritten(saved: [u8], at: Size, byte: u8) -> List<u8> {
  var bytes = copy saved
  bytes[at] = byte
  if saved[4] == 2 { model.with_checksum(bytes[..bytes.size - 4]) } else { bytes }
}

fn load_with(saved: [u8], at: Size, byte: u8) -> Packed {
  Packed.from_bytes(miswritten(saved, at, byte))
}

// How many of the two loaders accept the bytes. Both take a table, and one takes a classifier.
fn accepting_loaders(bytes: [u8]) -> Int {
  var count = 2
  _ = Packed.from_bytes(bytes) catch _ { count -= 1 }
  _ = Classifier.from_bytes(bytes) catch _ { count -= 1 }
  count
}

// The format, and loading what was saved.

test "the saved format is the documented one" {
  packed = packed_in([[9, 2, -3, 4, 1], [-128, 6, 0, 5, 7]], [4, 1, 2, 3, 0])
  expect packed.to_bytes() == version_2_sample
  expect Packed.from_bytes(version_2_sample) == packed
  expect Packed.from_bytes(version_1_sample) == packed
}

test "a classifier's saved format is the documented one" {
  classifier = classifier_of(one_row, [-2])
  expect classifier.to_bytes() == classifier_sample
  expect Classifier.from_bytes(classifier_sample) == classifier
}

fn expect_saved_as_documented(rows: model.Rows) {
  for columns in orders_to_try(rows[0].size) {
    packed = packed_in(rows, columns)
    saved = packed.to_bytes()
    expect saved == model.saved(rows, columns, 2)
    expect Packed.from_bytes(saved) == packed
    in_version_1 = model.saved(rows, columns, 1)
    expect Packed.from_bytes(in_version_1) == packed
    expect saved.size <= in_version_1.size + 4
  }
}

test "a table is saved as the model saves it, and loads from either version" (sample: Sample) {
  expect_saved_as_documented(sample.rows())
}

test "a table is saved as the model saves it across bands and runs" {
  expect_saved_as_documented(drawn_rows(each(2, 65), run_width + each(0, 1, 37), :uniform))
}

test "a classifier is saved as the model saves it, and loads back equal" (sample: Sample) {
  classifier = classifier_of(sample.rows(), sample.biases())
  saved = classifier.to_bytes()
  expect saved
    == model.saved_classifier(sample.rows(), classifier.packed.column_order(), sample.biases())
  expect saved.size <= classifier.packed.to_bytes().size + 4 * sample.height
  expect Classifier.from_bytes(saved) == classifier
  expect Packed.from_bytes(saved) fails :is_a_classifier
}

test "a saved table reads back the same" (sample: Sample) {
  for columns in orders_to_try(sample.width) {
    packed = packed_in(sample.rows(), columns)
    expect Packed.from_bytes(packed.to_bytes()) == packed
  }
}

test "a saved order reads back at each of its widths" {
  (width, bits_each) = each((256, 8), (260, 9), (65_536, 16), (65_540, 17))
  (rows, columns) = (drawn_rows(1, width, :uniform), shuffled(width, 1))
  packed = packed_in(rows, columns)
  saved = packed.to_bytes()
  expect saved.size
    == header_size + (width * bits_each).ceil_div(8) + (width / 4 * 20).ceil_div(8) + 4
  expect Packed.from_bytes(saved) == packed
  expect Packed.from_bytes(model.saved(rows, columns, 1)) == packed
}

// No table that fits in a test has an order this wide.
test "columns of any width are written as the model writes them" {
  width = each(1..=56)
  columns = [(1 << width) - 1, 0, 1 << (width - 1), 1, 0x5a_c3_96_0f_e1_78_2d % (1 << width)]
  expect order_bytes(columns, width) == model.in_bits(columns, width)
}

test "the small table is saved in version 2, and loads with its order" {
  saved = small_table().to_bytes()
  expect saved.starts_with("2of4") and saved[4] == 2 and saved.size <= 44
  loaded = Packed.from_bytes(saved)
  expect loaded.column_order() == small_order
  expect loaded.multiply(small_input) == [38, 436]
}

test "a table of version 1 loads, and is saved again in version 2" {
  loaded = Packed.from_bytes(small_table_in_version_1())
  expect loaded == small_table()
  expect loaded.to_bytes() == small_table().to_bytes()
}

test "a saved table of either version loads with zero biases" {
  loaded = Classifier.from_bytes(model.saved(small_rows, small_order, each(1, 2)))
  expect loaded == classifier_of(small_rows, [0, 0])
  expect loaded.scores(small_input) == [38, 436]
  expect loaded.decide(small_input) == 1
}

test "spare bits are ignored, and are saved again as zeros" {
  unordered = packed_as_given(one_row).to_bytes()
  expect unordered.size == 29

  (saved, at, written, with_spare_bits) =
    each((unordered, 24, 0x0e, 0xfe), (version_2_sample, 23, 0x06, 0x86))
  expect saved[at] == written
  loaded = load_with(saved, at, u8(with_spare_bits))
  expect loaded == Packed.from_bytes(saved) and loaded.to_bytes() == saved
}

test "a saved order that moves nothing loads as no order at all" {
  packed = packed_as_given(one_row)
  saved = packed.to_bytes()
  with_order = model.with_checksum(concat([saved[..21], [1, 0xe4], saved[22..25]]))
  expect saved.size == 29 and with_order.size == 30

  loaded = Packed.from_bytes(with_order)
  expect loaded == packed and loaded.size_in_bytes() == packed.size_in_bytes()
  expect loaded.to_bytes() == saved
}

// How much room a saved table takes.

// At these widths, README.md promises that four rows save in fewer bytes than dense ones.
type ShrinkingWidth = Int where 64 <= it <= 2048

test "four shuffled rows save in fewer bytes than dense ones" (width: ShrinkingWidth) {
  expect packed_in(drawn_rows(4, width, :uniform), shuffled(width, 1)).to_bytes().size < 4 * width
}

test "a striped table saves in fewer bytes than the dense one" {
  (columns, score) = each((1024, 51_200), (65, 3300), (2048, 102_400))
  pruning = prune(striped(4, columns))
  expect pruning.report.swaps.size == columns / 8 * 2
  saved = pruning.packed.to_bytes()
  expect saved.size < 4 * columns
  expect Packed.from_bytes(saved).multiply(List.filled(columns, i8(1))) == [score; 4]
}

// Bytes that are impossible, whatever their checksum is.

test "an impossible position is refused in any group" {
  saved = model.saved(drawn_rows(1, 280, :uniform), List.filled_by(280, place => place), each(1, 2))
  bytes = miswritten(saved, header_size + 140 + each(0..35), each(0b0100_0101, 0b0011_0100))
  expect Packed.from_bytes(bytes) fails :damaged(:bad_position)
}

test "impossible bytes of version 1 are refused" {
  saved = version_1_sample
  expect load_with(saved, 0, 'x') fails :not_a_packed_table
  expect load_with(saved, 4, 2) fails :damaged(:wrong_size)
  expect load_with(saved, 12, 0) fails :empty_table
  expect load_with(saved, each(5, 6, 13, 14), 0xff) fails :damaged(:wrong_size)
  expect Packed.from_bytes(saved + [0]) fails :damaged(:wrong_size)
  expect load_with(saved, 21, 2) fails :damaged(:bad_order)
  expect load_with(saved, 22, 1) fails :damaged(:bad_order)
  expect load_with(saved, 22, 5) fails :damaged(:bad_order)
  expect load_with(saved, 31, 0b0100_1010) fails :damaged(:bad_position)
  expect load_with(saved, 31, 0b1001_1110) fails :damaged(:bad_position)
  expect load_with(saved, 30, 1) fails :damaged(:bad_position)
}

test "impossible bytes of version 2 are refused, even with the right checksum" {
  saved = version_2_sample
  expect load_with(saved, 0, 'x') fails :not_a_packed_table
  expect load_with(saved, each(12, 20), 0xff) fails :empty_table
  expect load_with(saved, each(5, 6, 12, 13, 14, 20), 0) fails :damaged(:wrong_size)
  expect Packed.from_bytes(model.with_checksum(saved)) fails :damaged(:wrong_size)
  expect load_with(saved, 21, 2) fails :damaged(:bad_order)
  expect load_with(saved, 22, 0b10_001_001) fails :damaged(:bad_order)
  expect load_with(saved, 22, 0b10_001_101) fails :damaged(:bad_order)
  expect load_with(saved, 28, 0b0100_1010) fails :damaged(:bad_position)
  expect load_with(saved, 28, 0b1001_1110) fails :damaged(:bad_position)
  expect load_with(saved, 27, 1) fails :damaged(:bad_position)
}

test "any other version is unknown, however little follows it" {
  version = u8(each(0, 3, 255))
  bytes = miswritten(version_2_sample, 4, version)
  expect Packed.from_bytes(bytes[..each(5..=bytes.size)]) fails :unknown_version(version)
}

test "a classifier has only one version, which has a checksum" {
  version = u8(each(0, 1, 3))
  var saved = classifier_sample
  saved[4] = version
  expect Classifier.from_bytes(saved) fails :unknown_version(version)
}

test "a classifier is refused as a table once its header is whole, whatever follows" {
  var unsealed = copy classifier_sample[..classifier_sample.size - 4]
  unsealed[24] = 0x0b
  bad_position = model.with_checksum(unsealed)
  expect Classifier.from_bytes(bad_position) fails :damaged(:bad_position)
  expect Packed.from_bytes(bad_position) fails :is_a_classifier
  expect Classifier.from_bytes(classifier_sample[..22]) fails :damaged(:wrong_size)
  expect Packed.from_bytes(classifier_sample[..22]) fails :is_a_classifier
}

test "whatever is accepted with one byte miswritten still multiplies exactly" {
  input: List<i8> = [3, -128, 127, 50, -7]
  saved = each(version_1_sample, version_2_sample)
  at = each(0..saved.size)
  for byte in 0..256 {
    packed = load_with(saved, at, u8(byte)) catch _ { continue }
    given = input.first_items(packed.columns)
    expect packed.multiply(given) == packed.to_table().multiply(given)
  }
}

// Bytes that were damaged after they were saved.

test "bytes that are cut short are refused" {
  saved = each(version_1_sample, version_2_sample)
  expect Packed.from_bytes(saved[..each(4..saved.size)]) fails :damaged(:wrong_size)
}

test "both loaders refuse a classifier alike if its header is cut short" {
  (size, problem) = each(
    (21, Problem.damaged(:wrong_size)),
    (3, Problem.not_a_packed_table),
    (0, Problem.not_a_packed_table),
  )
  expect Classifier.from_bytes(classifier_sample[..size]) fails problem
  expect Packed.from_bytes(classifier_sample[..size]) fails problem
}

test "a saved weight that flips from 3 to 131 is refused" {
  var saved = small_table().to_bytes()
  saved[saved.find_bytes([9, 7, 3]).map(at => at + 2) else panic("3 is saved after 9 and 7")] = 131
  expect Packed.from_bytes(saved) fails :damaged(:bad_checksum)
}

test "a saved table with any one byte changed is refused" (sample: Sample, flips: u8) {
  for columns in orders_to_try(sample.width) {
    var saved = packed_in(sample.rows().first_items(4), columns).to_bytes()
    for at in 0..saved.size {
      saved[at] ^= flips
      expect accepting_loaders(saved) == if flips == 0 { 2 } else { 0 }
      saved[at] ^= flips
    }
  }
}

test "a saved table with wider damage is refused" (sample: Sample) {
  saved = packed_in(sample.rows(), shuffled(sample.width, sample.seed)).to_bytes()
  var damaged = copy saved, rng = random.new(sample.seed)
  for _ in 0..20 {
    damaged[rng.below(saved.size)] = u8(rng.below(256))
    expect accepting_loaders(damaged) == if damaged == saved { 2 } else { 0 }
  }
}

test "a changed weight is blamed on the checksum, even in a short group's empty place" {
  var saved = version_2_sample
  saved[24 + each(0, 5) + each(0..4)] ^= each(0x01, 0x80, 0xff)
  expect Packed.from_bytes(saved) fails :damaged(:bad_checksum)
}

test "the small table is refused with any byte changed to any other value" {
  saved = small_table().to_bytes()
  at = each(0..saved.size)
  for flips in 1..256 {
    var damaged = copy saved
    damaged[at] ^= u8(flips)
    expect accepting_loaders(damaged) == 0
  }
}

test "the small table is refused with bytes missing or added" {
  saved = small_table().to_bytes()
  expect accepting_loaders(saved[..each(0..saved.size)]) == 0
  expect Packed.from_bytes(saved + [0]) fails :damaged(:wrong_size)
}

// With four columns, an order of version 1 is as long as a checksum, so the sizes would agree.
test "damage can't pass a table off as version 1" {
  var saved = packed_as_given([[1, 0, 0, 0], [0, 0, 3, 2]]).to_bytes()
  (saved[4], saved[21]) = (1, 1)
  expect Packed.from_bytes(saved) fails :damaged(:wrong_size)
}

test "saved bytes with any one changed load neither way" (sample: Sample, flips: u8) {
  classifier = classifier_of(sample.rows().first_items(4), sample.biases().first_items(4))
  for (saved, loaders) in [(classifier.to_bytes(), 1), (classifier.packed.to_bytes(), 2)] {
    for at in 0..saved.size {
      var damaged = copy saved
      damaged[at] ^= flips
      expect accepting_loaders(damaged) == if flips == 0 { loaders } else { 0 }
    }
  }
}

test "a classifier's damage is reported as a table's is" {
  var changed = classifier_sample
  changed[each(22..classifier_sample.size)] ^= 1
  expect Classifier.from_bytes(changed) fails :damaged(:bad_checksum)
  expect Classifier.from_bytes(classifier_sample + [0]) fails :damaged(:wrong_size)
  expect Classifier.from_bytes(classifier_sample[..classifier_sample.size - 4]) fails :damaged(
    :wrong_size
  )
}

test "version 1 has no checksum, so a changed weight still loads" {
  var saved = small_table_in_version_1()
  saved[33] = 0x83
  expect Packed.from_bytes(saved).multiply(small_input) == [-986, 436]
}

test "a calibrated classifier loads back, but not as a table or with any damage" {
  classifier = calibrate(table_of(wider_rows), [0, 0], wider_samples).classifier
  saved = classifier.to_bytes()
  expect saved.size <= 47
  expect Classifier.from_bytes(saved) == classifier and classifier.biases == [19, 21]
  expect Packed.from_bytes(saved) fails :is_a_classifier
  expect accepting_loaders(saved + [0]) == 0
  for at in 0..saved.size {
    expect accepting_loaders(saved[..at]) == 0
    for flips in 1..256 {
      var damaged = copy saved
      damaged[at] ^= u8(flips)
      expect accepting_loaders(damaged) == 0
    }
  }
}
