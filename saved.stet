// A packed table or a classifier as bytes, so that it can be pruned on one machine and used on
// another. The format doesn't depend on how the tiles lie in memory. docs/format.md describes it,
// for other programs to read.
part of packed

const header_size = 22
const bias_size = 4

// What saved bytes can be. Version 1 is only read. The two magics differ in two bytes, so that one
// changed byte can't turn a table into a classifier, or back.
table Format   | magic: Str | version: u8 | bias_bytes_per_row: Size | checksum_size: Size {
  table_1      | "2of4"     | 1           | 0                        | 0
  table_2      | "2of4"     | 2           | 0                        | 4
  classifier_2 | "2o4c"     | 2           | bias_size                | 4
}

data Header { format: Format, rows: Size, columns: Size, is_reordered: Bool }
  where rows >= 1, columns >= 1

fn Header.bits_per_column(self) -> Size {
  needed = (@columns - 1).bit_width()
  if @format.version == 1 { needed.round_up(8) } else { needed }
}

fn Header.order_size(self) -> Int {
  if @is_reordered { (@columns * @bits_per_column()).ceil_div(8) } else { 0 }
}

fn row_size(groups: Size) -> Int { 2 * groups + groups.ceil_div(2) }

// Where each section after the order begins, and where the bytes end. The order follows the header.
// A section that these bytes don't have is empty.
data Sections { rows: Int, biases: Int, checksum: Int, end: Int }

inline fn Header.sections(self) -> Sections {
  rows = header_size + @order_size()
  biases = rows + @rows * row_size(@columns.ceil_div(group_size))
  checksum = biases + @rows * @format.bias_bytes_per_row
  Sections { rows, biases, checksum, end: checksum + @format.checksum_size }
}

// A false header may have counts so large that working out its sections would overflow.
inline fn Header.has_size(self, size: Size) -> Bool {
  rows_size = @rows.checked_mul(row_size(@columns.ceil_div(group_size))) else return false
  rows_size <= size and @sections().end == size
}

fn Packed.header(self, format: Format) -> Header {
  Header { format, rows: @rows, columns: @columns, is_reordered: @order is not :unchanged(_) }
}

pub fn Packed.to_bytes(self) -> List<u8> {
  claim never panics
  claim terminates

  // What's loaded is exactly what was saved.
  claim Packed.from_bytes(result) == self

  // The bytes are in the documented format.
  claim read_header(result) == @header(:table_2), @header(:table_2).holds(result, self)

  // The table takes less room than the dense one, whatever its order.
  claim if @rows >= 4 and 64 <= @columns <= 2048 { result.size < @rows * @columns }

  // No table takes more than four bytes over its size in version 1.
  claim result.size <= @header(:table_1).size() + 4

  var out = @unsealed_bytes(:table_2)
  spec unsealed = out
  seal(edit out)
  proof sealed_bytes_hold(@header(:table_2), unsealed, out, self)
  proof saved_table_shrinks(@header(:table_2))
  proof held_table_loads(@header(:table_2), out, self)
  out
}

pub fn Classifier.to_bytes(self) -> List<u8> {
  claim never panics
  claim terminates

  // What's loaded is exactly what was saved, and the biases can't be dropped on the way.
  claim Classifier.from_bytes(result) == self
  claim Packed.from_bytes(result) fails :is_a_classifier

  // It's saved as its table is, with four more bytes for each row.
  claim read_header(result) == @packed.header(:classifier_2), read_header(result).is_intact(result)
  claim result.size == @packed.to_bytes().size + 4 * @packed.rows

  header = @packed.header(:classifier_2)
  var out = @packed.unsealed_bytes(header.format)
  spec unsealed = out
  sections = header.sections()
  write_biases(@biases, edit out[sections.biases..sections.checksum])
  spec saved_biases = header.biases_part(out)
  seal(edit out)
  proof sealed_bytes_hold(header, unsealed, out, @packed)
  prove header.biases_part(out) == saved_biases
  prove header.has_biases(out, @biases)
  proof held_table_loads(header, out, @packed)
  out
}

// Writes the header, the order and the rows, and leaves room for any biases and the checksum.
fn Packed.unsealed_bytes(self, format: Format) -> List<u8> {
  proved require format.version == 2
  claim never panics
  claim terminates
  claim @header(format).is_laid_out(result, self)

  header = @header(format)
  sections = header.sections()
  var out = List.filled(sections.end, u8(0))
  write_header(header, edit out[..header_size])
  if header.is_reordered {
    order = order_bytes(@column_order(), header.bits_per_column())
    out[header_size..sections.rows].copy_from(order)
  }

  @write_rows(edit out[sections.rows..sections.biases])
  prove @order.listed() == header.saved_order(header.order_part(out))
  out
}

// Fills in the last four bytes with the checksum of the rest.
fn seal(edit bytes: [u8]) {
  spec end = bytes.size - 4

  proved require bytes.size >= 4
  claim bytes[..end] == (old bytes)[..end], bytes.load_le32(end) == crc32_of(0, bytes[..end])

  at = bytes.size - 4
  bytes.store_le32(at, crc32(0, bytes[..at]))
}

fn write_header(header: Header, edit bytes: [u8]) {
  proved require header.format.version == 2, bytes.size == header_size
  claim read_header(bytes) == header

  bytes[..4].copy_from(header.format.magic)
  bytes[4] = header.format.version

  // The counts are inverted so that version 1 finds them impossible. Otherwise damage to the
  // version's byte could get a table loaded without a look at its checksum.
  bytes.store_be64(5, ~u64(header.rows))
  bytes.store_be64(13, ~u64(header.columns))
  bytes[21] = if header.is_reordered { 1 } else { 0 }
}

fn order_bytes(order: [Int], width: Size) -> List<u8> {
  require width <= 56
  proved require every column in order { 0 <= column < 1 << width }
  claim result.size == (order.size * width).ceil_div(8)
  claim every place, column in order { low_bits.number_at(result, place * width, width) == column }

  var writer = low_bits.Writer.new()
  for place, column in order {
    // The columns so far are in the writer, with no gaps.
    invariant writer.position() == place * width
    invariant every done in 0..place { writer.number_at(done * width, width) == order[done] }

    spec before = writer
    put_bits(edit writer, column, width)
    prove every done in 0..place { writer.number_at(done * width, width) == order[done] } by {
      number_is_kept(before, writer, done * width, width)
    }
  }

  spec unpadded = writer
  writer.align()
  prove every place, column in order {
    low_bits.number_at(writer.out, place * width, width) == column
  } by {
    low_bits.written_number_reads_back(
      writer.out,
      unpadded.out,
      unpadded.out.size,
      unpadded.buffer,
      place * width,
      width,
    )
  }

  writer.finish()
}

// The writer takes at most 32 bits at a time.
fn put_bits(edit writer: low_bits.Writer, number: Int, width: Size) {
  proved require width <= 56, 0 <= number < 1 << width
  claim writer.extends(old writer), writer.position() == (old writer).position() + width
  claim writer.number_at((old writer).position(), width) == number

  writer.put(number, min(width, 32))
  if width > 32 {
    spec halfway = writer
    writer.put(number >> 32, width - 32)
    proof number_is_kept(halfway, writer, (old writer).position(), 32)
    proof number_has_halves(writer, (old writer).position(), 32, width - 32)
  }
}

fn Packed.write_rows(self, edit bytes: [u8]) {
  proved require bytes.size == @rows * row_size(@columns.ceil_div(group_size))
  claim every row in 0..@rows { saved_row(bytes, @columns, row) == @tiles.pairs(row) }

  groups = @columns.ceil_div(group_size)
  size = row_size(groups)
  var pairs = RowPairs.zeros(@tiles.groups())
  for row in 0..@rows {
    // The rows so far read back as the tiles have them.
    invariant every done in 0..row { saved_row(bytes, @columns, done) == @tiles.pairs(done) }

    @tiles.load_row(row, edit pairs)
    spec before = bytes
    write_row(pairs, groups, edit bytes.chunk(row, size))
    prove saved_pairs(bytes.chunk(row, size), @columns) == pairs.list()
    prove every done in 0..row {
      saved_row(bytes, @columns, done) == saved_row(before, @columns, done)
    } by {
      prove bytes[done * size..done * size + size] == before[done * size..done * size + size]
    }
  }
}

simd fn write_row(pairs: RowPairs, groups: Size, edit bytes: [u8]) {
  require groups <= pairs.firsts.size, bytes.size == row_size(groups)
  claim every group in 0..groups { saved_pair(bytes, groups, group) == pairs.get(group) }

  for group in 0..groups { bytes[group] = u8.wrap(pairs.firsts[group]) }
  for group in 0..groups { bytes[groups + group] = u8.wrap(pairs.seconds[group]) }
  edit positions = bytes[2 * groups..]
  for at in 0..groups / 2 {
    positions[at] = (pairs.positions[2 * at] & 0x0f) | ((pairs.positions[2 * at + 1] & 0x0f) << 4)
  }

  if groups % 2 == 1 { positions[groups / 2] = pairs.positions[groups - 1] }
}

fn write_biases(biases: [i32], edit bytes: [u8]) {
  proved require bytes.size == biases.size * bias_size
  claim every row, bias in biases { saved_bias(bytes, row) == bias }

  for row, bias in biases { bytes.store_le32(row * bias_size, u32.wrap(bias)) }
}

// Checks everything that multiplication relies on, even if the checksum is right. Version 1 has no
// checksum, so a changed weight passes there. A classifier is refused, or it would lose its biases.
pub fn Packed.from_bytes(bytes: [u8]) -> Packed fails Problem {
  claim never panics except ["deep recursion"]
  claim terminates

  // It accepts exactly the bytes that hold a table, and returns that table.
  claim succeeds
    == (read_header(bytes) returns found
      and found.format is not :classifier_2
      and found.has_table(bytes))
  claim if succeeds { read_header(bytes).holds(bytes, result) }

  header = read_header(bytes)
  if header.format is :classifier_2 { fail :is_a_classifier }
  read_table(bytes, header)
}

// Loads a saved classifier, or a saved table with a zero for each bias.
pub fn Classifier.from_bytes(bytes: [u8]) -> Classifier fails Problem {
  claim never panics except ["deep recursion"]
  claim terminates
  claim succeeds == (read_header(bytes) returns found and found.has_table(bytes))
  claim if succeeds { result.packed == read_table(bytes, read_header(bytes)) }
  claim if succeeds { read_header(bytes).has_biases(bytes, result.biases) }

  header = read_header(bytes)
  packed = read_table(bytes, header)
  sections = header.sections()
  Classifier { packed, biases: read_biases(bytes[sections.biases..sections.checksum], header.rows) }
}

fn read_table(bytes: [u8], header: Header) -> Packed fails Problem {
  claim never panics except ["deep recursion"]
  claim terminates
  claim succeeds == header.has_table(bytes)
  claim if succeeds { header.holds(bytes, result) }

  // The size is checked before anything is allocated, so a false header can't fill the memory.
  if not header.has_size(bytes.size) { fail :damaged(:wrong_size) }

  Header { format, rows, columns, is_reordered } = header
  sections = header.sections()
  if format.checksum_size > 0
      and bytes.load_le32(sections.checksum) != crc32(0, bytes[..sections.checksum]) {
    fail :damaged(:bad_checksum)
  }

  order: Order = if is_reordered {
    read_order(bytes[header_size..sections.rows], header)
  } else {
    :unchanged(columns)
  }

  tiles = read_rows(bytes[sections.rows..sections.biases], rows, columns)
  Packed { rows, columns, order, tiles }
}

inline fn read_header(bytes: [u8]) -> Header fails Problem {
  format = read_format(bytes)
  if bytes.size < header_size { fail :damaged(:wrong_size) }
  rows = read_count(bytes.load_be64(5), format)
  columns = read_count(bytes.load_be64(13), format)
  if rows == 0 or columns == 0 { fail :empty_table }
  if bytes[21] > 1 { fail :damaged(:bad_order) }
  Header { format, rows, columns, is_reordered: bytes[21] == 1 }
}

inline fn read_format(bytes: [u8]) -> Format fails Problem {
  for format in Format.all {
    if bytes.get(4) == format.version and bytes.starts_with(format.magic) { return format }
  }

  if not Format.all.any(format => bytes.starts_with(format.magic)) { fail :not_a_packed_table }
  version = bytes.get(4) else fail :damaged(:wrong_size)
  fail :unknown_version(version)
}

fn read_count(word: u64, format: Format) -> Size fails Problem {
  Size.of(if format.version == 1 { word } else { ~word }) else fail :damaged(:wrong_size)
}

fn read_order(bytes: [u8], header: Header) -> Order fails Problem {
  proved require header.is_reordered, header.columns <= 1 << 50
  proved require bytes.size == header.order_size()
  claim never panics except ["deep recursion"]
  claim terminates
  claim succeeds == network.is_order(header.saved_order(bytes))
  claim if succeeds { result.is_valid() and result.is_canonical() }
  claim if succeeds { result.listed() == header.saved_order(bytes) }

  width = header.bits_per_column()
  listed = List.filled_by(header.columns, place => {
    if header.format.version == 1 {
      read_big_endian(bytes.chunk(place, width / 8))
    } else {
      read_bits(bytes, place * width, width)
    }
  })

  prove listed == header.saved_order(bytes)
  Order.of(listed) else fail :damaged(:bad_order)
}

fn read_bits(bytes: [u8], start: Int, width: Size) -> Int {
  require start >= 0, width <= 56
  claim never panics
  claim result == low_bits.number_at(bytes, start, width)

  word = low_bits.peek_at(bytes, start)
  proof low_bits.number_is_in_word(bytes, 8 * (start >> 3), start & 7, width)
  Int(word & ((u64(1) << width) - 1))
}

fn read_big_endian(bytes: [u8]) -> Int {
  require bytes.size <= 7
  claim never panics
  claim result == big_endian(bytes)

  var number = 0
  for byte in bytes { number = number * 256 + byte }
  number
}

inline fn read_rows(bytes: [u8], rows: Size, columns: Size) -> Tiles fails Problem {
  proved require rows >= 1,
    columns >= 1,
    bytes.size == rows * row_size(columns.ceil_div(group_size))
  claim never panics
  claim succeeds == every row in 0..rows { all_fit(saved_row(bytes, columns, row), columns) }
  claim if succeeds {
    result.rows == rows and result.groups() == padded_groups(columns) and result.is_tidy()
  }

  claim if succeeds {
    every row in 0..rows {
      result.has_sums(row) and result.pairs(row) == saved_row(bytes, columns, row)
    }
  }

  size = row_size(columns.ceil_div(group_size))
  var tiles = Tiles.zeros(rows, columns)
  var pairs = RowPairs.zeros(tiles.groups())
  for row in 0..rows {
    invariant pairs.firsts.size == tiles.groups(), is_padded(pairs, columns)

    // The rows so far were possible, and the tiles hold them.
    invariant tiles.rows == rows, tiles.groups() == padded_groups(columns), tiles.is_tidy()
    invariant every done in 0..row {
      tiles.has_sums(done)
        and tiles.pairs(done) == saved_row(bytes, columns, done)
        and all_fit(saved_row(bytes, columns, done), columns)
    }

    prove saved_row(bytes, columns, row) == saved_pairs(bytes.chunk(row, size), columns)
    read_row(bytes.chunk(row, size), columns, edit pairs)
    tiles.store_row(row, pairs)
  }

  tiles
}

simd fn read_row(bytes: [u8], columns: Size, edit pairs: RowPairs) fails Problem {
  require columns >= 1
  proved require bytes.size == row_size(columns.ceil_div(group_size)),
    pairs.firsts.size == padded_groups(columns),
    is_padded(pairs, columns)
  claim never panics
  claim pairs.firsts.size == (old pairs).firsts.size
  claim is_padded(pairs, columns), pairs.list() == saved_pairs(bytes, columns)
  claim succeeds == all_fit(saved_pairs(bytes, columns), columns)

  groups = columns.ceil_div(group_size)
  (firsts, seconds, positions) = (bytes[..groups], bytes[groups..2 * groups], bytes[2 * groups..])
  for group in 0..groups { pairs.firsts[group] = i8.wrap(firsts[group]) }
  for group in 0..groups { pairs.seconds[group] = i8.wrap(seconds[group]) }
  for at in 0..groups / 2 {
    invariant every group in groups..pairs.positions.size {
      pairs.positions[group] == (old pairs).positions[group]
    }

    pairs.positions[2 * at] = positions[at] & 0x0f
    pairs.positions[2 * at + 1] = positions[at] >> 4
  }

  if groups % 2 == 1 { pairs.positions[groups - 1] = positions[groups / 2] & 0x0f }
  prove every group in 0..pairs.firsts.size { pairs.get(group) == saved_pair(bytes, groups, group) }

  // Only the last group can be short.
  var is_possible = pairs.get(groups - 1).fits(columns - (groups - 1) * group_size)
  for group in 0..groups - 1 {
    invariant is_possible
      == (pairs.get(groups - 1).fits(columns - (groups - 1) * group_size)
        and every done in 0..group { pairs.get(done).is_in_order() })

    is_possible &= pairs.get(group).fits(group_size)
  }

  if not is_possible { fail :damaged(:bad_position) }
}

// A table has no bytes here, and its biases are zeros.
fn read_biases(bytes: [u8], rows: Size) -> List<i32> {
  proved require bytes.is_empty() or bytes.size == rows * bias_size, rows <= 1 << 48
  claim never panics
  claim result.size == rows, every row, bias in result { bias == saved_bias(bytes, row) }

  if bytes.is_empty() { return List.filled(rows, i32(0)) }
  List.filled_by(rows, row => i32.wrap(bytes.load_le32(row * bias_size)))
}

// A saved table never loads with one byte changed, wherever that is.
pub proof fn changed_byte_is_refused(packed: Packed, at: Int, byte: u8) {
  spec saved = packed.to_bytes()

  require 0 <= at < saved.size, byte != saved[at]

  claim Packed.from_bytes(saved.with_item_at(at, byte)) fails
  claim Classifier.from_bytes(saved.with_item_at(at, byte)) fails

  change_shows(packed.header(:table_2), saved, at, byte)
}

// Nor does it with bytes missing from its end, or added there.
pub proof fn changed_size_is_refused(packed: Packed, bytes: [u8]) {
  spec saved = packed.to_bytes()

  require bytes != saved, bytes.is_prefix_of(saved) or saved.is_prefix_of(bytes)

  claim Packed.from_bytes(bytes) fails
  claim Classifier.from_bytes(bytes) fails

  size_shows(packed.header(:table_2), saved, bytes)
}

// The same two hold of a saved classifier.
pub proof fn changed_classifier_is_refused(classifier: Classifier, at: Int, byte: u8) {
  spec saved = classifier.to_bytes()

  require 0 <= at < saved.size, byte != saved[at]

  claim Packed.from_bytes(saved.with_item_at(at, byte)) fails
  claim Classifier.from_bytes(saved.with_item_at(at, byte)) fails

  change_shows(classifier.packed.header(:classifier_2), saved, at, byte)
}

pub proof fn resized_classifier_is_refused(classifier: Classifier, bytes: [u8]) {
  spec saved = classifier.to_bytes()

  require bytes != saved, bytes.is_prefix_of(saved) or saved.is_prefix_of(bytes)

  claim Packed.from_bytes(bytes) fails
  claim Classifier.from_bytes(bytes) fails

  size_shows(classifier.packed.header(:classifier_2), saved, bytes)
}

// Whatever loads as a table also loads as a classifier, with zero biases.
pub proof fn table_loads_as_classifier(bytes: [u8]) {
  claim if Packed.from_bytes(bytes) returns packed {
    Classifier.from_bytes(bytes).packed == packed
      and every bias in Classifier.from_bytes(bytes).biases { bias == 0 }
  }
}

// A classifier whose columns are in their own order saves in no more bytes than any other of its
// shape.
pub proof fn own_order_saves_smallest(one: Classifier, other: Classifier) {
  require one.packed.rows == other.packed.rows, one.packed.columns == other.packed.columns
  require one.packed.has_own_order()

  claim one.to_bytes().size <= other.to_bytes().size
}
