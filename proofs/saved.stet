// What saved bytes mean, and why the table that they load is the one that was saved.
part of packed

// The proofs work out where the sections lie for themselves, and don't call `Header.sections`.
spec fn Header.rows_start(self) -> Int { header_size + @order_size() }

spec fn Header.biases_size(self) -> Int { @rows * @format.bias_bytes_per_row }

// The size of the bytes that a header belongs to.
spec fn Header.size(self) -> Int {
  @rows_start()
    + @rows * row_size(@columns.ceil_div(group_size))
    + @biases_size()
    + @format.checksum_size
}

// Whether the bytes are as many as the header says, and have the right checksum if they need one.
spec fn Header.is_intact(self, bytes: [u8]) -> Bool {
  end = bytes.size - 4
  bytes.size == @size()
    and (@format is :table_1 or bytes.load_le32(end) == crc32_of(0, bytes[..end]))
}

// The survivors in a saved row, and zeros for the groups that fill up its last slice.
spec fn saved_pairs(bytes: [u8], columns: Size) -> [Pair] {
  opaque

  claim result.size == padded_groups(columns)
  claim every group, pair in result {
    pair == saved_pair(bytes, columns.ceil_div(group_size), group)
  }

  range_list(0, padded_groups(columns))
    .map(group => saved_pair(bytes, columns.ceil_div(group_size), group))
}

spec fn saved_pair(bytes: [u8], groups: Int, group: Int) -> Pair {
  if group >= groups { return zero_pair }
  both = bytes.get(2 * groups + group / 2) else 0
  positions = if group % 2 == 0 { both } else { both >> 4 }
  Pair {
    first: i8.wrap(bytes.get(group) else 0),
    second: i8.wrap(bytes.get(groups + group) else 0),
    first_position: positions & 3,
    second_position: (positions >> 2) & 3,
  }
}

// The survivors of one of the saved rows.
spec fn saved_row(rows: [u8], columns: Size, row: Int) -> [Pair] {
  size = row_size(columns.ceil_div(group_size))
  saved_pairs(rows.slice(row * size, row * size + size) else [], columns)
}

// The column in each place.
spec fn Header.saved_order(self, bytes: [u8]) -> [Int] {
  opaque

  claim result.size == @columns
  claim every place, column in result { column == @saved_column(bytes, place) }

  range_list(0, @columns).map(place => @saved_column(bytes, place))
}

spec fn Header.saved_column(self, bytes: [u8], place: Int) -> Int {
  width = @bits_per_column()
  if not @is_reordered { return place }
  if @format is :table_1 {
    big_endian(bytes.slice(place * (width / 8), (place + 1) * (width / 8)) else [])
  } else {
    low_bits.number_at(bytes, place * width, width)
  }
}

spec fn Header.order_part(self, bytes: [u8]) -> [u8] {
  bytes.slice(header_size, @rows_start()) else []
}

spec fn Header.rows_part(self, bytes: [u8]) -> [u8] {
  bytes.slice(@rows_start(), bytes.size - @format.checksum_size - @biases_size()) else []
}

spec fn Header.biases_part(self, bytes: [u8]) -> [u8] {
  end = bytes.size - @format.checksum_size
  bytes.slice(end - @biases_size(), end) else []
}

// A table has no bytes for its biases, and they're zeros.
spec fn saved_bias(biases: [u8], row: Int) -> i32 { i32.wrap(biases.le32(row * bias_size) else 0) }

spec fn Header.has_biases(self, bytes: [u8], biases: [i32]) -> Bool {
  every row, bias in biases { bias == saved_bias(@biases_part(bytes), row) }
}

// Whether bytes with this header hold any table.
spec fn Header.has_table(self, bytes: [u8]) -> Bool {
  @is_intact(bytes)
    and network.is_order(@saved_order(@order_part(bytes)))
    and every row in 0..@rows {
      all_fit(saved_row(@rows_part(bytes), @columns, row), @columns)
    }
}

// Whether bytes with this header hold this table.
spec fn Header.holds(self, bytes: [u8], packed: Packed) -> Bool {
  @is_intact(bytes) and @has_order_and_rows(bytes, packed)
}

spec fn Header.has_order_and_rows(self, bytes: [u8], packed: Packed) -> Bool {
  packed.rows == @rows
    and packed.columns == @columns
    and packed.order.listed() == @saved_order(@order_part(bytes))
    and every row in 0..@rows {
      packed.tiles.pairs(row) == saved_row(@rows_part(bytes), @columns, row)
    }
}

// Whether they have this header and this table, whatever their biases and checksum are.
spec fn Header.is_laid_out(self, bytes: [u8], packed: Packed) -> Bool {
  bytes.size == @size()
    and read_header(bytes[..header_size]) returns found
    and found == self
    and @has_order_and_rows(bytes, packed)
}

// Whether the groups past a row's end are zeros.
spec fn is_padded(pairs: RowPairs, columns: Size) -> Bool {
  every group in columns.ceil_div(group_size)..pairs.firsts.size { pairs.get(group) == zero_pair }
}

proof fn header_is_first(bytes: [u8]) {
  require header_size <= bytes.size <= 1 << 48
  claim if read_header(bytes[..header_size]) returns header { read_header(bytes) == header }
}

// Filling in the biases and the checksum leaves the table where it was.
proof fn sealed_bytes_hold(header: Header, unsealed: [u8], sealed: [u8], packed: Packed) {
  spec table_end = header.size() - header.format.checksum_size - header.biases_size()

  require sealed.size <= 1 << 48, header.is_laid_out(unsealed, packed), header.is_intact(sealed)
  require sealed[..table_end] == unsealed[..table_end]

  claim read_header(sealed) == header, header.holds(sealed, packed)

  prove sealed[..header_size] == unsealed[..header_size]
  prove header.order_part(sealed) == header.order_part(unsealed)
  prove header.rows_part(sealed) == header.rows_part(unsealed)
  header_is_first(sealed)
}

proof fn saved_table_shrinks(header: Header) {
  spec size = row_size(header.columns.ceil_div(group_size))

  require header.format is :table_2

  claim if header.rows >= 4 and 64 <= header.columns <= 2048 {
    header.size() < header.rows * header.columns
  }

  // Four rows pay for the header and the order, and each further row only saves more.
  if header.rows >= 4 and 64 <= header.columns <= 2048 {
    prove header.rows_start() + 4 * size + 4 < 4 * header.columns
  }
}

proof fn number_is_kept(before: low_bits.Writer, after: low_bits.Writer, start: Int, width: Int) {
  require after.extends(before), start >= 0, start + width <= before.position()
  claim after.number_at(start, width) == before.number_at(start, width)
}

proof fn number_has_halves(writer: low_bits.Writer, start: Int, low: Int, high: Int) {
  require low >= 0, high >= 0
  decreases low
  claim writer.number_at(start, low + high)
    == writer.number_at(start, low) + (1 << low) * writer.number_at(start + low, high)

  if low > 0 { number_has_halves(writer, start + 1, low - 1, high) }
}

proof fn held_table_loads(header: Header, bytes: [u8], packed: Packed) {
  require bytes.size <= 1 << 48, read_header(bytes) == header, header.holds(bytes, packed)
  claim header.has_table(bytes), read_table(bytes, header) == packed

  prove header.has_table(bytes)

  loaded = read_table(bytes, header)
  prove loaded.order.listed() == packed.order.listed()
  prove loaded.order == packed.order
  tiles_are_equal(loaded.tiles, packed.tiles)
}

// Version 1 finds the inverted counts impossible, and any other change shows in the checksum.
proof fn change_shows(header: Header, saved: [u8], at: Int, byte: u8) {
  spec changed = saved.with_item_at(at, byte)

  require saved.size <= 1 << 48,
    read_header(saved) == header,
    header.format.version == 2,
    header.is_intact(saved)
  require 0 <= at < saved.size, byte != saved[at]

  claim if read_header(changed) returns found { not found.is_intact(changed) }

  end = saved.size - 4
  if at < end { crc32_shows_change(0, saved[..end], at, byte) }
}

// A header says how many bytes there are.
proof fn size_shows(header: Header, saved: [u8], bytes: [u8]) {
  require saved.size <= 1 << 48,
    bytes.size <= 1 << 48,
    read_header(saved) == header,
    header.is_intact(saved)
  require bytes != saved, bytes.is_prefix_of(saved) or saved.is_prefix_of(bytes)
  claim if read_header(bytes) returns found { not found.is_intact(bytes) }
}
