// What saved bytes mean, and why the table that they load is the one that was saved.
part of packed

// Whether the bytes are as many as the header says, and have the right checksum if they need one.
spec fn Header.is_intact(self, bytes: [u8]) -> Bool {
  end = @rows_start() + @rows * row_size(@columns.ceil_div(group_size))
  bytes.size == end + @version.checksum_size
    and (@version is :one or bytes.load_le32(end) == crc32_of(0, bytes[..end]))
}

// The survivors in a saved row, and zeros for the groups that fill up its last slice.
spec fn saved_pairs(bytes: [u8], columns: Size) -> [Pair] {
  opaque

  claim result.size == columns.ceil_div(16) * 4
  claim every group, pair in result {
    pair == saved_pair(bytes, columns.ceil_div(group_size), group)
  }

  range_list(0, columns.ceil_div(16) * 4)
    .map(group => saved_pair(bytes, columns.ceil_div(group_size), group))
}

spec fn saved_pair(bytes: [u8], groups: Int, group: Int) -> Pair {
  if group >= groups { return zero_pair }
  both = bytes.get(2 * groups + group / 2) else 0
  positions = if group % 2 == 0 { both } else { both >> 4 }
  Pair {
    first: i8.wrap(bytes.get(group) else 0),
    second: i8.wrap(bytes.get(groups + group) else 0),
    first_position: positions & 3,
    second_position: (positions >> 2) & 3,
  }
}

// The survivors of one of the saved rows.
spec fn saved_row(rows: [u8], columns: Size, row: Int) -> [Pair] {
  size = row_size(columns.ceil_div(group_size))
  saved_pairs(rows.slice(row * size, row * size + size) else [], columns)
}

// The column in each place.
spec fn Header.saved_order(self, bytes: [u8]) -> [Int] {
  opaque

  claim result.size == @columns
  claim every place, column in result { column == @saved_column(bytes, place) }

  range_list(0, @columns).map(place => @saved_column(bytes, place))
}

spec fn Header.saved_column(self, bytes: [u8], place: Int) -> Int {
  width = @bits_per_column()
  if not @is_reordered { return place }
  match @version {
    :one => big_endian(bytes.slice(place * (width / 8), (place + 1) * (width / 8)) else [])
    :two => low_bits.number_at(bytes, place * width, width)
  }
}

spec fn Header.order_part(self, bytes: [u8]) -> [u8] {
  bytes.slice(header_size, @rows_start()) else []
}

spec fn Header.rows_part(self, bytes: [u8]) -> [u8] {
  bytes.slice(@rows_start(), bytes.size - @version.checksum_size) else []
}

// Whether bytes with this header hold any table.
spec fn Header.has_table(self, bytes: [u8]) -> Bool {
  @is_intact(bytes)
    and network.is_order(@saved_order(@order_part(bytes)))
    and every row in 0..@rows {
      all_fit(saved_row(@rows_part(bytes), @columns, row), @columns)
    }
}

// Whether bytes with this header hold this table.
spec fn Header.holds(self, bytes: [u8], packed: Packed) -> Bool {
  @is_intact(bytes)
    and packed.rows == @rows
    and packed.columns == @columns
    and packed.order.listed() == @saved_order(@order_part(bytes))
    and every row in 0..@rows {
      packed.tiles.pairs(row) == saved_row(@rows_part(bytes), @columns, row)
    }
}

spec fn is_padded(pairs: RowPairs, columns: Size) -> Bool {
  every group in columns.ceil_div(group_size)..pairs.firsts.size { pairs.get(group) == zero_pair }
}
