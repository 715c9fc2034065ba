// What the tiles' bytes mean, and why storing one row leaves the others alone.
part of tiles

spec data Layout { rows: Int, slices: Int, planes: Int }

spec fn Tiles.layout(self) -> Layout {
  Layout { rows: @rows, slices: @slices, planes: @planes_per_band }
}

spec fn Layout.runs(self) -> Int { @slices.ceil_div(run_slices) }

spec fn Layout.is_valid(self) -> Bool {
  @slices >= 1 and @planes == 2 * @slices + @slices.ceil_div(2) + @runs()
}

// The number of rows in this row's band.
spec fn Layout.height(self, row: Int) -> Int {
  min(band_height, @rows - row / band_height * band_height)
}

// Counts the words that come before a row's word in one of its band's planes.
spec fn Layout.slot(self, row: Int, plane: Int) -> Int {
  opaque
  row / band_height * band_height * @planes + plane * @height(row) + row % band_height
}

spec fn Layout.offset(self, row: Int, plane: Int) -> Int { slice_groups * @slot(row, plane) }

spec fn word_in(bytes: [u8], at: Int) -> u32 {
  opaque

  claim 0 <= at < bytes.size or result == 0

  if 0 <= at <= bytes.size - 4 { bytes.load_le32(at) } else { 0 }
}

spec fn byte_of(word: u32, k: Int) -> u8 {
  u8.wrap(
    if k == 0 {
      word
    } else if k == 1 {
      word >> 8
    } else if k == 2 {
      word >> 16
    } else {
      word >> 24
    }
  )
}

spec fn Layout.word(self, bytes: [u8], row: Int, plane: Int) -> u32 {
  word_in(bytes, @offset(row, plane))
}

// A slice is counted from the start of the row here.
spec fn positions_plane(slice: Int) -> Int { slice / run_slices + 1 + slice / 2 * tile_planes }
spec fn firsts_plane(slice: Int) -> Int { positions_plane(slice) + 1 + slice % 2 * 2 }

spec fn pair_in(firsts: u32, seconds: u32, positions: u32, is_right: Bool, k: Int) -> Pair {
  bits = byte_of(positions, k)
  Pair {
    first: i8.wrap(byte_of(firsts, k)),
    second: i8.wrap(byte_of(seconds, k)),
    first_position: if is_right { (bits >> 2) & 3 } else { bits & 3 },
    second_position: if is_right { (bits >> 6) & 3 } else { (bits >> 4) & 3 },
  }
}

spec fn Layout.pair(self, bytes: [u8], row: Int, group: Int) -> Pair {
  opaque
  slice = group / slice_groups
  pair_in(
    @word(bytes, row, firsts_plane(slice)),
    @word(bytes, row, firsts_plane(slice) + 1),
    @word(bytes, row, positions_plane(slice)),
    slice % 2 == 1,
    group % slice_groups,
  )
}

spec fn Layout.first_sum(self, bytes: [u8], row: Int, run: Int) -> Int {
  i32.wrap(@word(bytes, row, run * run_planes))
}

spec fn pair_from(first: i8, second: i8, positions: u8) -> Pair {
  Pair { first, second, first_position: positions & 3, second_position: (positions >> 2) & 3 }
}

spec fn run_of(pairs: [Pair], run: Int) -> [Pair] {
  start = max(0, min(run * run_groups, pairs.size))
  pairs[start..min(start + run_groups, pairs.size)]
}

spec fn weight_of(pairs: [Pair]) -> Int { pairs.sum(pair => pair.first + pair.second) }

spec fn Layout.has_band(self, band: Band, row: Int, run: Int) -> Bool {
  0 <= row < @rows
    and band.plane_size == @height(row) * slice_groups
    and band.start + row % band_height * slice_groups == @offset(row, run * run_planes)
}

spec fn Layout.has_place(self, place: Place, row: Int, slice: Int) -> Bool {
  place.positions == @offset(row, positions_plane(slice))
    and place.firsts == @offset(row, firsts_plane(slice))
    and place.seconds == @offset(row, firsts_plane(slice) + 1)
    and place.shift == slice % 2 * 2
}

spec fn Place.is_apart(self) -> Bool {
  @positions % 4 == 0 and @firsts % 4 == 0 and @seconds % 4 == 0 and @positions < @firsts < @seconds
}

proof fn planes_follow(layout: Layout, row: Int, plane: Int, more: Int) {
  claim layout.slot(row, plane + more) == layout.slot(row, plane) + more * layout.height(row)
}

proof fn place_is_right(layout: Layout, band: Band, row: Size, run: Size, slice: Size) {
  require layout.has_band(band, row, run), slice < run_slices
  claim layout.has_place(band.place(row, slice), row, run * run_slices + slice)
  claim band.place(row, slice).is_apart()

  planes_follow(layout, row, run * run_planes, 1 + slice / 2 * tile_planes)
}

proof fn pair_is_at(layout: Layout, bytes: [u8], row: Int, slice: Int, place: Place, k: Int) {
  require layout.has_place(place, row, slice), 0 <= k < slice_groups, slice >= 0
  require max(place.positions, max(place.firsts, place.seconds)) + 4 <= bytes.size
  claim layout.pair(bytes, row, slice * slice_groups + k) == pair_in(
    bytes.load_le32(place.firsts),
    bytes.load_le32(place.seconds),
    bytes.load_le32(place.positions),
    place.shift == 2,
    k,
  )
}

// No two rows or planes share a word.
proof fn slots_differ(layout: Layout, row: Int, plane: Int, other_row: Int, other_plane: Int) {
  require 0 <= row < layout.rows, 0 <= other_row < layout.rows
  require 0 <= plane < layout.planes, 0 <= other_plane < layout.planes
  claim (layout.slot(row, plane) == layout.slot(other_row, other_plane))
    == (row == other_row and plane == other_plane)
}

spec fn is_written(before: [u8], after: [u8], at: Int, word: u32) -> Bool {
  after.size == before.size and word_in(after, at) == word and every other in 0..before.size {
    other % 4 != 0 or other == at or word_in(after, other) == word_in(before, other)
  }
}

spec fn has_slice(
  before: [u8],
  after: [u8],
  place: Place,
  firsts: u32,
  seconds: u32,
  positions: u32,
) -> Bool {
  after.size == before.size
    and word_in(after, place.firsts) == firsts
    and word_in(after, place.seconds) == seconds
    and word_in(after, place.positions)
      == merged(word_in(before, place.positions), positions, place.shift)
    and every other in 0..before.size {
      other % 4 != 0
        or other == place.firsts
        or other == place.seconds
        or other == place.positions
        or word_in(after, other) == word_in(before, other)
    }
}

// The row's first few sums and slices have been stored, and no other row has changed.
spec fn Layout.is_stored(
  self,
  first: [u8],
  bytes: [u8],
  row: Int,
  pairs: RowPairs,
  runs: Int,
  slices: Int,
) -> Bool {
  opaque
  (every other in 0..@rows {
    every plane in 0..@planes {
      other == row or @word(bytes, other, plane) == @word(first, other, plane)
    }
  })
    and (every run in 0..runs {
      @first_sum(bytes, row, run) == -input_offset * weight_of(run_of(pairs.list(), run))
    })
    and every group in 0..min(slices * slice_groups, pairs.list().size) {
      @pair(bytes, row, group) == pairs.list()[group]
    }
}

proof fn weight_splits(pairs: RowPairs, run: Int, firsts: [i8], seconds: [i8]) {
  spec start = run * run_groups
  spec end = min(start + run_groups, pairs.firsts.size)

  require 0 <= start <= pairs.firsts.size,
    firsts == pairs.firsts[start..end],
    seconds == pairs.seconds[start..end]

  claim weight_of(run_of(pairs.list(), run)) == firsts.sum() + seconds.sum()
}

proof fn planes_fit(layout: Layout, slice: Int) {
  require layout.is_valid(), 0 <= slice < layout.slices
  claim 0 < positions_plane(slice), firsts_plane(slice) + 1 < layout.planes
  claim 0 < positions_plane(slice) % run_planes,
    0 < firsts_plane(slice) % run_planes < run_planes - 1
}

proof fn sum_is_stored(
  layout: Layout,
  first: [u8],
  before: [u8],
  bytes: [u8],
  row: Int,
  pairs: RowPairs,
  run: Int,
  sum: i32,
) {
  require layout.is_valid(), 0 <= row < layout.rows, 0 <= run < layout.runs()
  require layout.is_stored(first, before, row, pairs, run, run * run_slices)
  require is_written(before, bytes, layout.offset(row, run * run_planes), u32.wrap(sum))
  require sum == -input_offset * weight_of(run_of(pairs.list(), run))
  claim layout.is_stored(first, bytes, row, pairs, run + 1, run * run_slices)

  prove every other in 0..layout.rows {
    every plane in 0..layout.planes {
      (other == row and plane == run * run_planes)
        or layout.word(bytes, other, plane) == layout.word(before, other, plane)
    }
  } by {
    slots_differ(layout, row, run * run_planes, other, plane)
  }
}

proof fn slice_is_stored(
  layout: Layout,
  first: [u8],
  before: [u8],
  bytes: [u8],
  row: Int,
  pairs: RowPairs,
  run: Int,
  within: Int,
  place: Place,
  firsts: u32,
  seconds: u32,
  positions: u32,
) {
  spec slice = run * run_slices + within

  require layout.is_valid(),
    0 <= row < layout.rows,
    0 <= run,
    0 <= within < run_slices,
    slice < layout.slices
  require pairs.firsts.size == layout.slices * slice_groups
  require layout.is_stored(first, before, row, pairs, run + 1, slice),
    layout.has_place(place, row, slice)
  require has_slice(before, bytes, place, firsts, seconds, positions)
  require every k in 0..slice_groups {
    pairs.get(slice * slice_groups + k)
      == pair_from(i8.wrap(byte_of(firsts, k)), i8.wrap(byte_of(seconds, k)), byte_of(positions, k))
  }

  claim layout.is_stored(first, bytes, row, pairs, run + 1, slice + 1)

  planes_fit(layout, slice)
  prove every other in 0..layout.rows {
    every plane in 0..layout.planes {
      (other == row
          and (plane == positions_plane(slice)
            or firsts_plane(slice) <= plane <= firsts_plane(slice) + 1))
        or layout.word(bytes, other, plane) == layout.word(before, other, plane)
    }
  } by {
    slots_differ(layout, row, positions_plane(slice), other, plane)
    slots_differ(layout, row, firsts_plane(slice), other, plane)
    slots_differ(layout, row, firsts_plane(slice) + 1, other, plane)
  }

  prove every group in 0..slice * slice_groups {
    layout.pair(bytes, row, group) == layout.pair(before, row, group)
  } by {
    planes_fit(layout, group / slice_groups)
    unfold layout.pair(bytes, row, group)
    cases group / slice_groups / 2 == slice / 2
  }

  prove every group in slice * slice_groups..(slice + 1) * slice_groups {
    layout.pair(bytes, row, group) == pairs.get(group)
  }
}

proof fn row_is_stored(before: Tiles, after: Tiles, row: Int, pairs: RowPairs) {
  spec layout = after.layout()

  require before.layout() == layout, pairs.firsts.size == layout.slices * slice_groups
  require layout.is_stored(
    before.bytes,
    after.bytes,
    row,
    pairs,
    layout.runs(),
    layout.runs() * run_slices,
  )

  claim after.pairs(row) == pairs.list(), after.has_sums(row)
  claim every other in 0..after.rows {
    other == row
      or (after.pairs(other) == before.pairs(other)
        and after.has_sums(other) == before.has_sums(other))
  } by {
    row_is_kept(before, after, other)
  }
}

proof fn row_is_kept(before: Tiles, after: Tiles, row: Int) {
  spec layout = after.layout()

  require before.layout() == layout
  require every plane in 0..layout.planes {
    layout.word(after.bytes, row, plane) == layout.word(before.bytes, row, plane)
  }

  claim after.pairs(row) == before.pairs(row), after.has_sums(row) == before.has_sums(row)

  prove every group in 0..layout.slices * slice_groups {
    layout.pair(after.bytes, row, group) == layout.pair(before.bytes, row, group)
  } by {
    planes_fit(layout, group / slice_groups)
  }
}

// A band ends within the rows' bytes.
proof fn band_ends_inside(layout: Layout, row: Int, plane: Int) {
  spec top = row / band_height * band_height

  require 0 <= row < layout.rows, 0 <= plane < layout.planes

  claim top * layout.planes >= 0, plane * layout.height(row) >= 0
  claim top * layout.planes + (plane + 1) * layout.height(row) <= layout.rows * layout.planes
  claim layout.slot(row, plane)
    == top * layout.planes + plane * layout.height(row) + row % band_height
}

proof fn band_starts_inside(tiles: Tiles, row: Int, run: Int) {
  spec (layout, top) = (tiles.layout(), row / band_height * band_height)

  require 0 <= row < layout.rows, 0 <= run < layout.runs()

  claim top * layout.planes >= 0, run * run_planes * layout.height(row) >= 0
  claim slice_groups * (top * layout.planes + run * run_planes * layout.height(row))
    <= tiles.bytes.size

  band_ends_inside(layout, row, run * run_planes)
}

proof fn band_fits(tiles: Tiles, band: Band, row: Int, run: Int, n: Int) {
  spec (layout, slices) = (tiles.layout(), min(run_slices, tiles.slices - run * run_slices))

  require layout.has_band(band, row, run),
    0 <= run < layout.runs(),
    n == layout.height(row).ceil_div(lanes)

  claim band.start <= tiles.bytes.size,
    are_planes(tiles.bytes.size - band.start, band.plane_size, slices, n)

  last = 2 * slices + slices.ceil_div(2)
  band_ends_inside(layout, row, run * run_planes + last)
}

proof fn place_fits(tiles: Tiles, band: Band, row: Int, run: Int, slice: Int) {
  spec layout = tiles.layout()
  spec last = 1 + slice / 2 * tile_planes + 2 + slice % 2 * 2

  require layout.has_band(band, row, run),
    run >= 0,
    0 <= slice < run_slices,
    run * run_slices + slice < layout.slices

  claim band.start + row % band_height * slice_groups + last * band.plane_size + 4
    <= tiles.bytes.size

  band_ends_inside(layout, row, run * run_planes + last)
}
