// Why tiles that hold the same survivors have the same bytes.
part of tiles

// The spare bits are the slack after the last band, and the positions of a missing right slice.
spec fn Layout.is_tidy(self, bytes: [u8]) -> Bool {
  opaque
  (every slot in @rows * @planes..bytes.size { word_in(bytes, slice_groups * slot) == 0 })
    and every row in 0..@rows {
      @slices % 2 == 0 or has_no_right(@word(bytes, row, positions_plane(@slices - 1)))
    }
}

spec fn has_no_right(positions: u32) -> Bool { positions & ~(each_byte * left_bits) == 0 }

proof fn sum_stays_tidy(layout: Layout, before: [u8], after: [u8], row: Int, run: Int, sum: u32) {
  require layout.is_valid(), 0 <= row < layout.rows, 0 <= run < layout.runs()
  require is_written(before, after, layout.offset(row, run * run_planes), sum)
  claim if layout.is_tidy(before) { layout.is_tidy(after) }

  last = positions_plane(layout.slices - 1)
  band_ends_inside(layout, row, run * run_planes)
  prove every other in 0..layout.rows {
    layout.word(after, other, last) == layout.word(before, other, last)
  } by {
    slots_differ(layout, row, run * run_planes, other, last)
  }
}

proof fn slice_stays_tidy(
  layout: Layout,
  before: [u8],
  after: [u8],
  row: Int,
  slice: Int,
  place: Place,
  firsts: u32,
  seconds: u32,
  positions: u32,
) {
  require layout.is_valid(), 0 <= row < layout.rows, 0 <= slice < layout.slices
  require layout.has_place(place, row, slice),
    has_slice(before, after, place, firsts, seconds, positions)
  claim if layout.is_tidy(before) { layout.is_tidy(after) }

  last = positions_plane(layout.slices - 1)
  band_ends_inside(layout, row, firsts_plane(slice) + 1)
  left_stays_left(word_in(before, place.positions), positions)
  prove every other in 0..layout.rows {
    if layout.slices % 2 == 1 and has_no_right(layout.word(before, other, last)) {
      has_no_right(layout.word(after, other, last))
    }
  } by {
    slots_differ(layout, row, positions_plane(slice), other, last)
    slots_differ(layout, row, firsts_plane(slice), other, last)
    slots_differ(layout, row, firsts_plane(slice) + 1, other, last)
  }
}

proof fn left_stays_left(tile: u32, together: u32) {
  claim if has_no_right(tile) { has_no_right(merged(tile, together, 0)) } by bits
}

pub proof fn tiles_are_equal(one: Tiles, other: Tiles) {
  require one.rows == other.rows, one.groups() == other.groups(), one.is_tidy(), other.is_tidy()
  require every row in 0..one.rows {
    one.pairs(row) == other.pairs(row) and one.has_sums(row) and other.has_sums(row)
  }

  claim one == other

  layout = one.layout()
  prove every slot in 0..layout.rows * layout.planes {
    word_in(one.bytes, slice_groups * slot) == word_in(other.bytes, slice_groups * slot)
  } by {
    (row, plane) = owner_of(layout, slot)
    planes_are_equal(one, other, row, plane)
  }

  prove every at, byte in one.bytes { byte == other.bytes[at] } by {
    prove word_in(one.bytes, at / 4 * 4) == word_in(other.bytes, at / 4 * 4)
  }
}

// The row and the plane that a word belongs to.
spec fn owner_of(layout: Layout, slot: Int) -> (Int, Int) {
  opaque

  require layout.planes >= 1, 0 <= slot < layout.rows * layout.planes

  claim 0 <= result.0 < layout.rows, 0 <= result.1 < layout.planes
  claim layout.slot(result.0, result.1) == slot

  top = slot / layout.planes / band_height * band_height
  within = slot - top * layout.planes
  prove 0 <= top < layout.rows
  prove 0 <= within < layout.height(top) * layout.planes
  (top + within % layout.height(top), within / layout.height(top))
}

proof fn planes_are_equal(one: Tiles, other: Tiles, row: Int, plane: Int) {
  spec layout = one.layout()

  require other.layout() == layout, 0 <= row < layout.rows, 0 <= plane < layout.planes
  require one.is_tidy(), other.is_tidy()
  require one.pairs(row) == other.pairs(row), one.has_sums(row), other.has_sums(row)

  claim layout.word(one.bytes, row, plane) == layout.word(other.bytes, row, plane)

  run = plane / run_planes
  if plane % run_planes == 0 {
    prove run < layout.runs()
  } else {
    left = run * run_slices + (plane % run_planes - 1) / tile_planes * 2
    prove left < layout.slices, positions_plane(left) <= plane < positions_plane(left) + tile_planes
    slices_are_equal(one, other, row, left)
    if left + 1 < layout.slices { slices_are_equal(one, other, row, left + 1) }
    halves_make_whole(
      layout.word(one.bytes, row, positions_plane(left)),
      layout.word(other.bytes, row, positions_plane(left)),
    )
  }
}

spec fn side_of(positions: u32, is_right: Bool) -> u32 {
  positions & if is_right { ~(each_byte * left_bits) } else { each_byte * left_bits }
}

proof fn halves_make_whole(one: u32, other: u32) {
  claim if side_of(one, false) == side_of(other, false)
      and side_of(one, true) == side_of(other, true) {
    one == other
  } by bits
}

proof fn slices_are_equal(one: Tiles, other: Tiles, row: Int, slice: Int) {
  spec layout = one.layout()
  spec (firsts, positions) = (firsts_plane(slice), positions_plane(slice))

  require other.layout() == layout, 0 <= slice < layout.slices, one.pairs(row) == other.pairs(row)

  claim layout.word(one.bytes, row, firsts) == layout.word(other.bytes, row, firsts)
  claim layout.word(one.bytes, row, firsts + 1) == layout.word(other.bytes, row, firsts + 1)
  claim side_of(layout.word(one.bytes, row, positions), slice % 2 == 1)
    == side_of(layout.word(other.bytes, row, positions), slice % 2 == 1)

  prove every k in 0..slice_groups {
    layout.pair(one.bytes, row, slice * slice_groups + k)
      == layout.pair(other.bytes, row, slice * slice_groups + k)
  }

  pairs_give_words(
    [
      layout.word(one.bytes, row, firsts),
      layout.word(one.bytes, row, firsts + 1),
      layout.word(one.bytes, row, positions),
    ],
    [
      layout.word(other.bytes, row, firsts),
      layout.word(other.bytes, row, firsts + 1),
      layout.word(other.bytes, row, positions),
    ],
    slice % 2 == 1,
  )
}

// Each array has a slice's firsts, seconds and positions.
proof fn pairs_give_words(one: [u32; 3], other: [u32; 3], is_right: Bool) {
  require every k in 0..slice_groups {
    pair_in(one[0], one[1], one[2], is_right, k)
      == pair_in(other[0], other[1], other[2], is_right, k)
  }

  claim one[0] == other[0],
    one[1] == other[1],
    side_of(one[2], is_right) == side_of(other[2], is_right)
}
