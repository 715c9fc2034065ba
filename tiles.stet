// How the survivors lie in memory, which is the order that multiplication reads them in.
//
// Rows are stored in bands of 64. A band is a series of planes, and a plane has four bytes for each
// of the band's rows, so that each row has a 32-bit lane in one of four vectors. Those bytes are
// for the four groups of a slice of 16 columns. Two slices make a tile of five planes:
//
//     positions | left firsts | left seconds | right firsts | right seconds
//
// From the low end, a byte of positions has two bits each for the left first, the right first, the
// left second and the right second. Each run of 1,024 columns begins with one more plane, which has
// the number that each row's sum starts at. products.stet explains it.
//
// The last band may have fewer rows and its last tile may have no right slice. Neither is padded,
// since that could make a small table larger than it was before pruning.
part products, proofs/tiles, proofs/equal, proofs/kernel, proofs/products

import ./dots { add_products, product }
import ./network
import ./survivors { Pair, RowPairs, group_size }

const lanes = 16
const band_vectors = 4
pub const band_height = band_vectors * lanes
const slice_groups = 4
const slice_width = slice_groups * group_size
const tile_width = 2 * slice_width
const tile_planes = 5
const vector_size = lanes * slice_groups

// A run is as many columns as one network can reorder. A row keeps 512 weights of those, and each
// of their products is less than 2^15 in magnitude, so the sums for one run never wrap their 32
// bits. proofs/kernel.stet proves it.
pub const run_width = network.max_size
const run_slices = run_width / slice_width
const run_groups = run_width / group_size
const run_planes = 1 + run_width / tile_width * tile_planes

pub type Tiles { pub readonly rows: Size, slices: Size, planes_per_band: Size, bytes: List<u8> }
  where rows >= 1, slices >= 1
  claim @planes_per_band == 2 * @slices + @slices.ceil_div(2) + @slices.ceil_div(run_slices)
  claim @bytes.size
    == slice_groups * (@rows * @planes_per_band + @rows.ceil_div(lanes) * lanes - @rows)

pub Tiles is Equal

// The survivors that the bytes hold for a row.
pub spec fn Tiles.pairs(self, row: Int) -> [Pair] {
  opaque

  claim result.size == @slices * slice_groups
  claim every group in 0..result.size { result[group] == @layout().pair(@bytes, row, group) }

  range_list(0, @slices * slice_groups).map(group => @layout().pair(@bytes, row, group))
}

// Whether the numbers that a row's sums start at are the right ones for its survivors.
pub spec fn Tiles.has_sums(self, row: Int) -> Bool {
  opaque
  every run in 0..@slices.ceil_div(run_slices) {
    @layout().first_sum(@bytes, row, run) == -input_offset * weight_of(run_of(@pairs(row), run))
  }
}

// Whether the bits that belong to no survivor or sum are all zeros.
pub spec fn Tiles.is_tidy(self) -> Bool { @layout().is_tidy(@bytes) }

type PlaneSize = Int where slice_groups <= it <= band_vectors * vector_size

// Where a band's planes for one run begin among the bytes, and how far apart they are.
data Band { start: Size, plane_size: PlaneSize }

// Where one row's bytes for one slice begin, and how far its positions are shifted.
data Place { positions: Size, firsts: Size, seconds: Size, shift: Shift }
type Shift = Int where it == 0 or it == 2

// The bits of a byte of positions that belong to the left slice.
const left_bits: u8 = 0b0011_0011

// How many groups the tiles hold for a row of this many columns. The kernel reads whole slices, so
// the last is filled up with groups of zeros. The saved format leaves those out.
pub spec fn padded_groups(columns: Int) -> Int { columns.ceil_div(slice_width) * slice_groups }

pub fn Tiles.zeros(rows: Size, columns: Size) -> Tiles {
  require rows >= 1, columns >= 1
  proved require rows * columns <= 1 << 50
  claim never panics
  claim result.rows == rows, result.groups() == padded_groups(columns)
  claim result.is_tidy()

  // A plane is always loaded as whole vectors, so the last one needs room for the missing rows.
  slack = (rows.round_up(lanes) - rows) * slice_groups
  slices = columns.ceil_div(slice_width)
  planes_per_band = 2 * slices + slices.ceil_div(2) + slices.ceil_div(run_slices)
  bytes = List.filled(rows * slice_groups * planes_per_band + slack, u8(0))
  Tiles { rows, slices, planes_per_band, bytes }
}

// The number of groups in a row, including those that only fill up its last slice.
pub fn Tiles.groups(self) -> Size { @slices * slice_groups }

inline fn Tiles.runs(self) -> Size { (@slices - 1) / run_slices + 1 }

pub fn Tiles.size_in_bytes(self) -> Size { @bytes.size }

inline fn Tiles.band_of(self, row: Size, run: Size) -> Band {
  require row < @rows
  proved require run < @slices.ceil_div(run_slices)
  claim never panics
  claim @layout().has_band(result, row, run)

  proof band_starts_inside(self, row, run)

  top = row - row % band_height
  plane_size = min(band_height, @rows - top) * slice_groups
  Band { start: top * slice_groups * @planes_per_band + run * run_planes * plane_size, plane_size }
}

inline fn Band.place_of_sum(self, row: Size) -> Size { @start + row % band_height * slice_groups }

// The slice is counted from the start of the run.
inline fn Band.place(self, row: Size, slice: Size) -> Place {
  positions = @place_of_sum(row) + (1 + slice / 2 * tile_planes) * @plane_size
  firsts = positions + (1 + slice % 2 * 2) * @plane_size
  Place { positions, firsts, seconds: firsts + @plane_size, shift: slice % 2 * 2 }
}

// A slice's four groups are moved together, as the bytes of a word.
const each_byte: u32 = 0x0101_0101

inline fn word_at(weights: [i8], at: Size) -> u32 {
  claim every k in 0..slice_groups { i8.wrap(byte_of(result, k)) == weights[at + k] }

  four = weights[at..at + slice_groups]
  var word: u32 = 0
  for k in 0..slice_groups { word |= u32(u8.wrap(four[k])) << (8 * k) }
  word
}

inline fn set_word(edit weights: [i8], at: Size, word: u32) {
  claim every i, weight in weights {
    weight
      == if at <= i < at + slice_groups { i8.wrap(byte_of(word, i - at)) } else { (old weights)[i] }
  }

  edit four = weights[at..at + slice_groups]
  for k, byte in word.le_bytes() { four[k] = i8.wrap(byte) }
}

inline fn sum_of(weights: [i8]) -> i32 {
  require weights.size <= run_width
  claim result == weights.sum()

  var sum: i32 = 0
  for weight in weights { sum += weight }
  sum
}

pub simd fn Tiles.store_row(edit self, row: Size, pairs: RowPairs) {
  require row < @rows, pairs.firsts.size == @groups()
  claim never panics
  claim @rows == old @rows, @groups() == (old self).groups()
  claim @pairs(row) == pairs.list(), @has_sums(row)
  claim if (old self).is_tidy() { @is_tidy() }
  claim every other in 0..@rows {
    other == row
      or (@pairs(other) == (old self).pairs(other)
        and @has_sums(other) == (old self).has_sums(other))
  }

  spec layout = @layout()
  for run in 0..@runs() {
    invariant @bytes.size == old @bytes.size
    invariant layout.is_stored(old @bytes, @bytes, row, pairs, run, run * run_slices)
    invariant if (old self).is_tidy() { layout.is_tidy(@bytes) }

    band = @band_of(row, run)
    firsts = pairs.firsts.chunk_up_to(run, run_groups)
    seconds = pairs.seconds.chunk_up_to(run, run_groups)
    positions = pairs.positions.chunk_up_to(run, run_groups)
    proof band_ends_inside(layout, row, run * run_planes)
    edit bytes = @bytes[..]
    spec at_first = bytes
    first_sum = -input_offset * (sum_of(firsts) + sum_of(seconds))
    store_word(edit bytes, band.place_of_sum(row), u32.wrap(first_sum))
    proof weight_splits(pairs, run, firsts, seconds)
    proof sum_is_stored(layout, old @bytes, at_first, bytes, row, pairs, run, first_sum)
    proof sum_stays_tidy(layout, at_first, bytes, row, run, u32.wrap(first_sum))
    for slice in 0..firsts.size / slice_groups {
      invariant layout.is_stored(old @bytes, bytes, row, pairs, run + 1, run * run_slices + slice)
      invariant if (old self).is_tidy() { layout.is_tidy(bytes) }

      proof place_fits(old self, band, row, run, slice)
      place = band.place(row, slice)
      group = slice * slice_groups
      proof place_is_right(layout, band, row, run, slice)
      spec before = bytes
      store_slice(
        edit bytes,
        place,
        word_at(firsts, group),
        word_at(seconds, group),
        positions.load_le32(group),
      )
      proof slice_is_stored(
        layout,
        old @bytes,
        before,
        bytes,
        row,
        pairs,
        run,
        slice,
        place,
        word_at(firsts, group),
        word_at(seconds, group),
        positions.load_le32(group),
      )
      proof slice_stays_tidy(
        layout,
        before,
        bytes,
        row,
        run * run_slices + slice,
        place,
        word_at(firsts, group),
        word_at(seconds, group),
        positions.load_le32(group),
      )
    }
  }

  proof row_is_stored(old self, self, row, pairs)
}

inline fn store_word(edit bytes: [u8], at: Size, word: u32) {
  proved require at % 4 == 0
  claim is_written(old bytes, bytes, at, word)

  bytes.store_le32(at, word)
}

// The positions are as a RowPairs has them.
inline fn store_slice(edit bytes: [u8], place: Place, firsts: u32, seconds: u32, positions: u32) {
  proved require place.is_apart()
  claim has_slice(old bytes, bytes, place, firsts, seconds, positions)

  store_word(edit bytes, place.firsts, firsts)
  store_word(edit bytes, place.seconds, seconds)
  store_word(
    edit bytes,
    place.positions,
    merged(bytes.load_le32(place.positions), positions, place.shift),
  )
}

// Replaces one slice's bits in a tile's positions.
inline fn merged(tile: u32, together: u32, shift: Shift) -> u32 {
  claim every k in 0..slice_groups {
    bits = byte_of(result, k)
    (bits >> shift) & 3 == byte_of(together, k) & 3
      and (bits >> (shift + 4)) & 3 == (byte_of(together, k) >> 2) & 3
      and (bits >> (2 - shift)) & 3 == (byte_of(tile, k) >> (2 - shift)) & 3
      and (bits >> (6 - shift)) & 3 == (byte_of(tile, k) >> (6 - shift)) & 3
  }

  apart = (together & (3 * each_byte)) | ((together & (12 * each_byte)) << 2)
  neighbor = tile & ~((each_byte * left_bits) << shift)
  neighbor | (apart << shift)
}

// Takes one slice's bits out of a tile's positions.
inline fn extracted(tile: u32, shift: Shift) -> u32 {
  claim every k in 0..slice_groups {
    byte_of(result, k) & 3 == (byte_of(tile, k) >> shift) & 3
      and (byte_of(result, k) >> 2) & 3 == (byte_of(tile, k) >> (shift + 4)) & 3
  }

  apart = (tile >> shift) & (each_byte * left_bits)
  (apart | (apart >> 2)) & (15 * each_byte)
}

pub fn Tiles.load_row(self, row: Size, edit pairs: RowPairs) {
  require row < @rows, pairs.firsts.size == @groups()
  claim never panics
  claim pairs.list() == @pairs(row)

  spec layout = @layout()
  for run in 0..@runs() {
    invariant every group in 0..min(run * run_groups, @groups()) {
      pairs.get(group) == layout.pair(@bytes, row, group)
    }

    band = @band_of(row, run)
    edit firsts = pairs.firsts.chunk_up_to(run, run_groups)
    edit seconds = pairs.seconds.chunk_up_to(run, run_groups)
    edit positions = pairs.positions.chunk_up_to(run, run_groups)
    @load_run(band, row, proof_only(run), edit firsts, edit seconds, edit positions)
  }
}

inline fn Tiles.load_run(
  self,
  band: Band,
  row: Size,
  run: ProofOnly<Size>,
  edit firsts: [i8],
  edit seconds: [i8],
  edit positions: [u8],
) {
  proved require @layout().has_band(band, row, run),
    firsts.size <= run_groups,
    firsts.size % slice_groups == 0
  proved require seconds.size == firsts.size, positions.size == firsts.size
  proved require run * run_groups + firsts.size <= @groups()
  claim never panics
  claim every group in 0..firsts.size {
    pair_from(firsts[group], seconds[group], positions[group])
      == @layout().pair(@bytes, row, run * run_groups + group)
  }

  for slice in 0..firsts.size / slice_groups {
    invariant every group in 0..slice * slice_groups {
      pair_from(firsts[group], seconds[group], positions[group])
        == @layout().pair(@bytes, row, run * run_groups + group)
    }

    proof place_fits(self, band, row, run, slice)
    place = band.place(row, slice)
    group = slice * slice_groups
    proof place_is_right(@layout(), band, row, run, slice)
    set_word(edit firsts, group, @bytes.load_le32(place.firsts))
    set_word(edit seconds, group, @bytes.load_le32(place.seconds))
    store_positions(
      edit positions,
      group,
      extracted(@bytes.load_le32(place.positions), place.shift),
    )
    prove every at in group..group + slice_groups {
      pair_from(firsts[at], seconds[at], positions[at])
        == @layout().pair(@bytes, row, run * run_groups + at)
    } by {
      pair_is_at(@layout(), @bytes, row, run * run_slices + slice, place, at - group)
    }
  }
}

inline fn store_positions(edit positions: [u8], at: Size, word: u32) {
  claim every i, bits in positions {
    bits == if at <= i < at + slice_groups { byte_of(word, i - at) } else { (old positions)[i] }
  }

  positions.store_le32(at, word)
}
