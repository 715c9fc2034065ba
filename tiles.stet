// How the survivors lie in memory, which is the order that multiplication reads them in.
//
// Rows are stored in bands of 64. A band is a series of planes, and a plane has four bytes for each
// of the band's rows, so that each row has a 32-bit lane in one of four vectors. Those bytes are
// for the four groups of a slice of 16 columns. Two slices make a tile of five planes:
//
//     positions | left firsts | left seconds | right firsts | right seconds
//
// From the low end, a byte of positions has two bits each for the left first, the right first, the
// left second and the right second. Each run of 1,024 columns begins with one more plane, which has
// the number that each row's sum starts at. products.stet explains it.
//
// The last band may have fewer rows and its last tile may have no right slice. Neither is padded,
// since that could make a small table larger than it was before pruning.
part products

import ./survivors { RowPairs, group_size }

const lanes = 16
const band_vectors = 4
const band_height = band_vectors * lanes
const slice_groups = 4
pub const slice_width = slice_groups * group_size
const tile_width = 2 * slice_width
const tile_planes = 5
const vector_size = lanes * slice_groups

// A row keeps 512 weights of a run, and each of their products is less than 2^15 in magnitude. So
// the sums for one run never wrap their 32 bits.
pub const run_width = 1024
const run_slices = run_width / slice_width
const run_planes = 1 + run_width / tile_width * tile_planes

pub type Tiles { rows: Size, slices: Size, planes_per_band: Size, bytes: List<u8> }
  where rows >= 1, slices >= 1

pub Tiles is Equal

type PlaneSize = Int where slice_groups <= it <= band_vectors * vector_size

// Where a band's planes for one run begin among the bytes, and how far apart they are.
data Band { start: Size, plane_size: PlaneSize }

// Where one row's bytes for one slice begin, and how far its positions are shifted.
data Place { positions: Size, firsts: Size, seconds: Size, shift: Shift }
type Shift = Int where it == 0 or it == 2

// The bits of a byte of positions that belong to the left slice.
const left_bits: u8 = 0b0011_0011

pub fn Tiles.zeros(rows: Size, columns: Size) -> Tiles {
  require rows >= 1, columns >= 1

  // A plane is always loaded as whole vectors, so the last one needs room for the missing rows.
  slack = (rows.round_up(lanes) - rows) * slice_groups
  slices = columns.ceil_div(slice_width)
  planes_per_band = 2 * slices + slices.ceil_div(2) + slices.ceil_div(run_slices)
  bytes = List.filled(rows * slice_groups * planes_per_band + slack, u8(0))
  Tiles { rows, slices, planes_per_band, bytes }
}

// The number of groups in a row, including those that only fill up its last slice.
pub fn Tiles.groups(self) -> Size { @slices * slice_groups }

pub fn Tiles.size_in_bytes(self) -> Size { @bytes.size }

inline fn Tiles.band_of(self, row: Size, run: Size) -> Band {
  require row < @rows

  top = row - row % band_height
  plane_size = min(band_height, @rows - top) * slice_groups
  Band { start: top * slice_groups * @planes_per_band + run * run_planes * plane_size, plane_size }
}

fn Band.place_of_sum(self, row: Size) -> Size { @start + row % band_height * slice_groups }

// The slice is counted from the start of the run.
fn Band.place(self, row: Size, slice: Size) -> Place {
  positions = @place_of_sum(row) + (1 + slice / 2 * tile_planes) * @plane_size
  firsts = positions + (1 + slice % 2 * 2) * @plane_size
  Place { positions, firsts, seconds: firsts + @plane_size, shift: slice % 2 * 2 }
}

pub fn Tiles.store_row(edit self, row: Size, pairs: RowPairs) {
  require row < @rows, pairs.firsts.size == @groups()

  for first_slice in 0..@slices by run_slices {
    band = @band_of(row, first_slice / run_slices)
    var sum = 0
    for slice in 0..min(run_slices, @slices - first_slice) {
      place = band.place(row, slice)
      for k in 0..slice_groups {
        pair = pairs.get((first_slice + slice) * slice_groups + k)
        @bytes[place.firsts + k] = u8.wrap(pair.first)
        @bytes[place.seconds + k] = u8.wrap(pair.second)
        neighbor = @bytes[place.positions + k] & ~(left_bits << place.shift)
        own = pair.first_position | (pair.second_position << 4)
        @bytes[place.positions + k] = neighbor | (own << place.shift)
        sum += Int(pair.first) + pair.second
      }
    }

    @bytes.store_le32(band.place_of_sum(row), u32.wrap(-input_bias * sum))
  }
}

pub fn Tiles.load_row(self, row: Size, edit pairs: RowPairs) {
  require row < @rows, pairs.firsts.size == @groups()

  for first_slice in 0..@slices by run_slices {
    band = @band_of(row, first_slice / run_slices)
    for slice in 0..min(run_slices, @slices - first_slice) {
      place = band.place(row, slice)
      for k in 0..slice_groups {
        group = (first_slice + slice) * slice_groups + k
        pairs.firsts[group] = i8.wrap(@bytes[place.firsts + k])
        pairs.seconds[group] = i8.wrap(@bytes[place.seconds + k])
        own = (@bytes[place.positions + k] >> place.shift) & left_bits
        pairs.positions[group] = (own | (own >> 2)) & 0x0f
      }
    }
  }
}
