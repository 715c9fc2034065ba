// How the survivors lie in memory, which is the order that multiplication reads them in.
//
// Rows are stored in bands of 16, so that each row has a 32-bit lane of a vector. A band is a run
// of planes, and a plane has four bytes for each of the band's rows: one for each group of a slice
// of 16 columns. Two slices make a tile of five planes:
//
//     positions | left firsts | left seconds | right firsts | right seconds
//
// A byte of positions has the left slice's in its low four bits and the right slice's in its high
// four. The last band may have fewer rows and its last tile may have no right slice. Neither is
// padded, since that could make a small table larger than it was before pruning.
part products

import ./survivors { RowPairs, group_size }

const band_height = 16
const slice_groups = 4
pub const slice_width = slice_groups * group_size
const tile_width = 2 * slice_width
const tile_planes = 5
const vector_size = band_height * slice_groups

pub type Tiles { rows: Size, slices: Size, bytes: List<u8> } where rows >= 1, slices >= 1

pub Tiles is Equal

type PlaneSize = Int where slice_groups <= it <= vector_size

// Where a band begins among the bytes, and how far apart its planes are.
data Band { start: Size, plane_size: PlaneSize }

// Where one row's bytes for one slice begin, and how far its positions are shifted.
data Place { positions: Size, firsts: Size, seconds: Size, shift: Shift }
type Shift = Int where it == 0 or it == 4

fn planes_for(slices: Size) -> Size { 2 * slices + slices.ceil_div(2) }

pub fn Tiles.zeros(rows: Size, columns: Size) -> Tiles {
  require rows >= 1, columns >= 1

  // A plane is always loaded as a whole vector, so the last one needs room for the missing rows.
  slack = (rows.round_up(band_height) - rows) * slice_groups
  slices = columns.ceil_div(slice_width)
  Tiles {
    rows,
    slices,
    bytes: List.filled(rows * slice_groups * planes_for(slices) + slack, u8(0)),
  }
}

// The number of groups in a row, including those that only fill up its last slice.
pub fn Tiles.groups(self) -> Size { @slices * slice_groups }

pub fn Tiles.size_in_bytes(self) -> Size { @bytes.size }

fn Tiles.band_of(self, row: Size) -> Band {
  require row < @rows

  top = row.round_down(band_height)
  Band {
    start: top * slice_groups * planes_for(@slices),
    plane_size: min(band_height, @rows - top) * slice_groups,
  }
}

fn Band.place(self, row: Size, slice: Size) -> Place {
  positions = @start + slice / 2 * tile_planes * @plane_size + row % band_height * slice_groups
  firsts = positions + (1 + slice % 2 * 2) * @plane_size
  Place { positions, firsts, seconds: firsts + @plane_size, shift: slice % 2 * 4 }
}

pub fn Tiles.store_row(edit self, row: Size, pairs: RowPairs) {
  require row < @rows, pairs.firsts.size == @groups()

  band = @band_of(row)
  for slice in 0..@slices {
    place = band.place(row, slice)
    for k in 0..slice_groups {
      group = slice * slice_groups + k
      @bytes[place.firsts + k] = u8.wrap(pairs.firsts[group])
      @bytes[place.seconds + k] = u8.wrap(pairs.seconds[group])
      neighbor = @bytes[place.positions + k] & (u8(0xf0) >> place.shift)
      @bytes[place.positions + k] = neighbor | (pairs.positions[group] << place.shift)
    }
  }
}

pub fn Tiles.load_row(self, row: Size, edit pairs: RowPairs) {
  require row < @rows, pairs.firsts.size == @groups()

  band = @band_of(row)
  for slice in 0..@slices {
    place = band.place(row, slice)
    for k in 0..slice_groups {
      group = slice * slice_groups + k
      pairs.firsts[group] = i8.wrap(@bytes[place.firsts + k])
      pairs.seconds[group] = i8.wrap(@bytes[place.seconds + k])
      pairs.positions[group] = (@bytes[place.positions + k] >> place.shift) & 0x0f
    }
  }
}
