// The multiplication kernel, which reads a band of tiles as it lies in memory.
part of tiles

// The most columns that one call takes. A lane then adds 1,024 products that are each less than
// 2^15 in magnitude, so its 32 bits never wrap.
pub const max_run = 2048

// Processors multiply unsigned bytes by signed ones. So the kernel adds this to each input, and
// subtracts as many times the sum of the row's weights at the end.
const input_bias = 128

inline fn biased(input: i8) -> u8 {
  claim result == input + input_bias

  u8.wrap(input) ^ input_bias
}

// For each row of a band, the sum of its weights times their biased inputs, and of its weights.
data Sums { products: [i32; band_height], weights: [i32; band_height] }

// Adds the products of a run of columns to every row's output. The inputs are in the packed
// order. Those that only fill up the last slice meet zero weights, so they may be anything.
pub simd fn Tiles.add_products(self, first_column: Size, inputs: [i8], edit output: [Int]) {
  require first_column % tile_width == 0, inputs.size % slice_width == 0, inputs.size <= max_run
  require first_column + inputs.size <= @slices * slice_width, output.size == @rows

  for top in 0..@rows by band_height {
    band = @band_of(top)
    start = band.start + first_column / tile_width * tile_planes * band.plane_size
    totals = band_totals(@bytes[start..], band.plane_size, inputs)

    // In a short band, the other lanes have read the next plane's bytes, and mean nothing.
    edit band_output = output[top..min(top + band_height, @rows)]
    for lane in 0..band_output.size { band_output[lane] += totals[lane] }
  }
}

inline fn band_totals(bytes: [u8], plane_size: PlaneSize, inputs: [i8]) -> [i32; band_height] {
  var sums = Sums { products: [0; band_height], weights: [0; band_height] }
  var at: Size = 0, column: Size = 0
  while column + tile_width <= inputs.size {
    tile = bytes[at..at + 4 * plane_size + vector_size]
    positions = load(tile, 0)
    sums.add_slice(tile, plane_size, positions, inputs[column..column + slice_width], :left)
    sums.add_slice(
      tile,
      plane_size,
      positions,
      inputs[column + slice_width..column + tile_width],
      :right,
    )
    at += tile_planes * plane_size
    column += tile_width
  }

  if column < inputs.size {
    tile = bytes[at..at + 2 * plane_size + vector_size]
    sums.add_slice(tile, plane_size, load(tile, 0), inputs[column..column + slice_width], :left)
  }

  var totals = [i32(0); band_height]
  for lane in 0..band_height {
    totals[lane] = sums.products[lane] -% sums.weights[lane] *% input_bias
  }

  totals
}

type Side = left | right

inline fn Sums.add_slice(
  edit self,
  tile: [u8],
  plane_size: PlaneSize,
  positions: Vector,
  inputs: [i8],
  side: Side,
) {
  require inputs.size == slice_width

  var choices = [u8(0); slice_width]
  for k in 0..slice_width { choices[k] = biased(inputs[k]) }

  if side is :left {
    @add_plane(load(tile, plane_size), select(choices, positions, 0))
    @add_plane(load(tile, 2 * plane_size), select(choices, positions, 2))
  } else {
    @add_plane(load(tile, 3 * plane_size), select(choices, positions, 4))
    @add_plane(load(tile, 4 * plane_size), select(choices, positions, 6))
  }
}

type Vector = [u8; vector_size]

inline fn load(bytes: [u8], at: Size) -> Vector {
  require at + vector_size <= bytes.size

  var vector = [u8(0); vector_size]
  for k in 0..vector_size { vector[k] = bytes[at + k] }
  vector
}

// One byte shuffle finds the input for every weight of a plane, among the 16 of its slice.
inline fn select(choices: [u8; slice_width], positions: Vector, shift: Int) -> Vector {
  require 0 <= shift <= 6

  var selected = [u8(0); vector_size]
  for k in 0..vector_size {
    group_start = u8((k & (slice_groups - 1)) * group_size)
    selected[k] = choices[Int(((positions[k] >> shift) & 3) | group_start)]
  }

  selected
}

// Each loop is written out as four terms, which is the form that becomes one dot-product
// instruction.
inline fn Sums.add_plane(edit self, plane: Vector, inputs: Vector) {
  var weights = [i8(0); vector_size]
  for k in 0..vector_size { weights[k] = i8.wrap(plane[k]) }

  for lane in 0..band_height {
    @products[lane] = @products[lane] +% (
      i32(inputs[4 * lane]) * i32(weights[4 * lane])
        + i32(inputs[4 * lane + 1]) * i32(weights[4 * lane + 1])
        + i32(inputs[4 * lane + 2]) * i32(weights[4 * lane + 2])
        + i32(inputs[4 * lane + 3]) * i32(weights[4 * lane + 3])
    )
  }

  for lane in 0..band_height {
    @weights[lane] = @weights[lane] +% (
      i32(weights[4 * lane]) + i32(weights[4 * lane + 1]) + i32(weights[4 * lane + 2])
        + i32(weights[4 * lane + 3])
    )
  }
}
