// What the kernel adds up for one band, and why none of its rows' sums wraps.
part of tiles

// What `multiply_band` reads. Its rows and slices are counted from the start of the band and the
// run.
spec data Kernel { planes: List<u8>, plane_size: PlaneSize, inputs: List<u8> }

// A slice has eight products, and each is less than 2^15 in magnitude.
const max_slice_sum = 1 << 18

// A run keeps 512 weights of a row.
const max_first_sum = input_offset * 128 * 2 * run_groups

spec fn byte_in(bytes: [u8], at: Int) -> u8 { bytes.get(at) else 0 }

spec fn Kernel.first_sum(self, row: Int) -> Int { i32.wrap(word_in(@planes, slice_groups * row)) }

// This is true of real rows. The lanes beyond them start with other bytes, and may wrap.
spec fn Kernel.is_small(self, row: Int) -> Bool {
  -max_first_sum <= @first_sum(row) <= max_first_sum
}

spec fn Kernel.tile_start(self, slice: Int) -> Int {
  opaque

  claim if slice == 0 { result == @plane_size }

  (1 + slice / 2 * tile_planes) * @plane_size
}

// Where `prepared` puts the input for a position in one of a slice's groups.
spec fn input_index(is_right: Bool, group: Int, position: Int) -> Int {
  if is_right { 4 * position + group } else { 4 * group + position }
}

spec fn first_position(bits: u8, is_right: Bool) -> u8 {
  if is_right { (bits >> 2) & 3 } else { bits & 3 }
}

spec fn second_position(bits: u8, is_right: Bool) -> u8 {
  if is_right { (bits >> 6) & 3 } else { (bits >> 4) & 3 }
}

spec fn points_at(indexes: u8, bits: u8, is_right: Bool, group: Int) -> Bool {
  (indexes & 63) % 16 == input_index(is_right, group, first_position(bits, is_right))
    and (indexes >> 4) & 63 == input_index(is_right, group, second_position(bits, is_right))
}

spec fn Kernel.group_sum(self, row: Int, slice: Int, group: Int) -> Int {
  opaque
  is_right = slice % 2 == 1
  at = @tile_start(slice) + slice_groups * row + group
  bits = byte_in(@planes, at)
  firsts = at + if is_right { 3 * @plane_size } else { @plane_size }
  start = slice * slice_width
  product(
    byte_in(@inputs, start + input_index(is_right, group, first_position(bits, is_right))),
    byte_in(@planes, firsts),
  )
    + product(
      byte_in(@inputs, start + input_index(is_right, group, second_position(bits, is_right))),
      byte_in(@planes, firsts + @plane_size),
    )
}

spec fn Kernel.slice_sum(self, row: Int, slice: Int) -> Int {
  @group_sum(row, slice, 0)
    + @group_sum(row, slice, 1)
    + @group_sum(row, slice, 2)
    + @group_sum(row, slice, 3)
}

// A row's exact sum after some slices.
spec fn Kernel.total(self, row: Int, slices: Int) -> Int {
  if slices <= 0 { @first_sum(row) } else { @total(row, slices - 1) + @slice_sum(row, slices - 1) }
}

// The two sides' sums for one vector of rows add up to the exact ones, and each is far from
// wrapping.
spec fn Kernel.has_sums(self, one: Sums, other: Sums, v: Int, slices: Int) -> Bool {
  opaque
  limit = max_first_sum + slices * max_slice_sum
  every lane in 0..lanes {
    if @is_small(v * lanes + lane) {
      one[lane] + other[lane] == @total(v * lanes + lane, slices)
        and -limit <= one[lane] <= limit
        and -limit <= other[lane] <= limit
    }
  }
}

spec fn shuffled_product(
  weights: [u8],
  plane_size: Int,
  inputs: Vector,
  indexes: Vector,
  k: Int,
) -> Int {
  require 0 <= k < vector_size

  product(inputs[indexes[k] & 63], byte_in(weights, k))
    + product(inputs[(indexes[k] >> 4) & 63], byte_in(weights, plane_size + k))
}

spec fn shuffled_sum(
  weights: [u8],
  plane_size: Int,
  inputs: Vector,
  indexes: Vector,
  lane: Int,
) -> Int {
  opaque

  require 0 <= lane < lanes
  claim -max_slice_sum <= result <= max_slice_sum

  shuffled_product(weights, plane_size, inputs, indexes, 4 * lane)
    + shuffled_product(weights, plane_size, inputs, indexes, 4 * lane + 1)
    + shuffled_product(weights, plane_size, inputs, indexes, 4 * lane + 2)
    + shuffled_product(weights, plane_size, inputs, indexes, 4 * lane + 3)
}

spec fn is_added(
  before: Sums,
  after: Sums,
  weights: [u8],
  plane_size: Int,
  inputs: Vector,
  indexes: Vector,
) -> Bool {
  every lane in 0..lanes {
    if -(1 << 30) <= before[lane] <= 1 << 30 {
      after[lane] == before[lane] + shuffled_sum(weights, plane_size, inputs, indexes, lane)
    }
  }
}

proof fn sums_start(kernel: Kernel, left: Sums, right: Sums, v: Int) {
  require v >= 0, (v + 1) * vector_size <= kernel.planes.size
  require every lane in 0..lanes {
    right[lane] == 0 and left[lane] == i32.wrap(kernel.planes.load_le32(v * vector_size + 4 * lane))
  }

  claim kernel.has_sums(left, right, v, 0)
}

proof fn slice_is_added(
  kernel: Kernel,
  tile: [u8],
  inputs: Vector,
  indexes: Vector,
  v: Int,
  slice: Int,
  before: Sums,
  after: Sums,
  other: Sums,
) {
  spec is_right = slice % 2 == 1
  spec start = kernel.tile_start(slice - slice % 2)
  spec firsts = v * vector_size + if is_right { 3 * kernel.plane_size } else { kernel.plane_size }

  require v >= 0, 0 <= slice < run_slices, (slice + 1) * slice_width <= kernel.inputs.size
  require 0 <= start,
    start + tile.size <= kernel.planes.size,
    tile == kernel.planes[start..start + tile.size]
  require firsts + kernel.plane_size + vector_size <= tile.size
  require every k in 0..vector_size {
    inputs[k] == kernel.inputs[slice * slice_width + k % slice_width]
  }

  require every k in 0..vector_size {
    points_at(indexes[k], tile[v * vector_size + k], is_right, k % slice_groups)
  }

  require is_added(before, after, tile[firsts..], kernel.plane_size, inputs, indexes)
  require kernel.has_sums(before, other, v, slice) or kernel.has_sums(other, before, v, slice)

  claim kernel.has_sums(after, other, v, slice + 1), kernel.has_sums(other, after, v, slice + 1)

  prove every k in 0..vector_size {
    shuffled_product(tile[firsts..], kernel.plane_size, inputs, indexes, k)
      == kernel.group_sum(v * lanes + k / 4, slice, k % 4)
  }

  prove every lane in 0..lanes {
    shuffled_sum(tile[firsts..], kernel.plane_size, inputs, indexes, lane)
      == kernel.slice_sum(v * lanes + lane, slice)
  }
}

proof fn sums_end(kernel: Kernel, left: Sums, right: Sums, totals: Sums, v: Int) {
  spec slices = kernel.inputs.size / slice_width

  require slices <= run_slices, kernel.has_sums(left, right, v, slices)
  require every lane in 0..lanes { totals[lane] == left[lane] +% right[lane] }

  claim every row in v * lanes..(v + 1) * lanes {
    if kernel.is_small(row) { totals[row - v * lanes] == kernel.total(row, slices) }
  }
}

spec fn can_add(output: [Int], run: Int) -> Bool {
  run == 0 or every total in output { total.abs() <= 1 << 62 }
}

// Whether this many bytes have all of some slices' planes, with n whole vectors of the last.
spec fn are_planes(size: Int, plane_size: Int, slices: Int, n: Int) -> Bool {
  opaque

  claim if result and slices >= 0 and plane_size >= 0 { n * vector_size <= size }

  (2 * slices + slices.ceil_div(2)) * plane_size + n * vector_size <= size
}

proof fn tile_fits(kernel: Kernel, slice: Int, slices: Int, n: Int) {
  require 0 <= slice < slices, are_planes(kernel.planes.size, kernel.plane_size, slices, n)
  claim kernel.tile_start(slice)
      + (if slice % 2 == 0 { 2 * kernel.plane_size } else { 4 * kernel.plane_size })
      + n * vector_size
    <= kernel.planes.size
}
