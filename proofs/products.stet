// Why what the kernel adds up is the product of a row's survivors and its inputs.
part of tiles

// The place whose input `prepared` puts at an index.
spec fn unprepared(at: Int) -> Int {
  if at / slice_width % 2 == 0 { at } else { at / 16 * 16 + at % 4 * 4 + at / 4 % 4 }
}

spec fn prepared_input(inputs: [i8], run: Int, at: Int) -> Int {
  opaque
  (inputs.get(run * run_width + unprepared(at)) else 0) + input_offset
}

// Whether the kernel's row reads this row of the tiles, and this run's inputs.
spec fn Kernel.reads(self, within: Int, tiles: Tiles, row: Int, run: Int, inputs: [i8]) -> Bool {
  start = tiles.layout().offset(row, run * run_planes) - slice_groups * within
  0 <= start <= tiles.bytes.size
    and within >= 0
    and run >= 0
    and @planes == tiles.bytes[start..]
    and @plane_size == slice_groups * tiles.layout().height(row)
    and @inputs.size == min(run_slices, tiles.slices - run * run_slices) * slice_width
    and every at, input in @inputs { input == prepared_input(inputs, run, at) }
}

// `member` is any row of the band that begins at `top`.
proof fn band_is_exact(
  tiles: Tiles,
  band: Band,
  top: Int,
  member: Int,
  run: Int,
  prepared_inputs: [u8],
  inputs: [i8],
) {
  spec kernel = Kernel {
    planes: tiles.bytes[band.start..],
    plane_size: band.plane_size,
    inputs: prepared_inputs,
  }

  require band.start <= tiles.bytes.size,
    tiles.layout().has_band(band, member, run),
    top == member / band_height * band_height
  require tiles.has_all_sums(), run >= 0, run * run_slices < tiles.slices
  require prepared_inputs.size == min(run_slices, tiles.slices - run * run_slices) * slice_width
  require every at, input in prepared_inputs { input == prepared_input(inputs, run, at) }

  claim every within in 0..min(band_height, tiles.rows - top) {
    kernel.is_small(within)
      and kernel.total(within, prepared_inputs.size / slice_width)
        == tiles.after_run(top + within, 0, run, inputs)
  } by {
    row_is_exact(kernel, within, tiles, top + within, run, inputs)
  }
}

proof fn row_is_exact(kernel: Kernel, within: Int, tiles: Tiles, row: Int, run: Int, inputs: [i8]) {
  spec slices = kernel.inputs.size / slice_width

  require kernel.reads(within, tiles, row, run, inputs),
    tiles.has_sums(row),
    run * run_slices < tiles.slices

  claim kernel.is_small(within),
    kernel.total(within, slices) == tiles.after_run(row, 0, run, inputs)

  prove kernel.first_sum(within) == tiles.layout().first_sum(tiles.bytes, row, run)

  prove every slice in 0..slices {
    every group in 0..slice_groups {
      whole = run * run_groups + slice * slice_groups + group
      kernel.group_sum(within, slice, group) == offset_products(tiles.pairs(row), inputs, whole)
    }
  } by {
    group_is_exact(kernel, within, tiles, row, run, inputs, slice, group)
  }

  offset_adds_up(kernel, within, tiles.pairs(row), inputs, run * run_groups, slices)
}

spec fn offset_products(pairs: [Pair], inputs: [i8], group: Int) -> Int {
  pair = pairs.get(group) else return 0
  group_products(pairs, inputs, group) + input_offset * (pair.first + pair.second)
}

proof fn offset_adds_up(
  kernel: Kernel,
  within: Int,
  pairs: [Pair],
  inputs: [i8],
  start: Int,
  slices: Int,
) {
  spec end = start + slices * slice_groups

  require 0 <= start, 0 <= slices, end <= pairs.size
  require every slice in 0..slices {
    every group in 0..slice_groups {
      kernel.group_sum(within, slice, group)
        == offset_products(pairs, inputs, start + slice * slice_groups + group)
    }
  }

  decreases slices

  claim kernel.total(within, slices)
    == kernel.first_sum(within)
      + input_offset * weight_of(pairs[start..end])
      + products_up_to(pairs, inputs, end)
      - products_up_to(pairs, inputs, start)

  if slices > 0 {
    offset_adds_up(kernel, within, pairs, inputs, start, slices - 1)
    prove weight_of(pairs[start..end])
      == weight_of(pairs[start..end - 4]) + weight_of(pairs[end - 4..end])
    prove pairs[end - 4..end] == [pairs[end - 4], pairs[end - 3], pairs[end - 2], pairs[end - 1]]
  }
}

// The kernel reads single bytes where a row was stored in words.
proof fn byte_is_in_word(
  kernel: Kernel,
  within: Int,
  tiles: Tiles,
  row: Int,
  run: Int,
  plane: Int,
  k: Int,
) {
  spec start = tiles.layout().offset(row, run * run_planes) - slice_groups * within

  require 0 <= start <= tiles.bytes.size, kernel.planes == tiles.bytes[start..], within >= 0
  require kernel.plane_size == slice_groups * tiles.layout().height(row),
    plane >= 0,
    0 <= k < slice_groups

  claim byte_in(kernel.planes, plane * kernel.plane_size + slice_groups * within + k)
    == byte_of(tiles.layout().word(tiles.bytes, row, run * run_planes + plane), k)
}

proof fn group_is_exact(
  kernel: Kernel,
  within: Int,
  tiles: Tiles,
  row: Int,
  run: Int,
  inputs: [i8],
  slice: Int,
  group: Int,
) {
  spec whole = run * run_groups + slice * slice_groups + group

  require kernel.reads(within, tiles, row, run, inputs),
    0 <= slice < kernel.inputs.size / slice_width,
    0 <= group < slice_groups

  claim kernel.group_sum(within, slice, group) == offset_products(tiles.pairs(row), inputs, whole)

  (plane, is_right) = (1 + slice / 2 * tile_planes, slice % 2 == 1)
  side = if is_right { 3 } else { 1 }
  byte_is_in_word(kernel, within, tiles, row, run, plane, group)
  byte_is_in_word(kernel, within, tiles, row, run, plane + side, group)
  byte_is_in_word(kernel, within, tiles, row, run, plane + side + 1, group)
  at = kernel.tile_start(slice) + slice_groups * within + group
  firsts = at + if is_right { 3 * kernel.plane_size } else { kernel.plane_size }
  (bits, first, second) = (
    byte_in(kernel.planes, at),
    byte_in(kernel.planes, firsts),
    byte_in(kernel.planes, firsts + kernel.plane_size),
  )
  pair = tiles.pairs(row)[whole]
  prove whole / slice_groups == run * run_slices + slice, whole % slice_groups == group
  prove positions_plane(run * run_slices + slice) == run * run_planes + plane
  prove pair.first == i8.wrap(first)
      and pair.second == i8.wrap(second)
      and pair.first_position == first_position(bits, is_right)
      and pair.second_position == second_position(bits, is_right) by {
    unfold tiles.layout().pair(tiles.bytes, row, whole)
  }

  input_is_prepared(kernel, inputs, run, slice, group, pair.first_position, first)
  input_is_prepared(kernel, inputs, run, slice, group, pair.second_position, second)
}

proof fn input_is_prepared(
  kernel: Kernel,
  inputs: [i8],
  run: Int,
  slice: Int,
  group: Int,
  position: Int,
  weight: u8,
) {
  spec at = slice * slice_width + input_index(slice % 2 == 1, group, position)
  spec place = (run * run_groups + slice * slice_groups + group) * group_size + position

  require 0 <= slice < kernel.inputs.size / slice_width,
    0 <= group < slice_groups,
    0 <= position < group_size
  require every each, input in kernel.inputs { input == prepared_input(inputs, run, each) }

  claim product(byte_in(kernel.inputs, at), weight)
    == i8.wrap(weight) * (inputs.get(place) else 0) + input_offset * i8.wrap(weight)
}
