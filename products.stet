// The multiplication kernel, which reads a band of tiles as it lies in memory. multiplication.stet
// shows the path that leads here.
part of tiles

// Processors multiply unsigned bytes by signed ones. So this is added to each input, and to make up
// for it, a row's sum starts at -128 times the sum of its weights.
const input_offset = 128

inline fn made_unsigned(input: i8) -> u8 {
  claim result == input + input_offset

  u8.wrap(input) ^ input_offset
}

// The sum of some groups' survivors, each times the input in its place. Missing inputs are zero.
pub spec fn products_up_to(pairs: [Pair], inputs: [i8], groups: Int) -> Int {
  claim result.abs() <= max(groups, 0) << 15

  if groups <= 0 { return 0 }
  products_up_to(pairs, inputs, groups - 1) + group_products(pairs, inputs, groups - 1)
}

pub spec fn group_products(pairs: [Pair], inputs: [i8], group: Int) -> Int {
  opaque

  claim result.abs() <= 1 << 15

  pair = pairs.get(group) else return 0
  pair.first * (inputs.get(group * group_size + pair.first_position) else 0)
    + pair.second * (inputs.get(group * group_size + pair.second_position) else 0)
}

// The part of a table that one call of the kernel covers. It's one run of columns, in as many rows
// from `first_row` on as the output has room for. `all_inputs` has every run's, in the packed
// order.
pub data Region { first_row: Size, run: Size, all_inputs: ProofOnly<List<i8>> }

// Whether a run's products have replaced the output, if it's the first, or else been added to it.
pub spec fn Tiles.has_run(self, region: Region, before: [Int], output: [Int]) -> Bool {
  output.size == before.size and every at, total in output {
    total == @after_run(region.first_row + at, before[at], region.run, region.all_inputs)
  }
}

pub spec fn Tiles.after_run(self, row: Int, before: Int, run: Int, inputs: [i8]) -> Int {
  end = min((run + 1) * run_groups, @slices * slice_groups)
  (if run == 0 { 0 } else { before })
    + products_up_to(@pairs(row), inputs, end)
    - products_up_to(@pairs(row), inputs, run * run_groups)
}

// Whether some consecutive rows are whole bands, of which the table's last may be short.
pub spec fn Tiles.are_bands(self, first_row: Int, count: Int) -> Bool {
  first_row % band_height == 0
    and first_row + count <= @rows
    and (count % band_height == 0 or first_row + count == @rows)
}

// Whether the output has a number for each row of some bands, which a run can be added to.
pub spec fn Tiles.has_room(self, region: Region, output: [Int]) -> Bool {
  @are_bands(region.first_row, output.size) and can_add(output, region.run)
}

pub spec fn Tiles.has_all_sums(self) -> Bool {
  every row in 0..@rows { @has_sums(row) }
}

type Vector = [u8; vector_size]
type Sums = [i32; lanes]

// Turns two tiles' inputs into what the kernel reads. They're made unsigned, and a right slice has
// its four groups' first inputs together, then their second, and so on. That lets its positions be
// used in the bits where they're stored.
inline fn prepared(inputs: [i8; vector_size]) -> Vector {
  claim every k in 0..vector_size { result[k] == inputs[unprepared(k)] + input_offset }

  var plain = [u8(0); vector_size], out = [u8(0); vector_size]
  for k in 0..vector_size { plain[k] = made_unsigned(inputs[k]) }
  for k in 0..vector_size {
    out[k] =
      plain[if k & slice_width == 0 { k } else { (k & 48) | ((k & 3) << 2) | ((k >> 2) & 3) }]
  }

  out
}

// Prepares one run's inputs, which are in the packed order. Those that only fill up the last slice
// meet zero weights, so they may be anything, though the proof takes them as zeros.
pub inline fn prepare_run<n>(
  inputs: [[i8; vector_size]; n],
  region: ProofOnly<Region>,
) -> [u8; n * vector_size] {
  spec run = region.run
  spec all_inputs = region.all_inputs

  proved require every at in 0..n * vector_size {
    network.byte_at(inputs, at) == (all_inputs.get(run * run_width + at) else 0)
  }

  claim never panics
  claim every at, input in result { input == prepared_input(all_inputs, run, at) }

  var flat = [u8(0); n * vector_size]
  for v in 0..n {
    invariant every at in 0..v * vector_size { flat[at] == prepared_input(all_inputs, run, at) }

    ready = prepared(inputs[v])
    for k in 0..vector_size { flat[v * vector_size + k] = ready[k] }
  }

  flat
}

// Multiplies a region by its run's prepared inputs. The first run overwrites the output, and the
// others add to it.
pub simd fn Tiles.walk_bands(self, region: Region, inputs: [u8], edit output: [Int]) {
  spec all_inputs = region.all_inputs

  require region.first_row + output.size <= @rows
  proved require @has_all_sums(), region.run * run_groups < @groups(), @has_room(region, output)
  proved require min(run_slices, @slices - region.run * run_slices) * slice_width <= inputs.size
  proved require every at, input in inputs { input == prepared_input(all_inputs, region.run, at) }
  claim never panics
  claim @has_run(region, old output, output)

  Region { first_row, run, .. } = region
  slices = inputs[..min(run_slices, @slices - run * run_slices) * slice_width]
  for done in 0..output.size - band_height + 1 by band_height {
    invariant every at, total in output {
      total
        == if at < done {
          @after_run(first_row + at, (old output)[at], run, all_inputs)
        } else {
          (old output)[at]
        }
    }

    top = first_row + done
    proof band_fits(self, @band_of(top, run), top, run, band_vectors)
    planes = @bytes[@band_of(top, run).start..]
    proof band_is_exact(self, @band_of(top, run), top, top, run, slices, all_inputs)
    edit rows = output[done..done + band_height]
    multiply_band<band_vectors>(planes, band_vectors * vector_size, slices, run, edit rows)
  }

  height = output.size % band_height
  if height == 0 { return }

  band = @band_of(@rows - 1, run)
  proof band_fits(self, band, @rows - 1, run, height.ceil_div(lanes))
  last_planes = @bytes[band.start..]
  proof band_is_exact(self, band, @rows - height, @rows - 1, run, slices, all_inputs)
  edit last_rows = output[output.size - height..]
  if height <= lanes {
    multiply_band<1>(last_planes, band.plane_size, slices, run, edit last_rows)
  } else if height <= 2 * lanes {
    multiply_band<2>(last_planes, band.plane_size, slices, run, edit last_rows)
  } else if height <= 3 * lanes {
    multiply_band<3>(last_planes, band.plane_size, slices, run, edit last_rows)
  } else {
    multiply_band<4>(last_planes, band.plane_size, slices, run, edit last_rows)
  }
}

// A plane is n vectors. In a short one, the last lanes read the next plane, and mean nothing.
inline fn multiply_band<n>(
  planes: [u8],
  plane_size: PlaneSize,
  inputs: [u8],
  run: Size,
  edit output: [Int],
) {
  spec kernel = Kernel { planes, plane_size, inputs }

  require (n - 1) * lanes < output.size <= n * lanes
  proved require inputs.size <= run_width, inputs.size % slice_width == 0
  proved require are_planes(planes.size, plane_size, inputs.size / slice_width, n),
    can_add(output, run)
  claim never panics
  claim every row in 0..output.size {
    if kernel.is_small(row) {
      output[row]
        == (if run == 0 { 0 } else { (old output)[row] })
          + kernel.total(row, inputs.size / slice_width)
    }
  }

  // The two sides have their own sums, so that fewer additions wait for each other.
  var left = [[i32(0); lanes]; n], right = [[i32(0); lanes]; n]
  first_sums = planes[..n * vector_size]
  for v in 0..n {
    invariant every w in 0..v { kernel.has_sums(left[w], right[w], w, 0) }

    for lane in 0..lanes {
      left[v][lane] = i32.wrap(first_sums.load_le32(v * vector_size + 4 * lane))
    }

    proof sums_start(kernel, left[v], right[v], v)
  }

  var at: Size = plane_size, column: Size = 0
  while column + tile_width <= inputs.size {
    invariant column <= inputs.size,
      column % tile_width == 0,
      at == kernel.tile_start(column / slice_width)
    invariant every w in 0..n { kernel.has_sums(left[w], right[w], w, column / slice_width) }

    spec slice = column / slice_width
    proof tile_fits(kernel, slice + 1, inputs.size / slice_width, n)
    tile = planes[at..at + 4 * plane_size + n * vector_size]
    left_inputs = repeated(inputs, column)
    right_inputs = repeated(inputs, column + slice_width)
    for v in 0..n {
      invariant every w in 0..n {
        kernel.has_sums(left[w], right[w], w, if w < v { slice + 2 } else { slice })
      }

      here = v * vector_size
      positions = load(tile, here)
      spec (left_before, right_before) = (left[v], right[v])
      add_slice(edit left[v], tile, here + plane_size, plane_size, left_inputs, left_of(positions))
      proof slice_is_added(
        kernel,
        tile,
        left_inputs,
        left_of(positions),
        v,
        slice,
        left_before,
        left[v],
        right_before,
      )
      add_slice(
        edit right[v],
        tile,
        here + 3 * plane_size,
        plane_size,
        right_inputs,
        right_of(positions),
      )
      proof slice_is_added(
        kernel,
        tile,
        right_inputs,
        right_of(positions),
        v,
        slice + 1,
        right_before,
        right[v],
        left[v],
      )
    }

    at += tile_planes * plane_size
    column += tile_width
  }

  // The last tile may have no right slice.
  if column + slice_width <= inputs.size {
    tile = planes[at..at + 2 * plane_size + n * vector_size]
    left_inputs = repeated(inputs, column)
    for v in 0..n {
      invariant every w in 0..n {
        kernel.has_sums(left[w], right[w], w, column / slice_width + if w < v { 1 } else { 0 })
      }

      here = v * vector_size
      spec before = left[v]
      add_slice(
        edit left[v],
        tile,
        here + plane_size,
        plane_size,
        left_inputs,
        left_of(load(tile, here)),
      )
      proof slice_is_added(
        kernel,
        tile,
        left_inputs,
        left_of(load(tile, here)),
        v,
        column / slice_width,
        before,
        left[v],
        right[v],
      )
    }
  }

  prove every w in 0..n {
    kernel.has_sums(left[w], right[w], w, inputs.size / slice_width)
  }

  for v in 0..n {
    invariant every row in 0..output.size {
      if row >= v * lanes {
        output[row] == (old output)[row]
      } else {
        not kernel.is_small(row)
          or output[row]
            == (if run == 0 { 0 } else { (old output)[row] })
              + kernel.total(row, inputs.size / slice_width)
      }
    }

    var totals = [i32(0); lanes]
    for lane in 0..lanes { totals[lane] = left[v][lane] +% right[v][lane] }
    proof sums_end(kernel, left[v], right[v], totals, v)
    edit rows = output[v * lanes..if v == n - 1 { output.size } else { (v + 1) * lanes }]
    if run == 0 { store_totals(totals, edit rows) } else { add_totals(totals, edit rows) }
  }
}

inline fn add_totals(totals: Sums, edit rows: [Int]) {
  require rows.size <= lanes
  claim every lane in 0..rows.size { rows[lane] == (old rows)[lane] + totals[lane] }

  for lane in 0..rows.size { rows[lane] += totals[lane] }
}

// A copy from part of a single vector becomes one masked store.
inline fn store_totals(totals: Sums, edit rows: [Int]) {
  require rows.size <= lanes
  claim every lane in 0..rows.size { rows[lane] == totals[lane] }

  var low = [0; 8], high = [0; 8]
  for k in 0..8 { low[k] = totals[k] }
  for k in 0..8 { high[k] = totals[8 + k] }
  if rows.size <= 8 {
    rows.copy_from(low[..rows.size])
  } else {
    for k in 0..8 { rows[k] = low[k] }
    rows[8..].copy_from(high[..rows.size - 8])
  }
}

inline fn load(bytes: [u8], at: Size) -> Vector {
  require at + vector_size <= bytes.size
  claim every k in 0..vector_size { result[k] == bytes[at + k] }

  var vector = [u8(0); vector_size]
  for k in 0..vector_size { vector[k] = bytes[at + k] }
  vector
}

// A slice's inputs, four times over. A shuffle of these ignores all but an index's low four bits.
inline fn repeated(inputs: [u8], at: Size) -> Vector {
  require at + slice_width <= inputs.size
  claim every k in 0..vector_size { result[k] == inputs[at + k % slice_width] }

  var vector = [u8(0); vector_size]
  for k in 0..vector_size { vector[k] = inputs[at + (k & 15)] }
  vector
}

// These two replace the other slice's bits with the number of each byte's group. Each half of a
// byte is then the index of a prepared input: the low half for a first, and the high half for a
// second.
inline fn left_of(positions: Vector) -> Vector {
  claim every k in 0..vector_size { points_at(result[k], positions[k], false, k % slice_groups) }

  var indexes = [u8(0); vector_size]
  for k in 0..vector_size { indexes[k] = (positions[k] & left_bits) | u8((k & 3) * 0x44) }
  indexes
}

inline fn right_of(positions: Vector) -> Vector {
  claim every k in 0..vector_size { points_at(result[k], positions[k], true, k % slice_groups) }

  var indexes = [u8(0); vector_size]
  for k in 0..vector_size {
    indexes[k] = (positions[k] & ~left_bits) | u8((k & 3) * 0x11)
  }

  indexes
}

// One byte shuffle finds the inputs for a vector of firsts, and another for the seconds.
inline fn add_slice(
  edit sums: Sums,
  tile: [u8],
  at: Size,
  plane_size: PlaneSize,
  inputs: Vector,
  indexes: Vector,
) {
  require at + plane_size + vector_size <= tile.size
  claim is_added(old sums, sums, tile[at..], plane_size, inputs, indexes)

  var firsts = [u8(0); vector_size], seconds = [u8(0); vector_size]
  for k in 0..vector_size { firsts[k] = inputs[Int(indexes[k] & 63)] }
  for k in 0..vector_size { seconds[k] = inputs[Int((indexes[k] >> 4) & 63)] }
  add_products(edit sums, firsts, load(tile, at))
  add_products(edit sums, seconds, load(tile, at + plane_size))
}
