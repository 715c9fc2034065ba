// Keeps a strip's magnitudes, caps and costs up to date as its columns are swapped.
//
// In one row, a group loses its two smallest magnitudes. Seen from one of its places, that's the
// smallest of the other three, plus the lesser of its own magnitude and the middle of those three,
// which is the place's "cap". Only that last term depends on the column that stands in the place.
// So a column's "cost" in a place is the sum over the rows of min(cap, magnitude).
part of prices

pub const block_width = 16
pub const block_groups = block_width / group_size

// A vector holds a quad of four rows for a block of 16 places, with a 32-bit lane for each place.
const quad_height = 4
const vector_size = block_width * quad_height
const group_bytes = group_size * quad_height

// A cost is at most 128 for each row, so with this many, four costs add up within 32 bits.
// proofs/sweep.stet and proofs/trials.stet prove that no cost or price wraps.
pub const max_height = 1 << 21
const max_quads = max_height / quad_height
const max_cost: i32 = 128 * max_height

type Vector = [u8; vector_size]
type Lanes = [i32; block_width]

data Quad { magnitudes: Vector, caps: Vector }

// Some of a table's rows.
pub spec data Strip { table: Table, top: Int, height: Int }

// A block's quads are stored together, and rows and places beyond the strip's have zero magnitudes.
// `costs` has what each place's present column costs there.
type Grid { columns: Size, per_block: Size, quads: List<Quad>, costs: List<Lanes> }

fn Grid.new(table: Table, top: Size, height: Size) -> Grid {
  spec strip = Strip { table, top, height }

  require 1 <= height <= max_height, top + height <= table.rows
  claim result.is_valid(), result.holds(strip, range_list(0, table.columns))

  per_block = height.ceil_div(quad_height)
  blocks = table.columns.ceil_div(block_width)
  blank = Quad { magnitudes: [0; vector_size], caps: [0; vector_size] }
  var grid = Grid {
    columns: table.columns,
    per_block,
    quads: List.filled(blocks * per_block, blank),
    costs: List.filled(blocks, [i32(0); block_width]),
  }

  weights = table.weights[top * table.columns..(top + height) * table.columns]
  for block in 0..blocks {
    invariant every done in 0..block {
      grid.is_fresh(done) and is_filled(grid.block(done), strip, done)
    }

    spec before = grid
    fill(edit grid.quads.chunk(block, per_block), block, weights, table.columns)
    proof block_is_replaced(before, grid, block)
    proof block_is_filled(grid.block(block), strip, block, weights)
    grid.refresh(block)
  }

  proof grid_is_filled(grid, strip)
  grid
}

inline fn Grid.present_cost(self, place: Size) -> Int {
  @costs[place / block_width][place % block_width]
}

// Sets a block's magnitudes from the strip's weights.
simd fn fill(edit quads: [Quad], block: Size, weights: [i8], columns: Size) {
  claim every number, quad in quads { is_read(quad.magnitudes, weights, columns, block, number) }

  width = min(block_width, columns - block * block_width)
  var at = block * block_width
  for number, edit quad in quads {
    var rows = [i8(0); vector_size]
    for row in 0..quad_height {
      invariant at == row_start(columns, block, number * quad_height + row)
      invariant every k in 0..row * block_width {
        rows[k] == weight_in(
          weights,
          columns,
          block,
          number * quad_height + k / block_width,
          k % block_width,
        )
      }

      var some_weights = [i8(0); block_width]
      if at < weights.size { some_weights[..width].copy_from(weights[at..at + width]) }
      for lane in 0..block_width { rows[row * block_width + lane] = some_weights[lane] }
      at += columns
    }

    for k in 0..vector_size {
      quad.magnitudes[k] = rows[(k & 3) * block_width + (k >> 2)].abs()
    }

    prove is_read(quad.magnitudes, weights, columns, block, number)
  }
}

// Exchanges the columns in two places.
fn Grid.swap(edit self, one: Size, other: Size) {
  proved require @is_valid(), one < @columns, other < @columns
  claim @is_valid(), @is_swapped(old self, one, other)

  (one_start, one_lane) = (one / block_width * @per_block, one % block_width * quad_height)
  (other_start, other_lane) = (other / block_width * @per_block, other % block_width * quad_height)
  for quad in 0..@per_block {
    invariant are_exchanged(old @quads, @quads, one_start, one_lane, other_start, other_lane, quad)

    exchange(edit @quads, one_start + quad, one_lane, other_start + quad, other_lane)
  }

  spec exchanged = self
  proof columns_are_exchanged(old self, exchanged, one, other)
  @refresh(one / block_width)
  spec halfway = self
  @refresh(other / block_width)
  proof swap_ends(old self, exchanged, halfway, self, one, other)
}

// Exchanges one lane of a quad's magnitudes with one of another's. Lanes are given by their first
// bytes.
inline fn exchange(edit quads: [Quad], one: Size, one_lane: Size, other: Size, other_lane: Size) {
  proved require one_lane % quad_height == 0, other_lane % quad_height == 0
  claim are_exchanged(old quads, quads, one, one_lane, other, other_lane, 1)

  held = quads[one].magnitudes.load_le32(one_lane)
  moved = quads[other].magnitudes.load_le32(other_lane)
  quads[one].magnitudes.store_le32(one_lane, moved)
  quads[other].magnitudes.store_le32(other_lane, held)
}

inline fn middle(a: u8, b: u8, c: u8) -> u8 { max(min(a, b), min(max(a, b), c)) }

// The rule at the top of this file, for one row: the least sum of two of the four magnitudes is
// what the group loses.
proof fn loss_splits(own: u8, a: u8, b: u8, c: u8) {
  claim least_pair(own, a, b, c) == min(a, min(b, c)) + min(middle(a, b, c), own)
}

// Works out the caps and the present costs of a block's places from its magnitudes.
simd fn Grid.refresh(edit self, block: Size) {
  proved require @has_shape(), block < @costs.size, is_bounded(@block(block))
  claim @is_refreshed(old self, block)

  costs = set_caps(edit @quads.chunk(block, @per_block))

  // A place beyond the table's last gets a cost so low that no swap with it can gain.
  @costs[block] = costs
  for lane in min(@columns - block * block_width, block_width)..block_width {
    invariant every k in 0..block_width {
      @costs[block][k]
        == if @columns - block * block_width <= k < lane { -max_cost } else { costs[k] }
    }

    @costs[block][lane] = -max_cost
  }
}

// Returns the places' costs.
inline fn set_caps(edit quads: [Quad]) -> Lanes {
  proved require quads.size <= max_quads, is_bounded(quads)
  claim have_same_magnitudes(quads, old quads), has_caps(quads)
  claim every lane in 0..block_width {
    result[lane] == cost_of(magnitudes_of(quads, lane), caps_of(quads, lane), quads.size)
  }

  var costs = [i32(0); block_width]
  for number, edit quad in quads {
    var own = [u8(0); vector_size], caps = [u8(0); vector_size]
    for k in 0..vector_size { own[k] = quad.magnitudes[k] }

    // Flipping a bit of the seat brings the same row of another of the group's places.
    for k in 0..vector_size { caps[k] = middle(own[k ^ 4], own[k ^ 8], own[k ^ 12]) }
    for k in 0..vector_size { quad.caps[k] = caps[k] }
    prove quad == Quad { magnitudes: own, caps }
    spec before = costs
    add_lesser(edit costs, own, caps)
    proof own_costs_grow(before, costs, old quads, number, Quad { magnitudes: own, caps })
  }

  proof caps_are_set(old quads, quads, costs)
  costs
}

// Adds the lesser of each pair of bytes to its lane's sum.
inline fn add_lesser(edit sums: Lanes, one: Vector, other: Vector) {
  claim is_lesser_added(old sums, sums, one, other)

  var lesser = [u8(0); vector_size]
  for k in 0..vector_size { lesser[k] = min(one[k], other[k]) }
  add_bytes(edit sums, lesser)
}
