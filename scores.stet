// Works out how much each swap of two columns would save, 64 swaps at a time.
//
// In one row, a group loses its two smallest magnitudes. Seen from one of its places, that's the
// smallest of the other three, plus the lesser of its own magnitude and the middle of those three,
// which is the place's "cap". Only that last term depends on the column that stands in the place.
// So a column's "cost" in a place is the sum over the rows of min(cap, magnitude), and a swap
// between two groups saves the two columns' present costs less their costs in each other's places.
import ./survivors { group_size }
import ./table { Table }

pub const block_width = 16
const block_groups = block_width / group_size

// A vector holds a quad of four rows for a block of 16 places, with a 32-bit lane for each place.
const quad_height = 4
const vector_size = block_width * quad_height
const group_bytes = group_size * quad_height

// A quad adds at most 1,024 to a lane, so this many can't wrap its 32 bits.
const quads_per_sum = 1 << 16

// A block's quads are stored together. Rows and places beyond the table's have zero magnitudes.
pub type Scores { quads_per_block: Size, quads: List<Quad>, costs: List<Int> }

data Quad { magnitudes: [u8; vector_size], caps: [u8; vector_size] }

// What each of a group's four places would save by a swap with each of a block's.
pub type Gains = [[Int; block_width]; group_size]

pub fn Scores.new(table: Table) -> Scores {
  quads_per_block = table.rows.ceil_div(quad_height)
  blocks = table.columns.ceil_div(block_width)
  blank = Quad { magnitudes: [0; vector_size], caps: [0; vector_size] }
  var scores = Scores {
    quads_per_block,
    quads: List.filled(blocks * quads_per_block, blank),
    costs: List.filled(blocks * block_width, 0),
  }

  for row in 0..table.rows {
    for place, weight in table.row(row) {
      edit quad = scores.quads[place / block_width * quads_per_block + row / quad_height]
      quad.magnitudes[place % block_width * quad_height + row % quad_height] = weight.abs()
    }
  }

  for group in 0..blocks * block_groups { scores.refresh(group) }
  scores
}

// Exchanges the columns in two places.
pub fn Scores.swap(edit self, one: Size, other: Size) {
  (one_start, one_lane) = (one / block_width * @quads_per_block, one % block_width * quad_height)
  (other_start, other_lane) =
    (other / block_width * @quads_per_block, other % block_width * quad_height)
  for quad in 0..@quads_per_block {
    for k in 0..quad_height {
      held = @quads[one_start + quad].magnitudes[one_lane + k]
      @quads[one_start + quad].magnitudes[one_lane + k] =
        @quads[other_start + quad].magnitudes[other_lane + k]
      @quads[other_start + quad].magnitudes[other_lane + k] = held
    }
  }

  @refresh(one / group_size)
  @refresh(other / group_size)
}

inline fn middle(a: u8, b: u8, c: u8) -> u8 { max(min(a, b), min(max(a, b), c)) }

// The rule at the top of this file, for one row: the least sum of two of the four magnitudes is
// what the group loses.
pub proof fn loss_splits(own: u8, a: u8, b: u8, c: u8) {
  spec loss = min(min(min(own + a, own + b), min(own + c, a + b)), min(a + c, b + c))

  claim loss == min(a, min(b, c)) + min(middle(a, b, c), own)
}

// Works out the caps and the present costs of a group's places from its magnitudes.
simd fn Scores.refresh(edit self, group: Size) {
  start = group / block_groups * @quads_per_block
  at = group % block_groups * group_bytes
  var costs = [0; group_size]
  for edit quad in @quads[start..start + @quads_per_block] {
    var own = [u8(0); group_bytes], caps = [u8(0); group_bytes]
    for k in 0..group_bytes { own[k] = quad.magnitudes[at + k] }

    // Rotating by a lane brings the same row of another of the group's places.
    for k in 0..group_bytes {
      caps[k] = middle(own[(k + 4) & 15], own[(k + 8) & 15], own[(k + 12) & 15])
    }

    for k in 0..group_bytes { quad.caps[at + k] = caps[k] }

    var paid = [u8(0); group_bytes]
    for k in 0..group_bytes { paid[k] = min(caps[k], own[k]) }
    for seat in 0..group_size { costs[seat] += lane_sum(paid, seat) }
  }

  @costs[group * group_size..(group + 1) * group_size].copy_from(costs)
}

// The gains mean nothing for two places in the same group, since such a swap changes no group.
pub simd fn Scores.gains(self, group: Size, block: Size) -> Gains {
  own_costs = @costs[group * group_size..(group + 1) * group_size]
  other_costs = @costs[block * block_width..(block + 1) * block_width]

  // A cost is at most 128 for each row, so these Ints never wrap either.
  var gains = [[0; block_width]; group_size]
  for seat in 0..group_size {
    for lane in 0..block_width { gains[seat][lane] = own_costs[seat] +% other_costs[lane] }
  }

  own = @block(group / block_groups)
  others = @block(block)
  at = group % block_groups * group_bytes
  for start in 0..own.size by quads_per_sum {
    var costs = [[i32(0); block_width]; group_size]
    for quad in start..min(start + quads_per_sum, own.size) {
      for seat in 0..group_size {
        lane_at = at + seat * quad_height
        add_capped(edit costs[seat], others[quad].magnitudes, own[quad].caps, lane_at)
        add_capped(edit costs[seat], others[quad].caps, own[quad].magnitudes, lane_at)
      }
    }

    for seat in 0..group_size {
      for lane in 0..block_width {
        gains[seat][lane] = gains[seat][lane] -% Int(costs[seat][lane])
      }
    }
  }

  gains
}

inline fn Scores.block(self, block: Size) -> [Quad] {
  @quads[block * @quads_per_block..(block + 1) * @quads_per_block]
}

// Compares each lane of `all` with one lane of `one`, and adds up the lesser of each pair of bytes.
inline fn add_capped(
  edit sums: [i32; block_width],
  all: [u8; vector_size],
  one: [u8; vector_size],
  at: Size,
) {
  require at + quad_height <= vector_size

  var repeated = [u8(0); vector_size], lesser = [u8(0); vector_size]
  for k in 0..vector_size { repeated[k] = one[at + (k & 3)] }
  for k in 0..vector_size { lesser[k] = min(all[k], repeated[k]) }
  for lane in 0..block_width { sums[lane] = sums[lane] +% lane_sum(lesser, lane) }
}

inline fn lane_sum<n>(bytes: [u8; n], lane: Size) -> i32 {
  require 4 * lane + 4 <= n

  i32(bytes[4 * lane])
    + i32(bytes[4 * lane + 1])
    + i32(bytes[4 * lane + 2])
    + i32(bytes[4 * lane + 3])
}
