// Works out how much each swap of two columns would save, 64 swaps at a time.
//
// In one row, a group loses its two smallest magnitudes. Seen from one of its places, that's the
// smallest of the other three, plus the lesser of its own magnitude and the middle of those three,
// which is the place's "cap". Only that last term depends on the column that stands in the place.
// So a column's "cost" in a place is the sum over the rows of min(cap, magnitude), and a swap
// between two groups saves the two columns' present costs less their costs in each other's places.
//
// A group often makes several swaps in a row. Each changes one of its columns and the caps of its
// other three places, so half of what was worked out for the last swap is kept for the next.
import masks
import ./survivors { group_size }
import ./table { Table }

pub const block_width = 16
pub const block_groups = block_width / group_size

// A vector holds a quad of four rows for a block of 16 places, with a 32-bit lane for each place.
const quad_height = 4
const vector_size = block_width * quad_height
const group_bytes = group_size * quad_height

// A cost is at most 128 for each row, so with this many, four costs add up within 32 bits.
pub const max_height = 1 << 21
const max_cost: i32 = 128 * max_height

// The scores for a strip of a table's rows. A block's quads are stored together, and rows and
// places beyond the strip's have zero magnitudes.
pub type Scores {
  columns: Size,
  quads_per_block: Size,
  quads: List<Quad>,
  costs: List<Lanes>,
  trials: List<Trial>,

  // For each seat and lane, the least price in the blocks that have been tried in this round.
  least_prices: [Lanes; group_size] = no_prices,
}

const no_prices = [[i32.max_value(); block_width]; group_size]

type Vector = [u8; vector_size]
type Lanes = [i32; block_width]
type Seat = Int where 0 <= it < group_size

data Quad { magnitudes: Vector, caps: Vector }

// The costs after each swap between a group and a block, by the group's seat and the block's lane.
// `incoming` is what the lane's column would cost in the seat, and `outgoing` is how much more the
// seat's column would cost in the lane than the one that's there. Their sum is the swap's
// "price", and it gains the seat's present cost less that.
data Trial { incoming: [Lanes; group_size], outgoing: [Lanes; group_size] }

// A swap that's on offer, by its places.
pub data Offer { place: Size, other_place: Size, gain: Gain }
pub type Gain = Int where it > 0

pub fn Scores.new(table: Table, top: Size, height: Size) -> Scores {
  require 1 <= height <= max_height, top + height <= table.rows

  quads_per_block = height.ceil_div(quad_height)
  blocks = table.columns.ceil_div(block_width)
  blank = Quad { magnitudes: [0; vector_size], caps: [0; vector_size] }
  zeros = [[i32(0); block_width]; group_size]
  var scores = Scores {
    columns: table.columns,
    quads_per_block,
    quads: List.filled(blocks * quads_per_block, blank),
    costs: List.filled(blocks, [i32(0); block_width]),
    trials: List.filled(blocks, Trial { incoming: zeros, outgoing: zeros }),
  }

  weights = table.weights[top * table.columns..(top + height) * table.columns]
  for block in 0..blocks {
    scores.fill(block, weights)
    scores.refresh(block)
  }

  scores
}

// Sets a block's magnitudes from the strip's weights.
simd fn Scores.fill(edit self, block: Size, weights: [i8]) {
  columns = @columns
  width = min(block_width, columns - block * block_width)
  var at = block * block_width
  for edit quad in @quads.chunk(block, @quads_per_block) {
    var rows = [i8(0); vector_size]
    for row in 0..quad_height {
      var some_weights = [i8(0); block_width]
      if at < weights.size { some_weights[..width].copy_from(weights[at..at + width]) }
      for lane in 0..block_width { rows[row * block_width + lane] = some_weights[lane] }
      at += columns
    }

    for k in 0..vector_size {
      quad.magnitudes[k] = rows[(k & 3) * block_width + (k >> 2)].abs()
    }
  }
}

// Exchanges the columns in two places.
pub fn Scores.swap(edit self, one: Size, other: Size) {
  (one_start, one_lane) = (one / block_width * @quads_per_block, one % block_width * quad_height)
  (other_start, other_lane) =
    (other / block_width * @quads_per_block, other % block_width * quad_height)
  for quad in 0..@quads_per_block {
    held = @quads[one_start + quad].magnitudes.load_le32(one_lane)
    moved = @quads[other_start + quad].magnitudes.load_le32(other_lane)
    @quads[one_start + quad].magnitudes.store_le32(one_lane, moved)
    @quads[other_start + quad].magnitudes.store_le32(other_lane, held)
  }

  @refresh(one / block_width)
  @refresh(other / block_width)
}

inline fn middle(a: u8, b: u8, c: u8) -> u8 { max(min(a, b), min(max(a, b), c)) }

// The rule at the top of this file, for one row: the least sum of two of the four magnitudes is
// what the group loses.
pub proof fn loss_splits(own: u8, a: u8, b: u8, c: u8) {
  spec loss = min(min(min(own + a, own + b), min(own + c, a + b)), min(a + c, b + c))

  claim loss == min(a, min(b, c)) + min(middle(a, b, c), own)
}

// Works out the caps and the present costs of a block's places from its magnitudes.
simd fn Scores.refresh(edit self, block: Size) {
  var costs = [i32(0); block_width]
  for edit quad in @quads.chunk(block, @quads_per_block) {
    var own = [u8(0); vector_size], caps = [u8(0); vector_size]
    for k in 0..vector_size { own[k] = quad.magnitudes[k] }

    // Flipping a bit of the seat brings the same row of another of the group's places.
    for k in 0..vector_size { caps[k] = middle(own[k ^ 4], own[k ^ 8], own[k ^ 12]) }
    for k in 0..vector_size { quad.caps[k] = caps[k] }
    add_lesser(edit costs, own, caps)
  }

  // A place beyond the table's last gets a cost so low that no swap with it can gain.
  @costs[block] = costs
  for lane in min(@columns - block * block_width, block_width)..block_width {
    @costs[block][lane] = -max_cost
  }
}

// Starts a round, and works out every swap between a group and the listed blocks.
pub simd fn Scores.try_swaps(edit self, group: Size, blocks: [Size]) {
  @least_prices = no_prices
  for block in blocks { @try_block(group, block) }
}

simd fn Scores.try_block(edit self, group: Size, block: Size) {
  own = @quads.chunk(group / block_groups, @quads_per_block)
  others = @quads.chunk(block, @quads_per_block)
  at = group % block_groups * group_bytes
  var incoming = [[i32(0); block_width]; group_size], outgoing = [[i32(0); block_width]; group_size]
  for seat in 0..group_size {
    for lane in 0..block_width { outgoing[seat][lane] = 0 -% @costs[block][lane] }
  }

  for quad in 0..own.size {
    for seat in 0..group_size {
      lane_at = at + seat * quad_height
      add_lesser(edit incoming[seat], others[quad].magnitudes, repeated(own[quad].caps, lane_at))
      add_lesser(edit outgoing[seat], others[quad].caps, repeated(own[quad].magnitudes, lane_at))
    }
  }

  edit trial = @trials[block]
  for seat in 0..group_size {
    for lane in 0..block_width { trial.incoming[seat][lane] = incoming[seat][lane] }
    for lane in 0..block_width { trial.outgoing[seat][lane] = outgoing[seat][lane] }
    keep_least(edit @least_prices[seat], incoming[seat], outgoing[seat])
  }
}

// Starts a round, and works out every swap of the group that has just got another group's column in
// this place. The blocks that are listed, in order, are tried afresh. The rest were tried before
// the swap, and it didn't change them, apart from the group itself.
pub simd fn Scores.retry_swaps(edit self, place: Size, untried: [Size]) {
  @least_prices = no_prices

  // What's kept for the group's own places is out of date, so it's made too dear to be chosen.
  group = place / group_size
  edit own = @trials[group / block_groups]
  first_lane = group % block_groups * group_size
  for seat in 0..group_size {
    for k in 0..group_size { own.incoming[seat][first_lane + k] = 2 * max_cost }
    for k in 0..group_size { own.outgoing[seat][first_lane + k] = max_cost }
  }

  var start: Size = 0
  for block in untried {
    @retry_range(place, start, block)
    @try_block(group, block)
    start = block + 1
  }

  @retry_range(place, start, @trials.size)
}

simd fn Scores.retry_range(edit self, place: Size, start: Size, end: Size) {
  var block = start
  while block + 4 <= end {
    @retry_blocks<4>(place, block)
    block += 4
  }

  for last in block..end { @retry_blocks<1>(place, last) }
}

inline fn Scores.retry_blocks<n>(edit self, place: Size, first_block: Size) {
  own = @quads.chunk(place / block_width, @quads_per_block)
  others = @quads[first_block * own.size..(first_block + n) * own.size]
  lane = place % block_width
  seat = place % group_size

  // Sum 0 is the new column's, and sum k is that of the place that's k seats further around the
  // group.
  var sums = [[[i32(0); block_width]; group_size]; n]
  costs = @costs[first_block..first_block + n]
  for b in 0..n {
    for k in 0..block_width { sums[b][0][k] = 0 -% costs[b][k] }
  }

  for quad in 0..own.size {
    column = repeated(own[quad].magnitudes, lane * quad_height)
    for b in 0..n {
      add_lesser(edit sums[b][0], others[b * own.size + quad].caps, column)
    }

    for turn in 1..group_size {
      caps = repeated(own[quad].caps, (lane - seat + ((seat + turn) & 3)) * quad_height)
      for b in 0..n {
        add_lesser(edit sums[b][turn], others[b * own.size + quad].magnitudes, caps)
      }
    }
  }

  edit trials = @trials[first_block..first_block + n]
  for turn in 0..group_size {
    turned = (seat + turn) & 3
    var least = [i32(0); block_width]
    for k in 0..block_width { least[k] = @least_prices[turned][k] }
    for b in 0..n {
      if turn == 0 {
        for k in 0..block_width { trials[b].outgoing[turned][k] = sums[b][turn][k] }
        keep_least(edit least, sums[b][turn], trials[b].incoming[turned])
      } else {
        for k in 0..block_width { trials[b].incoming[turned][k] = sums[b][turn][k] }
        keep_least(edit least, sums[b][turn], trials[b].outgoing[turned])
      }
    }

    for k in 0..block_width { @least_prices[turned][k] = least[k] }
  }
}

inline fn keep_least(edit least: Lanes, one_half: Lanes, other_half: Lanes) {
  for k in 0..block_width { least[k] = min(least[k], one_half[k] +% other_half[k]) }
}

// What a swap would save, once its blocks have been tried for the first place's group. It's never
// more than zero for two places in one group.
pub fn Scores.gain(self, place: Size, other_place: Size) -> Int {
  trial = @trials[other_place / block_width]
  (seat, lane) = (place % group_size, other_place % block_width)
  @cost(place) - trial.incoming[seat][lane] - trial.outgoing[seat][lane]
}

inline fn Scores.cost(self, place: Size) -> Int { @costs[place / block_width][place % block_width] }

// The group's best swap in this round, whose blocks are listed. Of equal offers, this takes the one
// whose other place is first, and then whose own place is.
pub simd fn Scores.best_offer(self, group: Size, blocks: [Size]) -> Offer? {
  var prices = [i32(0); group_size], gain = 0
  for seat in 0..group_size {
    var price = i32.max_value()
    for lane in 0..block_width { price = min(price, @least_prices[seat][lane]) }
    prices[seat] = price
    gain = max(gain, @cost(group * group_size + seat) - price)
  }

  if gain <= 0 { return none }

  var best: Offer? = none
  for seat, price in prices {
    place = group * group_size + seat
    if @cost(place) - price < gain { continue }
    other_place = @first_at_price(seat, price, blocks)
    if best is none or other_place < (best?.other_place else 0) {
      best = Offer { place, other_place, gain }
    }
  }

  best
}

inline fn Scores.first_at_price(self, seat: Seat, price: i32, blocks: [Size]) -> Size {
  for block in blocks {
    trial = @trials[block]
    found =
      masks.bitmask_x16(lane => trial.incoming[seat][lane] +% trial.outgoing[seat][lane] == price)
    if found != 0 { return block * block_width + found.trailing_zeros() }
  }

  panic("the least price is some place's")
}

// One lane of a vector, in every lane.
inline fn repeated(vector: Vector, at: Size) -> Vector {
  require at + quad_height <= vector_size

  var copies = [u8(0); vector_size]
  for k in 0..vector_size { copies[k] = vector[at + (k & 3)] }
  copies
}

// Adds the lesser of each pair of bytes to its lane's sum.
inline fn add_lesser(edit sums: Lanes, one: Vector, other: Vector) {
  var lesser = [u8(0); vector_size]
  for k in 0..vector_size { lesser[k] = min(one[k], other[k]) }
  for lane in 0..block_width {
    sums[lane] = sums[lane] +% (
      i32(lesser[4 * lane]) + i32(lesser[4 * lane + 1]) + i32(lesser[4 * lane + 2])
        + i32(lesser[4 * lane + 3])
    )
  }
}
