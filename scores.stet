// Works out how much each swap of two columns would save, 64 swaps at a time.
//
// In one row, a group loses its two smallest magnitudes. Seen from one of its places, that's the
// smallest of the other three, plus the lesser of its own magnitude and the middle of those three,
// which is the place's "cap". Only that last term depends on the column that stands in the place.
// So a column's "cost" in a place is the sum over the rows of min(cap, magnitude), and a swap
// between two groups saves the two columns' present costs less their costs in each other's places.
//
// A group often makes several swaps in a row. Each changes one of its columns and the caps of its
// other three places, so half of what was worked out for the last swap is kept for the next.
part probe, proofs/columns, proofs/probe

import masks
import ./dots { add_bytes, add_products, lane_products, product }
import ./survivors { group_size }
import ./table { Table }

pub const block_width = 16
pub const block_groups = block_width / group_size

// A vector holds a quad of four rows for a block of 16 places, with a 32-bit lane for each place.
const quad_height = 4
const vector_size = block_width * quad_height
const group_bytes = group_size * quad_height

// A cost is at most 128 for each row, so with this many, four costs add up within 32 bits.
pub const max_height = 1 << 21
const max_quads = max_height / quad_height
const max_cost: i32 = 128 * max_height

// The scores for a strip of a table's rows. A block's quads are stored together, and rows and
// places beyond the strip's have zero magnitudes.
pub type Scores {
  columns: Size,
  quads_per_block: Size,
  quads: List<Quad>,
  costs: List<Lanes>,
  trials: List<Trial>,
  probe: Probe,

  // For each seat and lane, the least price in the blocks that have been tried in this round.
  least_prices: [Lanes; group_size] = no_prices,
}

const no_prices = [[i32.max_value(); block_width]; group_size]

type Vector = [u8; vector_size]
type Lanes = [i32; block_width]
type Seat = Int where 0 <= it < group_size

data Quad { magnitudes: Vector, caps: Vector }

// The costs after each swap between a group and a block, by the group's seat and the block's lane.
// `incoming` is what the lane's column would cost in the seat, and `outgoing` is how much more the
// seat's column would cost in the lane than the one that's there. Their sum is the swap's
// "price", and it gains the seat's present cost less that.
data Trial { incoming: [Lanes; group_size], outgoing: [Lanes; group_size] }

// A swap that's on offer, by its places.
pub data Offer { place: Size, other_place: Size, gain: Gain }
pub type Gain = Int where it > 0

// Some of a table's rows.
pub spec data Strip { table: Table, top: Int, height: Int }

// Whether these are the strip's magnitudes in this order, with the caps and costs that they give.
pub spec fn Scores.holds(self, strip: Strip, order: [Int]) -> Bool {
  @is_valid() and @grid().holds(strip, order)
}

pub fn Scores.new(table: Table, top: Size, height: Size) -> Scores {
  require 1 <= height <= max_height, top + height <= table.rows
  claim result.holds(Strip { table, top, height }, range_list(0, table.columns))

  quads_per_block = height.ceil_div(quad_height)
  blocks = table.columns.ceil_div(block_width)
  blank = Quad { magnitudes: [0; vector_size], caps: [0; vector_size] }
  zeros = [[i32(0); block_width]; group_size]
  var scores = Scores {
    columns: table.columns,
    quads_per_block,
    quads: List.filled(blocks * quads_per_block, blank),
    costs: List.filled(blocks, [i32(0); block_width]),
    trials: List.filled(blocks, Trial { incoming: zeros, outgoing: zeros }),
    probe: Probe.new(quads_per_block),
  }

  weights = table.weights[top * table.columns..(top + height) * table.columns]
  spec strip = Strip { table, top, height }
  for block in 0..blocks {
    invariant scores.has_shape(),
      scores.columns == table.columns,
      scores.quads_per_block == quads_per_block
    invariant every done in 0..block {
      scores.grid().is_fresh(done) and is_filled(scores.grid().block(done), strip, done)
    }

    spec before = scores.grid()
    fill(edit scores.quads.chunk(block, quads_per_block), block, weights, table.columns)
    proof block_is_replaced(before, scores.grid(), block)
    proof block_is_filled(scores.grid().block(block), strip, block, weights)
    spec filled = scores.grid()
    scores.refresh(block)
    proof refresh_keeps(filled, scores.grid(), block, strip)
  }

  proof grid_is_filled(scores.grid(), strip)
  scores
}

// Sets a block's magnitudes from the strip's weights.
simd fn fill(edit quads: [Quad], block: Size, weights: [i8], columns: Size) {
  claim every number, quad in quads { is_read(quad.magnitudes, weights, columns, block, number) }

  width = min(block_width, columns - block * block_width)
  var at = block * block_width
  for number, edit quad in quads {
    invariant at == row_start(columns, block, number * quad_height)
    invariant every done in 0..number {
      is_read(quads[done].magnitudes, weights, columns, block, done)
    }

    var rows = [i8(0); vector_size]
    for row in 0..quad_height {
      invariant at == row_start(columns, block, number * quad_height + row)
      invariant every k in 0..row * block_width {
        rows[k] == weight_in(
          weights,
          columns,
          block,
          number * quad_height + k / block_width,
          k % block_width,
        )
      }

      var some_weights = [i8(0); block_width]
      if at < weights.size { some_weights[..width].copy_from(weights[at..at + width]) }
      for lane in 0..block_width { rows[row * block_width + lane] = some_weights[lane] }
      at += columns
    }

    for k in 0..vector_size {
      quad.magnitudes[k] = rows[(k & 3) * block_width + (k >> 2)].abs()
    }

    prove is_read(quad.magnitudes, weights, columns, block, number)
  }
}

// Exchanges the columns in two places.
pub fn Scores.swap(edit self, one: Size, other: Size) {
  proved require @is_valid(), one < @columns, other < @columns
  claim @is_valid(), @trials == old @trials
  claim @grid().is_swapped((old self).grid(), one, other)

  (one_start, one_lane) = (one / block_width * @quads_per_block, one % block_width * quad_height)
  (other_start, other_lane) =
    (other / block_width * @quads_per_block, other % block_width * quad_height)
  for quad in 0..@quads_per_block {
    invariant are_exchanged(old @quads, @quads, one_start, one_lane, other_start, other_lane, quad)

    spec before = @quads
    exchange(edit @quads, one_start + quad, one_lane, other_start + quad, other_lane)
    proof blocks_are_apart(@quads_per_block, one / block_width, other / block_width)
    proof exchange_goes_on(
      old @quads,
      before,
      @quads,
      one_start,
      one_lane,
      other_start,
      other_lane,
      quad,
      @quads_per_block,
    )
  }

  spec exchanged = @grid()
  proof columns_are_exchanged((old self).grid(), exchanged, one, other)
  @refresh(one / block_width)
  spec halfway = @grid()
  @refresh(other / block_width)
  proof swap_ends((old self).grid(), exchanged, halfway, @grid(), one, other)
}

// Exchanges one lane of a quad's magnitudes with one of another's. Lanes are given by their first
// bytes.
inline fn exchange(edit quads: [Quad], one: Size, one_lane: Size, other: Size, other_lane: Size) {
  proved require one_lane % quad_height == 0, other_lane % quad_height == 0
  claim are_exchanged(old quads, quads, one, one_lane, other, other_lane, 1)

  held = quads[one].magnitudes.load_le32(one_lane)
  moved = quads[other].magnitudes.load_le32(other_lane)
  quads[one].magnitudes.store_le32(one_lane, moved)
  quads[other].magnitudes.store_le32(other_lane, held)
}

inline fn middle(a: u8, b: u8, c: u8) -> u8 { max(min(a, b), min(max(a, b), c)) }

// The rule at the top of this file, for one row: the least sum of two of the four magnitudes is
// what the group loses.
pub proof fn loss_splits(own: u8, a: u8, b: u8, c: u8) {
  spec loss = min(min(min(own + a, own + b), min(own + c, a + b)), min(a + c, b + c))

  claim loss == min(a, min(b, c)) + min(middle(a, b, c), own)
}

// Works out the caps and the present costs of a block's places from its magnitudes.
simd fn Scores.refresh(edit self, block: Size) {
  proved require @has_shape(), block < @costs.size, is_bounded(@grid().block(block))
  claim @has_shape(), @trials == old @trials, @grid().is_refreshed((old self).grid(), block)

  costs = set_caps(edit @quads.chunk(block, @quads_per_block))

  // A place beyond the table's last gets a cost so low that no swap with it can gain.
  @costs[block] = costs
  for lane in min(@columns - block * block_width, block_width)..block_width {
    invariant @costs.size == (old @costs).size
    invariant every other, each in @costs { other == block or each == (old @costs)[other] }
    invariant every k in 0..block_width {
      @costs[block][k]
        == if @columns - block * block_width <= k < lane { -max_cost } else { costs[k] }
    }

    @costs[block][lane] = -max_cost
  }

  proof block_is_replaced((old self).grid(), @grid(), block)
  proof unfold are_fresh(@grid().block(block), @costs[block], @columns - block * block_width)
}

// Returns the places' costs.
inline fn set_caps(edit quads: [Quad]) -> Lanes {
  proved require quads.size <= max_quads, is_bounded(quads)
  claim have_same_magnitudes(quads, old quads), has_caps(quads)
  claim every lane in 0..block_width {
    result[lane] == cost_of(magnitudes_of(quads, lane), caps_of(quads, lane), quads.size)
  }

  var costs = [i32(0); block_width]
  for number, edit quad in quads {
    invariant every at in 0..quads.size { quads[at].magnitudes == (old quads)[at].magnitudes }
    invariant every done in 0..number { quads[done].has_caps() }
    invariant are_own_costs(costs, old quads, number)

    var own = [u8(0); vector_size], caps = [u8(0); vector_size]
    for k in 0..vector_size { own[k] = quad.magnitudes[k] }

    // Flipping a bit of the seat brings the same row of another of the group's places.
    for k in 0..vector_size { caps[k] = middle(own[k ^ 4], own[k ^ 8], own[k ^ 12]) }
    for k in 0..vector_size { quad.caps[k] = caps[k] }
    prove Quad { magnitudes: own, caps }.has_caps()
    prove quad == Quad { magnitudes: own, caps }
    spec before = costs
    add_lesser(edit costs, own, caps)
    proof own_costs_grow(before, costs, old quads, number, Quad { magnitudes: own, caps })
  }

  proof caps_are_set(old quads, quads, costs)
  costs
}

// Works out every swap between a group and the listed blocks.
pub fn Scores.try_swaps(edit self, group: Size, blocks: [Size]) {
  @start_round(group * group_size)
  @try_blocks(blocks)
}

// Works out every swap of the group that has just got another group's column in this place. The
// blocks that are listed, in order, are tried afresh. The rest were tried before the swap, and it
// didn't change them, apart from the group itself.
pub fn Scores.retry_swaps(edit self, place: Size, untried: [Size]) {
  @start_round(place)

  // What's kept for the group's own places is out of date, so it's made too dear to be chosen.
  edit own = @trials[place / block_width]
  first_lane = place % block_width / group_size * group_size
  for seat in 0..group_size {
    for k in 0..group_size { own.incoming[seat][first_lane + k] = 2 * max_cost }
    for k in 0..group_size { own.outgoing[seat][first_lane + k] = max_cost }
  }

  @try_blocks(untried)
  var start: Size = 0
  for block in untried {
    @retry_blocks(start, block)
    start = block + 1
  }

  @retry_blocks(start, @trials.size)
}

fn Scores.start_round(edit self, place: Size) {
  @least_prices = no_prices
  @probe.aim(place, @quads.chunk(place / block_width, @quads_per_block))
}

// Neighboring blocks are scored together, since they then share what's loaded for the group.
simd fn Scores.try_blocks(edit self, blocks: [Size]) {
  var at: Size = 0
  while at < blocks.size {
    if blocks.get(at + 1) == blocks[at] + 1 {
      @score_blocks<2>(blocks[at], is_fresh: true)
      at += 2
    } else {
      @score_blocks<1>(blocks[at], is_fresh: true)
      at += 1
    }
  }
}

simd fn Scores.retry_blocks(edit self, start: Size, end: Size) {
  var block = start
  while block + 4 <= end {
    @score_blocks<4>(block, is_fresh: false)
    block += 4
  }

  for last in block..end { @score_blocks<1>(last, is_fresh: false) }
}

// Fills in the trials of n blocks for the probe's group. Unless they're fresh, they already have
// the incoming costs of the probe's place, and the outgoing costs of the other three.
inline fn Scores.score_blocks<n>(edit self, first_block: Size, is_fresh: Bool) {
  own = @quads.chunk(@probe.place / block_width, @quads_per_block)
  lane = @probe.place % block_width
  others = @quads[first_block * own.size..(first_block + n) * own.size]
  costs = @costs[first_block..first_block + n]

  // Here a seat is numbered by the bits in which it differs from the probe's. The incoming costs of
  // seats 1 to 3 are only differences from that of seat 0.
  var incoming = [[[i32(0); block_width]; group_size]; n]
  var outgoing = [[[i32(0); block_width]; group_size]; n]
  for b in 0..n {
    for flip in 0..group_size {
      for k in 0..block_width { outgoing[b][flip][k] = 0 -% costs[b][k] }
    }
  }

  var start: Size = 0
  for stretch in @probe.stretches {
    end = stretch.end
    if end > own.size { panic("a stretch lies within its strip") }
    lanes = @probe.lanes[..end * group_bytes]
    var near = [[i32(0); block_width]; n], far = [[i32(0); block_width]; n]
    for quad in start..end {
      for b in 0..n {
        other = others[b * own.size + quad]
        add_excesses(edit near[b], edit far[b], other.magnitudes, lanes, quad)
        if is_fresh {
          add_lesser(edit incoming[b][0], other.magnitudes, repeated(own[quad].caps, lane))
        }

        for flip in 0..group_size {
          if is_fresh or flip == 0 {
            add_lesser(
              edit outgoing[b][flip],
              other.caps,
              repeated(own[quad].magnitudes, lane ^ flip),
            )
          }
        }
      }
    }

    for b in 0..n { stretch.add_differences(near[b], far[b], edit incoming[b]) }
    start = end
  }

  edit trials = @trials[first_block..first_block + n]
  for flip in 0..group_size {
    seat = (lane ^ flip) & 3
    var least = [i32(0); block_width]
    for k in 0..block_width { least[k] = @least_prices[seat][k] }
    for b in 0..n {
      edit trial = trials[b]
      if flip == 0 and not is_fresh {
        for k in 0..block_width { incoming[b][0][k] = trial.incoming[seat][k] }
      } else {
        if flip > 0 {
          for k in 0..block_width {
            incoming[b][flip][k] = incoming[b][flip][k] +% incoming[b][0][k]
          }
        }

        for k in 0..block_width { trial.incoming[seat][k] = incoming[b][flip][k] }
      }

      if is_fresh or flip == 0 {
        for k in 0..block_width { trial.outgoing[seat][k] = outgoing[b][flip][k] }
      }

      keep_least(edit least, incoming[b][flip], trial.outgoing[seat])
    }

    for k in 0..block_width { @least_prices[seat][k] = least[k] }
  }
}

inline fn keep_least(edit least: Lanes, one_half: Lanes, other_half: Lanes) {
  for k in 0..block_width { least[k] = min(least[k], one_half[k] +% other_half[k]) }
}

// What a swap would save, once its blocks have been tried for the first place's group. It's never
// more than zero for two places in one group.
pub fn Scores.gain(self, place: Size, other_place: Size) -> Int {
  trial = @trials[other_place / block_width]
  (seat, lane) = (place % group_size, other_place % block_width)
  @cost(place) - trial.incoming[seat][lane] - trial.outgoing[seat][lane]
}

inline fn Scores.cost(self, place: Size) -> Int { @costs[place / block_width][place % block_width] }

// The group's best swap in this round, whose blocks are listed. Of equal offers, this takes the one
// whose other place is first, and then whose own place is.
pub simd fn Scores.best_offer(self, group: Size, blocks: [Size]) -> Offer? {
  var gain = 0
  for seat in 0..group_size {
    var price = i32.max_value()
    for lane in 0..block_width { price = min(price, @least_prices[seat][lane]) }
    gain = max(gain, @cost(group * group_size + seat) - price)
  }

  if gain <= 0 { return none }

  // Only the seats that had that gain are searched for it.
  var prices = [i32(0); group_size], is_wanted = [false; group_size]
  for seat in 0..group_size {
    price = i32(@cost(group * group_size + seat) - gain)
    prices[seat] = price
    is_wanted[seat] = masks.bitmask_x16(lane => @least_prices[seat][lane] == price) != 0
  }

  for block in blocks {
    trial = @trials[block]
    var first_lane = block_width, first_seat = 0
    for seat in 0..group_size {
      if not is_wanted[seat] { continue }
      found = masks.bitmask_x16(
        lane => trial.incoming[seat][lane] +% trial.outgoing[seat][lane] == prices[seat]
      )
      if found != 0 and found.trailing_zeros() < first_lane {
        (first_lane, first_seat) = (found.trailing_zeros(), seat)
      }
    }

    if first_lane < block_width {
      return Offer {
        place: group * group_size + first_seat,
        other_place: block * block_width + first_lane,
        gain,
      }
    }
  }

  panic("the least price is some swap's")
}

// One lane of a vector, in every lane.
inline fn repeated(vector: Vector, lane: Int) -> Vector {
  claim every k in 0..vector_size {
    result[k] == vector[(lane & (block_width - 1)) * quad_height + k % quad_height]
  }

  at = (lane & (block_width - 1)) * quad_height
  var copies = [u8(0); vector_size]
  for k in 0..vector_size { copies[k] = vector[at + (k & 3)] }
  copies
}

// Adds the lesser of each pair of bytes to its lane's sum.
inline fn add_lesser(edit sums: Lanes, one: Vector, other: Vector) {
  claim is_lesser_added(old sums, sums, one, other)

  var lesser = [u8(0); vector_size]
  for k in 0..vector_size { lesser[k] = min(one[k], other[k]) }
  add_bytes(edit sums, lesser)
}
