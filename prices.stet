// Works out how much each swap of two columns would save, 64 swaps at a time.
//
// In one row, a group loses its two smallest magnitudes. Seen from one of its places, that's the
// smallest of the other three, plus the lesser of its own magnitude and the middle of those three,
// which is the place's "cap". Only that last term depends on the column that stands in the place.
// So a column's "cost" in a place is the sum over the rows of min(cap, magnitude), and a swap
// between two groups saves the two columns' present costs less their costs in each other's places.
//
// A group often makes several swaps in a row. Each changes one of its columns and the caps of its
// other three places, so half of what was worked out for the last swap is kept for the next.
part probe, proofs/columns, proofs/probe, proofs/sweep, proofs/trials, proofs/gains

import masks
import ./dots { add_bytes, add_products, fits, lane_products, product }
import ./proofs/losses { least_pair, loss_at, saved_up_to, size_at, swap_changes_two_groups }
import ./survivors { group_size }
import ./table { Table }

pub const block_width = 16
pub const block_groups = block_width / group_size

// A vector holds a quad of four rows for a block of 16 places, with a 32-bit lane for each place.
const quad_height = 4
const vector_size = block_width * quad_height
const group_bytes = group_size * quad_height

// A cost is at most 128 for each row, so with this many, four costs add up within 32 bits.
// proofs/sweep.stet and proofs/trials.stet prove that no cost or price wraps.
pub const max_height = 1 << 21
const max_quads = max_height / quad_height
const max_cost: i32 = 128 * max_height

// Prices the swaps in a strip of a table's rows. A block's quads are stored together, and rows and
// places beyond the strip's have zero magnitudes.
pub type Pricer {
  columns: Size,
  quads_per_block: Size,
  quads: List<Quad>,
  costs: List<Lanes>,
  trials: List<Trial>,
  probe: Probe,

  // For each seat and lane, the least price in the blocks that have been tried in this round.
  least_prices: Seats = no_prices,
}

const no_prices = [[i32.max_value(); block_width]; group_size]

type Vector = [u8; vector_size]
type Lanes = [i32; block_width]
type Seats = [Lanes; group_size]
type Seat = Int where 0 <= it < group_size

data Quad { magnitudes: Vector, caps: Vector }

// The costs after each swap between a group and a block, by the group's seat and the block's lane.
// `incoming` is what the lane's column would cost in the seat, and `outgoing` is how much more the
// seat's column would cost in the lane than the one that's there. Their sum is the swap's
// "price", and it gains the seat's present cost less that.
data Trial { incoming: Seats, outgoing: Seats }

// A swap that's on offer, by its places.
pub data Offer { place: Size, other_place: Size, gain: Gain }
pub type Gain = Int where it > 0

// Some of a table's rows.
pub spec data Strip { table: Table, top: Int, height: Int }

// Whether these are the strip's magnitudes in this order, with the caps and costs that they give.
pub spec fn Pricer.holds(self, strip: Strip, order: [Int]) -> Bool {
  @is_valid() and @grid().holds(strip, order)
}

// Whether a block's trial has the price of each swap with this group.
pub spec fn Pricer.has_tried(self, group: Int, block: Int) -> Bool {
  @trials.get(block) is some(trial) and @grid().is_tried(group, block, trial)
}

// Whether a block's trial still has the halves that a new column in this place doesn't change.
pub spec fn Pricer.has_kept(self, place: Int, block: Int) -> Bool {
  @trials.get(block) is some(trial) and @grid().is_kept(place, block, trial)
}

// What the trials say that a swap would save.
pub spec fn Pricer.offered(self, place: Int, other: Int) -> Int {
  trial = @trials.get(other / block_width) else return 0
  @grid().cost(place) - trial.incoming_of(place, other) - trial.outgoing_of(place, other)
}

pub spec fn Pricer.has_columns_of(self, before: Pricer) -> Bool {
  @grid() == before.grid() and @blocks() == before.blocks()
}

pub spec fn Pricer.blocks(self) -> Int { @trials.size }

pub fn Pricer.new(table: Table, top: Size, height: Size) -> Pricer {
  require 1 <= height <= max_height, top + height <= table.rows
  claim result.holds(Strip { table, top, height }, range_list(0, table.columns))

  quads_per_block = height.ceil_div(quad_height)
  blocks = table.columns.ceil_div(block_width)
  blank = Quad { magnitudes: [0; vector_size], caps: [0; vector_size] }
  zeros = [[i32(0); block_width]; group_size]
  var pricer = Pricer {
    columns: table.columns,
    quads_per_block,
    quads: List.filled(blocks * quads_per_block, blank),
    costs: List.filled(blocks, [i32(0); block_width]),
    trials: List.filled(blocks, Trial { incoming: zeros, outgoing: zeros }),
    probe: Probe.new(quads_per_block),
  }

  weights = table.weights[top * table.columns..(top + height) * table.columns]
  spec strip = Strip { table, top, height }
  for block in 0..blocks {
    invariant every done in 0..block {
      pricer.grid().is_fresh(done) and is_filled(pricer.grid().block(done), strip, done)
    }

    spec before = pricer.grid()
    fill(edit pricer.quads.chunk(block, quads_per_block), block, weights, table.columns)
    proof block_is_replaced(before, pricer.grid(), block)
    proof block_is_filled(pricer.grid().block(block), strip, block, weights)
    pricer.refresh(block)
  }

  proof grid_is_filled(pricer.grid(), strip)
  pricer
}

// Sets a block's magnitudes from the strip's weights.
simd fn fill(edit quads: [Quad], block: Size, weights: [i8], columns: Size) {
  claim every number, quad in quads { is_read(quad.magnitudes, weights, columns, block, number) }

  width = min(block_width, columns - block * block_width)
  var at = block * block_width
  for number, edit quad in quads {
    var rows = [i8(0); vector_size]
    for row in 0..quad_height {
      invariant at == row_start(columns, block, number * quad_height + row)
      invariant every k in 0..row * block_width {
        rows[k] == weight_in(
          weights,
          columns,
          block,
          number * quad_height + k / block_width,
          k % block_width,
        )
      }

      var some_weights = [i8(0); block_width]
      if at < weights.size { some_weights[..width].copy_from(weights[at..at + width]) }
      for lane in 0..block_width { rows[row * block_width + lane] = some_weights[lane] }
      at += columns
    }

    for k in 0..vector_size {
      quad.magnitudes[k] = rows[(k & 3) * block_width + (k >> 2)].abs()
    }

    prove is_read(quad.magnitudes, weights, columns, block, number)
  }
}

// Exchanges the columns in two places.
pub fn Pricer.swap(edit self, one: Size, other: Size) {
  proved require @is_valid(), one < @columns, other < @columns
  claim @is_swapped(old self, one, other)

  (one_start, one_lane) = (one / block_width * @quads_per_block, one % block_width * quad_height)
  (other_start, other_lane) =
    (other / block_width * @quads_per_block, other % block_width * quad_height)
  for quad in 0..@quads_per_block {
    invariant are_exchanged(old @quads, @quads, one_start, one_lane, other_start, other_lane, quad)

    exchange(edit @quads, one_start + quad, one_lane, other_start + quad, other_lane)
  }

  spec exchanged = @grid()
  proof columns_are_exchanged((old self).grid(), exchanged, one, other)
  @refresh(one / block_width)
  spec halfway = @grid()
  @refresh(other / block_width)
  proof swap_ends((old self).grid(), exchanged, halfway, @grid(), one, other)
}

// Exchanges one lane of a quad's magnitudes with one of another's. Lanes are given by their first
// bytes.
inline fn exchange(edit quads: [Quad], one: Size, one_lane: Size, other: Size, other_lane: Size) {
  proved require one_lane % quad_height == 0, other_lane % quad_height == 0
  claim are_exchanged(old quads, quads, one, one_lane, other, other_lane, 1)

  held = quads[one].magnitudes.load_le32(one_lane)
  moved = quads[other].magnitudes.load_le32(other_lane)
  quads[one].magnitudes.store_le32(one_lane, moved)
  quads[other].magnitudes.store_le32(other_lane, held)
}

inline fn middle(a: u8, b: u8, c: u8) -> u8 { max(min(a, b), min(max(a, b), c)) }

// The rule at the top of this file, for one row: the least sum of two of the four magnitudes is
// what the group loses.
proof fn loss_splits(own: u8, a: u8, b: u8, c: u8) {
  claim least_pair(own, a, b, c) == min(a, min(b, c)) + min(middle(a, b, c), own)
}

// Works out the caps and the present costs of a block's places from its magnitudes.
simd fn Pricer.refresh(edit self, block: Size) {
  proved require @has_shape(), block < @costs.size, is_bounded(@grid().block(block))
  claim @has_shape(), @trials == old @trials, @grid().is_refreshed((old self).grid(), block)

  costs = set_caps(edit @quads.chunk(block, @quads_per_block))

  // A place beyond the table's last gets a cost so low that no swap with it can gain.
  @costs[block] = costs
  for lane in min(@columns - block * block_width, block_width)..block_width {
    invariant every k in 0..block_width {
      @costs[block][k]
        == if @columns - block * block_width <= k < lane { -max_cost } else { costs[k] }
    }

    @costs[block][lane] = -max_cost
  }

  proof block_is_replaced((old self).grid(), @grid(), block)
}

// Returns the places' costs.
inline fn set_caps(edit quads: [Quad]) -> Lanes {
  proved require quads.size <= max_quads, is_bounded(quads)
  claim have_same_magnitudes(quads, old quads), has_caps(quads)
  claim every lane in 0..block_width {
    result[lane] == cost_of(magnitudes_of(quads, lane), caps_of(quads, lane), quads.size)
  }

  var costs = [i32(0); block_width]
  for number, edit quad in quads {
    var own = [u8(0); vector_size], caps = [u8(0); vector_size]
    for k in 0..vector_size { own[k] = quad.magnitudes[k] }

    // Flipping a bit of the seat brings the same row of another of the group's places.
    for k in 0..vector_size { caps[k] = middle(own[k ^ 4], own[k ^ 8], own[k ^ 12]) }
    for k in 0..vector_size { quad.caps[k] = caps[k] }
    prove quad == Quad { magnitudes: own, caps }
    spec before = costs
    add_lesser(edit costs, own, caps)
    proof own_costs_grow(before, costs, old quads, number, Quad { magnitudes: own, caps })
  }

  proof caps_are_set(old quads, quads, costs)
  costs
}

// Works out every swap between a group and the listed blocks.
pub fn Pricer.try_swaps(edit self, group: Size, blocks: [Size]) {
  proved require @is_valid(), group * group_size < @columns
  claim @has_columns_of(old self), every block in blocks { @has_tried(group, block) }

  @start_round(group * group_size)
  @try_blocks(blocks)
}

// Works out every swap of the group that has just got another group's column in this place. The
// blocks that are listed, in order, are tried afresh. The rest were tried before the swap, and it
// didn't change them, apart from the group itself.
pub fn Pricer.retry_swaps(edit self, place: Size, untried: [Size]) {
  proved require @is_valid(), place < @columns
  proved require every block in 0..@blocks() { untried.has(block) or @has_kept(place, block) }
  claim @has_columns_of(old self),
    every block in 0..@blocks() { @has_tried(place / group_size, block) }

  @start_round(place)

  // What's kept for the group's own places is out of date, so it's made too dear to be chosen.
  @trials[place / block_width].bar(place % block_width / group_size * group_size)
  prove every block in 0..@blocks() { untried.has(block) or @is_ready(block) } by {
    kept_is_ready(@grid(), place, block, (old @trials)[block], @trials[block])
  }

  @try_blocks(untried)
  var start: Size = 0
  for block in untried {
    invariant every each in 0..@blocks() {
      if each < start or untried.has(each) { @is_priced(each) }
    }

    @retry_blocks(start, block)
    start = block + 1
  }

  @retry_blocks(start, @trials.size)
}

inline fn Trial.bar(edit self, first_lane: Size) {
  claim has_barred(old self, self, first_lane, group_size)

  for seat in 0..group_size {
    for k in 0..group_size { @incoming[seat][first_lane + k] = 2 * max_cost }
    for k in 0..group_size { @outgoing[seat][first_lane + k] = max_cost }
  }
}

fn Pricer.start_round(edit self, place: Size) {
  proved require @is_valid(), place < @columns
  claim @is_aimed(), @probe.place == place, @grid() == (old self).grid(), @trials == old @trials

  proof block_is_at(@grid(), place / block_width)
  @least_prices = no_prices
  @probe.aim(place, @quads.chunk(place / block_width, @quads_per_block))
}

// Neighboring blocks are priced together, since they then share what's loaded for the group.
simd fn Pricer.try_blocks(edit self, blocks: [Size]) {
  proved require @is_aimed()
  claim @is_round_of(old self), every block in blocks { @is_priced(block) }
  claim every block in 0..@blocks() { @is_priced(block) or @trials[block] == (old @trials)[block] }

  var at: Size = 0
  while at < blocks.size {
    if blocks.get(at + 1) == blocks[at] + 1 {
      @price_blocks<2>(blocks[at], is_fresh: true)
      at += 2
    } else {
      @price_blocks<1>(blocks[at], is_fresh: true)
      at += 1
    }
  }
}

simd fn Pricer.retry_blocks(edit self, start: Size, end: Size) {
  proved require @is_aimed(), end <= @blocks(), every each in 0..@blocks() { @is_ready(each) }
  claim @has_priced(old self, start, end)

  var block = start
  while block + 4 <= end {
    invariant start <= block <= max(start, end), @has_priced(old self, start, block)

    @price_blocks<4>(block, is_fresh: false)
    block += 4
  }

  for last in block..end {
    invariant @has_priced(old self, start, last)

    @price_blocks<1>(last, is_fresh: false)
  }
}

// Fills in the trials of n blocks for the probe's group. Unless they're fresh, they already have
// the incoming costs of the probe's place, and the outgoing costs of the other three.
inline fn Pricer.price_blocks<n>(edit self, first_block: Size, is_fresh: Bool) {
  proved require @is_aimed()
  proved require is_fresh or every block in first_block..first_block + n { @is_ready(block) }
  claim first_block + n <= @blocks(), @has_priced(old self, first_block, first_block + n)

  // Here a seat is numbered by the bits in which it differs from the probe's. The incoming costs of
  // seats 1 to 3 are only differences from that of seat 0.
  var incoming = [[[i32(0); block_width]; group_size]; n]
  var outgoing = [[[i32(0); block_width]; group_size]; n]
  @add_up(first_block, is_fresh, edit incoming, edit outgoing)

  spec sums = incoming
  lane = @probe.place % block_width
  prove every b in 0..n {
    is_safe(@trials[first_block + b], sums[b], outgoing[b], lane, is_fresh)
  } by {
    sums_are_safe(self, first_block + b, sums[b], outgoing[b], is_fresh)
  }

  note(
    edit @trials[first_block..first_block + n],
    edit @least_prices,
    edit incoming,
    outgoing,
    lane,
    is_fresh,
  )
  prove every block in first_block..first_block + n {
    @grid().is_ready(@probe.place, block, @trials[block])
      and @grid().is_tried(@probe.place / group_size, block, @trials[block])
  } by {
    trial_is_right(
      old self,
      block,
      @trials[block],
      sums[block - first_block],
      outgoing[block - first_block],
      is_fresh,
    )
  }
}

// Adds up the costs over the strip's rows, from zeros.
inline fn Pricer.add_up<n>(
  self,
  first_block: Size,
  is_fresh: Bool,
  edit incoming: [Seats; n],
  edit outgoing: [Seats; n],
) {
  proved require @is_aimed(), every seats in incoming { is_zero(seats) }
  claim first_block + n <= @costs.size
  claim every b in 0..n {
    @pairing(first_block + b)
      .has_sums(incoming[b], outgoing[b], @quads_per_block, @quads_per_block, is_fresh)
  }

  own = @quads.chunk(@probe.place / block_width, @quads_per_block)
  lane = @probe.place % block_width
  others = @quads[first_block * own.size..(first_block + n) * own.size]
  costs = @costs[first_block..first_block + n]
  proof block_is_at(@grid(), @probe.place / block_width)
  for b in 0..n {
    invariant every done in 0..b {
      @pairing(first_block + done).has_sums(incoming[done], outgoing[done], 0, 0, is_fresh)
    }

    start_below(edit outgoing[b], costs[b])
    proof sums_begin(self, first_block + b, incoming[b], outgoing[b], is_fresh)
  }

  var start: Size = 0
  for number, stretch in @probe.stretches {
    invariant start == start_of(@probe.stretches, number)
    invariant every b in 0..n {
      @pairing(first_block + b).has_sums(incoming[b], outgoing[b], start, start, is_fresh)
    }

    end = stretch.end
    if end > own.size { panic("a stretch lies within its strip") }
    lanes = @probe.lanes[..end * group_bytes]
    var near = [[i32(0); block_width]; n], far = [[i32(0); block_width]; n]
    prove @aim().is_short(start, end, stretch.most)
    for quad in start..end {
      invariant every b in 0..n {
        @pairing(first_block + b).has_sums(incoming[b], outgoing[b], quad, start, is_fresh)
      }

      invariant every b in 0..n {
        @pairing(first_block + b).has_carried(near[b], far[b], start, quad)
      }

      for b in 0..n {
        invariant every each in 0..n {
          @pairing(first_block + each).has_sums(
            incoming[each],
            outgoing[each],
            if each < b { quad + 1 } else { quad },
            start,
            is_fresh,
          )
        }

        invariant every each in 0..n {
          @pairing(first_block + each)
            .has_carried(near[each], far[each], start, if each < b { quad + 1 } else { quad })
        }

        other = others[b * own.size + quad]
        spec pairing = @pairing(first_block + b)
        proof quad_is_paired(self, first_block, b, quad)
        spec (near_before, far_before, incoming_before, outgoing_before) =
          (near[b], far[b], incoming[b], outgoing[b])
        add_excesses(edit near[b], edit far[b], other.magnitudes, lanes, quad)
        proof carried_grow(
          pairing,
          near_before,
          far_before,
          near[b],
          far[b],
          @probe.lanes,
          start,
          quad,
          end,
        )
        add_costs(edit incoming[b], edit outgoing[b], own[quad], other, lane, is_fresh)
        proof sums_grow(
          pairing,
          incoming_before,
          outgoing_before,
          incoming[b],
          outgoing[b],
          start,
          quad,
          is_fresh,
        )
      }
    }

    for b in 0..n {
      invariant every each in 0..n {
        @pairing(first_block + each).has_sums(
          incoming[each],
          outgoing[each],
          end,
          if each < b { end } else { start },
          is_fresh,
        )
      }

      spec before = incoming[b]
      stretch.add_differences(near[b], far[b], edit incoming[b])
      proof stretch_ends(
        @pairing(first_block + b),
        stretch,
        start,
        near[b],
        far[b],
        before,
        incoming[b],
        outgoing[b],
        is_fresh,
      )
    }

    start = end
  }
}

inline fn start_below(edit outgoing: Seats, costs: Lanes) {
  claim every seat in 0..group_size {
    every k in 0..block_width { outgoing[seat][k] == 0 -% costs[k] }
  }

  for flip in 0..group_size {
    for k in 0..block_width { outgoing[flip][k] = 0 -% costs[k] }
  }
}

// Adds one quad to the costs that are worked out directly.
inline fn add_costs(
  edit incoming: Seats,
  edit outgoing: Seats,
  own: Quad,
  other: Quad,
  lane: Int,
  is_fresh: Bool,
) {
  proved require 0 <= lane < block_width
  claim are_costs_added(old incoming, old outgoing, incoming, outgoing, own, other, lane, is_fresh)

  if is_fresh {
    add_lesser(edit incoming[0], other.magnitudes, repeated(own.caps, lane))
  }

  for flip in 0..group_size {
    invariant every each in 0..group_size {
      if each < flip and (is_fresh or each == 0) {
        is_lesser_added(
          (old outgoing)[each],
          outgoing[each],
          other.caps,
          repeated(own.magnitudes, beside(lane, each)),
        )
      } else {
        outgoing[each] == (old outgoing)[each]
      }
    }

    proof flips_are_beside(lane, flip)
    if is_fresh or flip == 0 {
      add_lesser(edit outgoing[flip], other.caps, repeated(own.magnitudes, lane ^ flip))
    }
  }
}

// Puts the sums in their trials, and lowers each seat's least prices to match.
inline fn note<n>(
  edit trials: [Trial],
  edit least_prices: Seats,
  edit incoming: [Seats; n],
  outgoing: [Seats; n],
  lane: Int,
  is_fresh: Bool,
) {
  proved require trials.size == n, 0 <= lane < block_width
  proved require every b in 0..n { is_safe(trials[b], incoming[b], outgoing[b], lane, is_fresh) }
  claim every b in 0..n {
    is_noted((old trials)[b], trials[b], (old incoming)[b], outgoing[b], lane, is_fresh, group_size)
  }

  for flip in 0..group_size {
    seat = (lane ^ flip) & 3
    var least = [i32(0); block_width]
    for k in 0..block_width { least[k] = least_prices[seat][k] }
    for b in 0..n {
      invariant every each in 0..n {
        is_noting(
          (old trials)[each],
          trials[each],
          (old incoming)[each],
          incoming[each],
          outgoing[each],
          lane,
          is_fresh,
          if each < b { flip + 1 } else { flip },
        )
      }

      edit trial = trials[b]
      spec (before, sums) = (trial, incoming[b])
      trial.note(seat, flip, edit incoming[b], outgoing[b], is_fresh)
      proof noting_goes_on(
        (old trials)[b],
        before,
        trial,
        (old incoming)[b],
        sums,
        incoming[b],
        outgoing[b],
        lane,
        is_fresh,
        flip,
      )
      keep_least(edit least, incoming[b][flip], trial.outgoing[seat])
    }

    for k in 0..block_width { least_prices[seat][k] = least[k] }
  }
}

// Fills in one seat, and leaves its whole incoming costs in `incoming[flip]`.
inline fn Trial.note(
  edit self,
  seat: Seat,
  flip: Seat,
  edit incoming: Seats,
  outgoing: Seats,
  is_fresh: Bool,
) {
  claim is_seat_noted(old self, self, old incoming, incoming, outgoing, seat, flip, is_fresh)

  if flip == 0 and not is_fresh {
    for k in 0..block_width { incoming[0][k] = @incoming[seat][k] }
  } else {
    if flip > 0 {
      for k in 0..block_width { incoming[flip][k] = incoming[flip][k] +% incoming[0][k] }
    }

    for k in 0..block_width { @incoming[seat][k] = incoming[flip][k] }
  }

  if is_fresh or flip == 0 {
    for k in 0..block_width { @outgoing[seat][k] = outgoing[flip][k] }
  }
}

inline fn keep_least(edit least: Lanes, one_half: Lanes, other_half: Lanes) {
  proved require every k in 0..block_width { fits(one_half[k] + other_half[k]) }
  claim every k in 0..block_width { least[k] == min((old least)[k], one_half[k] + other_half[k]) }

  for k in 0..block_width { least[k] = min(least[k], one_half[k] +% other_half[k]) }
}

// What a swap would save, once its blocks have been tried for the first place's group. It's never
// more than zero for two places in one group.
pub fn Pricer.gain(self, place: Size, other_place: Size) -> Int {
  claim result == @offered(place, other_place)

  trial = @trials[other_place / block_width]
  (seat, lane) = (place % group_size, other_place % block_width)
  @cost(place) - trial.incoming[seat][lane] - trial.outgoing[seat][lane]
}

inline fn Pricer.cost(self, place: Size) -> Int { @costs[place / block_width][place % block_width] }

// The group's best swap in this round, whose blocks are listed. Of equal offers, this takes the one
// whose other place is first, and then whose own place is.
pub simd fn Pricer.best_offer(self, group: Size, blocks: [Size]) -> Offer? {
  proved require every block in blocks { @has_tried(group, block) }
  claim if result is some(offer) {
    offer.place / group_size == group
      and blocks.has(offer.other_place / block_width)
      and offer.gain == @offered(offer.place, offer.other_place)
  }

  var gain = 0
  for seat in 0..group_size {
    var price = i32.max_value()
    for lane in 0..block_width { price = min(price, @least_prices[seat][lane]) }
    gain = max(gain, @cost(group * group_size + seat) - price)
  }

  if gain <= 0 { return none }

  // Only the seats that had that gain are searched for it.
  var prices = [i32(0); group_size], is_wanted = [false; group_size]
  for seat in 0..group_size {
    invariant every done in 0..seat {
      prices[done] == @grid().cost(group * group_size + done) - gain
    }

    price = i32(@cost(group * group_size + seat) - gain)
    prices[seat] = price
    is_wanted[seat] = masks.bitmask_x16(lane => @least_prices[seat][lane] == price) != 0
  }

  for block in blocks {
    trial = @trials[block]
    var first_lane = block_width, first_seat = 0
    for seat in 0..group_size {
      invariant first_lane == block_width
        or trial.incoming[first_seat][first_lane] +% trial.outgoing[first_seat][first_lane]
          == prices[first_seat]

      if not is_wanted[seat] { continue }
      found = masks.bitmask_x16(
        lane => trial.incoming[seat][lane] +% trial.outgoing[seat][lane] == prices[seat]
      )
      if found != 0 and found.trailing_zeros() < first_lane {
        (first_lane, first_seat) = (found.trailing_zeros(), seat)
      }
    }

    if first_lane < block_width {
      return Offer {
        place: group * group_size + first_seat,
        other_place: block * block_width + first_lane,
        gain,
      }
    }
  }

  panic("the least price is some swap's")
}

// One lane of a vector, in every lane.
inline fn repeated(vector: Vector, lane: Int) -> Vector {
  claim every k in 0..vector_size {
    result[k] == vector[(lane & (block_width - 1)) * quad_height + k % quad_height]
  }

  at = (lane & (block_width - 1)) * quad_height
  var copies = [u8(0); vector_size]
  for k in 0..vector_size { copies[k] = vector[at + (k & 3)] }
  copies
}

// Adds the lesser of each pair of bytes to its lane's sum.
inline fn add_lesser(edit sums: Lanes, one: Vector, other: Vector) {
  claim is_lesser_added(old sums, sums, one, other)

  var lesser = [u8(0); vector_size]
  for k in 0..vector_size { lesser[k] = min(one[k], other[k]) }
  add_bytes(edit sums, lesser)
}
