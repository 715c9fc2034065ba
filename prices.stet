// Works out how much each swap of two columns would save, 64 swaps at a time, and picks the best.
//
// grid.stet says what a column "costs" in a place. A swap between two groups saves the two columns'
// present costs less their costs in each other's places, which sweep.stet adds up.
//
// A group often makes several swaps in a row. Each changes one of its columns and the caps of its
// other three places, so a trial has two halves. The "kept half" is the incoming costs of the place
// that swapped, and the outgoing costs of the other three. It still holds after the swap, and only
// the "changed half" has to be worked out again.
part grid, probe, sweep, proofs/columns, proofs/probe, proofs/sweep, proofs/trials, proofs/gains

import masks
import ./dots { add_bytes, add_products, fits, lane_products, product }
import ./proofs/losses { least_pair, loss_at, saved_up_to, size_at, swap_changes_two_groups }
import ./survivors { group_size }
import ./table { Table }

// Prices the swaps in a strip of a table's rows. It has a trial for each block.
pub type Pricer {
  grid: Grid,
  trials: List<Trial>,
  probe: Probe,

  // For each seat and lane, the least price in the blocks that have been tried in this round.
  least_prices: Seats = no_prices,
}

const no_prices = [[i32.max_value(); block_width]; group_size]

type Seats = [Lanes; group_size]
type Seat = Int where 0 <= it < group_size

// The costs after each swap between a group and a block, by the group's seat and the block's lane.
// `incoming` is what the lane's column would cost in the seat, and `outgoing` is how much more the
// seat's column would cost in the lane than the one that's there. Their sum is the swap's
// "price", and it gains the seat's present cost less that.
data Trial { incoming: Seats, outgoing: Seats }

// Which halves of a trial are to be worked out.
type Halves = both | changed_only

// A swap that's on offer, by its places.
pub data Offer { place: Size, other_place: Size, gain: Gain }
pub type Gain = Int where it > 0

// Whether these are the strip's magnitudes in this order, with the caps and costs that they give.
pub spec fn Pricer.holds(self, strip: Strip, order: [Int]) -> Bool {
  @is_valid() and @grid.holds(strip, order)
}

// Whether a block's trial has the price of each swap with this group.
pub spec fn Pricer.has_tried(self, group: Int, block: Int) -> Bool {
  @trials.get(block) is some(trial) and @grid.is_tried(group, block, trial)
}

// Whether a block's trial still has the half that a new column in this place doesn't change.
pub spec fn Pricer.has_kept(self, place: Int, block: Int) -> Bool {
  @trials.get(block) is some(trial) and @grid.is_kept(place, block, trial)
}

// What the trials say that a swap would save.
pub spec fn Pricer.offered(self, place: Int, other: Int) -> Int {
  trial = @trials.get(other / block_width) else return 0
  @grid.cost(place) - trial.incoming_of(place, other) - trial.outgoing_of(place, other)
}

pub spec fn Pricer.has_columns_of(self, before: Pricer) -> Bool {
  @grid == before.grid and @blocks() == before.blocks()
}

pub spec fn Pricer.blocks(self) -> Int { @trials.size }

pub fn Pricer.new(table: Table, top: Size, height: Size) -> Pricer {
  require 1 <= height <= max_height, top + height <= table.rows
  claim result.holds(Strip { table, top, height }, range_list(0, table.columns))

  grid = Grid.new(table, top, height)
  zeros = [[i32(0); block_width]; group_size]
  Pricer {
    trials: List.filled(grid.costs.size, Trial { incoming: zeros, outgoing: zeros }),
    probe: Probe.new(grid.per_block),
    grid,
  }
}

// Exchanges the columns in two places. The trials are then out of date, until they're retried.
pub fn Pricer.swap(edit self, one: Size, other: Size) {
  proved require @is_valid(), one < @grid.columns, other < @grid.columns
  claim @is_swapped(old self, one, other)

  @grid.swap(one, other)
}

// Works out every swap between a group and the listed blocks.
pub fn Pricer.try_swaps(edit self, group: Size, blocks: [Size]) {
  proved require @is_valid(), group * group_size < @grid.columns
  claim @has_columns_of(old self), every block in blocks { @has_tried(group, block) }

  @start_round(group * group_size)
  @try_blocks(blocks)
}

// Works out every swap of the group that has just got another group's column in this place. The
// blocks that are listed, in order, are tried afresh. The rest were tried before the swap, and it
// didn't change them, apart from the group itself.
pub fn Pricer.retry_swaps(edit self, place: Size, untried: [Size]) {
  proved require @is_valid(), place < @grid.columns
  proved require every block in 0..@blocks() { untried.has(block) or @has_kept(place, block) }
  claim @has_columns_of(old self),
    every block in 0..@blocks() { @has_tried(place / group_size, block) }

  @start_round(place)

  // What's kept for the group's own places is out of date, so it's made too dear to be chosen.
  @trials[place / block_width].bar(place % block_width / group_size * group_size)
  prove every block in 0..@blocks() { untried.has(block) or @is_ready(block) } by {
    kept_is_ready(@grid, place, block, (old @trials)[block], @trials[block])
  }

  @try_blocks(untried)
  var start: Size = 0
  for block in untried {
    invariant every each in 0..@blocks() {
      if each < start or untried.has(each) { @is_priced(each) }
    }

    @retry_blocks(start, block)
    start = block + 1
  }

  @retry_blocks(start, @trials.size)
}

inline fn Trial.bar(edit self, first_lane: Size) {
  claim has_barred(old self, self, first_lane, group_size)

  for seat in 0..group_size {
    for k in 0..group_size { @incoming[seat][first_lane + k] = 2 * max_cost }
    for k in 0..group_size { @outgoing[seat][first_lane + k] = max_cost }
  }
}

fn Pricer.start_round(edit self, place: Size) {
  proved require @is_valid(), place < @grid.columns
  claim @is_aimed(), @probe.place == place, @grid == old @grid, @trials == old @trials

  proof block_is_at(@grid, place / block_width)
  @least_prices = no_prices
  @probe.aim(place, @grid.quads.chunk(place / block_width, @grid.per_block))
}

// Neighboring blocks are priced together, since they then share what's loaded for the group.
simd fn Pricer.try_blocks(edit self, blocks: [Size]) {
  proved require @is_aimed()
  claim @is_round_of(old self), every block in blocks { @is_priced(block) }
  claim every block in 0..@blocks() { @is_priced(block) or @trials[block] == (old @trials)[block] }

  var at: Size = 0
  while at < blocks.size {
    if blocks.get(at + 1) == blocks[at] + 1 {
      @price_blocks<2>(blocks[at], :both)
      at += 2
    } else {
      @price_blocks<1>(blocks[at], :both)
      at += 1
    }
  }
}

simd fn Pricer.retry_blocks(edit self, start: Size, end: Size) {
  proved require @is_aimed(), end <= @blocks(), every each in 0..@blocks() { @is_ready(each) }
  claim @has_priced(old self, start, end)

  var block = start
  while block + 4 <= end {
    invariant start <= block <= max(start, end), @has_priced(old self, start, block)

    @price_blocks<4>(block, :changed_only)
    block += 4
  }

  for last in block..end {
    invariant @has_priced(old self, start, last)

    @price_blocks<1>(last, :changed_only)
  }
}

// Fills in the trials of n blocks for the probe's group, and lowers the least prices to match.
inline fn Pricer.price_blocks<n>(edit self, first_block: Size, halves: Halves) {
  proved require @is_aimed()
  proved require halves is :both or every block in first_block..first_block + n { @is_ready(block) }
  claim first_block + n <= @blocks(), @has_priced(old self, first_block, first_block + n)

  // Here a seat is numbered by the bits in which it differs from the probe's. The incoming costs of
  // seats 1 to 3 are only differences from that of seat 0.
  var incoming = [[[i32(0); block_width]; group_size]; n]
  var outgoing = [[[i32(0); block_width]; group_size]; n]
  @add_up(first_block, halves, edit incoming, edit outgoing)

  lane = @probe.place % block_width
  end = first_block + n
  if halves is :both {
    store_kept_halves(edit @trials[first_block..end], incoming, outgoing, lane)
  }

  prove every block in first_block..end { @is_ready(block) } by {
    b = block - first_block
    if halves is :both {
      kept_half_is_ready(old self, block, @trials[block], incoming[b], outgoing[b])
    }
  }

  spec (ready, sums) = (self, incoming)
  prove every b in 0..n {
    is_safe(@trials[first_block + b], sums[b], outgoing[b], lane)
  } by {
    sums_are_safe(self, first_block + b, sums[b], outgoing[b], halves)
  }

  store_changed_halves(
    edit @trials[first_block..end],
    edit @least_prices,
    edit incoming,
    outgoing,
    lane,
  )
  prove every block in first_block..end {
    @grid.is_ready(@probe.place, block, @trials[block])
      and @grid.is_tried(@probe.place / group_size, block, @trials[block])
  } by {
    b = block - first_block
    trial_is_right(ready, block, @trials[block], sums[b], outgoing[b], halves)
  }
}

inline fn store_kept_halves<n>(
  edit trials: [Trial],
  incoming: [Seats; n],
  outgoing: [Seats; n],
  lane: Int,
) {
  proved require trials.size == n, 0 <= lane < block_width
  claim every b in 0..n {
    has_kept_half(trials[b], incoming[b], outgoing[b], lane, group_size)
  }

  for b in 0..n { trials[b].store_kept_half(incoming[b], outgoing[b], lane) }
}

inline fn Trial.store_kept_half(edit self, incoming: Seats, outgoing: Seats, lane: Int) {
  proved require 0 <= lane < block_width
  claim has_kept_half(self, incoming, outgoing, lane, group_size)

  for k in 0..block_width { @incoming[lane & 3][k] = incoming[0][k] }
  for flip in 1..group_size {
    invariant has_kept_half(self, incoming, outgoing, lane, flip)

    for k in 0..block_width { @outgoing[(lane ^ flip) & 3][k] = outgoing[flip][k] }
  }
}

// Completes trials that have their kept halves. Each seat's least prices are lowered on the way,
// while its costs are still in registers.
inline fn store_changed_halves<n>(
  edit trials: [Trial],
  edit least_prices: Seats,
  edit incoming: [Seats; n],
  outgoing: [Seats; n],
  lane: Int,
) {
  proved require trials.size == n, 0 <= lane < block_width
  proved require every b in 0..n { is_safe(trials[b], incoming[b], outgoing[b], lane) }
  claim every b in 0..n {
    is_stored((old trials)[b], trials[b], (old incoming)[b], outgoing[b], lane, group_size)
  }

  for flip in 0..group_size {
    seat = (lane ^ flip) & 3
    var least = [i32(0); block_width]
    for k in 0..block_width { least[k] = least_prices[seat][k] }
    for b in 0..n {
      invariant every each in 0..n {
        is_storing(
          (old trials)[each],
          trials[each],
          (old incoming)[each],
          incoming[each],
          outgoing[each],
          lane,
          if each < b { flip + 1 } else { flip },
        )
      }

      edit trial = trials[b]
      spec (before, sums) = (trial, incoming[b])
      trial.complete_seat(seat, flip, edit incoming[b], outgoing[b])
      proof storing_goes_on(
        (old trials)[b],
        before,
        trial,
        (old incoming)[b],
        sums,
        incoming[b],
        outgoing[b],
        lane,
        flip,
      )
      keep_least(edit least, incoming[b][flip], trial.outgoing[seat])
    }

    for k in 0..block_width { least_prices[seat][k] = least[k] }
  }
}

// Leaves the seat's whole incoming costs in `incoming[flip]`. The probe's own seat has to come
// first, since the others' differences are added to its costs.
inline fn Trial.complete_seat(
  edit self,
  seat: Seat,
  flip: Seat,
  edit incoming: Seats,
  outgoing: Seats,
) {
  claim is_seat_stored(old self, self, old incoming, incoming, outgoing, seat, flip)

  if flip == 0 {
    for k in 0..block_width { incoming[0][k] = @incoming[seat][k] }
    for k in 0..block_width { @outgoing[seat][k] = outgoing[0][k] }
  } else {
    for k in 0..block_width { incoming[flip][k] = incoming[flip][k] +% incoming[0][k] }
    for k in 0..block_width { @incoming[seat][k] = incoming[flip][k] }
  }
}

inline fn keep_least(edit least: Lanes, incoming: Lanes, outgoing: Lanes) {
  proved require every k in 0..block_width { fits(incoming[k] + outgoing[k]) }
  claim every k in 0..block_width { least[k] == min((old least)[k], incoming[k] + outgoing[k]) }

  for k in 0..block_width { least[k] = min(least[k], incoming[k] +% outgoing[k]) }
}

// What a swap would save, once its blocks have been tried for the first place's group. It's never
// more than zero for two places in one group.
pub fn Pricer.gain(self, place: Size, other_place: Size) -> Int {
  claim result == @offered(place, other_place)

  trial = @trials[other_place / block_width]
  (seat, lane) = (place % group_size, other_place % block_width)
  @grid.present_cost(place) - trial.incoming[seat][lane] - trial.outgoing[seat][lane]
}

// The group's best swap in this round, whose blocks are listed. Of equal offers, this takes the one
// whose other place is first, and then whose own place is.
pub simd fn Pricer.best_offer(self, group: Size, blocks: [Size]) -> Offer? {
  proved require every block in blocks { @has_tried(group, block) }
  claim if result is some(offer) {
    offer.place / group_size == group
      and blocks.has(offer.other_place / block_width)
      and offer.gain == @offered(offer.place, offer.other_place)
  }

  var gain = 0
  for seat in 0..group_size {
    var price = i32.max_value()
    for lane in 0..block_width { price = min(price, @least_prices[seat][lane]) }
    gain = max(gain, @grid.present_cost(group * group_size + seat) - price)
  }

  if gain <= 0 { return none }

  // Only the seats that had that gain are searched for it.
  var prices = [i32(0); group_size], is_wanted = [false; group_size]
  for seat in 0..group_size {
    invariant every done in 0..seat { prices[done] == @grid.cost(group * group_size + done) - gain }

    price = i32(@grid.present_cost(group * group_size + seat) - gain)
    prices[seat] = price
    is_wanted[seat] = masks.bitmask_x16(lane => @least_prices[seat][lane] == price) != 0
  }

  for block in blocks {
    trial = @trials[block]
    var first_lane = block_width, first_seat = 0
    for seat in 0..group_size {
      invariant first_lane == block_width
        or trial.incoming[first_seat][first_lane] +% trial.outgoing[first_seat][first_lane]
          == prices[first_seat]

      if not is_wanted[seat] { continue }
      found = masks.bitmask_x16(
        lane => trial.incoming[seat][lane] +% trial.outgoing[seat][lane] == prices[seat]
      )
      if found != 0 and found.trailing_zeros() < first_lane {
        (first_lane, first_seat) = (found.trailing_zeros(), seat)
      }
    }

    if first_lane < block_width {
      return Offer {
        place: group * group_size + first_seat,
        other_place: block * block_width + first_lane,
        gain,
      }
    }
  }

  panic("the least price is some swap's")
}
