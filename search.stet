// Looks for column swaps that spread the large weights among the groups.
part proofs/search

import ./network { is_order }
import ./proofs/losses { gains_add_up, loss_is_not_negative, rows_save_all, saved_up_to }
import ./rules { least_loss, order_after, reduces_loss }
import ./prices {
  Offer, Pricer, Strip, block_groups, block_width, can_swap, offer_is_real, swap_is_followed,
}
import ./survivors { group_size }
import ./table { Table }

// Two of the caller's columns that traded places, and how much less magnitude was lost for it.
pub data Swap { column: Size, other_column: Size, gain: Gain }
pub type Gain = prices.Gain

// The column that ended up in each place, and the swaps that put it there.
pub data Arrangement { columns: List<Int>, swaps: List<Swap> }

// Time is counted in swaps. `settled_at` is when a group was last found to have no useful swap, and
// `changed_at` is when it last changed, if it has since then. Either may be `no_time`.
data Times { settled_at: Int, changed_at: Int }

const no_time = -1

// Two groups have no useful swap if either has been settled since they both last changed.
inline fn Times.is_settled_with(self, other: Times) -> Bool {
  @changed_at <= other.settled_at and other.changed_at <= @settled_at
}

// A table has one strip with its pricer, unless it has millions of rows. A block's times are the
// earliest settling and the latest change among its groups.
type Search {
  // What the strips were made from, for the proofs.
  table: ProofOnly<Table>,
  strip_height: ProofOnly<Size>,

  strips: List<Pricer>,
  columns: List<Int>,
  swaps: List<Swap> = [],
  group_times: List<Times>,
  block_times: List<Times>,

  // The blocks that have been tried for the group that's being visited, and the rest, in order.
  tried: List<Size> = [],
  untried: List<Size> = [],
}

// Visits the groups in turn, and makes each one's best swap for as long as it has a useful one. It
// ends after a whole pass finds none. That has to happen, since every swap lowers the loss.
pub fn arrange(
  table: Table,
  max_swaps: Size?,
  strip_height: Size = prices.max_height,
) -> Arrangement {
  require strip_height >= 1
  claim terminates
  claim result.columns == order_after(table.columns, result.swaps), is_order(result.columns)
  claim every at in 0..result.swaps.size { reduces_loss(table, result.swaps, at) }
  claim if max_swaps is some(limit) { result.swaps.size <= limit }

  columns = List.filled_by(table.columns, place => place)
  if max_swaps == 0 { return Arrangement { columns, swaps: [] } }

  groups = table.columns.ceil_div(group_size)
  start = Times { settled_at: no_time, changed_at: 0 }
  var search = Search {
    table: proof_only(table),
    strip_height: proof_only(strip_height),
    strips: strip_pricers(table, strip_height),
    columns,
    group_times: List.filled(groups, start),
    block_times: List.filled(groups.ceil_div(block_groups), start),
  }

  loop {
    decreases search.room()
    invariant search.is_sound(), search.table == table, is_within(search.swaps, max_swaps)

    swaps_before = search.swaps.size
    for group in 0..groups { search.settle(group, max_swaps) }

    proof has_room(search)

    if search.swaps.size == swaps_before { break }
  }

  Arrangement { columns: take search.columns, swaps: take search.swaps }
}

// Makes swaps that a search has already found.
pub fn replay(width: Size, swaps: [Swap]) -> Arrangement {
  claim result.swaps == swaps, result.columns == order_after(width, swaps), is_order(result.columns)

  var columns = List.filled_by(width, place => place)
  var places = List.filled_by(width, column => column)
  for made in swaps {
    // Each list undoes the other, so a column is found without a search.
    invariant every place, column in columns { 0 <= column < width and places[column] == place }
    invariant every column, place in places { 0 <= place < width and columns[place] == column }

    columns.swap(places[made.column], places[made.other_column])
    places.swap(made.column, made.other_column)
  }

  Arrangement { columns, swaps: copy swaps }
}

fn strip_pricers(table: Table, height: Size) -> List<Pricer> {
  require height >= 1
  claim are_strips(result, table, height, range_list(0, table.columns))

  count = table.rows.ceil_div(height)
  var strips = List<Pricer>()
  strips.reserve_exact(count)
  for strip in 0..count {
    top = strip * height
    strips.push(Pricer.new(table, top, min(height, table.rows - top)))
  }

  strips
}

fn Search.settle(edit self, group: Size, max_swaps: Size?) {
  proved require @is_sound(), group * group_size < @columns.size, is_within(@swaps, max_swaps)
  claim terminates
  claim @is_sound(),
    @table == old @table,
    is_within(@swaps, max_swaps),
    @swaps.size >= old @swaps.size

  if @swaps.size == max_swaps { return }

  @list_unsettled_blocks(group)
  if not @tried.is_empty() {
    @try_swaps(group)
    while @best_offer(group) is some(offer) {
      decreases @room()

      // Every listed block has been priced for the columns as they now stand.
      invariant @is_sound(), @table == old @table, @lists_blocks(), @has_tried(group)
      invariant is_within(@swaps, max_swaps), @swaps.size != max_swaps

      @accept(offer)
      proof has_room(self)
      if @swaps.size == max_swaps { return }
      @try_all_blocks_after(offer)
    }
  }

  @set_times(group, Times { settled_at: @swaps.size, changed_at: no_time })
}

fn Search.list_unsettled_blocks(edit self, group: Size) {
  claim @lists_blocks()

  own = @group_times[group]
  @tried.clear()
  @untried.clear()
  for block, times in @block_times {
    if own.is_settled_with(times) { @untried.push(block) } else { @tried.push(block) }
  }
}

fn Search.try_swaps(edit self, group: Size) {
  proved require @has_strips(), group * group_size < @columns.size
  claim @has_strips(), @has_tried(group)

  for edit strip in @strips { strip.try_swaps(group, @tried) }
}

// Once the group has changed, every block counts. The one that it swapped with has changed too.
fn Search.try_all_blocks_after(edit self, made: Offer) {
  proved require @is_sound(), @lists_blocks(), @has_kept(made), made.place < @columns.size
  claim @has_strips(), @lists_blocks(), @has_tried(made.place / group_size)

  changed = made.other_place / block_width
  @untried.insert(@untried.partition_point(block => block < changed), changed)
  spec blocks = @block_times.size
  prove every block in 0..blocks {
    @untried.has(block) or (@tried.has(block) and block != changed)
  }

  for at, edit strip in @strips {
    invariant @has_strips(),
      every later in at..@strips.size { @strips[later] == (old @strips)[later] }
    invariant every done in 0..at {
      every block in 0..blocks { @strips[done].has_tried(made.place / group_size, block) }
    }

    strip.retry_swaps(made.place, @untried)
  }

  @untried.clear()
  if @tried.size < @block_times.size { @tried = List.filled_by(@block_times.size, block => block) }
}

// Of equal offers, this takes the one whose other place is first, and then whose own place is.
fn Search.best_offer(self, group: Size) -> Offer? {
  proved require @has_strips(), @has_tried(group), group * group_size < @columns.size
  claim if result is some(offer) { offer.place / group_size == group and @is_real(offer) }

  if @strips is [only] {
    found = only.best_offer(group, @tried)
    proof if found is some(offer) { offers_add_up(self, offer.place, offer.other_place, 1) }
    return found
  }

  var best: Offer? = none
  for block in @tried {
    invariant if best is some(offer) { offer.place / group_size == group and @is_real(offer) }

    for other_place in block * block_width..(block + 1) * block_width {
      for place in group * group_size..(group + 1) * group_size {
        gain = @strips.sum(strip => strip.gain(place, other_place))
        proof offers_add_up(self, place, other_place, @strips.size)
        if gain > (best?.gain else 0) { best = Offer { place, other_place, gain } }
      }
    }
  }

  best
}

fn Search.accept(edit self, offer: Offer) {
  // A swap is accepted only if it reduces the loss, by its gain.
  proved require @is_real(offer)
  proved require @is_sound(), @has_tried(offer.place / group_size)
  claim @is_sound(),
    @has_kept(offer),
    @swaps.size == old @swaps.size + 1,
    @columns.size == old @columns.size

  @swaps.push(Swap {
    column: @columns[offer.place],
    other_column: @columns[offer.other_place],
    gain: offer.gain,
  })

  @columns.swap(offer.place, offer.other_place)
  proof history_grows(@table, old @swaps, old @columns, offer, @swaps[@swaps.size - 1])
  for at, edit strip in @strips {
    invariant every done in 0..at {
      @strips[done].holds(strip_of(@table, @strip_height, done), @columns)
        and has_kept(@strips[done], offer, @tried)
    }

    strip.swap(offer.place, offer.other_place)
    proof swap_is_followed(
      (old @strips)[at],
      strip,
      strip_of(@table, @strip_height, at),
      old @columns,
      offer.place,
      offer.other_place,
    )
  }

  for place in [offer.place, offer.other_place] {
    group = place / group_size
    @set_times(group, Times { ..@group_times[group], changed_at: @swaps.size })
  }
}

fn Search.set_times(edit self, group: Size, times: Times) {
  @group_times[group] = times
  var all = times
  for neighbor in @group_times.chunk_up_to(group / block_groups, block_groups) {
    all.settled_at = min(all.settled_at, neighbor.settled_at)
    all.changed_at = max(all.changed_at, neighbor.changed_at)
  }

  @block_times[group / block_groups] = all
}
