// Looks for column swaps that spread the large weights among the groups.
import ./scores { Offer, Scores, block_groups, block_width }
import ./survivors { group_size }
import ./table { Table }

// Two of the caller's columns that traded places, and how much less magnitude was lost for it.
pub data Swap { column: Size, other_column: Size, gain: Gain }
pub type Gain = scores.Gain

// The column that ended up in each place, and the swaps that put it there.
pub data Arrangement { columns: List<Int>, swaps: List<Swap> }

// Time is counted in swaps. `settled_at` is when a group was last found to have no useful swap, and
// `changed_at` is when it last changed, if it has since then. Either may be `no_time`.
data Times { settled_at: Int, changed_at: Int }

const no_time = -1

// Two groups have no useful swap if either has been settled since they both last changed.
inline fn Times.is_settled_with(self, other: Times) -> Bool {
  @changed_at <= other.settled_at and other.changed_at <= @settled_at
}

// A table has one strip of scores, unless it has millions of rows. A block's times are the earliest
// settling and the latest change among its groups.
type Search {
  strips: List<Scores>,
  columns: List<Int>,
  swaps: List<Swap> = [],
  group_times: List<Times>,
  block_times: List<Times>,

  // The blocks that have been tried for the group that's being visited, and the rest, in order.
  tried: List<Size> = [],
  untried: List<Size> = [],
}

// Visits the groups in turn, and makes each one's best swap for as long as it has a useful one. It
// ends after a whole pass finds none. That has to happen, since every swap lowers the loss.
pub fn arrange(
  table: Table,
  max_swaps: Size?,
  strip_height: Size = scores.max_height,
) -> Arrangement {
  require strip_height >= 1
  claim result.columns.size == table.columns

  columns = List.filled_by(table.columns, place => place)
  if max_swaps == 0 { return Arrangement { columns, swaps: [] } }

  groups = table.columns.ceil_div(group_size)
  start = Times { settled_at: no_time, changed_at: 0 }
  var search = Search {
    strips: List.filled_by(table.rows.ceil_div(strip_height), strip => {
      top = strip * strip_height
      Scores.new(table, top, min(strip_height, table.rows - top))
    }),
    columns,
    group_times: List.filled(groups, start),
    block_times: List.filled(groups.ceil_div(block_groups), start),
  }

  loop {
    swaps_before = search.swaps.size
    for group in 0..groups { search.settle(group, max_swaps) }
    if search.swaps.size == swaps_before { break }
  }

  Arrangement { columns: take search.columns, swaps: take search.swaps }
}

fn Search.settle(edit self, group: Size, max_swaps: Size?) {
  if @swaps.size == max_swaps { return }

  @list_unsettled_blocks(group)
  if not @tried.is_empty() {
    for edit strip in @strips { strip.try_swaps(group, @tried) }
    while @best_offer(group) is some(offer) {
      @accept(offer)
      if @swaps.size == max_swaps { return }
      @try_all_blocks_after(offer)
    }
  }

  @set_times(group, Times { settled_at: @swaps.size, changed_at: no_time })
}

fn Search.list_unsettled_blocks(edit self, group: Size) {
  own = @group_times[group]
  @tried.clear()
  @untried.clear()
  for block, times in @block_times {
    if own.is_settled_with(times) { @untried.push(block) } else { @tried.push(block) }
  }
}

// Once the group has changed, every block counts. The one that it swapped with has changed too.
fn Search.try_all_blocks_after(edit self, made: Offer) {
  changed = made.other_place / block_width
  @untried.insert(@untried.partition_point(block => block < changed), changed)
  for edit strip in @strips { strip.retry_swaps(made.place, @untried) }

  @untried.clear()
  if @tried.size < @block_times.size { @tried = List.filled_by(@block_times.size, block => block) }
}

// Of equal offers, this takes the one whose other place is first, and then whose own place is.
fn Search.best_offer(self, group: Size) -> Offer? {
  if @strips is [only] { return only.best_offer(group, @tried) }

  var best: Offer? = none
  for block in @tried {
    for other_place in block * block_width..(block + 1) * block_width {
      for place in group * group_size..(group + 1) * group_size {
        gain = @strips.sum(strip => strip.gain(place, other_place))
        if gain > (best?.gain else 0) { best = Offer { place, other_place, gain } }
      }
    }
  }

  best
}

fn Search.accept(edit self, offer: Offer) {
  @swaps.push(Swap {
    column: @columns[offer.place],
    other_column: @columns[offer.other_place],
    gain: offer.gain,
  })

  @columns.swap(offer.place, offer.other_place)
  for edit strip in @strips { strip.swap(offer.place, offer.other_place) }
  for place in [offer.place, offer.other_place] {
    group = place / group_size
    @set_times(group, Times { ..@group_times[group], changed_at: @swaps.size })
  }
}

fn Search.set_times(edit self, group: Size, times: Times) {
  @group_times[group] = times
  var all = times
  for neighbor in @group_times.chunk_up_to(group / block_groups, block_groups) {
    all.settled_at = min(all.settled_at, neighbor.settled_at)
    all.changed_at = max(all.changed_at, neighbor.changed_at)
  }

  @block_times[group / block_groups] = all
}
