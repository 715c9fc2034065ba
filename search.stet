// Looks for column swaps that spread the large weights among the groups.
import ./scores { Gains, Scores, block_width }
import ./survivors { group_size }
import ./table { Table }

// Two of the caller's columns that traded places, and how much less magnitude was lost for it.
pub data Swap { column: Size, other_column: Size, gain: Gain }
pub type Gain = Int where it > 0

// The column that ended up in each place, and the swaps that put it there.
pub data Arrangement { columns: List<Int>, swaps: List<Swap> }

// A swap that's on offer, by its places.
data Offer { place: Size, other_place: Size, gain: Gain }

// Time is counted in swaps. For each group and block, this has when it last changed, and for each
// group when it was last found to have no useful swap. That spares rescoring what hasn't changed.
type Search {
  scores: Scores,
  columns: List<Int>,
  swaps: List<Swap> = [],
  group_changed_at: List<Int>,
  block_changed_at: List<Int>,
  settled_at: List<Int>,
}

// Visits the groups in turn, and makes each one's best swap for as long as it has a useful one. It
// ends after a whole pass finds none. That has to happen, since every swap lowers the loss.
pub fn arrange(table: Table, max_swaps: Size?) -> Arrangement {
  columns = List.filled_by(table.columns, place => place)
  if max_swaps == 0 { return Arrangement { columns, swaps: [] } }

  groups = table.columns.ceil_div(group_size)
  var search = Search {
    scores: Scores.new(table),
    columns,
    group_changed_at: List.filled(groups, 0),
    block_changed_at: List.filled(table.columns.ceil_div(block_width), 0),
    settled_at: List.filled(groups, -1),
  }

  loop {
    swaps_before = search.swaps.size
    for group in 0..groups { search.settle(group, max_swaps) }
    if search.swaps.size == swaps_before { break }
  }

  Arrangement { columns: take search.columns, swaps: take search.swaps }
}

fn Search.settle(edit self, group: Size, max_swaps: Size?) {
  while @swaps.size != max_swaps {
    offer = @best_offer(group) else {
      @settled_at[group] = @swaps.size
      return
    }

    @accept(offer)
  }
}

// Of equal offers, this takes the one whose other place is first, and then whose own place is.
simd fn Search.best_offer(self, group: Size) -> Offer? {
  first_place = group * group_size
  has_changed = @group_changed_at[group] > @settled_at[group]
  var best: Offer? = none
  for block, changed_at in @block_changed_at {
    if not has_changed and changed_at <= @settled_at[group] { continue }

    gains = @scores.gains(group, block)
    if largest(gains) <= (best?.gain else 0) { continue }

    for lane in 0..min(block_width, @columns.size - block * block_width) {
      other_place = block * block_width + lane
      if other_place / group_size == group { continue }
      for seat in 0..min(group_size, @columns.size - first_place) {
        gain = gains[seat][lane]
        if gain > (best?.gain else 0) {
          best = Offer { place: first_place + seat, other_place, gain }
        }
      }
    }
  }

  best
}

inline fn largest(gains: Gains) -> Int {
  var most = 0
  for lane in 0..block_width {
    most = max(most, max(max(gains[0][lane], gains[1][lane]), max(gains[2][lane], gains[3][lane])))
  }

  most
}

fn Search.accept(edit self, offer: Offer) {
  @swaps.push(Swap {
    column: @columns[offer.place],
    other_column: @columns[offer.other_place],
    gain: offer.gain,
  })

  @columns.swap(offer.place, offer.other_place)
  @scores.swap(offer.place, offer.other_place)
  for place in [offer.place, offer.other_place] {
    @group_changed_at[place / group_size] = @swaps.size
    @block_changed_at[place / block_width] = @swaps.size
  }
}
