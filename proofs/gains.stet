// Why what a pricer offers for a swap is what it really saves in their strip.
part of prices

// Whether these places are real ones, in different groups.
pub spec fn can_swap(order: [Int], one: Int, other: Int) -> Bool {
  0 <= one < order.size and 0 <= other < order.size and one / group_size != other / group_size
}

pub proof fn offer_is_real(pricer: Pricer, strip: Strip, order: [Int], place: Int, other: Int) {
  require pricer.holds(strip, order),
    strip.top >= 0,
    place >= 0,
    other >= 0,
    place / group_size * group_size < order.size
  require pricer.has_tried(place / group_size, other / block_width)
  claim if can_swap(order, place, other) {
    after = order.swapped(place, other)
    pricer.offered(place, other)
      == saved_up_to(strip.table, order, after, strip.top + strip.height)
        - saved_up_to(strip.table, order, after, strip.top)
  } else {
    pricer.offered(place, other) <= 0
  }

  grid = pricer.grid
  price_is_known(pricer, place, other)
  place_is_fresh(grid, place)
  place_is_fresh(grid, other)
  if can_swap(order, place, other) { quads_save(grid, strip, order, place, other, grid.per_block) }
}

spec fn Grid.row_gain(self, one: Int, other: Int, row: Int) -> Int {
  row_cost(@magnitudes(one), @caps(one), row)
    + row_cost(@magnitudes(other), @caps(other), row)
    - row_cost(@magnitudes(other), @caps(one), row)
    - row_cost(@magnitudes(one), @caps(other), row)
}

proof fn quads_save(grid: Grid, strip: Strip, order: [Int], one: Int, other: Int, quads: Int) {
  spec after = order.swapped(one, other)

  require grid.is_valid(),
    grid.holds(strip, order),
    strip.top >= 0,
    can_swap(order, one, other),
    0 <= quads <= grid.per_block
  decreases quads

  claim cost_of(grid.magnitudes(one), grid.caps(one), quads)
      + cost_of(grid.magnitudes(other), grid.caps(other), quads)
      - cost_of(grid.magnitudes(other), grid.caps(one), quads)
      - cost_of(grid.magnitudes(one), grid.caps(other), quads)
    == saved_up_to(strip.table, order, after, strip.top + min(4 * quads, strip.height))
      - saved_up_to(strip.table, order, after, strip.top)

  if quads > 0 {
    quads_save(grid, strip, order, one, other, quads - 1)
    row_saves(grid, strip, order, one, other, 4 * quads - 4)
    row_saves(grid, strip, order, one, other, 4 * quads - 3)
    row_saves(grid, strip, order, one, other, 4 * quads - 2)
    row_saves(grid, strip, order, one, other, 4 * quads - 1)
  }
}

proof fn row_saves(grid: Grid, strip: Strip, order: [Int], one: Int, other: Int, row: Int) {
  spec after = order.swapped(one, other)

  require grid.is_valid(),
    grid.holds(strip, order),
    strip.top >= 0,
    can_swap(order, one, other),
    0 <= row < grid.per_block * quad_height

  claim grid.row_gain(one, other, row)
    == saved_up_to(strip.table, order, after, strip.top + min(row + 1, strip.height))
      - saved_up_to(strip.table, order, after, strip.top + min(row, strip.height))

  if row < strip.height {
    swap_changes_two_groups(strip.table, strip.top + row, order, after, one, other)
    group_saves(grid, strip, order, after, one, other, row)
    group_saves(grid, strip, order, after, other, one, row)
  }
}

// What one group saves in one row when this place gets the other's column.
proof fn group_saves(
  grid: Grid,
  strip: Strip,
  order: [Int],
  after: [Int],
  place: Int,
  other: Int,
  row: Int,
) {
  spec (table, whole) = (strip.table, strip.top + row)

  require grid.is_valid(),
    grid.holds(strip, order),
    can_swap(order, place, other),
    0 <= row < strip.height
  require after.get(place) == order.get(other),
    every flip in 1..group_size {
      after.get(beside(place, flip)) == order.get(beside(place, flip))
    }

  claim loss_at(table, whole, order, place / 4) - loss_at(table, whole, after, place / 4)
    == row_cost(grid.magnitudes(place), grid.caps(place), row)
      - row_cost(grid.magnitudes(other), grid.caps(place), row)

  prove every each in 0..grid.costs.size * block_width {
    value(grid.magnitudes(each), row) == size_at(table, whole, order, each)
  }

  (a, b, c) = (
    size_at(table, whole, order, beside(place, 1)),
    size_at(table, whole, order, beside(place, 2)),
    size_at(table, whole, order, beside(place, 3)),
  )
  cap_is_middle_of_others(grid, place, row)
  prove value(grid.caps(place), row) == middle(a, b, c)
  loss_is_seen_from(table, whole, order, place)
  loss_is_seen_from(table, whole, after, place)
  loss_splits(size_at(table, whole, order, place), a, b, c)
  loss_splits(size_at(table, whole, order, other), a, b, c)
}

proof fn loss_is_seen_from(table: Table, row: Int, order: [Int], place: Int) {
  require place >= 0
  claim loss_at(table, row, order, place / 4) == least_pair(
    size_at(table, row, order, place),
    size_at(table, row, order, beside(place, 1)),
    size_at(table, row, order, beside(place, 2)),
    size_at(table, row, order, beside(place, 3)),
  )
}

pub spec fn Pricer.is_swapped(self, before: Pricer, one: Int, other: Int) -> Bool {
  @is_valid() and @trials == before.trials and @grid.is_swapped(before.grid, one, other)
}

// After a swap, the grid is that of the new order, and other blocks' trials are still half
// right.
pub proof fn swap_is_followed(
  before: Pricer,
  after: Pricer,
  strip: Strip,
  order: [Int],
  one: Int,
  other: Int,
) {
  require before.holds(strip, order),
    can_swap(order, one, other),
    after.is_swapped(before, one, other)
  claim after.holds(strip, order.swapped(one, other))
  claim every block in 0..after.blocks() {
    if block != other / block_width and before.has_tried(one / group_size, block) {
      after.has_kept(one, block)
    }
  } by {
    block_is_kept(before.grid, after.grid, one, other, block, before.trials[block])
  }
}

proof fn block_is_kept(before: Grid, after: Grid, one: Int, other: Int, block: Int, trial: Trial) {
  require before.is_valid(),
    after.is_valid(),
    after.is_swapped(before, one, other),
    0 <= one < before.columns,
    0 <= other < before.columns
  require one / group_size != other / group_size,
    0 <= block < before.costs.size,
    block != other / block_width,
    before.is_tried(one / group_size, block, trial)
  claim after.is_kept(one, block, trial)

  place_is_kept(before, after, one, other, one)
  prove every third in block * block_width..(block + 1) * block_width {
    third / group_size == one / group_size or after.has_exact_half(one, third, trial)
  } by {
    place_is_kept(before, after, one, other, third)
    prove before.has_price(one, third, trial)
    prove every flip in 1..group_size {
      before.has_price(beside(one, flip), third, trial)
        and beside(one, flip) / group_size == one / group_size
    }
  }
}

// A place keeps its caps if the rest of its group keep their columns.
proof fn place_is_kept(before: Grid, after: Grid, one: Int, other: Int, place: Int) {
  require before.is_valid(),
    after.is_valid(),
    after.is_swapped(before, one, other),
    0 <= place < before.costs.size * block_width,
    one >= 0,
    other >= 0
  require place / group_size != other / group_size,
    place == one or place / group_size != one / group_size
  claim after.caps(place) == before.caps(place)
  claim every flip in 1..group_size {
    after.magnitudes(beside(place, flip)) == before.magnitudes(beside(place, flip))
  }

  claim place == one
    or (after.magnitudes(place) == before.magnitudes(place)
      and after.cost(place) == before.cost(place))

  place_is_fresh(before, place)
  place_is_fresh(after, place)
}
