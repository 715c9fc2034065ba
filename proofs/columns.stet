// Reads the quads as columns, and shows that they follow the table through each swap.
part of prices

// One place's magnitudes or caps, with a value for each row.
type Column = [u8]

spec fn value(column: [u8], row: Int) -> u8 { column.get(row) else 0 }

spec fn magnitudes_of(block: [Quad], lane: Int) -> Column {
  opaque

  claim result.size == block.size * quad_height
  claim every row, size in result { size == value(block[row / 4].magnitudes, lane * 4 + row % 4) }

  range_list(0, block.size * quad_height)
    .map(row => value(block[row / 4].magnitudes, lane * 4 + row % 4))
}

spec fn caps_of(block: [Quad], lane: Int) -> Column {
  opaque

  claim result.size == block.size * quad_height
  claim every row, cap in result { cap == value(block[row / 4].caps, lane * 4 + row % 4) }

  range_list(0, block.size * quad_height).map(row => value(block[row / 4].caps, lane * 4 + row % 4))
}

// The place or lane whose seat differs from this one's in the bits of `flip`.
spec fn beside(place: Int, flip: Int) -> Int {
  seat = place % group_size
  if flip == 0 {
    place
  } else if flip == 1 {
    if seat % 2 == 0 { place + 1 } else { place - 1 }
  } else if flip == 2 {
    if seat < 2 { place + 2 } else { place - 2 }
  } else {
    place + 3 - 2 * seat
  }
}

spec fn middles(a: [u8], b: [u8], c: [u8]) -> Column {
  opaque

  claim result.size == a.size
  claim every row, cap in result { cap == middle(a[row], value(b, row), value(c, row)) }

  range_list(0, a.size).map(row => middle(a[row], value(b, row), value(c, row)))
}

spec fn caps_for(block: [Quad], lane: Int) -> Column {
  middles(
    magnitudes_of(block, beside(lane, 1)),
    magnitudes_of(block, beside(lane, 2)),
    magnitudes_of(block, beside(lane, 3)),
  )
}

// No magnitude is over 128. Saying so here gives the sums below a bound for any columns.
spec fn row_cost(one: [u8], other: [u8], row: Int) -> Int {
  min(min(value(one, row), value(other, row)), 128)
}

spec fn quad_cost(one: [u8], other: [u8], quad: Int) -> Int {
  row_cost(one, other, 4 * quad)
    + row_cost(one, other, 4 * quad + 1)
    + row_cost(one, other, 4 * quad + 2)
    + row_cost(one, other, 4 * quad + 3)
}

// What a column of magnitudes costs under a column of caps, in their first few quads.
spec fn cost_of(magnitudes: [u8], caps: [u8], quads: Int) -> Int {
  claim 0 <= result <= 128 * quad_height * max(quads, 0)

  if quads <= 0 {
    0
  } else {
    cost_of(magnitudes, caps, quads - 1) + quad_cost(magnitudes, caps, quads - 1)
  }
}

spec fn is_small(column: [u8]) -> Bool {
  opaque
  every size in column { size <= 128 }
}

spec fn is_bounded(block: [Quad]) -> Bool {
  every lane in 0..block_width { is_small(magnitudes_of(block, lane)) }
}

spec fn has_caps(block: [Quad]) -> Bool {
  every lane in 0..block_width { caps_of(block, lane) == caps_for(block, lane) }
}

spec fn have_same_magnitudes(one: [Quad], other: [Quad]) -> Bool {
  every lane in 0..block_width { magnitudes_of(one, lane) == magnitudes_of(other, lane) }
}

spec fn Quad.has_caps(self) -> Bool {
  opaque
  every k in 0..vector_size {
    @caps[k] == middle(@magnitudes[k ^ 4], @magnitudes[k ^ 8], @magnitudes[k ^ 12])
  }
}

// Whether one lane of a vector has a quad of a column.
spec fn has_quad(vector: Vector, lane: Int, column: [u8], quad: Int) -> Bool {
  require 0 <= lane < block_width

  vector[4 * lane] == value(column, 4 * quad)
    and vector[4 * lane + 1] == value(column, 4 * quad + 1)
    and vector[4 * lane + 2] == value(column, 4 * quad + 2)
    and vector[4 * lane + 3] == value(column, 4 * quad + 3)
}

proof fn quad_is_in_columns(block: [Quad], quad: Int, lane: Int) {
  require 0 <= quad < block.size, 0 <= lane < block_width
  claim has_quad(block[quad].magnitudes, lane, magnitudes_of(block, lane), quad)
  claim has_quad(block[quad].caps, lane, caps_of(block, lane), quad)
}

spec fn lesser_sum(one: Vector, other: Vector, lane: Int) -> Int {
  opaque

  require 0 <= lane < block_width

  min(one[4 * lane], other[4 * lane])
    + min(one[4 * lane + 1], other[4 * lane + 1])
    + min(one[4 * lane + 2], other[4 * lane + 2])
    + min(one[4 * lane + 3], other[4 * lane + 3])
}

spec fn is_lesser_added(before: Lanes, after: Lanes, one: Vector, other: Vector) -> Bool {
  every lane in 0..block_width {
    if -(1 << 30) <= before[lane] <= 1 << 30 {
      after[lane] == before[lane] + lesser_sum(one, other, lane)
    }
  }
}

proof fn cost_grows(
  one: Vector,
  other: Vector,
  lane: Int,
  magnitudes: [u8],
  caps: [u8],
  quad: Int,
) {
  require 0 <= lane < block_width, quad >= 0, is_small(magnitudes)
  require has_quad(one, lane, magnitudes, quad), has_quad(other, lane, caps, quad)
  claim cost_of(magnitudes, caps, quad + 1)
    == cost_of(magnitudes, caps, quad) + lesser_sum(one, other, lane)
  claim lesser_sum(other, one, lane) == lesser_sum(one, other, lane)
}

spec fn are_own_costs(costs: Lanes, block: [Quad], quads: Int) -> Bool {
  every lane in 0..block_width {
    costs[lane] == cost_of(magnitudes_of(block, lane), caps_for(block, lane), quads)
  }
}

proof fn cap_is_middle(block: [Quad], number: Int, quad: Quad, lane: Int, row: Int) {
  require 0 <= number < block.size, 0 <= lane < block_width, 0 <= row < quad_height
  require quad.magnitudes == block[number].magnitudes, quad.has_caps()
  claim quad.caps[4 * lane + row] == caps_for(block, lane)[4 * number + row]

  k = 4 * lane + row
  prove k ^ 4 == 4 * beside(lane, 1) + row
    and k ^ 8 == 4 * beside(lane, 2) + row
    and k ^ 12 == 4 * beside(lane, 3) + row
}

proof fn own_costs_grow(before: Lanes, after: Lanes, block: [Quad], number: Int, quad: Quad) {
  require 0 <= number < block.size <= max_quads,
    is_bounded(block),
    are_own_costs(before, block, number)
  require quad.magnitudes == block[number].magnitudes,
    quad.has_caps(),
    is_lesser_added(before, after, quad.magnitudes, quad.caps)
  claim are_own_costs(after, block, number + 1)

  prove every lane in 0..block_width {
    after[lane] == cost_of(magnitudes_of(block, lane), caps_for(block, lane), number + 1)
  } by {
    quad_is_in_columns(block, number, lane)
    prove every row in 0..quad_height {
      quad.caps[4 * lane + row] == caps_for(block, lane)[4 * number + row]
    } by {
      cap_is_middle(block, number, quad, lane, row)
    }
  }
}

proof fn caps_are_set(before: [Quad], after: [Quad], costs: Lanes) {
  require before.size == after.size, are_own_costs(costs, before, before.size)
  require every at, quad in after { quad.magnitudes == before[at].magnitudes and quad.has_caps() }
  claim have_same_magnitudes(after, before), has_caps(after)
  claim every lane in 0..block_width {
    costs[lane] == cost_of(magnitudes_of(after, lane), caps_of(after, lane), after.size)
  }

  prove every lane in 0..block_width {
    caps_of(after, lane) == caps_for(after, lane)
      and caps_for(after, lane) == caps_for(before, lane)
  } by {
    prove every row, cap in caps_of(after, lane) { cap == caps_for(after, lane)[row] } by {
      cap_is_middle(after, row / 4, after[row / 4], lane, row % 4)
    }
  }
}

spec fn Grid.has_shape(self) -> Bool {
  1 <= @per_block <= max_quads
    and @columns >= 1
    and @costs.size == @columns.ceil_div(block_width)
    and @quads.size == @costs.size * @per_block
}

spec fn Grid.block(self, block: Int) -> [Quad] {
  opaque
  start = block * @per_block
  if 0 <= start <= start + @per_block <= @quads.size {
    @quads[start..start + @per_block]
  } else {
    []
  }
}

proof fn block_is_at(grid: Grid, block: Int) {
  spec start = block * grid.per_block

  require grid.has_shape(), 0 <= block < grid.costs.size

  claim 0 <= start,
    start + grid.per_block <= grid.quads.size,
    grid.block(block) == grid.quads[start..start + grid.per_block]
}

spec fn Grid.magnitudes(self, place: Int) -> Column {
  magnitudes_of(@block(place / block_width), place % block_width)
}

spec fn Grid.caps(self, place: Int) -> Column {
  caps_of(@block(place / block_width), place % block_width)
}

// Whether a block's caps and costs are the ones for its magnitudes.
spec fn Grid.is_fresh(self, block: Int) -> Bool {
  @costs.get(block) is some(costs)
    and are_fresh(@block(block), costs, @columns - block * block_width)
}

spec fn are_fresh(quads: [Quad], costs: Lanes, width: Int) -> Bool {
  opaque
  is_bounded(quads) and has_caps(quads) and every lane in 0..block_width {
    costs[lane]
      == if lane < width {
        cost_of(magnitudes_of(quads, lane), caps_of(quads, lane), quads.size)
      } else {
        -max_cost
      }
  }
}

spec fn Grid.is_valid(self) -> Bool {
  @has_shape() and every block in 0..@costs.size { @is_fresh(block) }
}

spec fn Grid.has_shape_of(self, other: Grid) -> Bool {
  @has_shape() and other.has_shape() and @columns == other.columns and @per_block == other.per_block
}

spec fn Grid.is_refreshed(self, before: Grid, block: Int) -> Bool {
  @has_shape_of(before)
    and @is_fresh(block)
    and have_same_magnitudes(@block(block), before.block(block))
    and every other in 0..@costs.size {
      other == block
        or (@block(other) == before.block(other) and @costs[other] == before.costs[other])
    }
}

proof fn block_is_replaced(before: Grid, after: Grid, block: Int) {
  spec start = block * after.per_block

  require after.has_shape_of(before), 0 <= block < after.costs.size
  require every at, quad in after.quads {
    start <= at < start + after.per_block or quad == before.quads[at]
  }

  claim start + after.per_block <= after.quads.size,
    after.block(block) == after.quads[start..start + after.per_block]
  claim before.block(block) == before.quads[start..start + after.per_block]
  claim every other in 0..after.costs.size {
    other == block or after.block(other) == before.block(other)
  }
}

// The magnitudes of one of the table's columns in the strip, and zeros for any other number.
spec fn Strip.column(self, column: Int) -> Column {
  opaque

  claim result.size == max(@height, 0).ceil_div(quad_height) * quad_height, is_small(result)
  claim every row, size in result {
    size == if row < @height { @table.at(@top + row, column).abs() } else { 0 }
  }

  range_list(0, max(@height, 0).ceil_div(quad_height) * quad_height)
    .map(row => if row < @height { @table.at(@top + row, column).abs() } else { 0 })
}

spec fn Grid.holds(self, strip: Strip, order: [Int]) -> Bool {
  @columns == order.size
    and strip.height >= 1
    and @per_block == strip.height.ceil_div(quad_height)
    and every place in 0..@costs.size * block_width {
      @magnitudes(place) == strip.column(order.get(place) else -1)
    }
}

spec fn row_start(columns: Int, block: Int, row: Int) -> Int { row * columns + block * block_width }

spec fn weight_in(weights: [i8], columns: Int, block: Int, row: Int, lane: Int) -> i8 {
  if block * block_width + lane < columns {
    weights.get(row_start(columns, block, row) + lane) else 0
  } else {
    0
  }
}

spec fn is_read(magnitudes: Vector, weights: [i8], columns: Int, block: Int, quad: Int) -> Bool {
  opaque
  every k in 0..vector_size {
    magnitudes[k] == weight_in(weights, columns, block, quad * quad_height + k % 4, k / 4).abs()
  }
}

spec fn is_filled(quads: [Quad], strip: Strip, block: Int) -> Bool {
  every lane in 0..block_width {
    magnitudes_of(quads, lane) == strip.column(block * block_width + lane)
  }
}

proof fn block_is_filled(quads: [Quad], strip: Strip, block: Int, weights: [i8]) {
  spec columns = strip.table.columns

  require strip.top >= 0,
    strip.height >= 1,
    strip.top + strip.height <= strip.table.rows,
    block >= 0
  require weights == strip.table.weights[strip.top * columns..(strip.top + strip.height) * columns]
  require quads.size == strip.height.ceil_div(quad_height)
  require every number, quad in quads { is_read(quad.magnitudes, weights, columns, block, number) }

  claim is_filled(quads, strip, block), is_bounded(quads)

  prove every lane in 0..block_width {
    magnitudes_of(quads, lane) == strip.column(block * block_width + lane)
  } by {
    prove every row, size in magnitudes_of(quads, lane) {
      size == strip.column(block * block_width + lane)[row]
    }
  }
}

proof fn grid_is_filled(grid: Grid, strip: Strip) {
  require grid.has_shape(),
    grid.columns == strip.table.columns,
    strip.height >= 1,
    grid.per_block == strip.height.ceil_div(quad_height)
  require every block in 0..grid.costs.size { is_filled(grid.block(block), strip, block) }
  claim grid.holds(strip, range_list(0, grid.columns))
}

// Two lanes have been exchanged in this many quads from two starts, and nothing else has changed.
spec fn are_exchanged(
  before: [Quad],
  after: [Quad],
  one: Int,
  one_lane: Int,
  other: Int,
  other_lane: Int,
  count: Int,
) -> Bool {
  after.size == before.size and every at, quad in after {
    quad.caps == before[at].caps and every k in 0..vector_size {
      quad.magnitudes[k]
        == if one <= at < one + count and one_lane <= k < one_lane + quad_height {
          magnitude_in(before, at - one + other, k - one_lane + other_lane)
        } else if other <= at < other + count and other_lane <= k < other_lane + quad_height {
          magnitude_in(before, at - other + one, k - other_lane + one_lane)
        } else {
          before[at].magnitudes[k]
        }
    }
  }
}

spec fn magnitude_in(quads: [Quad], at: Int, k: Int) -> u8 {
  if quads.get(at) is some(quad) { value(quad.magnitudes, k) } else { 0 }
}

spec fn traded(place: Int, one: Int, other: Int) -> Int {
  if place == one { other } else if place == other { one } else { place }
}

spec fn Grid.is_swapped(self, before: Grid, one: Int, other: Int) -> Bool {
  @has_shape_of(before) and every place in 0..@costs.size * block_width {
    @magnitudes(place) == before.magnitudes(traded(place, one, other))
  }
}

spec fn Grid.has_exchanged(self, before: Grid, one: Int, other: Int) -> Bool {
  are_exchanged(
    before.quads,
    @quads,
    one / block_width * @per_block,
    one % block_width * quad_height,
    other / block_width * @per_block,
    other % block_width * quad_height,
    @per_block,
  )
}

proof fn columns_are_exchanged(before: Grid, after: Grid, one: Int, other: Int) {
  require before.is_valid(),
    after.has_shape_of(before),
    0 <= one < before.columns,
    0 <= other < before.columns
  require after.has_exchanged(before, one, other)
  claim after.is_swapped(before, one, other)
  claim is_bounded(after.block(one / block_width)), is_bounded(after.block(other / block_width))
  claim every block in 0..after.costs.size {
    block == one / block_width
      or block == other / block_width
      or after.block(block) == before.block(block)
  }

  prove every place in 0..after.costs.size * block_width {
    after.magnitudes(place) == before.magnitudes(traded(place, one, other))
  } by {
    column_is_exchanged(before, after, one, other, place)
  }

  prove every lane in 0..block_width {
    is_small(after.magnitudes(one / block_width * block_width + lane))
      and is_small(after.magnitudes(other / block_width * block_width + lane))
  }
}

proof fn column_is_exchanged(before: Grid, after: Grid, one: Int, other: Int, place: Int) {
  require after.has_shape_of(before), 0 <= one < before.columns, 0 <= other < before.columns
  require after.has_exchanged(before, one, other), 0 <= place < after.costs.size * block_width
  claim after.magnitudes(place) == before.magnitudes(traded(place, one, other))

  from = traded(place, one, other)
  block_is_at(before, from / block_width)
  prove every row in 0..after.per_block * quad_height {
    after.magnitudes(place)[row] == before.magnitudes(from)[row]
  } by {
    prove after.magnitudes(place)[row] == magnitude_in(
      after.quads,
      place / block_width * after.per_block + row / 4,
      place % block_width * 4 + row % 4,
    )
  }
}

spec fn Grid.cost(self, place: Int) -> Int {
  if @costs.get(place / block_width) is some(costs) {
    costs.get(place % block_width) else 0
  } else {
    0
  }
}

proof fn place_is_fresh(grid: Grid, place: Int) {
  require grid.is_valid(), 0 <= place < grid.costs.size * block_width
  claim is_small(grid.magnitudes(place)),
    grid.magnitudes(place).size == grid.per_block * quad_height
  claim grid.caps(place) == middles(
    grid.magnitudes(beside(place, 1)),
    grid.magnitudes(beside(place, 2)),
    grid.magnitudes(beside(place, 3)),
  )
  claim grid.cost(place)
    == if place < grid.columns {
      cost_of(grid.magnitudes(place), grid.caps(place), grid.per_block)
    } else {
      -max_cost
    }

  block = place / block_width
  block_is_at(grid, block)
  prove every flip in 0..group_size {
    beside(place, flip) / block_width == block
      and beside(place, flip) % block_width == beside(place % block_width, flip)
  }

  unfold are_fresh(grid.block(block), grid.costs[block], grid.columns - block * block_width)
}

proof fn swap_ends(first: Grid, exchanged: Grid, halfway: Grid, last: Grid, one: Int, other: Int) {
  require first.is_valid(), exchanged.is_swapped(first, one, other), exchanged.costs == first.costs
  require 0 <= one < first.columns, 0 <= other < first.columns
  require every block in 0..first.costs.size {
    block == one / block_width
      or block == other / block_width
      or exchanged.block(block) == first.block(block)
  }

  require halfway.is_refreshed(exchanged, one / block_width),
    last.is_refreshed(halfway, other / block_width)
  claim last.is_valid(), last.is_swapped(first, one, other)

  prove every place in 0..first.costs.size * block_width {
    last.magnitudes(place) == exchanged.magnitudes(place)
  }
}
