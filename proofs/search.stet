// What's true of a search between its swaps.
part of search

spec fn strip_of(table: Table, height: Int, number: Int) -> Strip {
  Strip { table, top: number * height, height: min(height, table.rows - number * height) }
}

spec fn are_strips(strips: [Pricer], table: Table, height: Int, order: [Int]) -> Bool {
  height >= 1
    and strips.size == table.rows.ceil_div(height)
    and every at, strip in strips { strip.holds(strip_of(table, height, at), order) }
}

spec fn Search.has_strips(self) -> Bool { are_strips(@strips, @table, @strip_height, @columns) }

// Each swap so far has reduced the loss, and together they've made this order.
spec fn is_history(table: Table, swaps: [Swap], order: [Int]) -> Bool {
  opaque
  order == order_after(table.columns, swaps)
    and is_order(order)
    and every at in 0..swaps.size { reduces_loss(table, swaps, at) }
}

spec fn Search.is_sound(self) -> Bool {
  @has_strips()
    and is_history(@table, @swaps, @columns)
    and @columns.size == @table.columns
    and @block_times.size == @columns.size.ceil_div(block_width)
}

spec fn is_within(swaps: [Swap], max_swaps: Size?) -> Bool {
  if max_swaps is some(limit) { swaps.size <= limit } else { true }
}

// Each of the first few blocks is in one of the lists.
spec fn are_blocks(tried: [Size], untried: [Size], count: Int) -> Bool {
  tried.size + untried.size == count
    and (every block in tried { block < count })
    and every block in 0..count { tried.has(block) or untried.has(block) }
}

spec fn Search.lists_blocks(self) -> Bool { are_blocks(@tried, @untried, @block_times.size) }

spec fn has_tried(strip: Pricer, group: Int, blocks: [Size]) -> Bool {
  every block in blocks { strip.has_tried(group, block) }
}

spec fn Search.has_tried(self, group: Int) -> Bool {
  every strip in @strips { has_tried(strip, group, @tried) }
}

spec fn has_kept(strip: Pricer, made: Offer, blocks: [Size]) -> Bool {
  every block in blocks {
    block == made.other_place / block_width or strip.has_kept(made.place, block)
  }
}

spec fn Search.has_kept(self, made: Offer) -> Bool {
  every strip in @strips { has_kept(strip, made, @tried) }
}

// Whether an offer's gain is how much less the whole table would lose.
spec fn is_real(table: Table, order: [Int], offer: Offer) -> Bool {
  can_swap(order, offer.place, offer.other_place)
    and offer.gain
      == least_loss(table, order) - least_loss(table, order.swapped(offer.place, offer.other_place))
}

spec fn Search.is_real(self, offer: Offer) -> Bool { is_real(@table, @columns, offer) }

proof fn offers_add_up(search: Search, place: Int, other: Int, count: Int) {
  spec (table, order, height) = (search.table, search.columns, search.strip_height)
  spec offered = search.strips[..count].sum(strip => strip.offered(place, other))

  require 0 <= count <= search.strips.size,
    search.has_strips(),
    place >= 0,
    other >= 0,
    place / group_size * group_size < order.size
  require search.has_tried(place / group_size), search.tried.has(other / block_width)
  decreases count

  claim if can_swap(order, place, other) {
    offered
      == saved_up_to(table, order, order.swapped(place, other), min(count * height, table.rows))
  } else {
    offered <= 0
  }

  claim if count == search.strips.size and can_swap(order, place, other) {
    offered == least_loss(table, order) - least_loss(table, order.swapped(place, other))
  }

  if count > 0 {
    offers_add_up(search, place, other, count - 1)
    offer_is_real(search.strips[count - 1], strip_of(table, height, count - 1), order, place, other)
  }

  if can_swap(order, place, other) { rows_save_all(table, order, order.swapped(place, other)) }
}

proof fn history_grows(table: Table, swaps: [Swap], order: [Int], offer: Offer, made: Swap) {
  require is_history(table, swaps, order), is_real(table, order, offer)
  require made.column == order[offer.place],
    made.other_column == order[offer.other_place],
    made.gain == offer.gain
  claim is_history(table, swaps + [made], order.swapped(offer.place, offer.other_place))
}

// How many more swaps there could be, since each saves at least 1 of what was lost at first.
spec fn Search.room(self) -> Int {
  least_loss(@table, range_list(0, @table.columns)) - @swaps.size
}

proof fn has_room(search: Search) {
  require search.is_sound()
  claim search.room() >= 0

  gains_add_up(search.table, search.swaps, search.swaps.size)
  loss_is_not_negative(
    search.table,
    order_after(search.table.columns, search.swaps[..search.swaps.size]),
  )
}
