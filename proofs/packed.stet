// Follows a row's survivors from the caller's table into the tiles, and back out.
part of packed

// The weight that the order puts in a place, or zero in the padding.
spec fn placed(table: Table, row: Int, order: [Int], place: Int) -> i8 {
  if order.get(place) is some(column) { table.at(row, column) } else { 0 }
}

spec fn placed_group(table: Table, row: Int, order: [Int], group: Int) -> [i8; group_size] {
  [
    placed(table, row, order, 4 * group),
    placed(table, row, order, 4 * group + 1),
    placed(table, row, order, 4 * group + 2),
    placed(table, row, order, 4 * group + 3),
  ]
}

spec fn are_chosen(pairs: [Pair], table: Table, row: Int, order: [Int]) -> Bool {
  opaque

  claim if result { are_in_order(pairs) }

  every group, pair in pairs { pair.is_best_of(placed_group(table, row, order, group)) }
}

proof fn row_is_chosen(pairs: RowPairs, padded: [i8], table: Table, row: Int, order: [Int]) {
  require padded.size == pairs.firsts.size * group_size
  require every place, weight in padded { weight == placed(table, row, order, place) }
  require every group in 0..pairs.firsts.size {
    pairs.get(group).is_best_of(group_of(padded, group))
  }

  claim are_chosen(pairs.list(), table, row, order)
}

// The padding loses every tie, so a group never keeps it in place of a real weight.
proof fn chosen_pairs_fit(pairs: [Pair], table: Table, row: Int, order: [Int]) {
  require are_chosen(pairs, table, row, order), order.size == table.columns
  claim all_fit(pairs, table.columns)
}

proof fn table_is_pruned(packed: Packed, table: Table, pruned: Table) {
  spec order = packed.order.listed()

  require packed.holds(pruned), packed.rows == table.rows, packed.columns == table.columns
  require every row in 0..table.rows { are_chosen(packed.tiles.pairs(row), table, row, order) }

  claim is_pruned(table, pruned, order)

  prove every row in 0..table.rows {
    every group in 0..order.size.ceil_div(4) {
      keeps_two_largest(
        group_weights(table, row, order, group),
        group_weights(pruned, row, order, group),
      )
    }
  } by {
    group_is_pruned(
      packed.tiles.pairs(row)[group],
      placed_group(table, row, order, group),
      group_weights(table, row, order, group),
      group_weights(pruned, row, order, group),
    )
  }
}

// The padding comes last and is zero, so it's only kept in a group of one.
proof fn group_is_pruned(pair: Pair, padded: [i8; group_size], given: [i8], pruned: [i8]) {
  require pair.is_best_of(padded), 1 <= given.size <= group_size, pruned.size == given.size
  require every at in 0..group_size { padded[at] == (given.get(at) else 0) }
  require every at, weight in pruned { weight == pair.weight_at(Position(at)) }
  claim keeps_two_largest(given, pruned)

  prove keeps_only(
    given,
    pruned,
    pair.first_position,
    min(Int(pair.second_position), given.size - 1),
  )
}

spec fn Packed.has_row(self, weights: [i8], row: Int) -> Bool {
  opaque
  every place, column in @order.listed() {
    weights.get(row * @columns + column) == weight_in(@tiles.pairs(row), place)
  }
}

proof fn rows_are_spread(packed: Packed, table: Table) {
  require table.rows == packed.rows, table.columns == packed.columns
  require every row in 0..packed.rows { packed.has_row(table.weights, row) }
  claim packed.holds(table)
}

// The caller's inputs in the packed order.
spec fn Packed.reordered(self, input: [i8]) -> List<i8> {
  opaque

  claim result.size == @columns
  claim every place, column in @order.listed() { result[place] == (input.get(column) else 0) }

  @order.listed().map(column => input.get(column) else 0)
}

// Whether these are a run's part of all the reordered inputs, or a narrow order makes them so.
spec fn Packed.is_run(self, run: Int, inputs: [i8], all: [i8]) -> Bool {
  all.size == @columns
    and 1 <= inputs.size
    and inputs.size == min(run_width, @columns - run * run_width)
    and if @order is :narrow(routes) {
      run == 0 and every place, input in all { input == (inputs.get(routes.source(place)) else 0) }
    } else {
      every at, input in inputs { input == (all.get(run * run_width + at) else 0) }
    }
}

spec fn Packed.has_products(self, first_row: Int, output: [Int], input: [i8], groups: Int) -> Bool {
  every at, total in output {
    total == products_up_to(@tiles.pairs(first_row + at), @reordered(input), groups)
  }
}

proof fn product_is_plain(packed: Packed, pruned: Table, input: [i8], output: [Int]) {
  require packed.holds(pruned), input.size == packed.columns, output.size == packed.rows
  require packed.has_products(0, output, input, packed.tiles.groups())
  claim is_product(output, pruned, input)

  prove every row, total in output { total == row_product(pruned, input, row) } by {
    row_is_plain(packed, pruned, input, row)
  }
}

proof fn row_is_plain(packed: Packed, pruned: Table, input: [i8], row: Int) {
  spec (pairs, all, order) =
    (packed.tiles.pairs(row), packed.reordered(input), packed.order.listed())

  require packed.holds(pruned), input.size == packed.columns, 0 <= row < packed.rows

  claim products_up_to(pairs, all, pairs.size) == row_product(pruned, input, row)

  products_by_place(pairs, all, pairs.size)
  prove every place in 0..order.size {
    place_product(pairs, all, place)
      == pruned.at(row, order[place]) * (input.get(order[place]) else 0)
  }

  prove range_list(0, all.size).sum(place => place_product(pairs, all, place))
    == order.sum(column => pruned.at(row, column) * (input.get(column) else 0))
  sum_in_order(order, column => pruned.at(row, column) * (input.get(column) else 0))
}

spec fn place_product(pairs: [Pair], inputs: [i8], place: Int) -> Int {
  opaque

  claim 0 <= place < inputs.size or result == 0

  weight_in(pairs, place) * (inputs.get(place) else 0)
}

proof fn products_by_place(pairs: [Pair], inputs: [i8], groups: Int) {
  require are_in_order(pairs), 0 <= groups <= pairs.size
  decreases groups
  claim products_up_to(pairs, inputs, groups)
    == range_list(0, min(groups * group_size, inputs.size))
      .sum(place => place_product(pairs, inputs, place))

  if groups > 0 {
    products_by_place(pairs, inputs, groups - 1)
    at = (groups - 1) * group_size

    four_more(at, inputs.size, place => place_product(pairs, inputs, place))
  }
}
