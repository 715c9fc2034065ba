// A pruned table in its packed form.
part classifier, comparison, multiplication, saved
part proofs/classifier, proofs/packed, proofs/saved

import crc { crc32, crc32_of, crc32_shows_change }
import cpu/simd512
import cursor/low_bits
import ./network
import ./order { Order }
import ./problem { Problem }
import ./proofs/sums { four_more, sum_in_order }
import ./rules {
  are_scores, can_run, changed_inputs, decision, group_weights, is_product, is_pruned, keeps_only,
  keeps_two_largest, largest_error, row_product,
}
import ./survivors {
  Pair, Position, RowPairs, all_fit, are_in_order, group_of, group_size, weight_in, zero_pair,
}
import ./table { Table }
import ./tiles {
  Region, Tiles, band_height, padded_groups, prepare_run, products_up_to, run_width,
  tiles_are_equal,
}

// The tiles hold the columns in their new order, but every method takes and gives the caller's.
pub type Packed { pub readonly rows: Size, pub readonly columns: Size, order: Order, tiles: Tiles }
  // Multiplying and saving rely on these, so pruning and loading both have to prove them.
  claim @order.is_valid(), @order.listed().size == @columns
  claim @tiles.rows == @rows, @tiles.groups() == padded_groups(@columns)
  claim every row in 0..@rows {
    @tiles.has_sums(row) and all_fit(@tiles.pairs(row), @columns)
  }

  // A table has only one form, so `==` holds of two with the same order and survivors.
  claim @order.is_canonical(), @tiles.is_tidy()

pub Packed is Equal

// Whether this is the table that the tiles hold, with each place's weight in its column.
spec fn Packed.holds(self, table: Table) -> Bool {
  table.rows == @rows and table.columns == @columns and every row in 0..@rows {
    every place, column in @order.listed() {
      table.at(row, column) == weight_in(@tiles.pairs(row), place)
    }
  }
}

// Whether the columns stand in the caller's own order.
pub spec fn Packed.has_own_order(self) -> Bool { @order.listed() == range_list(0, @columns) }

// Puts the columns in the given order, and keeps the two largest magnitudes in each group of four.
pub fn pack(table: Table, take order: Order) -> Packed {
  proved require order.is_valid(), order.is_canonical(), order.listed().size == table.columns
  claim result.column_order() == order.listed()
  claim is_pruned(table, result.to_table(), order.listed())

  var tiles = Tiles.zeros(table.rows, table.columns)
  var pairs = RowPairs.zeros(tiles.groups())

  // The zeros at the end fill up a short group. They come last, so they lose every tie.
  var padded = List.filled(tiles.groups() * group_size, i8(0))
  for row in 0..table.rows {
    invariant every place in table.columns..padded.size { padded[place] == 0 }

    // The tiles hold the survivors of the rows so far.
    invariant every done in 0..row {
      tiles.has_sums(done) and are_chosen(tiles.pairs(done), table, done, order.listed())
    }

    order.gather(table.row(row), 0, edit padded[..table.columns])
    pairs.choose_from(padded)
    proof row_is_chosen(pairs, padded, table, row, order.listed())
    tiles.store_row(row, pairs)
  }

  prove every row in 0..table.rows { all_fit(tiles.pairs(row), table.columns) } by {
    chosen_pairs_fit(tiles.pairs(row), table, row, order.listed())
  }

  packed = Packed { rows: table.rows, columns: table.columns, order, tiles }
  proof table_is_pruned(packed, table, packed.to_table())
  packed
}

// The caller's column that stands in each place. The first four make a group, then the next four.
pub fn Packed.column_order(self) -> List<Int> {
  claim never panics
  claim terminates

  @order.columns()
}

// The pruned table, in the caller's column order and with a zero for each discarded weight.
pub fn Packed.to_table(self) -> Table {
  claim never panics except ["deep recursion"]
  claim terminates
  claim @holds(result)

  inverse = @order.inverse()
  var weights = List.filled(@rows * @columns, i8(0))
  var pairs = RowPairs.zeros(@tiles.groups())
  var padded = List.filled(@tiles.groups() * group_size, i8(0))
  for row in 0..@rows {
    invariant every done in 0..row { @has_row(weights, done) }

    @tiles.load_row(row, edit pairs)
    pairs.spread_into(edit padded)
    inverse.gather(padded[..@columns], 0, edit weights.chunk(row, @columns))
  }

  table = Table.new(@rows, @columns, weights) catch _ { panic("a packed table has a valid shape") }
  proof rows_are_spread(self, table)
  table
}

// The memory that the packed form takes. The dense table takes one byte for each weight.
pub fn Packed.size_in_bytes(self) -> Size { @tiles.size_in_bytes() + @order.size_in_bytes() }
