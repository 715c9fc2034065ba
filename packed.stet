// A pruned table in its packed form.
part saved

import ./network
import ./order { Order }
import ./problem { Problem }
import ./survivors { RowPairs, group_size }
import ./table { Table }
import ./tiles { Tiles, run_width }

// The tiles hold the columns in their new order, but every method takes and gives the caller's.
pub type Packed { pub readonly rows: Size, pub readonly columns: Size, order: Order, tiles: Tiles }
  claim @order.is_valid(), @order.listed().size == @columns

pub Packed is Equal

// Puts the columns in the given order, and keeps the two largest magnitudes in each group of four.
pub fn pack(table: Table, take order: Order) -> Packed {
  proved require order.is_valid(), order.listed().size == table.columns

  var tiles = Tiles.zeros(table.rows, table.columns)
  var pairs = RowPairs.zeros(tiles.groups())

  // The zeros at the end fill up a short group. They come last, so they lose every tie.
  var padded = List.filled(tiles.groups() * group_size, i8(0))
  for row in 0..table.rows {
    order.gather(table.row(row), 0, edit padded[..table.columns])
    pairs.choose_from(padded)
    tiles.store_row(row, pairs)
  }

  Packed { rows: table.rows, columns: table.columns, order, tiles }
}

// The caller's column that stands in each place. The first four make a group, then the next four.
pub fn Packed.column_order(self) -> List<Int> { @order.columns() }

// The pruned table, in the caller's column order and with a zero for each discarded weight.
pub fn Packed.to_table(self) -> Table {
  inverse = @order.inverse()
  var weights = List.filled(@rows * @columns, i8(0))
  var pairs = RowPairs.zeros(@tiles.groups())
  var padded = List.filled(@tiles.groups() * group_size, i8(0))
  for row in 0..@rows {
    @tiles.load_row(row, edit pairs)
    pairs.spread_into(edit padded)
    inverse.gather(padded[..@columns], 0, edit weights.chunk(row, @columns))
  }

  Table.new(@rows, @columns, weights) catch _ { panic("a packed table has a valid shape") }
}

// The memory that the packed form takes. The dense table takes one byte for each weight.
pub fn Packed.size_in_bytes(self) -> Size { @tiles.size_in_bytes() + @order.size_in_bytes() }

// Multiplies the pruned table by an input, which has a number for each column.
pub fn Packed.multiply(self, input: [i8]) -> List<Int> fails Problem {
  var output = List.filled(@rows, 0)
  @multiply_into(input, edit output)
  output
}

// Like multiply, but overwrites an output that the caller owns, and doesn't use the heap.
pub fn Packed.multiply_into(self, input: [i8], edit output: [Int]) fails Problem {
  claim never allocates

  if input.size != @columns { fail :wrong_input_size(@columns, input.size) }
  if output.size != @rows { fail :wrong_output_size(@rows, output.size) }

  if @columns <= run_width {
    @multiply_run(0, input, edit output)
  } else {
    @multiply_runs(input, edit output)
  }
}

fn Packed.multiply_runs(self, input: [i8], edit output: [Int]) {
  proved require input.size == @columns

  var gathered = [i8(0); run_width]
  for start in 0..@columns by run_width {
    size = min(run_width, @columns - start)
    @order.gather(input, start, edit gathered[..size])
    @multiply_run(start / run_width, gathered[..size], edit output)
  }
}

// A narrow order is applied here, while the inputs are in registers. Any other has been already.
inline fn Packed.multiply_run(self, run: Size, inputs: [i8], edit output: [Int]) {
  match network.vectors_for(inputs.size) {
    1 => @multiply_vectors<1>(run, inputs, edit output)
    2 => @multiply_vectors<2>(run, inputs, edit output)
    4 => @multiply_vectors<4>(run, inputs, edit output)
    8 => @multiply_vectors<8>(run, inputs, edit output)
    else => @multiply_vectors<network.max_vectors>(run, inputs, edit output)
  }
}

simd fn Packed.multiply_vectors<n>(self, run: Size, inputs: [i8], edit output: [Int]) {
  var vectors = network.load<n>(inputs)
  if @order is :narrow(routes) { routes.reorder(edit vectors) }
  @tiles.multiply_run(run, vectors, edit output)
}
