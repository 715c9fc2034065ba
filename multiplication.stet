// The path of a multiplication, from a caller's input to the kernel in products.stet. Each of these
// calls the next:
//
//     multiply_into       checks the sizes
//     multiply_rows       takes some of the rows, so that `Classifier.decide` needs no heap
//     split_into_runs     gathers the inputs 1,024 at a time, if there are more than that
//     dispatch_on_width   picks how many vectors a run's inputs take, and is only there for speed
//     feed_kernel         reorders the inputs in registers, and has `prepare_run` lay them out
//     Tiles.walk_bands    goes through the rows, 64 at a time
//     multiply_band       adds up the products
//
// Two of the choices on the way are only for speed as well. `multiply_rows` passes a single run
// straight on, and `walk_bands` has a copy of `multiply_band` for each height of a last band.
part of packed

// Multiplies the pruned table by an input, which has a number for each column.
pub fn Packed.multiply(self, input: [i8]) -> List<Int> fails Problem {
  claim never panics
  claim succeeds == (input.size == @columns)
  claim if succeeds { is_product(result, @to_table(), input) }

  var output = List.filled(@rows, 0)
  @multiply_into(input, edit output)
  output
}

// Like multiply, but overwrites an output that the caller owns, and doesn't use the heap.
pub fn Packed.multiply_into(self, input: [i8], edit output: [Int]) fails Problem {
  claim never allocates
  claim never panics
  claim terminates
  claim succeeds == (input.size == @columns and output.size == @rows)
  claim if succeeds { is_product(output, @to_table(), input) }
  claim if fails { output == old output }

  if input.size != @columns { fail :wrong_input_size(@columns, input.size) }
  if output.size != @rows { fail :wrong_output_size(@rows, output.size) }

  @multiply_rows(0, input, edit output)
  proof product_is_plain(self, @to_table(), input, output)
}

// Gives the products of the rows from `first_row` on, for as many as the output has room for.
inline fn Packed.multiply_rows(self, first_row: Size, input: [i8], edit output: [Int]) {
  proved require input.size == @columns, @tiles.are_bands(first_row, output.size)
  claim never panics
  claim @has_products(first_row, output, input, @tiles.groups())

  first = Region { first_row, run: 0, all_inputs: proof_only(@reordered(input)) }
  if @columns <= run_width {
    @dispatch_on_width(first, input, edit output)
  } else {
    @split_into_runs(first, input, edit output)
  }
}

// Covers the first region, and then the same rows of each later run. An order this wide has no
// network, so it's applied here.
fn Packed.split_into_runs(self, first: Region, input: [i8], edit output: [Int]) {
  proved require input.size == @columns, @columns > run_width, first.all_inputs == @reordered(input)
  proved require @tiles.are_bands(first.first_row, output.size)
  claim never panics
  claim @has_products(first.first_row, output, input, @tiles.groups())

  var gathered = [i8(0); run_width]
  for start in 0..@columns by run_width {
    invariant start == 0 or @has_products(first.first_row, output, input, start / group_size)

    size = min(run_width, @columns - start)
    @order.gather(input, start, edit gathered[..size])
    @dispatch_on_width(Region { ..first, run: start / run_width }, gathered[..size], edit output)
  }
}

// With their count of vectors fixed, the inputs stay in registers, and a narrow table has only a
// small buffer to fill.
inline fn Packed.dispatch_on_width(self, region: Region, inputs: [i8], edit output: [Int]) {
  proved require @is_run(region.run, inputs, region.all_inputs), @tiles.has_room(region, output)
  claim never panics
  claim @tiles.has_run(region, old output, output)

  match network.vectors_for(inputs.size) {
    1 => @feed_kernel<1>(region, inputs, edit output)
    2 => @feed_kernel<2>(region, inputs, edit output)
    4 => @feed_kernel<4>(region, inputs, edit output)
    8 => @feed_kernel<8>(region, inputs, edit output)
    else => @feed_kernel<network.max_vectors>(region, inputs, edit output)
  }
}

// A narrow order is applied here, while the inputs are in registers. Any other has been already.
simd fn Packed.feed_kernel<n>(self, region: Region, inputs: [i8], edit output: [Int]) {
  proved require @is_run(region.run, inputs, region.all_inputs), @tiles.has_room(region, output)
  proved require n == network.vectors_for(inputs.size)
  claim never panics
  claim @tiles.has_run(region, old output, output)

  var vectors = network.load<n>(inputs)
  if @order is :narrow(routes) { routes.reorder(edit vectors) }
  @tiles.walk_bands(region, prepare_run(vectors, proof_only(region)), edit output)
}
