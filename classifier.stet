// A packed table with a bias for each row.
part of packed

pub type Classifier { pub readonly packed: Packed, pub readonly biases: List<i32> }
  where biases.size == packed.rows

pub Classifier is Equal

pub fn Classifier.new(take packed: Packed, take biases: List<i32>) -> Classifier fails Problem {
  claim never panics
  claim succeeds == (biases.size == packed.rows)
  claim if succeeds { result.packed == packed and result.biases == biases }

  if biases.size != packed.rows { fail :wrong_bias_count(packed.rows, biases.size) }
  Classifier { packed, biases }
}

// A row's score is its product with the input, plus its bias.
pub fn Classifier.scores(self, input: [i8]) -> List<Int> fails Problem {
  claim never panics
  claim succeeds == (input.size == @packed.columns)
  claim if succeeds { are_scores(result, @packed.to_table(), @biases, input) }

  var output = List.filled(@packed.rows, 0)
  @scores_into(input, edit output)
  output
}

// Like scores, but overwrites an output that the caller owns, and doesn't use the heap.
pub fn Classifier.scores_into(self, input: [i8], edit output: [Int]) fails Problem {
  claim never allocates
  claim never panics
  claim terminates
  claim succeeds == (input.size == @packed.columns and output.size == @packed.rows)
  claim if succeeds { are_scores(output, @packed.to_table(), @biases, input) }
  claim if fails { output == old output }

  @packed.multiply_into(input, edit output)
  _ = add_biases(@biases, edit output)
}

// The row with the highest score, and the first of those that tie. It doesn't use the heap.
pub fn Classifier.decide(self, input: [i8]) -> Int fails Problem {
  claim never allocates
  claim never panics
  claim terminates
  claim succeeds == (input.size == @packed.columns)
  claim if succeeds { result == decision(@packed.to_table(), @biases, input) }

  if input.size != @packed.columns { fail :wrong_input_size(@packed.columns, input.size) }

  // Each batch reorders the input again, which favors large ones. But clearing room for a large
  // batch would take longer than multiplying a small table.
  best = if @packed.rows <= band_height {
    @decide_in_batches<band_height>(input)
  } else if @packed.rows <= 4 * band_height {
    @decide_in_batches<4 * band_height>(input)
  } else {
    @decide_in_batches<16 * band_height>(input)
  }

  proof leader_is_decision(self, @packed.to_table(), input, best)
  best
}

// Scores n rows at a time, on the stack.
fn Classifier.decide_in_batches<n>(self, input: [i8]) -> Int {
  proved require input.size == @packed.columns, n >= 1, n % band_height == 0
  claim never panics
  claim @leads(input, result, @packed.rows)

  var room = [0; n], best_row = 0, best_score = Int.min_value()
  for first_row in 0..@packed.rows by n {
    // The best so far is the best of all the earlier batches.
    invariant if first_row == 0 {
      best_score == Int.min_value()
    } else {
      @leads(input, best_row, first_row) and best_score == @kernel_score(input, best_row)
    }

    edit batch = room[..min(n, @packed.rows - first_row)]
    @packed.multiply_rows(first_row, input, edit batch)
    highest = add_biases(@biases[first_row..first_row + batch.size], edit batch)
    prove every row in first_row..first_row + batch.size {
      batch[row - first_row] == @kernel_score(input, row)
    }

    if highest > best_score {
      at = batch.find(highest) else panic("one of the scores is the highest")
      (best_row, best_score) = (first_row + at, highest)
    }
  }

  best_row
}

// Turns products into scores, and returns the highest. The claim shows that no sum wraps, so the
// vector code needn't test for that.
simd fn add_biases(biases: [i32], edit products: [Int]) -> Int {
  require products.size == biases.size
  proved require every product in products { -(1 << 62) <= product <= 1 << 62 }
  claim every row, total in products {
    total == (old products)[row] + biases[row] and total <= result
  }

  claim products.is_empty() or products.has(result)

  simd512.enable()
  var highest = Int.min_value()
  for row, edit total in products {
    invariant if row == 0 { highest == Int.min_value() } else { products[..row].has(highest) }

    total = total +% Int(biases[row])
    highest = max(highest, total)
  }

  highest
}
