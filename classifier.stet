// A packed table with a bias for each row.
part of packed

pub type Classifier { pub readonly packed: Packed, pub readonly biases: List<i32> }
  where biases.size == packed.rows

pub Classifier is Equal

pub fn Classifier.new(take packed: Packed, take biases: List<i32>) -> Classifier fails Problem {
  claim never panics
  claim succeeds == (biases.size == packed.rows)
  claim if succeeds { result.packed == packed and result.biases == biases }

  if biases.size != packed.rows { fail :wrong_bias_count(packed.rows, biases.size) }
  Classifier { packed, biases }
}

// A row's score is its product with the input, plus its bias.
pub fn Classifier.scores(self, input: [i8]) -> List<Int> fails Problem {
  claim never panics
  claim succeeds == (input.size == @packed.columns)
  claim if succeeds { are_scores(result, @packed.to_table(), @biases, input) }

  var output = List.filled(@packed.rows, 0)
  @scores_into(input, edit output)
  output
}

// Like scores, but overwrites an output that the caller owns, and doesn't use the heap.
pub fn Classifier.scores_into(self, input: [i8], edit output: [Int]) fails Problem {
  claim never allocates
  claim never panics
  claim terminates
  claim succeeds == (input.size == @packed.columns and output.size == @packed.rows)
  claim if succeeds { are_scores(output, @packed.to_table(), @biases, input) }
  claim if fails { output == old output }

  @packed.multiply_into(input, edit output)
  add_biases(@biases, edit output)
}

simd fn add_biases(biases: [i32], edit products: [Int]) {
  require products.size == biases.size
  claim every row, total in products { total == (old products)[row] + biases[row] }

  for row, edit total in products { total += biases[row] }
}
