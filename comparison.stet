// How far a classifier strays from the dense table and biases that it stands in for.
part of packed

pub data Comparison {
  input_count: Int,

  // The numbers of the inputs that the two decide differently, counting from 0.
  changed: List<Int>,

  // For each row, the largest magnitude of the difference between its two scores.
  largest_errors: List<Int>,
}

// Whether this is how two tables, each with its biases, differ on the inputs.
pub spec fn Comparison.is_true_of(
  self,
  dense: Table,
  biases: [i32],
  pruned: Table,
  pruned_biases: [i32],
  inputs: [List<i8>],
) -> Bool {
  opaque
  @input_count == inputs.size
    and @changed == changed_inputs(dense, biases, pruned, pruned_biases, inputs)
    and @largest_errors.size == dense.rows
    and every row, largest in @largest_errors {
      largest == largest_error(dense, biases, pruned, pruned_biases, inputs, row)
    }
}

// Runs both on each input. There has to be at least one.
pub fn Classifier.compare(self, dense: Table, biases: [i32], inputs: [List<i8>]) -> Comparison
    fails Problem {
  claim terminates
  claim succeeds
    == (dense.rows == @packed.rows
      and dense.columns == @packed.columns
      and can_run(dense, biases, inputs))
  claim if succeeds {
    result.is_true_of(dense, biases, @packed.to_table(), @biases, inputs)
  }

  if dense.rows != @packed.rows or dense.columns != @packed.columns {
    fail :different_shapes(@packed.rows, @packed.columns, dense.rows, dense.columns)
  }

  if inputs.is_empty() { fail :no_inputs }

  var changed = List<Int>(), largest_errors = List.filled(dense.rows, 0)
  for number, input in inputs {
    spec so_far = Comparison { input_count: number, changed, largest_errors }

    invariant so_far.is_true_of(dense, biases, @packed.to_table(), @biases, inputs[..number])

    expected = dense_scores(dense, biases, input)
    found = @scores(input)
    prove first_highest(found) == decision(@packed.to_table(), @biases, input)
    prove first_highest(expected) == decision(dense, biases, input)
    if first_highest(found) != first_highest(expected) { changed.push(number) }
    for row, edit largest in largest_errors {
      largest = max(largest, (expected[row] - found[row]).abs())
    }
  }

  Comparison { input_count: inputs.size, changed, largest_errors }
}

pub fn dense_scores(dense: Table, biases: [i32], input: [i8]) -> List<Int> fails Problem {
  claim succeeds == (biases.size == dense.rows and input.size == dense.columns)
  claim if succeeds { are_scores(result, dense, biases, input) }

  if biases.size != dense.rows { fail :wrong_bias_count(dense.rows, biases.size) }
  var scores = dense.multiply(input)
  for row, edit total in scores { total += biases[row] }
  scores
}

pub fn first_highest(scores: [Int]) -> Int {
  require scores.size >= 1
  claim 0 <= result < scores.size
  claim every row, total in scores {
    total < scores[result] or (total == scores[result] and result <= row)
  }

  scores.find_max_by(total => total) else panic("there's at least one score")
}
