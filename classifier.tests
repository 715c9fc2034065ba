import ./model
import ./samples { Sample, table_of }
import ./twooffour { prune }

fn classifier_of(rows: model.Rows, take biases: List<i32>) -> Classifier {
  Classifier.new(prune(table_of(rows)).packed, biases)
}

test "a classifier gives back its table and its biases, and needs one for each row" {
  packed = prune(table_of([[5, 5, 4, 4], [7, 7, 0, 0]])).packed
  classifier = Classifier.new(packed, [0, 1])
  expect classifier.packed == packed and classifier.biases == [0, 1]
  expect Classifier.new(packed, [0]) fails :wrong_bias_count(2, 1)
  expect Classifier.new(packed, [0, 1, 2]) fails :wrong_bias_count(2, 3)
}

test "a classifier scores as the model does" (sample: Sample) {
  classifier = classifier_of(sample.rows(), sample.biases())
  pruned = model.prune(sample.rows(), classifier.packed.column_order())
  expect classifier.scores(sample.input()) == model.scores(pruned, sample.biases(), sample.input())
}

test "a score may pass 32 bits" {
  classifier = classifier_of([[1, 2, 3, 4], [-1, -2, -3, -4]], [i32.max_value(), i32.min_value()])
  expect classifier.scores([1, 1, 1, 1]) == [2_147_483_654, -2_147_483_655]
}

test "scores_into overwrites its output, unless a size is wrong" {
  classifier = classifier_of([[5, 5, 4, 4], [7, 7, 0, 0]], [0, 1])
  var output = [55, 66], too_long = [1, 2, 3]
  expect classifier.scores([1, 1, 1]) fails :wrong_input_size(4, 3)
  expect classifier.scores_into([1, 1, 1], edit output) fails :wrong_input_size(4, 3)
  expect classifier.scores_into([1, 1, 1, 1], edit too_long) fails :wrong_output_size(2, 3)
  expect output == [55, 66] and too_long == [1, 2, 3]

  classifier.scores_into([1, 1, 1, 1], edit output)
  expect output == [10, 15]
}
