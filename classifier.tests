import ./fixtures { classifier_of, small_input, small_rows, two_rows }
import ./model
import ./samples { Mix, Sample, drawn_biases, drawn_input, drawn_rows, table_of }
import ./twooffour { prune }

test "a classifier gives back its table and its biases, and needs one for each row" {
  packed = prune(table_of(two_rows)).packed
  classifier = Classifier.new(packed, [0, 1])
  expect classifier.packed == packed and classifier.biases == [0, 1]
  expect Classifier.new(packed, [0]) fails :wrong_bias_count(2, 1)
  expect Classifier.new(packed, [0, 1, 2]) fails :wrong_bias_count(2, 3)
}

test "a classifier scores as the model does" (sample: Sample) {
  classifier = classifier_of(sample.rows(), sample.biases())
  pruned = model.prune(sample.rows(), classifier.packed.column_order())
  expect classifier.scores(sample.input()) == model.scores(pruned, sample.biases(), sample.input())
}

test "a score may pass 32 bits" {
  classifier = classifier_of([[1, 2, 3, 4], [-1, -2, -3, -4]], [i32.max_value(), i32.min_value()])
  expect classifier.scores([1, 1, 1, 1]) == [2_147_483_654, -2_147_483_655]
}

test "scores_into overwrites its output, unless a size is wrong" {
  classifier = classifier_of(two_rows, [0, 1])
  var output = [55, 66], too_long = [1, 2, 3]
  expect classifier.scores([1, 1, 1]) fails :wrong_input_size(4, 3)
  expect classifier.scores_into([1, 1, 1], edit output) fails :wrong_input_size(4, 3)
  expect classifier.scores_into([1, 1, 1, 1], edit too_long) fails :wrong_output_size(2, 3)
  expect output == [55, 66] and too_long == [1, 2, 3]

  classifier.scores_into([1, 1, 1, 1], edit output)
  expect output == [10, 15]
}

fn expect_same_decision(rows: model.Rows, biases: [i32], input: [i8]) {
  classifier = Classifier.new(prune(table_of(rows), max_swaps: 2).packed, copy biases)
  pruned = model.prune(rows, classifier.packed.column_order())
  expect classifier.decide(input) == model.decision(pruned, biases, input)
}

test "a classifier decides as the model does" (sample: Sample) {
  expect_same_decision(sample.rows(), sample.biases(), sample.input())
}

test "deciding works across batches of rows and runs of columns" {
  (height, width) = each((64, 9), (65, 9), (256, 9), (257, 9), (1024, 9), (2100, 9), (70, 1030))
  mix = each(Mix.uniform, Mix.tiny)
  expect_same_decision(
    drawn_rows(height, width, mix),
    drawn_biases(height, mix),
    drawn_input(width, mix),
  )
}

test "a tie goes to the first row, in whichever batches they are" {
  first = each(0, 63, 1023, 1024, 2047, 2048, 2099)
  rows = List.filled_by(2100, row => List.filled(4, i8(if row < first { -2 } else { -1 })))
  expect classifier_of(rows, List.filled(2100, i32.min_value())).decide([1, 1, 1, 1]) == first
}

test "a bias can make a tie" {
  expect classifier_of(small_rows, [397, 0]).decide(small_input) == 1
  expect classifier_of(small_rows, [398, 0]).scores(small_input) == [436, 436]
  expect classifier_of(small_rows, [398, 0]).decide(small_input) == 0
}

test "deciding refuses an input of the wrong size" {
  classifier = classifier_of(two_rows, [0, 1])
  expect classifier.decide([1, 1, 1, 1, 1]) fails :wrong_input_size(4, 5)
  expect classifier.decide([]) fails :wrong_input_size(4, 0)
}

test "scores_into blames the input first, if both sizes are wrong" {
  classifier = classifier_of(two_rows, [0, 1])
  var output = [0, 0, 0]
  expect classifier.scores_into([1, 1, 1], edit output) fails :wrong_input_size(4, 3)
}

test "a table that's both tall and wide decides across batches and runs" {
  rows = List.filled_by(1100, row => {
    large = i8(if row == 1030 or row == 1090 { 101 } else { 100 })
    List.filled_by(1032, column => if column % 8 < 4 { large } else { 1 })
  })

  classifier = Classifier.new(prune(table_of(rows), max_swaps: 2).packed, List.filled(1100, i32(0)))
  ones = List.filled(1032, i8(1))
  expect classifier.scores(ones)
    == List.filled_by(1100, row => if row == 1030 or row == 1090 { 26_516 } else { 26_256 })
  expect classifier.decide(ones) == 1030
}
