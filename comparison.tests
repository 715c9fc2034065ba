import ./fixtures { classifier_of, one_row, two_rows, wider_rows }
import ./model
import ./samples { Sample, table_of }

test "a comparison lists the changed inputs, and each row's largest error" {
  found = classifier_of(two_rows, [10, 1])
    .compare(table_of(two_rows), [0, 1], [[9, 9, 6, 6], [0, 0, 1, 1]])
  expect found == Comparison { input_count: 2, changed: [0], largest_errors: [38, 0] }
}

test "a comparison is the model's" (sample: Sample) {
  (rows, biases, inputs) = (sample.rows(), sample.biases(), sample.inputs())
  classifier = classifier_of(rows, biases.reversed())
  pruned = model.Layer {
    rows: model.prune(rows, classifier.packed.column_order()),
    biases: biases.reversed(),
  }

  found = classifier.compare(table_of(rows), biases, inputs)
  expect found.changed == model.changed(model.Layer { rows, biases }, pruned, inputs)
  expect found.largest_errors == model.largest_errors(model.Layer { rows, biases }, pruned, inputs)
}

test "an error may pass 32 bits" {
  rows: model.Rows = [[1, 0, 0, 0]]
  found = classifier_of(rows, [i32.max_value()])
    .compare(table_of(rows), [i32.min_value()], [[1, 1, 1, 1]])
  expect found.largest_errors == [4_294_967_295]
}

test "a comparison refuses whatever has the wrong size" {
  (classifier, dense) = (classifier_of(two_rows, [0, 1]), table_of(two_rows))
  wider = table_of(wider_rows)
  expect classifier.compare(wider, [0, 0], [[1, 1, 1, 1]]) fails :different_shapes(2, 4, 2, 8)
  expect classifier.compare(table_of(one_row), [0], [[1, 1, 1, 1]]) fails :different_shapes(
    2,
    4,
    1,
    4,
  )
  expect classifier.compare(dense, [0, 1], []) fails :no_inputs
  expect classifier.compare(dense, [0], [[1, 1, 1, 1]]) fails :wrong_bias_count(2, 1)
  expect classifier.compare(dense, [0, 1], [[1, 1, 1, 1], []]) fails :wrong_input_size(4, 0)
}

test "an input that's given twice counts twice" {
  inputs: model.Rows = [[9, 9, 6, 6], [0, 0, 1, 1], [9, 9, 6, 6]]
  expect classifier_of(two_rows, [10, 1]).compare(table_of(two_rows), [0, 1], inputs)
    == Comparison { input_count: 3, changed: [0, 2], largest_errors: [38, 0] }
}
