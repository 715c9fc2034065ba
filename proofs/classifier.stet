// Why the row that the kernel scores highest is the classifier's decision.
part of packed

spec fn Classifier.kernel_score(self, input: [i8], row: Int) -> Int {
  products_up_to(@packed.tiles.pairs(row), @packed.reordered(input), @packed.tiles.groups())
    + (@biases.get(row) else 0)
}

// Whether a row has the highest score of the first few, and is the first of those that tie.
spec fn Classifier.leads(self, input: [i8], best: Int, rows: Int) -> Bool {
  0 <= best < rows and every row in 0..rows {
    lead = @kernel_score(input, best) - @kernel_score(input, row)
    lead > 0 or (lead == 0 and best <= row)
  }
}

proof fn leader_is_decision(classifier: Classifier, pruned: Table, input: [i8], best: Int) {
  spec decided = decision(pruned, classifier.biases, input)

  require classifier.packed.holds(pruned), input.size == pruned.columns
  require classifier.leads(input, best, pruned.rows)

  claim best == decided

  row_is_plain(classifier.packed, pruned, input, best)
  row_is_plain(classifier.packed, pruned, input, decided)
}
