// Runs `calibrate` beside the model, for calibration.tests and allowance.tests.
import ./model { Candidate, Layer, Rows }
import ./samples { Mix, Sample, drawn_biases, drawn_rows, table_of }
import ./twooffour { Calibration, Pruning, prune }

// What's being calibrated, and the model's candidates for it.
pub type Contest { layer: Layer, samples: Rows, max_swaps: Size?, candidates: List<Candidate> }

fn Contest.new(take layer: Layer, take samples: Rows, max_swaps: Size?) -> Contest {
  swaps = prune(table_of(layer.rows), max_swaps).report.swaps
  made = swaps.map(swap => (Int(swap.column), Int(swap.other_column)))
  Contest { candidates: model.candidates(layer, samples, made), layer, samples, max_swaps }
}

pub fn Contest.of_sample(sample: Sample, limit: u8?) -> Contest {
  layer = Layer { rows: sample.rows(), biases: sample.biases() }
  Contest.new(layer, sample.inputs(), limit.map(count => Size(count % 20)))
}

// With many samples, the candidates seldom tie, so any of them may win.
pub fn Contest.with_many_samples(mix: Mix, seed: u32) -> Contest {
  layer = Layer { rows: drawn_rows(4, 41, mix, seed), biases: drawn_biases(4, mix, seed) }
  spectra = drawn_rows(30, 41, mix, ~seed)
    .map(row => row.map(bin => if seed % 3 == 0 { bin } else { bin & 127 }))
  Contest.new(layer, spectra, none)
}

pub fn Contest.calibrate(self, allowance: Size?) -> Calibration {
  twooffour.calibrate(table_of(@layer.rows), @layer.biases, @samples, @max_swaps, allowance)
}

pub fn Contest.plain(self) -> Candidate { @candidates[0] }

pub fn Contest.winner(self) -> Candidate { model.winner(@layer, @samples, @candidates) }

pub fn Contest.affordable(self, allowance: Int) -> Candidate? {
  model.affordable(@layer, @samples, @candidates, allowance)
}

pub fn Contest.changed(self, candidate: Candidate) -> List<Int> {
  model.changed(@layer, candidate.layer, @samples)
}

// What was found is this one of the model's candidates, with a true report.
pub fn Contest.expect_candidate(self, found: Calibration, expected: Candidate) {
  Calibration { classifier, report } = found
  expect classifier.packed.to_table() == table_of(expected.layer.rows)
  expect classifier.biases == expected.layer.biases and report.corrections == expected.corrections
  expect report.pruning.swaps.size == expected.swap_count
  expect report.plain_swap_count == @plain().swap_count
  expect report.comparison.changed == @changed(expected)
  expect report.comparison.largest_errors == model.largest_errors(@layer, expected.layer, @samples)
  expect report.plain_changed_count == @changed(@plain()).size

  // This is rule 7 in NOTES.md.
  expect report.comparison.changed.size <= report.plain_changed_count
  expect prune(table_of(@layer.rows), max_swaps: expected.swap_count)
    == Pruning { packed: classifier.packed, report: report.pruning }
}
