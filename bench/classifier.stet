// Times a classifier's scores and decisions against bare multiplication, and then calibrating.
import random
import twooffour { Classifier, Table, calibrate, prune }
import extra/timing

fn numbers(count: Size, edit rng: random.Rng) -> List<i8> {
  List.filled_by(count, _ => i8(rng.below(256) - 128))
}

fn measure(rows: Size, columns: Size) {
  var rng = random.new(1)
  packed = prune(Table.new(rows, columns, numbers(rows * columns, edit rng)), max_swaps: 10).packed
  classifier = Classifier.new(packed, List.filled_by(rows, _ => i32(rng.below(1000))))
  inputs = timing.inputs(List.filled_by(100, _ => numbers(columns, edit rng)))
  times = timing.run((edit bench) => {
    bench.time("multiply", inputs, input => packed.multiply(input))
    bench.time("scores", inputs, input => classifier.scores(input))
    bench.time("decide", inputs, input => classifier.decide(input))
  })

  Console.print("{rows} by {columns}\n{times.comparison_text("multiply")}\n")
}

fn measure_calibration(rows: Size, columns: Size, sample_count: Size) {
  var rng = random.new(1)
  dense = Table.new(rows, columns, numbers(rows * columns, edit rng))
  samples = List.filled_by(sample_count, _ => List.filled_by(columns, _ => i8(rng.below(128))))
  start = Clock.monotonic()
  report = calibrate(dense, List.filled(rows, i32(0)), samples).report
  Console.print("{rows} by {columns}, calibrated in {Clock.monotonic() - start}\n{report}")
}

fn main() {
  for (rows, columns) in [
    (4, 32),
    (16, 64),
    (64, 256),
    (65, 32),
    (128, 1024),
    (300, 64),
    (5000, 32),
    (2048, 4096),
  ] {
    measure(rows, columns)
  }

  measure_calibration(128, 1024, 2000)
}
