// Times a classifier's scores and decisions against bare multiplication.
import random
import twooffour { Classifier, Table, prune }
import extra/timing

fn numbers(count: Size, edit rng: random.Rng) -> List<i8> {
  List.filled_by(count, _ => i8(rng.below(256) - 128))
}

fn measure(rows: Size, columns: Size) {
  var rng = random.new(1)
  packed = prune(Table.new(rows, columns, numbers(rows * columns, edit rng)), max_swaps: 10).packed
  classifier = Classifier.new(packed, List.filled_by(rows, _ => i32(rng.below(1000))))
  inputs = timing.inputs(List.filled_by(100, _ => numbers(columns, edit rng)))
  times = timing.run((edit bench) => {
    bench.time("multiply", inputs, input => packed.multiply(input))
    bench.time("scores", inputs, input => classifier.scores(input))
    bench.time("decide", inputs, input => classifier.decide(input))
  })

  Console.print("{rows} by {columns}\n{times.comparison_text("multiply")}\n")
}

fn main() {
  for (rows, columns) in [
    (4, 32),
    (16, 64),
    (64, 256),
    (65, 32),
    (128, 1024),
    (300, 64),
    (5000, 32),
    (2048, 4096),
  ] {
    measure(rows, columns)
  }
}
