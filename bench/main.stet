// Times pruning and multiplication, on tables from a small classifier's size up to a large layer's.
import random
import twooffour { Table, prune }
import extra/timing

// Bell-shaped weights, with some columns much more important than others, as after training.
fn trained_looking(rows: Size, columns: Size, edit rng: random.Rng) -> Table {
  scales = List.filled_by(columns, _ => 1 + rng.below(8))
  weights = List.filled_by(rows * columns, at => {
    i8((rng.below(11) + rng.below(11) + rng.below(11) - 15) * scales[at % columns])
  })

  Table.new(rows, columns, weights)
}

fn measure(rows: Size, columns: Size) {
  var rng = random.new(1)
  table = trained_looking(rows, columns, edit rng)
  start = Clock.monotonic()
  pruning = prune(table)
  Console.print("{rows} by {columns}, pruned in {Clock.monotonic() - start}")
  Console.print("{pruning.report}")
  Console.print("Bytes: {pruning.packed.size_in_bytes()} packed, {table.weights.size} dense")

  inputs = timing.inputs([List.filled_by(columns, _ => i8(rng.below(256) - 128))])
  times = timing.run((edit bench) => {
    bench.time("dense", inputs, input => table.multiply(input))
    bench.time("packed", inputs, input => pruning.packed.multiply(input))
  })

  Console.print(times.comparison_text("dense") + "\n")
}

fn main() {
  for (rows, columns) in [(4, 32), (16, 64), (64, 256), (256, 1024), (1024, 4096)] {
    measure(rows, columns)
  }
}
