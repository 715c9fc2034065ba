// Times the whole life of a fleet of classifiers. Each table is pruned, reported on, saved, loaded
// and then run on a stream of inputs. The answers go to standard output, so that two builds can be
// compared, and the times go to standard error.
import random
import twooffour { Packed, Table, prune }

const classifiers = 100
const inputs_per_table = 10_000
const shapes = [(128, 1024), (64, 256), (24, 100), (6, 32)]

data Times { pruning: Duration = 0s, saving: Duration = 0s, multiplying: Duration = 0s }

// A sum of three random bytes is bell-shaped. Each column has a scale from 1 to 8.
fn trained_looking(rows: Size, columns: Size, edit rng: random.Rng) -> Table {
  scales = List.filled_by(columns, _ => 1 + rng.below(8))
  var weights = List.filled(rows * columns, i8(0))
  for row in 0..rows {
    for column, scale in scales {
      bits = rng.next()
      bell = Int(bits & 255) + Int((bits >> 8) & 255) + Int((bits >> 16) & 255) - 382
      weights[row * columns + column] = i8(bell * scale / 25)
    }
  }

  Table.new(rows, columns, weights)
}

// Each input is a window of the signal, one sample later than the last.
fn run(table: Table, signal: [i8], edit times: Times) {
  start = Clock.monotonic()
  pruning = prune(table)
  Console.print("{pruning.report}")

  pruned_at = Clock.monotonic()
  packed = Packed.from_bytes(pruning.packed.to_bytes())

  loaded_at = Clock.monotonic()
  var checksum = 0
  for at in 0..inputs_per_table {
    output = packed.multiply(signal[at..at + table.columns])
    checksum += output[at % table.rows]
  }

  Console.print("Checksum: {checksum}")
  times.pruning += pruned_at - start
  times.saving += loaded_at - pruned_at
  times.multiplying += Clock.monotonic() - loaded_at
}

fn main() {
  var rng = random.new(1), times = [Times {}; 4]
  signal = List.filled_by(inputs_per_table + shapes[0].1, _ => i8(rng.below(256) - 128))
  for _ in 0..classifiers {
    for at, (rows, columns) in shapes {
      run(trained_looking(rows, columns, edit rng), signal, edit times[at])
    }
  }

  for at, (rows, columns) in shapes {
    Times { pruning, saving, multiplying } = times[at]
    Log.line("{rows} by {columns}: prune {pruning}, save and load {saving}, multiply {multiplying}")
  }
}
