// Checks the rules on large and awkward tables. Tests run vector code a lane at a time, so this is
// built as an optimized program, which uses the processor's real instructions.
import random
import twooffour { Classifier, Packed, Pruning, Table, calibrate, prune }

data Broken { rule: Text }

fn check(rule: Str, holds: Bool) {
  if not holds { fail Broken { rule } }
}

fn magnitude(weight: i8) -> Int { Int(weight).abs() }

// A quarter of the numbers are at an end of the range, where a saturating instruction would show.
fn numbers(count: Size, edit rng: random.Rng) -> List<i8> {
  List.filled_by(count, _ => match rng.below(8) {
    0 => i8(-128)
    1 => i8(127)
    else => i8(rng.below(256) - 128)
  })
}

fn loss_of(table: Table, group: [Int]) -> Int {
  var lost = 0
  for row in 0..table.rows {
    sizes = group.map(column => magnitude(table.row(row)[column])).sorted()
    lost += sizes.first_items(max(sizes.size - 2, 0)).sum()
  }

  lost
}

fn group_at(order: [Int], place: Int) -> [Int] { order[place / 4 * 4..].first_items(4) }

fn loss_around(table: Table, order: [Int], places: [Int]) -> Int {
  places.sum(place => loss_of(table, group_at(order, place)))
}

fn check_swaps(table: Table, pruning: Pruning) {
  var order = List.filled_by(table.columns, place => place)
  for made in pruning.report.swaps {
    places = [made.column, made.other_column].map(
      column => order.find(column) else panic("no such column")
    )
    before = loss_around(table, order, places)
    order.swap(places[0], places[1])
    after = loss_around(table, order, places)
    check("a swap reduces the loss by its gain", after < before and before - after == made.gain)
  }

  check("the swaps give the order", order == pruning.packed.column_order())
}

// The loss is the least that the order allows only if every group keeps its two largest.
fn check_survivors(table: Table, pruning: Pruning) {
  pruned = pruning.packed.to_table()
  for at, weight in pruned.weights {
    check("kept weights are unchanged", weight == 0 or weight == table.weights[at])
  }

  var least = 0
  for group in pruning.packed.column_order().chunks(4) {
    least += loss_of(table, group)
    check("a group keeps at most two", loss_of(pruned, group) == 0)
  }

  lost = table.weights.sum(w => magnitude(w)) - pruned.weights.sum(w => magnitude(w))
  check("the smallest are discarded", lost == least)
  check("the report has the loss", lost == pruning.report.lost())
}

fn check_product(packed: Packed, input: [i8]) {
  pruned = packed.to_table()
  expected = List.filled_by(pruned.rows, row => {
    var sum = 0
    for column, weight in pruned.row(row) { sum += Int(weight) * Int(input[column]) }
    sum
  })

  check("packed multiplication is exact", packed.multiply(input) == expected)
  check("plain multiplication is exact", pruned.multiply(input) == expected)
}

fn scores_of(table: Table, biases: [i32], input: [i8]) -> List<Int> {
  products = table.multiply(input)
  List.filled_by(table.rows, row => products[row] + biases[row])
}

fn decision_of(scores: [Int]) -> Int {
  scores.find_max_by(score => score) else panic("a table has a row")
}

// The biases are at an end of their range, and close enough that any row can win.
fn check_classifier(packed: Packed, edit rng: random.Rng) {
  lowest = if rng.below(2) == 0 { Int(i32.min_value()) } else { i32.max_value() - 2 }
  classifier = Classifier.new(packed, List.filled_by(packed.rows, _ => i32(lowest + rng.below(3))))
  pruned = packed.to_table()
  for input in [numbers(packed.columns, edit rng), List.filled(packed.columns, i8(0))] {
    expected = scores_of(pruned, classifier.biases, input)
    check("scores are exact", classifier.scores(input) == expected)
    check("the first highest score decides", classifier.decide(input) == decision_of(expected))
  }

  check("a saved classifier reads back", Classifier.from_bytes(classifier.to_bytes()) == classifier)
}

fn check_table(table: Table, max_swaps: Size?, edit rng: random.Rng) {
  pruning = prune(table, max_swaps)
  check_swaps(table, pruning)
  check_survivors(table, pruning)
  check_product(pruning.packed, numbers(table.columns, edit rng))
  for extreme in [-128, 127] {
    check_product(pruning.packed, List.filled(table.columns, i8(extreme)))
  }

  check_classifier(pruning.packed, edit rng)
  check("a saved table reads back", Packed.from_bytes(pruning.packed.to_bytes()) == pruning.packed)
}

fn check_random(rows: Size, columns: Size, max_swaps: Size?, edit rng: random.Rng) {
  check_table(Table.new(rows, columns, numbers(rows * columns, edit rng)), max_swaps, edit rng)
}

// No claim covers the vector code that picks the best swap, so it could miss one.
fn check_no_swap_is_left(rows: Size, columns: Size, edit rng: random.Rng) {
  table = Table.new(rows, columns, numbers(rows * columns, edit rng))
  var order = prune(table).packed.column_order()
  for one in 0..columns {
    for other in 0..one / 4 * 4 {
      before = loss_around(table, order, [one, other])
      order.swap(one, other)
      check("no useful swap is left", loss_around(table, order, [one, other]) >= before)
      order.swap(one, other)
    }
  }
}

// More rows than the search adds up in 32 bits, with the largest costs and gains.
fn check_tallest() {
  rows = 17_000_000
  row: List<i8> = [-128, -128, -128, -128, 0]
  swaps = prune(Table.new(rows, row.size, row.repeat(rows))).report.swaps
  check("a gain may pass 32 bits", swaps.map(made => Int(made.gain)) == [128 * rows])
}

// Its count of rows doesn't fit in 20 bits.
fn check_tall_table_is_saved() {
  rows = 1_048_577
  row: List<i8> = [1, 2, 3, 4]
  packed = prune(Table.new(rows, row.size, row.repeat(rows))).packed
  loaded = Packed.from_bytes(packed.to_bytes())
  check("a tall table reads back", loaded == packed)
  check("a tall table scores the same", loaded.multiply([1, 1, 1, 1]) == List.filled(rows, 7))
}

fn count_changed(classifier: Classifier, dense: Table, biases: [i32], samples: [List<i8>]) -> Int {
  pruned = classifier.packed.to_table()
  samples.count(sample => {
    decision_of(scores_of(pruned, classifier.biases, sample))
      != decision_of(scores_of(dense, biases, sample))
  })
}

// The samples are never negative, like spectra. It returns the longer of the times with and without
// an allowance.
fn check_calibration(
  rows: Size,
  columns: Size,
  sample_count: Size,
  edit rng: random.Rng,
) -> Duration {
  dense = Table.new(rows, columns, numbers(rows * columns, edit rng))
  biases = List.filled_by(rows, _ => i32(rng.below(2001) - 1000))
  samples = List.filled_by(sample_count, _ => List.filled_by(columns, _ => i8(rng.below(128))))
  start = Clock.monotonic()
  found = calibrate(dense, biases, samples)
  time = Clock.monotonic() - start

  changed = count_changed(found.classifier, dense, biases, samples)
  plain_changed = count_changed(Classifier.new(prune(dense).packed, biases), dense, biases, samples)
  check("calibrating changes no more than plain pruning", changed <= plain_changed)
  check("the report has the changes", changed == found.report.comparison.changed.size)
  check("the report has plain pruning's changes", plain_changed == found.report.plain_changed_count)
  limited = prune(dense, max_swaps: found.report.pruning.swaps.size)
  check("the table is what a limit gives", found.classifier.packed == limited.packed)

  // This allowance is large enough for any cost.
  second_start = Clock.monotonic()
  smaller = calibrate(dense, biases, samples, allowance: sample_count).classifier
  second_time = Clock.monotonic() - second_start
  check("the allowance gives up the swaps", smaller.packed == prune(dense, max_swaps: 0).packed)
  check("an allowance saves room", smaller.to_bytes().size < found.classifier.to_bytes().size)
  smaller_changed = count_changed(smaller, dense, biases, samples)
  check("an allowance changes no more than plain pruning", smaller_changed <= plain_changed)
  max(time, second_time)
}

fn main() {
  var rng = random.new(24)
  for rows in 1..=34 {
    for columns in 1..=67 { check_random(rows, columns, none, edit rng) }
  }

  for rows in 35..=130 { check_random(rows, 50, none, edit rng) }
  for columns in 68..=1100 { check_random(5, columns, none, edit rng) }
  check_random(1001, 4099, none, edit rng)
  check_random(270_001, 9, none, edit rng)
  check_tallest()
  check_tall_table_is_saved()
  check_random(3, 300_001, 50, edit rng)
  check_table(Table.new(17, 270_000, List.filled(17 * 270_000, i8(-128))), 0, edit rng)
  for (rows, columns) in [(1, 301), (5, 302), (34, 131), (300, 67), (5000, 21)] {
    check_no_swap_is_left(rows, columns, edit rng)
  }

  check("calibrating takes under a second", check_calibration(128, 1024, 2000, edit rng) < 1s)
  _ = check_calibration(3000, 37, 300, edit rng)
  _ = check_calibration(7, 2500, 300, edit rng)
  Console.print("Every rule held.")
}
