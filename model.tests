// A slow and obvious version of the package, written from the spec's words. It works on plain lists
// of rows, and calls none of the package's code.

pub type Rows = List<List<i8>>

pub fn multiply(rows: Rows, input: [i8]) -> List<Int> {
  rows.map(row => {
    var sum = 0
    for column, weight in row { sum += Int(weight) * Int(input[column]) }
    sum
  })
}

pub fn scores(rows: Rows, biases: [i32], input: [i8]) -> List<Int> {
  products = multiply(rows, input)
  List.filled_by(rows.size, row => products[row] + Int(biases[row]))
}

pub fn decision(rows: Rows, biases: [i32], input: [i8]) -> Int {
  all = scores(rows, biases, input)
  var best = 0
  for row, score in all {
    if score > all[best] { best = row }
  }

  best
}

pub data Layer { rows: Rows, biases: List<i32> }

// The numbers of the inputs that the two decide differently.
pub fn changed(dense: Layer, pruned: Layer, inputs: Rows) -> List<Int> {
  List.filled_by(inputs.size, number => number).filter(number => {
    decision(dense.rows, dense.biases, inputs[number])
      != decision(pruned.rows, pruned.biases, inputs[number])
  })
}

pub fn largest_errors(dense: Layer, pruned: Layer, inputs: Rows) -> List<Int> {
  both = inputs.map(
    input => (scores(dense.rows, dense.biases, input), scores(pruned.rows, pruned.biases, input))
  )
  List.filled_by(dense.rows.size, row => {
    both.map(((one, other)) => (one[row] - other[row]).abs()).max() else panic("no inputs")
  })
}

pub fn magnitude(weight: i8) -> Int { Int(weight).abs() }

// Zeroes all but the two largest magnitudes. The sort is stable, so a tie goes to the earlier.
pub fn prune_group(group: [i8]) -> List<i8> {
  ranked = List.filled_by(group.size, at => at).sorted_by(at => -magnitude(group[at]))
  List.filled_by(group.size, at => if ranked.first_items(2).has(at) { group[at] } else { 0 })
}

// Prunes the groups that the order makes, and leaves each weight in its own column.
pub fn prune(rows: Rows, order: [Int]) -> Rows {
  rows.map(row => {
    var pruned = copy row
    for group in order.chunks(4) {
      for at, weight in prune_group(group.map(column => row[column])) { pruned[group[at]] = weight }
    }

    pruned
  })
}

// The total magnitude that's discarded from the groups that the order makes.
pub fn loss(rows: Rows, order: [Int]) -> Int {
  var lost = 0
  for row in rows {
    for group in order.chunks(4) {
      sizes = group.map(column => magnitude(row[column])).sorted()
      lost += sizes.first_items(max(sizes.size - 2, 0)).sum()
    }
  }

  lost
}

// How much less is lost if the columns in two places of different groups are exchanged.
pub fn gain(rows: Rows, order: [Int], one: Int, other: Int) -> Int {
  var swapped = copy order
  swapped.swap(one, other)
  [one, other].sum(
    place => loss(rows, group_at(order, place)) - loss(rows, group_at(swapped, place))
  )
}

fn group_at(order: [Int], place: Int) -> [Int] { order[place / 4 * 4..].first_items(4) }

// The most that any one swap would gain, or 0 if none is useful.
pub fn best_gain(rows: Rows, order: [Int]) -> Int {
  var best = 0
  for one in 0..order.size {
    for other in 0..one / 4 * 4 { best = max(best, gain(rows, order, one, other)) }
  }

  best
}

// The search in NOTES.md's words, as each swap's two columns and its gain. Groups are visited in
// turn, and each makes its best swap for as long as it has a useful one.
pub fn swaps(rows: Rows) -> List<(Int, Int, Int)> {
  var order = List.filled_by(rows[0].size, place => place), made = List<(Int, Int, Int)>()
  loop {
    count_before = made.size
    for group in 0..order.size.ceil_div(4) {
      while best_swap(rows, order, group) is some((one, other, saved)) {
        made.push((order[one], order[other], saved))
        order.swap(one, other)
      }
    }

    if made.size == count_before { return made }
  }
}

// Of equal swaps, this takes the one whose other place is first, and then whose own place is.
fn best_swap(rows: Rows, order: [Int], group: Int) -> (Int, Int, Int)? {
  var best = (0, 0, 0)
  for other in 0..order.size {
    if other / 4 == group { continue }
    for one in 4 * group..min(4 * group + 4, order.size) {
      saved = gain(rows, order, one, other)
      if saved > best.2 { best = (one, other, saved) }
    }
  }

  if best.2 > 0 { best } else { none }
}

pub data Candidate { layer: Layer, swap_count: Int, corrections: List<Int>, is_corrected: Bool }

// Everything that calibrating chooses from, given plain pruning's swaps. The first is plain
// pruning.
pub fn candidates(dense: Layer, samples: Rows, made: [(Int, Int)]) -> List<Candidate> {
  plain = Layer { rows: prune_after(dense.rows, made), biases: dense.biases }
  zeros = List.filled(dense.rows.size, 0)
  var all: List<Candidate> = [
    Candidate { layer: plain, swap_count: made.size, corrections: zeros, is_corrected: false },
  ]
  for k in 0..=8 {
    swap_count = k * made.size / 8
    rows = prune_after(dense.rows, made[..swap_count])
    means = List.filled_by(rows.size, row => {
      nearest_mean(
        samples.map(
          sample => multiply([dense.rows[row]], sample)[0] - multiply([rows[row]], sample)[0]
        )
      )
    })

    sums = List.filled_by(rows.size, row => Int(dense.biases[row]) + means[row])
    biases = sums.map(sum => i32(max(-2_147_483_648, min(sum, 2_147_483_647))))
    corrections = List.filled_by(rows.size, row => Int(biases[row]) - Int(dense.biases[row]))
    layer = Layer { rows, biases }
    all.push(Candidate { layer, swap_count, corrections, is_corrected: true })
  }

  all
}

pub fn winner(dense: Layer, samples: Rows, all: [Candidate]) -> Candidate {
  all.sorted_by(
    one => (changed(dense, one.layer, samples).size, not one.is_corrected, -one.swap_count)
  )[0]
}

// The corrected candidate with no swaps, if the usual winner has some and the allowance is enough.
pub fn affordable(dense: Layer, samples: Rows, all: [Candidate], allowance: Int) -> Candidate? {
  usual = winner(dense, samples, all)
  if usual.swap_count == 0 { return none }
  unswapped =
    all.first_where(one => one.is_corrected and one.swap_count == 0) else panic("k = 0 gives one")
  most = changed(dense, usual.layer, samples).size + allowance
  if changed(dense, unswapped.layer, samples).size <= most { unswapped } else { none }
}

fn prune_after(rows: Rows, made: [(Int, Int)]) -> Rows {
  var order = List.filled_by(rows[0].size, place => place)
  for (one, other) in made {
    order = order.map(column => if column == one {
      other
    } else if column == other {
      one
    } else {
      column
    })
  }

  prune(rows, order)
}

// A half goes away from zero.
fn nearest_mean(numbers: [Int]) -> Int {
  total = numbers.sum()
  total.sign() * ((2 * total.abs() + numbers.size) / (2 * numbers.size))
}

// The saved form, in the words of docs/format.md.
pub fn saved(rows: Rows, order: [Int], version: u8) -> List<u8> {
  var bytes = concat(["2of4", [version]])
  for count in [rows.size, order.size] {
    bytes.extend(u64(count).be_bytes().map(byte => if version == 2 { 255 - byte } else { byte }))
  }

  bytes.push(if order.is_sorted() { 0 } else { 1 })
  if not order.is_sorted() { bytes.extend(saved_order(order, version)) }
  bytes.extend(saved_rows(rows, order))
  if version == 2 { with_checksum(bytes) } else { bytes }
}

pub fn saved_classifier(rows: Rows, order: [Int], biases: [i32]) -> List<u8> {
  table = saved(rows, order, 2)
  var bytes = concat(["2o4c", table[4..table.size - 4]])
  for bias in biases { bytes.extend(u32.wrap(bias).le_bytes()) }
  with_checksum(bytes)
}

fn saved_order(order: [Int], version: u8) -> List<u8> {
  var width = 0
  while 1 << width < order.size { width += 1 }
  if version == 2 { return in_bits(order, width) }
  order.flat_map(column => copy u64(column).be_bytes().last_items(width.ceil_div(8)))
}

// Gives each number the same count of bits, and fills each byte from its lowest.
pub fn in_bits(numbers: [Int], width: Size) -> List<u8> {
  var bytes = List.filled((numbers.size * width).ceil_div(8), u8(0))
  for bit in 0..numbers.size * width {
    bytes[bit / 8] |= u8((numbers[bit / width] >> (bit % width)) & 1) << (bit % 8)
  }

  bytes
}

// Appends the CRC-32, which is worked out a bit at a time.
pub fn with_checksum(bytes: [u8]) -> List<u8> {
  var register: u32 = 0xffff_ffff
  for byte in bytes {
    register ^= byte
    for _ in 0..8 { register = (register >> 1) ^ ((register & 1) * 0xedb8_8320) }
  }

  concat([bytes, (~register).le_bytes()])
}

expect with_checksum("123456789").last_items(4) == [0x26, 0x39, 0xf4, 0xcb]

// A short group is filled up with zeros.
fn saved_rows(rows: Rows, order: [Int]) -> List<u8> {
  var bytes = List<u8>()
  for row in rows {
    var firsts = List<u8>(), seconds = List<u8>(), positions = List<u8>()
    for columns in order.chunks(4) {
      group = List.filled_by(4, at => if at < columns.size { row[columns[at]] } else { i8(0) })
      kept = [0, 1, 2, 3].sorted_by(at => -magnitude(group[at])).first_items(2).sorted()
      firsts.push(u8.wrap(group[kept[0]]))
      seconds.push(u8.wrap(group[kept[1]]))
      positions.push(u8(kept[0] + 4 * kept[1]))
    }

    bytes.extend(firsts + seconds)
    for two in positions.chunks(2) { bytes.push(two[0] + 16 * (two.get(1) else 0)) }
  }

  bytes
}
