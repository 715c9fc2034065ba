// A slow and obvious version of the package, written from the spec's words. It works on plain lists
// of rows, and calls none of the package's code.

pub type Rows = List<List<i8>>

pub fn multiply(rows: Rows, input: [i8]) -> List<Int> {
  rows.map(row => {
    var sum = 0
    for column, weight in row { sum += Int(weight) * Int(input[column]) }
    sum
  })
}

pub fn magnitude(weight: i8) -> Int { Int(weight).abs() }

// Zeroes all but the two largest magnitudes. The sort is stable, so a tie goes to the earlier.
pub fn prune_group(group: [i8]) -> List<i8> {
  ranked = List.filled_by(group.size, at => at).sorted_by(at => -magnitude(group[at]))
  List.filled_by(group.size, at => if ranked.first_items(2).has(at) { group[at] } else { 0 })
}

// Prunes the groups that the order makes, and leaves each weight in its own column.
pub fn prune(rows: Rows, order: [Int]) -> Rows {
  rows.map(row => {
    var pruned = copy row
    for group in order.chunks(4) {
      for at, weight in prune_group(group.map(column => row[column])) { pruned[group[at]] = weight }
    }

    pruned
  })
}

// The total magnitude that's discarded from the groups that the order makes.
pub fn loss(rows: Rows, order: [Int]) -> Int {
  var lost = 0
  for row in rows {
    for group in order.chunks(4) {
      sizes = group.map(column => magnitude(row[column])).sorted()
      lost += sizes.first_items(max(sizes.size - 2, 0)).sum()
    }
  }

  lost
}

// How much less is lost if the columns in two places of different groups are exchanged.
pub fn gain(rows: Rows, order: [Int], one: Int, other: Int) -> Int {
  var swapped = copy order
  swapped.swap(one, other)
  [one, other].sum(
    place => loss(rows, group_at(order, place)) - loss(rows, group_at(swapped, place))
  )
}

fn group_at(order: [Int], place: Int) -> [Int] { order[place / 4 * 4..].first_items(4) }

// The most that any one swap would gain, or 0 if none is useful.
pub fn best_gain(rows: Rows, order: [Int]) -> Int {
  var best = 0
  for one in 0..order.size {
    for other in 0..one / 4 * 4 { best = max(best, gain(rows, order, one, other)) }
  }

  best
}
