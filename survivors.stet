// Chooses the two weights that survive in a group of four.

pub const group_size = 4

pub type Position = u8 where it < group_size

// The survivors of one group, in the order in which they stood there.
pub data Pair { first: i8, second: i8, first_position: Position, second_position: Position }

// Whether a group could hold this pair, if the table ends after this many more columns. A weight in
// a column that isn't there would be multiplied by a stray input, so it has to be zero.
pub fn Pair.fits(self, columns: Int) -> Bool {
  @first_position < @second_position
    and @first_position < columns
    and (@second_position < columns or @second == 0)
}

// The survivors of one row, with an item for each group. A group's positions take four bits: the
// first survivor's are the low two, and the second's are the high two.
pub data RowPairs { firsts: List<i8>, seconds: List<i8>, positions: List<u8> }
  where seconds.size == firsts.size, positions.size == firsts.size

// What a row of zeros is pruned to: each group keeps its first two.
pub fn RowPairs.zeros(groups: Size) -> RowPairs {
  claim result.firsts.size == groups, every pair in result.list() { pair == zero_pair }

  RowPairs {
    firsts: List.filled(groups, i8(0)),
    seconds: List.filled(groups, i8(0)),
    positions: List.filled(groups, u8(0b01_00)),
  }
}

pub inline fn RowPairs.get(self, group: Size) -> Pair {
  require group < @firsts.size

  Pair {
    first: @firsts[group],
    second: @seconds[group],
    first_position: @positions[group] & 3,
    second_position: (@positions[group] >> 2) & 3,
  }
}

pub spec fn RowPairs.list(self) -> [Pair] {
  opaque

  claim result.size == @firsts.size
  claim every group in 0..result.size { result[group] == @get(group) }

  range_list(0, @firsts.size).map(group => @get(group))
}

pub spec fn are_in_order(pairs: [Pair]) -> Bool {
  every pair in pairs { pair.is_in_order() }
}

pub spec fn Pair.is_in_order(self) -> Bool { @first_position < @second_position }

// What a group of zeros keeps.
pub const zero_pair = Pair { first: 0, second: 0, first_position: 0, second_position: 1 }

// Whether a row of this many columns could hold these pairs. Any groups past its end are zeros.
pub spec fn all_fit(pairs: [Pair], columns: Size) -> Bool {
  opaque

  claim if result { are_in_order(pairs) }

  every group, pair in pairs {
    if group * group_size < columns {
      pair.fits(columns - group * group_size)
    } else {
      pair == zero_pair
    }
  }
}

// What a row's survivors leave in one of its places.
pub spec fn weight_in(pairs: [Pair], place: Int) -> i8 {
  if pairs.get(place / group_size) is some(pair) and place >= 0 {
    pair.weight_at(Position(place % group_size))
  } else {
    0
  }
}

// A network of four comparisons, with no branches. The first two order each half of the group, and
// the other two ask whether the loser of a half still beats the winner of the other half.
inline fn two_largest(a: i8, b: i8, c: i8, d: i8) -> Pair {
  claim result.is_best_of([a, b, c, d])

  a_wins = a.abs() >= b.abs()
  c_wins = c.abs() >= d.abs()
  keeps_left = min(a.abs(), b.abs()) >= max(c.abs(), d.abs())
  keeps_right = min(c.abs(), d.abs()) > max(a.abs(), b.abs())

  first_is_a = keeps_left | a_wins
  second_is_c = c_wins & (not keeps_right)
  Pair {
    first: if keeps_right { c } else if first_is_a { a } else { b },
    second: if keeps_left { b } else if second_is_c { c } else { d },
    first_position: if keeps_right { 2 } else if first_is_a { 0 } else { 1 },
    second_position: if keeps_left { 1 } else if second_is_c { 2 } else { 3 },
  }
}

// Two different weights of the group are kept, as they were. No discarded weight is larger in
// magnitude than a kept one, and a tie goes to the earlier.
pub spec fn Pair.is_best_of(self, group: [i8; group_size]) -> Bool {
  first = Int(@first_position)
  second = Int(@second_position)
  first < second
    and @first == group[first]
    and @second == group[second]
    and every other in 0..group_size {
      other == first
        or other == second
        or (outweighs(group, first, other) and outweighs(group, second, other))
    }
}

// Whether one weight has the larger magnitude, or ties and comes first.
spec fn outweighs(group: [i8; group_size], kept: Int, other: Int) -> Bool {
  require 0 <= kept < group_size, 0 <= other < group_size

  lead = Int(group[kept]).abs() - Int(group[other]).abs()
  lead > 0 or (lead == 0 and kept < other)
}

pub spec fn group_of(row: [i8], group: Int) -> [i8; group_size] {
  require 0 <= group, (group + 1) * group_size <= row.size

  [row[4 * group], row[4 * group + 1], row[4 * group + 2], row[4 * group + 3]]
}

// Runs the network on every group of a row, with one group in each vector lane.
pub simd fn RowPairs.choose_from(edit self, row: [i8]) {
  require row.size == @firsts.size * group_size

  claim @firsts.size == old @firsts.size
  claim every group in 0..@firsts.size { @get(group).is_best_of(group_of(row, group)) }

  for group in 0..@firsts.size {
    at = group * group_size
    pair = two_largest(row[at], row[at + 1], row[at + 2], row[at + 3])
    @firsts[group] = pair.first
    @seconds[group] = pair.second
    @positions[group] = pair.first_position | (pair.second_position << 2)
  }
}

// Puts each survivor back in its place, with zeros between them.
pub simd fn RowPairs.spread_into(self, edit row: [i8]) {
  require row.size == @firsts.size * group_size
  claim every place, weight in row { weight == weight_in(@list(), place) }

  for group in 0..@firsts.size {
    pair = @get(group)
    at = group * group_size
    row[at] = pair.weight_at(0)
    row[at + 1] = pair.weight_at(1)
    row[at + 2] = pair.weight_at(2)
    row[at + 3] = pair.weight_at(3)
  }
}

pub inline fn Pair.weight_at(self, position: Position) -> i8 {
  if position == @first_position {
    @first
  } else if position == @second_position {
    @second
  } else {
    0
  }
}
