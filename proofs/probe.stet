// What a probe holds once it's aimed, and why its two sums carry three differences.
part of prices

// The block that a probe's place is in, and the place's lane there.
spec data Aim { quads: List<Quad>, lane: Int }

spec fn Aim.caps(self, flip: Int) -> Column { caps_of(@quads, beside(@lane, flip)) }
spec fn Aim.magnitudes(self, flip: Int) -> Column { magnitudes_of(@quads, beside(@lane, flip)) }

spec fn Aim.is_valid(self) -> Bool {
  0 <= @lane < block_width and @quads.size <= max_quads and is_bounded(@quads) and has_caps(@quads)
}

// One row's bytes in the four lanes of a group.
spec data Four { a: u8, b: u8, c: u8, d: u8 }

spec fn four_at(bytes: [u8], at: Int) -> Four {
  Four {
    a: value(bytes, at),
    b: value(bytes, at + 4),
    c: value(bytes, at + 8),
    d: value(bytes, at + 12),
  }
}

spec fn Aim.row(self, row: Int) -> Four {
  Four {
    a: value(@caps(0), row),
    b: value(@caps(1), row),
    c: value(@caps(2), row),
    d: value(@caps(3), row),
  }
}

// Two of a row's caps are low, and two are high.
spec fn Four.is_paired(self) -> Bool {
  (@a == @b and @c == @d) or (@a == @c and @b == @d) or (@a == @d and @b == @c)
}

proof fn row_is_paired(aim: Aim, row: Int) {
  spec caps = aim.row(row)

  require aim.is_valid()

  claim caps.is_paired(), caps.a <= 128, caps.b <= 128, caps.c <= 128, caps.d <= 128

  (a, b, c, d) = (
    value(aim.magnitudes(0), row),
    value(aim.magnitudes(1), row),
    value(aim.magnitudes(2), row),
    value(aim.magnitudes(3), row),
  )
  prove every flip in 0..group_size { value(aim.magnitudes(flip), row) <= 128 }

  seats_are_beside(aim.lane)
  prove every flip in 0..group_size {
    aim.caps(flip) == caps_for(aim.quads, beside(aim.lane, flip))
  }

  prove caps.a == middle(b, c, d)
  prove caps.b == middle(a, d, c)
}

proof fn seats_are_beside(place: Int) {
  require place >= 0
  claim every flip in 0..group_size {
    beside(place, flip) / group_size == place / group_size and beside(place, flip) >= 0
  }

  claim beside(beside(place, 1), 1) == place,
    beside(beside(place, 1), 2) == beside(place, 3),
    beside(beside(place, 1), 3) == beside(place, 2)
  claim beside(beside(place, 2), 1) == beside(place, 3),
    beside(beside(place, 2), 2) == place,
    beside(beside(place, 2), 3) == beside(place, 1)
  claim beside(beside(place, 3), 1) == beside(place, 2),
    beside(beside(place, 3), 2) == beside(place, 1),
    beside(beside(place, 3), 3) == place
}

spec fn sign_of(cap: u8, own: u8) -> Int {
  if cap > own { 1 } else if cap < own { -1 } else { 0 }
}

// Whether these are the low cap, the high cap and the two factors for a row's caps.
spec fn are_lanes_for(lanes: Four, caps: Four) -> Bool {
  opaque
  if caps.is_paired() {
    lanes.a == min(min(caps.a, caps.b), caps.c)
      and lanes.b == max(max(caps.a, caps.b), caps.c)
      and i8.wrap(lanes.c) == sign_of(caps.b, caps.a) + radix * sign_of(caps.c, caps.a)
      and i8.wrap(lanes.d) == sign_of(caps.c, caps.a) + radix * sign_of(caps.d, caps.a)
  } else {
    true
  }
}

proof fn row_has_lanes(
  caps: Vector,
  low: Vector,
  high: Vector,
  is_high: Vector,
  signs: Vector,
  factors: Vector,
  lanes: Vector,
  at: Int,
) {
  require 0 <= at < vector_size, at % group_bytes < quad_height
  require every k in 0..vector_size { low[k] == min(min(caps[k], caps[k ^ 4]), caps[k ^ 8]) }
  require every k in 0..vector_size { high[k] == max(max(caps[k], caps[k ^ 4]), caps[k ^ 8]) }
  require every k in 0..vector_size {
    is_high[k] == if caps[k] == low[k] { 0 } else { 1 }
  }

  require every k in 0..vector_size { signs[k] == is_high[k] -% is_high[k & ~12] }
  require every k in 0..vector_size {
    factors[k] == signs[(k & 48) | ((k + 12) & 15)] +% (signs[k] <<% radix_bits)
  }

  require four_at(lanes, at)
    == Four { a: low[at], b: high[at + 4], c: factors[at + 8], d: factors[at + 12] }
  claim are_lanes_for(four_at(lanes, at), four_at(caps, at))

  bytes_are_beside(at)
  prove signs[at + 4] == is_high[at + 4] -% is_high[at]
    and signs[at + 8] == is_high[at + 8] -% is_high[at]
    and signs[at + 12] == is_high[at + 12] -% is_high[at]
  factor_is_signed(is_high[at], is_high[at + 8], is_high[at + 12])
}

proof fn bytes_are_beside(at: Int) {
  require 0 <= at < vector_size, at % group_bytes < quad_height
  claim at ^ 4 == at + 4, at ^ 8 == at + 8, (at + 4) ^ 4 == at, (at + 4) ^ 8 == at + 12
  claim (at + 8) ^ 4 == at + 12,
    (at + 8) ^ 8 == at,
    (at + 12) ^ 4 == at + 8,
    (at + 12) ^ 8 == at + 4
  claim (at + 4) & ~12 == at, (at + 8) & ~12 == at, (at + 12) & ~12 == at
  claim ((at + 8) & 48) | ((at + 20) & 15) == at + 4, ((at + 12) & 48) | ((at + 24) & 15) == at + 8
}

proof fn factor_is_signed(own: u8, one: u8, other: u8) {
  require own <= 1, one <= 1, other <= 1
  claim i8.wrap((one -% own) +% ((other -% own) <<% radix_bits))
    == (one - own) + radix * (other - own)
}

spec fn Aim.has_lanes(self, lanes: [u8], quads: Int) -> Bool {
  every row in 0..quads * quad_height {
    are_lanes_for(four_at(lanes, row / 4 * group_bytes + row % 4), @row(row))
  }
}

spec fn cap_in(quads: [Quad], at: Int, k: Int) -> u8 {
  if quads.get(at) is some(quad) { value(quad.caps, k) } else { 0 }
}

// Whether a vector has the group's caps for four quads, each beginning with the probe's place.
spec fn Aim.has_vector(self, caps: Vector, first: Int) -> Bool {
  every quad in 0..quads_per_vector {
    every row in 0..quad_height {
      four_at(caps, quad * group_bytes + row) == @row((first + quad) * quad_height + row)
    }
  }
}

proof fn caps_are_gathered(aim: Aim, first: Int, by_seat: Vector, caps: Vector) {
  spec at = aim.lane / group_size * group_bytes

  require 0 <= aim.lane < block_width, first >= 0
  require every k in 0..vector_size {
    by_seat[k] == cap_in(aim.quads, first + k / group_bytes, at + k % group_bytes)
  }

  require every k in 0..vector_size {
    caps[k] == by_seat[Int((u8(k) ^ u8(aim.lane % group_size * quad_height)) & 63)]
  }

  claim aim.has_vector(caps, first)

  prove every k in 0..vector_size {
    caps[k] == value(aim.caps(k / 4 % 4), (first + k / group_bytes) * quad_height + k % 4)
  } by {
    seat = beside(aim.lane, k / 4 % 4) % group_size
    prove Int((u8(k) ^ u8(aim.lane % group_size * quad_height)) & 63)
      == k / group_bytes * group_bytes + seat * 4 + k % 4
  }
}

proof fn lanes_grow(aim: Aim, before: [u8], after: [u8], first: Int, caps: Vector, made: Vector) {
  spec start = first * group_bytes

  require first >= 0, aim.has_lanes(before, first), aim.has_vector(caps, first)
  require every quad in 0..quads_per_vector {
    every row in 0..quad_height {
      are_lanes_for(
        four_at(made, quad * group_bytes + row),
        four_at(caps, quad * group_bytes + row),
      )
    }
  }

  require every at in 0..start { value(after, at) == value(before, at) }
  require every at in start..start + vector_size { value(after, at) == made[at - start] }

  claim aim.has_lanes(after, first + quads_per_vector)

  prove every row in 0..(first + quads_per_vector) * quad_height {
    are_lanes_for(four_at(after, row / 4 * group_bytes + row % 4), aim.row(row))
  } by {
    if row < first * quad_height {
      prove four_at(after, row / 4 * group_bytes + row % 4)
        == four_at(before, row / 4 * group_bytes + row % 4)
    } else {
      prove four_at(after, row / 4 * group_bytes + row % 4)
        == four_at(made, (row / 4 - first) * group_bytes + row % 4)
      prove aim.row(row) == four_at(caps, (row / 4 - first) * group_bytes + row % 4)
    }
  }
}

// How far one column of caps is above another, in one quad and in the first few.
spec fn row_lead(one: [u8], other: [u8], row: Int) -> Int {
  max(value(one, row) - value(other, row), 0)
}

spec fn quad_lead(one: [u8], other: [u8], quad: Int) -> Int {
  row_lead(one, other, 4 * quad)
    + row_lead(one, other, 4 * quad + 1)
    + row_lead(one, other, 4 * quad + 2)
    + row_lead(one, other, 4 * quad + 3)
}

spec fn lead_of(one: [u8], other: [u8], quads: Int) -> Int {
  if quads <= 0 {
    0
  } else {
    lead_of(one, other, quads - 1) + quad_lead(one, other, quads - 1)
  }
}

// How far below and above zero the first few quads can take the first difference.
spec fn Aim.fall(self, quads: Int) -> Int { lead_of(@caps(0), @caps(1), quads) }
spec fn Aim.rise(self, quads: Int) -> Int { lead_of(@caps(1), @caps(0), quads) }

spec fn byte_lead(caps: Vector, one: Int, other: Int) -> Int {
  max(value(caps, one) - value(caps, other), 0)
}

spec fn lane_lead(caps: Vector, one: Int, other: Int) -> Int {
  byte_lead(caps, one, other)
    + byte_lead(caps, one + 1, other + 1)
    + byte_lead(caps, one + 2, other + 2)
    + byte_lead(caps, one + 3, other + 3)
}

spec fn leads_in(caps: Vector, one: Int, other: Int) -> Int {
  opaque
  lane_lead(caps, one, other)
    + lane_lead(caps, one + 16, other + 16)
    + lane_lead(caps, one + 32, other + 32)
    + lane_lead(caps, one + 48, other + 48)
}

proof fn reach_is_right(aim: Aim, first: Int, caps: Vector) {
  spec (fall, rise, end) = (leads_in(caps, 0, 4), leads_in(caps, 4, 0), first + quads_per_vector)

  require aim.is_valid(), 0 <= first < aim.quads.size, aim.has_vector(caps, first)

  claim aim.fall(end) == aim.fall(first) + fall, aim.rise(end) == aim.rise(first) + rise
  claim fall >= 0, rise >= 0, fall + rise <= 2048
  claim if end > aim.quads.size {
    aim.fall(end) == aim.fall(aim.quads.size) and aim.rise(end) == aim.rise(aim.quads.size)
  }

  prove every quad in 0..quads_per_vector {
    (down, up) =
      (lane_lead(caps, 16 * quad, 16 * quad + 4), lane_lead(caps, 16 * quad + 4, 16 * quad))
    aim.fall(first + quad + 1) == aim.fall(first + quad) + down
      and aim.rise(first + quad + 1) == aim.rise(first + quad) + up
      and down >= 0
      and up >= 0
      and down + up <= (if first + quad < aim.quads.size { 512 } else { 0 })
  } by {
    quad_reaches(aim, first, caps, quad)
  }
}

proof fn quad_reaches(aim: Aim, first: Int, caps: Vector, quad: Int) {
  spec (down, up) =
    (lane_lead(caps, 16 * quad, 16 * quad + 4), lane_lead(caps, 16 * quad + 4, 16 * quad))

  require aim.is_valid(), first >= 0, 0 <= quad < quads_per_vector, aim.has_vector(caps, first)

  claim aim.fall(first + quad + 1) == aim.fall(first + quad) + down,
    aim.rise(first + quad + 1) == aim.rise(first + quad) + up
  claim down >= 0, up >= 0, down + up <= (if first + quad < aim.quads.size { 512 } else { 0 })

  prove every row in 0..quad_height {
    (at, whole) = (16 * quad + row, 4 * (first + quad) + row)
    byte_lead(caps, at, at + 4) == row_lead(aim.caps(0), aim.caps(1), whole)
      and byte_lead(caps, at + 4, at) == row_lead(aim.caps(1), aim.caps(0), whole)
      and byte_lead(caps, at, at + 4) + byte_lead(caps, at + 4, at)
        <= (if first + quad < aim.quads.size { 128 } else { 0 })
  } by {
    prove four_at(caps, 16 * quad + row) == aim.row(4 * (first + quad) + row)
    row_is_paired(aim, 4 * (first + quad) + row)
  }
}

// Whether some quads are few enough, and their caps close enough, to make a stretch.
spec fn Aim.is_short(self, start: Int, end: Int, most: Int) -> Bool {
  0 <= start <= end <= start + max_stretch_quads
    and most == @rise(end) - @rise(start)
    and most + @fall(end) - @fall(start) < radix * radix
}

spec fn start_of(stretches: [Stretch], at: Int) -> Int {
  if stretches.get(at - 1) is some(earlier) { earlier.end } else { 0 }
}

spec fn Aim.has_stretches(self, stretches: [Stretch], end: Int) -> Bool {
  start_of(stretches, stretches.size) == end and every at, stretch in stretches {
    @is_short(start_of(stretches, at), stretch.end, stretch.most)
  }
}

spec fn Probe.is_aimed(self, aim: Aim) -> Bool {
  aim.is_valid()
    and aim.has_lanes(@lanes, aim.quads.size)
    and aim.has_stretches(@stretches, aim.quads.size)
}

// What one of a quad's bytes adds to the sum that takes its factors from this lane.
spec fn excess_product(magnitudes: Vector, lanes: [u8], quad: Int, factors: Int, k: Int) -> Int {
  at = quad * group_bytes + k % quad_height
  product(
    min(value(magnitudes, k), value(lanes, at + 4)).saturating_sub(value(lanes, at)),
    value(lanes, at + 4 * factors),
  )
}

spec fn excess_sum(magnitudes: Vector, lanes: [u8], quad: Int, factors: Int, lane: Int) -> Int {
  opaque

  claim -(1 << 17) < result < 1 << 17

  excess_product(magnitudes, lanes, quad, factors, 4 * lane)
    + excess_product(magnitudes, lanes, quad, factors, 4 * lane + 1)
    + excess_product(magnitudes, lanes, quad, factors, 4 * lane + 2)
    + excess_product(magnitudes, lanes, quad, factors, 4 * lane + 3)
}

spec fn are_excesses_added(
  before: Lanes,
  after: Lanes,
  magnitudes: Vector,
  lanes: [u8],
  quad: Int,
  factors: Int,
) -> Bool {
  every lane in 0..block_width {
    if -(1 << 30) <= before[lane] <= 1 << 30 {
      after[lane] == before[lane] + excess_sum(magnitudes, lanes, quad, factors, lane)
    }
  }
}

proof fn excesses_are_right(
  excesses: Vector,
  copies: Vector,
  magnitudes: Vector,
  lanes: [u8],
  quad: Int,
  factors: Int,
) {
  require every k in 0..vector_size {
    product(excesses[k], copies[k]) == excess_product(magnitudes, lanes, quad, factors, k)
  }

  claim every lane in 0..block_width {
    lane_products(excesses, copies, lane) == excess_sum(magnitudes, lanes, quad, factors, lane)
  }
}
