// What one sweep over a block's quads adds up, and why none of its sums wraps.
part of prices

// The probe's group, and a block that it may swap with. Seats are numbered by their flips.
spec data Pairing { aim: Aim, others: List<Quad>, costs: Lanes }

spec fn Pricer.aim(self) -> Aim {
  Aim { quads: @grid.block(@probe.place / block_width), lane: @probe.place % block_width }
}

spec fn Pricer.is_aimed(self) -> Bool {
  @is_valid() and @probe.place < @grid.costs.size * block_width and @probe.is_aimed(@aim())
}

spec fn Pricer.pairing(self, block: Int) -> Pairing {
  Pairing {
    aim: @aim(),
    others: @grid.block(block),
    costs: @grid.costs.get(block) else [0; block_width],
  }
}

spec fn Pairing.is_valid(self) -> Bool {
  opaque
  @aim.is_valid()
    and @others.size == @aim.quads.size
    and is_bounded(@others)
    and every cost in @costs { -max_cost <= cost <= max_cost }
}

spec fn Pairing.incoming(self, flip: Int, lane: Int, quads: Int) -> Int {
  cost_of(magnitudes_of(@others, lane), @aim.caps(flip), quads)
}

spec fn Pairing.outgoing(self, flip: Int, lane: Int, quads: Int) -> Int {
  cost_of(@aim.magnitudes(flip), caps_of(@others, lane), quads)
}

spec fn Pairing.difference(self, flip: Int, lane: Int, start: Int, end: Int) -> Int {
  @incoming(flip, lane, end)
    - @incoming(0, lane, end)
    - (@incoming(flip, lane, start) - @incoming(0, lane, start))
}

spec fn is_zero(seats: Seats) -> Bool {
  every seat in 0..group_size {
    every k in 0..block_width { seats[seat][k] == 0 }
  }
}

// The direct costs are exact for some quads, and the differences for those in finished stretches.
spec fn Pairing.has_sums(
  self,
  incoming: Seats,
  outgoing: Seats,
  quads: Int,
  finished: Int,
  halves: Halves,
) -> Bool {
  opaque
  every flip in 0..group_size {
    every k in 0..block_width {
      @has_sum(incoming, outgoing, quads, finished, halves, flip, k)
    }
  }
}

spec fn Pairing.has_sum(
  self,
  incoming: Seats,
  outgoing: Seats,
  quads: Int,
  finished: Int,
  halves: Halves,
  flip: Int,
  k: Int,
) -> Bool {
  require 0 <= flip < group_size, 0 <= k < block_width

  direct = if halves is :both { @incoming(0, k, quads) } else { 0 }
  incoming[flip][k]
      == (if flip == 0 { direct } else { @incoming(flip, k, finished) - @incoming(0, k, finished) })
    and outgoing[flip][k]
      == (if halves is :both or flip == 0 { @outgoing(flip, k, quads) } else { 0 }) - @costs[k]
}

spec fn Pairing.has_carried(self, near: Lanes, far: Lanes, start: Int, end: Int) -> Bool {
  every k in 0..block_width {
    near[k] == @difference(1, k, start, end) + radix * @difference(2, k, start, end)
      and far[k] == @difference(2, k, start, end) + radix * @difference(3, k, start, end)
  }
}

proof fn quad_is_paired(pricer: Pricer, first_block: Int, b: Int, quad: Int) {
  spec (pairing, size) = (pricer.pairing(first_block + b), pricer.grid.per_block)

  require pricer.is_aimed(),
    first_block >= 0,
    b >= 0,
    first_block + b < pricer.grid.costs.size,
    0 <= quad < size

  claim pairing.is_valid(), pairing.others.size == size
  claim pricer.grid.quads.get(first_block * size + b * size + quad) == pairing.others[quad]
}

proof fn sums_begin(pricer: Pricer, block: Int, incoming: Seats, outgoing: Seats, halves: Halves) {
  require pricer.is_aimed(), 0 <= block < pricer.grid.costs.size, is_zero(incoming)
  require every seat in 0..group_size {
    every k in 0..block_width { outgoing[seat][k] == 0 -% pricer.grid.costs[block][k] }
  }

  claim pricer.pairing(block).has_sums(incoming, outgoing, 0, 0, halves)
}

proof fn flips_are_beside(lane: Int, flip: Int) {
  require 0 <= lane < block_width, 0 <= flip < group_size
  claim lane ^ flip == beside(lane, flip),
    (lane ^ flip) & 3 == beside(lane, flip) % group_size,
    0 <= beside(lane, flip) < block_width
}

spec fn is_kept_half_added(
  incoming_before: Seats,
  outgoing_before: Seats,
  incoming: Seats,
  outgoing: Seats,
  own: Quad,
  other: Quad,
  lane: Int,
) -> Bool {
  require 0 <= lane < block_width

  is_lesser_added(incoming_before[0], incoming[0], other.magnitudes, repeated(own.caps, lane))
    and outgoing[0] == outgoing_before[0]
    and every flip in 1..group_size {
      incoming[flip] == incoming_before[flip]
        and is_lesser_added(
          outgoing_before[flip],
          outgoing[flip],
          other.caps,
          repeated(own.magnitudes, beside(lane, flip)),
        )
    }
}

spec fn are_costs_added(
  incoming_before: Seats,
  outgoing_before: Seats,
  incoming: Seats,
  outgoing: Seats,
  own: Quad,
  other: Quad,
  lane: Int,
  halves: Halves,
) -> Bool {
  require 0 <= lane < block_width

  every flip in 0..group_size {
    (if halves is :both and flip == 0 {
      is_lesser_added(incoming_before[0], incoming[0], other.magnitudes, repeated(own.caps, lane))
    } else {
      incoming[flip] == incoming_before[flip]
    })
      and if halves is :both or flip == 0 {
        is_lesser_added(
          outgoing_before[flip],
          outgoing[flip],
          other.caps,
          repeated(own.magnitudes, beside(lane, flip)),
        )
      } else {
        outgoing[flip] == outgoing_before[flip]
      }
  }
}

proof fn sums_grow(
  pairing: Pairing,
  incoming_before: Seats,
  outgoing_before: Seats,
  incoming: Seats,
  outgoing: Seats,
  start: Int,
  quad: Int,
  halves: Halves,
) {
  spec aim = pairing.aim

  require pairing.is_valid(),
    0 <= aim.lane < block_width,
    0 <= quad < aim.quads.size,
    quad < pairing.others.size
  require pairing.has_sums(incoming_before, outgoing_before, quad, start, halves)
  require are_costs_added(
    incoming_before,
    outgoing_before,
    incoming,
    outgoing,
    aim.quads[quad],
    pairing.others[quad],
    aim.lane,
    halves,
  )

  claim pairing.has_sums(incoming, outgoing, quad + 1, start, halves)

  prove every flip in 0..group_size {
    every k in 0..block_width {
      pairing.has_sum(incoming, outgoing, quad + 1, start, halves, flip, k)
    }
  } by {
    costs_grow(pairing, quad, flip, k)
  }
}

proof fn costs_grow(pairing: Pairing, quad: Int, flip: Int, k: Int) {
  spec aim = pairing.aim

  require pairing.is_valid(),
    0 <= aim.lane < block_width,
    0 <= quad < aim.quads.size,
    quad < pairing.others.size
  require 0 <= flip < group_size, 0 <= k < block_width

  claim pairing.incoming(0, k, quad + 1)
    == pairing.incoming(0, k, quad)
      + lesser_sum(pairing.others[quad].magnitudes, repeated(aim.quads[quad].caps, aim.lane), k)
  claim pairing.outgoing(flip, k, quad + 1)
    == pairing.outgoing(flip, k, quad) + lesser_sum(
      pairing.others[quad].caps,
      repeated(aim.quads[quad].magnitudes, beside(aim.lane, flip)),
      k,
    )

  (own, other, lane) = (aim.quads[quad], pairing.others[quad], beside(aim.lane, flip))
  cost_grows(
    other.magnitudes,
    repeated(own.caps, aim.lane),
    k,
    magnitudes_of(pairing.others, k),
    aim.caps(0),
    quad,
  )
  cost_grows(
    repeated(own.magnitudes, lane),
    other.caps,
    k,
    aim.magnitudes(flip),
    caps_of(pairing.others, k),
    quad,
  )
}

// In one row, an excess times a factor is one difference plus 64 times the next.
proof fn excess_is_difference(size: u8, lanes: Four, caps: Four) {
  spec excess = min(size, lanes.b).saturating_sub(lanes.a)
  spec (a, b, c, d) =
    (Int(min(size, caps.a)), Int(min(size, caps.b)), Int(min(size, caps.c)), Int(min(size, caps.d)))

  require caps.is_paired(), are_lanes_for(lanes, caps)

  claim product(excess, lanes.c) == (b - a) + radix * (c - a),
    product(excess, lanes.d) == (c - a) + radix * (d - a)
}

spec fn Pairing.row_difference(self, flip: Int, lane: Int, row: Int) -> Int {
  row_cost(magnitudes_of(@others, lane), @aim.caps(flip), row)
    - row_cost(magnitudes_of(@others, lane), @aim.caps(0), row)
}

proof fn row_is_carried(pairing: Pairing, lanes: [u8], end: Int, quad: Int, k: Int) {
  spec (lane, row) = (k / 4, 4 * quad + k % 4)

  require pairing.is_valid(),
    0 <= quad < end <= pairing.others.size,
    0 <= k < vector_size,
    end * group_bytes <= lanes.size
  require pairing.aim.has_lanes(lanes, pairing.others.size)

  claim excess_product(
    pairing.others[quad].magnitudes,
    lanes[..end * group_bytes],
    quad,
    near_lane,
    k,
  ) == pairing.row_difference(1, lane, row) + radix * pairing.row_difference(2, lane, row)
  claim excess_product(
    pairing.others[quad].magnitudes,
    lanes[..end * group_bytes],
    quad,
    far_lane,
    k,
  ) == pairing.row_difference(2, lane, row) + radix * pairing.row_difference(3, lane, row)

  row_is_paired(pairing.aim, row)
  size = value(magnitudes_of(pairing.others, lane), row)
  excess_is_difference(size, four_at(lanes, row / 4 * group_bytes + row % 4), pairing.aim.row(row))
}

proof fn quad_differs(pairing: Pairing, flip: Int, lane: Int, quad: Int) {
  require quad >= 0
  claim pairing.difference(flip, lane, quad, quad + 1)
    == pairing.row_difference(flip, lane, 4 * quad)
      + pairing.row_difference(flip, lane, 4 * quad + 1)
      + pairing.row_difference(flip, lane, 4 * quad + 2)
      + pairing.row_difference(flip, lane, 4 * quad + 3)
}

proof fn carried_grow(
  pairing: Pairing,
  near_before: Lanes,
  far_before: Lanes,
  near: Lanes,
  far: Lanes,
  lanes: [u8],
  start: Int,
  quad: Int,
  end: Int,
) {
  require pairing.is_valid(),
    0 <= start <= quad < end <= pairing.others.size,
    end - start <= max_stretch_quads,
    end * group_bytes <= lanes.size
  require pairing.aim.has_lanes(lanes, pairing.others.size),
    pairing.has_carried(near_before, far_before, start, quad)
  require are_excesses_added(
    near_before,
    near,
    pairing.others[quad].magnitudes,
    lanes[..end * group_bytes],
    quad,
    near_lane,
  )
  require are_excesses_added(
    far_before,
    far,
    pairing.others[quad].magnitudes,
    lanes[..end * group_bytes],
    quad,
    far_lane,
  )
  claim pairing.has_carried(near, far, start, quad + 1)

  prove every k in 0..block_width {
    near[k]
        == pairing.difference(1, k, start, quad + 1)
          + radix * pairing.difference(2, k, start, quad + 1)
      and far[k]
        == pairing.difference(2, k, start, quad + 1)
          + radix * pairing.difference(3, k, start, quad + 1)
  } by {
    differences_are_small(pairing, k, start, quad)
    quad_is_carried(pairing, lanes, end, quad, k)
  }
}

proof fn quad_is_carried(pairing: Pairing, lanes: [u8], end: Int, quad: Int, lane: Int) {
  require pairing.is_valid(),
    0 <= quad < end <= pairing.others.size,
    0 <= lane < block_width,
    end * group_bytes <= lanes.size
  require pairing.aim.has_lanes(lanes, pairing.others.size)
  claim excess_sum(
    pairing.others[quad].magnitudes,
    lanes[..end * group_bytes],
    quad,
    near_lane,
    lane,
  )
    == pairing.difference(1, lane, quad, quad + 1)
      + radix * pairing.difference(2, lane, quad, quad + 1)
  claim excess_sum(
    pairing.others[quad].magnitudes,
    lanes[..end * group_bytes],
    quad,
    far_lane,
    lane,
  )
    == pairing.difference(2, lane, quad, quad + 1)
      + radix * pairing.difference(3, lane, quad, quad + 1)

  row_is_carried(pairing, lanes, end, quad, 4 * lane)
  row_is_carried(pairing, lanes, end, quad, 4 * lane + 1)
  row_is_carried(pairing, lanes, end, quad, 4 * lane + 2)
  row_is_carried(pairing, lanes, end, quad, 4 * lane + 3)
  quad_differs(pairing, 2, lane, quad)
  quad_differs(pairing, 3, lane, quad)
}

proof fn cost_rises_slowly(magnitudes: [u8], caps: [u8], start: Int, end: Int) {
  require 0 <= start <= end
  decreases end
  claim 0
    <= cost_of(magnitudes, caps, end) - cost_of(magnitudes, caps, start)
    <= 128 * quad_height * (end - start)

  if start < end { cost_rises_slowly(magnitudes, caps, start, end - 1) }
}

proof fn differences_are_small(pairing: Pairing, lane: Int, start: Int, end: Int) {
  spec limit = 128 * quad_height * max_stretch_quads

  require 0 <= start <= end <= start + max_stretch_quads

  claim every flip in 1..group_size {
    -limit <= pairing.difference(flip, lane, start, end) <= limit
  } by {
    cost_rises_slowly(magnitudes_of(pairing.others, lane), pairing.aim.caps(flip), start, end)
    cost_rises_slowly(magnitudes_of(pairing.others, lane), pairing.aim.caps(0), start, end)
  }
}

// Whatever the magnitudes are, a difference can't outrun the lead of one column of caps over the
// other.
proof fn lead_limits_difference(magnitudes: [u8], one: [u8], other: [u8], start: Int, end: Int) {
  require 0 <= start <= end
  decreases end
  claim cost_of(magnitudes, one, end)
      - cost_of(magnitudes, other, end)
      - (cost_of(magnitudes, one, start) - cost_of(magnitudes, other, start))
    <= lead_of(one, other, end) - lead_of(one, other, start)

  if start < end {
    lead_limits_difference(magnitudes, one, other, start, end - 1)
  }
}

proof fn stretch_ends(
  pairing: Pairing,
  stretch: Stretch,
  start: Int,
  near: Lanes,
  far: Lanes,
  before: Seats,
  incoming: Seats,
  outgoing: Seats,
  halves: Halves,
) {
  spec end = stretch.end

  require end <= max_quads,
    pairing.aim.is_short(start, end, stretch.most),
    pairing.has_carried(near, far, start, end)
  require pairing.has_sums(before, outgoing, end, start, halves), incoming[0] == before[0]
  require every k in 0..block_width {
    (first, second, third) = stretch.differences(near[k], far[k])
    incoming[1][k] == before[1][k] +% first
      and incoming[2][k] == before[2][k] +% second
      and incoming[3][k] == before[3][k] +% third
  }

  claim pairing.has_sums(incoming, outgoing, end, end, halves)

  prove every k in 0..block_width {
    (first, second, third) = stretch.differences(near[k], far[k])
    first == pairing.difference(1, k, start, end)
      and second == pairing.difference(2, k, start, end)
      and third == pairing.difference(3, k, start, end)
  } by {
    differences_are_small(pairing, k, start, end)
    lead_limits_difference(
      magnitudes_of(pairing.others, k),
      pairing.aim.caps(1),
      pairing.aim.caps(0),
      start,
      end,
    )
    lead_limits_difference(
      magnitudes_of(pairing.others, k),
      pairing.aim.caps(0),
      pairing.aim.caps(1),
      start,
      end,
    )
    differences_come_back(
      stretch,
      near[k],
      far[k],
      pairing.difference(1, k, start, end),
      pairing.difference(2, k, start, end),
      pairing.difference(3, k, start, end),
    )
  }
}
