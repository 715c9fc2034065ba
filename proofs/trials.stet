// Why the trials have each swap's exact price, whether their kept halves are new or from the last
// round.
part of prices

pub spec fn Pricer.is_valid(self) -> Bool { @grid.is_valid() and @trials.size == @grid.costs.size }

spec fn seat_of(place: Int, flip: Int) -> Int {
  claim 0 <= result < group_size

  beside(place, flip).floor_mod(group_size)
}

// A seat's whole incoming cost, and its outgoing cost, from a sweep's sums and what was kept.
spec fn stored_incoming(kept: Trial, sums: Seats, lane: Int, flip: Int, k: Int) -> Int {
  require 0 <= flip < group_size, 0 <= k < block_width

  kept.incoming[seat_of(lane, 0)][k] + if flip == 0 { 0 } else { sums[flip][k] }
}

spec fn stored_outgoing(kept: Trial, outgoing: Seats, lane: Int, flip: Int, k: Int) -> Int {
  require 0 <= flip < group_size, 0 <= k < block_width

  if flip == 0 { outgoing[0][k] } else { kept.outgoing[seat_of(lane, flip)][k] }
}

// Neither term of a price is so large that adding them could wrap.
spec fn is_safe(kept: Trial, sums: Seats, outgoing: Seats, lane: Int) -> Bool {
  opaque
  every flip in 0..group_size {
    every k in 0..block_width {
      -max_cost <= stored_incoming(kept, sums, lane, flip, k) <= 3 * max_cost
        and -max_cost <= stored_outgoing(kept, outgoing, lane, flip, k) <= 2 * max_cost
    }
  }
}

// The first few flips have been stored, and the other seats are as they were.
spec fn is_stored(
  kept: Trial,
  trial: Trial,
  sums: Seats,
  outgoing: Seats,
  lane: Int,
  flips: Int,
) -> Bool {
  opaque
  every flip in 0..group_size {
    every k in 0..block_width {
      is_lane_stored(kept, trial, sums, outgoing, lane, flips, flip, k)
    }
  }
}

spec fn is_lane_stored(
  kept: Trial,
  trial: Trial,
  sums: Seats,
  outgoing: Seats,
  lane: Int,
  flips: Int,
  flip: Int,
  k: Int,
) -> Bool {
  require 0 <= flip < group_size, 0 <= k < block_width

  seat = seat_of(lane, flip)
  if flip < flips {
    trial.incoming[seat][k] == stored_incoming(kept, sums, lane, flip, k)
      and trial.outgoing[seat][k] == stored_outgoing(kept, outgoing, lane, flip, k)
  } else {
    trial.incoming[seat][k] == kept.incoming[seat][k]
      and trial.outgoing[seat][k] == kept.outgoing[seat][k]
  }
}

spec fn is_storing(
  kept: Trial,
  trial: Trial,
  sums: Seats,
  incoming: Seats,
  outgoing: Seats,
  lane: Int,
  flips: Int,
) -> Bool {
  if flips == 0 { return trial == kept and incoming == sums }
  is_stored(kept, trial, sums, outgoing, lane, flips)
    and incoming[0] == trial.incoming[seat_of(lane, 0)]
    and every flip in 0..group_size { flip < flips or incoming[flip] == sums[flip] }
}

spec fn is_seat_stored(
  before: Trial,
  trial: Trial,
  sums: Seats,
  incoming: Seats,
  outgoing: Seats,
  seat: Int,
  flip: Int,
) -> Bool {
  require 0 <= seat < group_size, 0 <= flip < group_size

  (every other in 0..group_size {
    (other == flip or incoming[other] == sums[other])
      and (other == seat
        or (trial.incoming[other] == before.incoming[other]
          and trial.outgoing[other] == before.outgoing[other]))
  })
    and incoming[flip] == trial.incoming[seat]
    and every k in 0..block_width {
      trial.incoming[seat][k]
          == (if flip > 0 { sums[flip][k] +% sums[0][k] } else { before.incoming[seat][k] })
        and trial.outgoing[seat][k]
          == if flip == 0 { outgoing[0][k] } else { before.outgoing[seat][k] }
    }
}

proof fn storing_goes_on(
  kept: Trial,
  before: Trial,
  trial: Trial,
  sums: Seats,
  so_far: Seats,
  incoming: Seats,
  outgoing: Seats,
  lane: Int,
  flip: Int,
) {
  require 0 <= lane < block_width, 0 <= flip < group_size, is_safe(kept, sums, outgoing, lane)
  require is_storing(kept, before, sums, so_far, outgoing, lane, flip)
  require is_seat_stored(before, trial, so_far, incoming, outgoing, seat_of(lane, flip), flip)
  claim is_storing(kept, trial, sums, incoming, outgoing, lane, flip + 1)
  claim every k in 0..block_width {
    fits(incoming[flip][k] + trial.outgoing[seat_of(lane, flip)][k])
  }

  prove every other in 0..group_size {
    every k in 0..block_width {
      is_lane_stored(kept, trial, sums, outgoing, lane, flip + 1, other, k)
    }
  }
}

// The two terms of the exact price for swapping two places' columns.
spec fn Grid.incoming(self, place: Int, other: Int) -> Int {
  cost_of(@magnitudes(other), @caps(place), @per_block)
}

spec fn Grid.outgoing(self, place: Int, other: Int) -> Int {
  cost_of(@magnitudes(place), @caps(other), @per_block) - @cost(other)
}

spec fn Trial.incoming_of(self, place: Int, other: Int) -> Int {
  @incoming[place.floor_mod(group_size)][other.floor_mod(block_width)]
}

spec fn Trial.outgoing_of(self, place: Int, other: Int) -> Int {
  @outgoing[place.floor_mod(group_size)][other.floor_mod(block_width)]
}

// The kept half, which a swap in this place doesn't change, is exact.
spec fn Grid.has_exact_half(self, place: Int, other: Int, trial: Trial) -> Bool {
  trial.incoming_of(place, other) == @incoming(place, other) and every flip in 1..group_size {
    trial.outgoing_of(beside(place, flip), other) == @outgoing(beside(place, flip), other)
  }
}

spec fn is_barred(place: Int, other: Int, trial: Trial) -> Bool {
  other / group_size == place / group_size
    and trial.incoming_of(place, other) == 2 * max_cost
    and every flip in 1..group_size { trial.outgoing_of(beside(place, flip), other) == max_cost }
}

// Whether a block can be retried for this place.
spec fn Grid.is_ready(self, place: Int, block: Int, trial: Trial) -> Bool {
  opaque
  every other in block * block_width..(block + 1) * block_width {
    @has_exact_half(place, other, trial) or is_barred(place, other, trial)
  }
}

// A swap with another group has its exact price, and one within the group can't gain.
spec fn Grid.has_price(self, place: Int, other: Int, trial: Trial) -> Bool {
  (incoming, outgoing) = (trial.incoming_of(place, other), trial.outgoing_of(place, other))
  fits(incoming + outgoing)
    and if other / group_size == place / group_size {
      incoming + outgoing >= @cost(place)
    } else {
      incoming == @incoming(place, other) and outgoing == @outgoing(place, other)
    }
}

spec fn Grid.is_tried(self, group: Int, block: Int, trial: Trial) -> Bool {
  opaque
  every place in group * group_size..(group + 1) * group_size {
    every other in block * block_width..(block + 1) * block_width {
      @has_price(place, other, trial)
    }
  }
}

spec fn Pricer.is_ready(self, block: Int) -> Bool {
  @trials.get(block) is some(trial) and @grid.is_ready(@probe.place, block, trial)
}

spec fn Pricer.is_priced(self, block: Int) -> Bool {
  @is_ready(block) and @has_tried(@probe.place / group_size, block)
}

// Only some blocks' trials and the least prices have changed, and those trials are right.
spec fn Pricer.has_priced(self, before: Pricer, start: Int, end: Int) -> Bool {
  @is_round_of(before) and every block in 0..@trials.size {
    if start <= block < end { @is_priced(block) } else { @trials[block] == before.trials[block] }
  }
}

spec fn Pricer.is_round_of(self, before: Pricer) -> Bool {
  @grid == before.grid and @probe == before.probe and @trials.size == before.trials.size
}

// Puts a sweep's sums in the grid's terms.
proof fn sums_are_costs(
  pricer: Pricer,
  block: Int,
  sums: Seats,
  outgoing: Seats,
  halves: Halves,
  flip: Int,
  k: Int,
) {
  spec (grid, place, other) = (pricer.grid, pricer.probe.place, block * block_width + k)
  spec (seat, lane) = (beside(place, flip), place % block_width)

  require pricer.is_aimed(),
    0 <= block < pricer.grid.costs.size,
    0 <= flip < group_size,
    0 <= k < block_width
  require pricer.pairing(block)
    .has_sums(sums, outgoing, pricer.grid.per_block, pricer.grid.per_block, halves)

  claim if halves is :both { sums[0][k] == grid.incoming(place, other) }
  claim if flip > 0 {
    sums[flip][k] == grid.incoming(seat, other) - grid.incoming(place, other)
  }

  claim if halves is :both or flip == 0 { outgoing[flip][k] == grid.outgoing(seat, other) }
  claim seat_of(lane, flip) == seat.floor_mod(group_size),
    seat_of(lane, 0) == place.floor_mod(group_size),
    other.floor_mod(block_width) == k
  claim 0 <= grid.incoming(seat, other) <= max_cost, 0 <= grid.incoming(place, other) <= max_cost
  claim -max_cost <= grid.outgoing(seat, other) <= 2 * max_cost, grid.cost(seat) <= max_cost

  pairing = pricer.pairing(block)
  prove pairing.has_sum(
    sums, outgoing, pricer.grid.per_block, pricer.grid.per_block, halves, flip, k,
  )
  prove seat / block_width == place / block_width
    and seat % block_width == beside(lane, flip)
    and seat >= 0
  prove other / block_width == block and other % block_width == k
  place_is_fresh(grid, other)
}

// Whether a trial has the kept half of a sweep's sums, for the first few flips.
spec fn has_kept_half(trial: Trial, sums: Seats, outgoing: Seats, lane: Int, flips: Int) -> Bool {
  trial.incoming[seat_of(lane, 0)] == sums[0] and every flip in 1..group_size {
    flip >= flips or trial.outgoing[seat_of(lane, flip)] == outgoing[flip]
  }
}

// A trial whose kept half has just been worked out is as good as one from the last round.
proof fn kept_half_is_ready(
  pricer: Pricer,
  block: Int,
  trial: Trial,
  sums: Seats,
  outgoing: Seats,
) {
  spec (grid, place) = (pricer.grid, pricer.probe.place)

  require pricer.is_aimed(), 0 <= block < grid.costs.size
  require pricer.pairing(block).has_sums(sums, outgoing, grid.per_block, grid.per_block, :both)
  require has_kept_half(trial, sums, outgoing, place % block_width, group_size)

  claim grid.is_ready(place, block, trial)

  prove every other in block * block_width..(block + 1) * block_width {
    grid.has_exact_half(place, other, trial)
  } by {
    k = other - block * block_width
    sums_are_costs(pricer, block, sums, outgoing, :both, 0, k)
    prove every flip in 1..group_size {
      trial.outgoing_of(beside(place, flip), other) == grid.outgoing(beside(place, flip), other)
    } by {
      sums_are_costs(pricer, block, sums, outgoing, :both, flip, k)
    }
  }
}

// What gets stored for one swap, whether its kept half is exact or barred.
proof fn price_is_stored(
  pricer: Pricer,
  block: Int,
  sums: Seats,
  outgoing: Seats,
  halves: Halves,
  flip: Int,
  k: Int,
) {
  spec (grid, place, other) = (pricer.grid, pricer.probe.place, block * block_width + k)
  spec lane = place % block_width

  require pricer.is_aimed(),
    0 <= block < pricer.grid.costs.size,
    0 <= flip < group_size,
    0 <= k < block_width
  require pricer.pairing(block)
    .has_sums(sums, outgoing, pricer.grid.per_block, pricer.grid.per_block, halves)
  require pricer.is_ready(block)

  claim is_price(
    grid,
    place,
    other,
    flip,
    grid.has_exact_half(place, other, pricer.trials[block]),
    stored_incoming(pricer.trials[block], sums, lane, flip, k),
    stored_outgoing(pricer.trials[block], outgoing, lane, flip, k),
  )

  sums_are_costs(pricer, block, sums, outgoing, halves, flip, k)
  prove grid.has_exact_half(place, other, pricer.trials[block])
    or is_barred(place, other, pricer.trials[block])
}

spec fn is_price(
  grid: Grid,
  place: Int,
  other: Int,
  flip: Int,
  is_exact: Bool,
  incoming: Int,
  outgoing: Int,
) -> Bool {
  seat = beside(place, flip)
  -max_cost <= incoming <= 3 * max_cost
    and -max_cost <= outgoing <= 2 * max_cost
    and if is_exact {
      incoming == grid.incoming(seat, other) and outgoing == grid.outgoing(seat, other)
    } else {
      other / group_size == place / group_size
        and incoming + outgoing >= grid.cost(seat)
        and if flip == 0 { incoming == 2 * max_cost } else { outgoing == max_cost }
    }
}

proof fn sums_are_safe(pricer: Pricer, block: Int, sums: Seats, outgoing: Seats, halves: Halves) {
  spec lane = pricer.probe.place % block_width

  require pricer.is_aimed(), 0 <= block < pricer.grid.costs.size, pricer.is_ready(block)
  require pricer.pairing(block)
    .has_sums(sums, outgoing, pricer.grid.per_block, pricer.grid.per_block, halves)

  claim is_safe(pricer.trials[block], sums, outgoing, lane)

  prove every flip in 0..group_size {
    every k in 0..block_width {
      -max_cost <= stored_incoming(pricer.trials[block], sums, lane, flip, k) <= 3 * max_cost
        and -max_cost
          <= stored_outgoing(pricer.trials[block], outgoing, lane, flip, k)
          <= 2 * max_cost
    }
  } by {
    price_is_stored(pricer, block, sums, outgoing, halves, flip, k)
  }
}

spec fn flip_between(place: Int, other: Int) -> Int {
  if other == place {
    0
  } else if other == beside(place, 1) {
    1
  } else if other == beside(place, 2) {
    2
  } else {
    3
  }
}

proof fn seat_has_flip(place: Int, other: Int) {
  require place >= 0, other >= 0, place / group_size == other / group_size
  claim beside(place, flip_between(place, other)) == other
}

proof fn trial_is_right(
  pricer: Pricer,
  block: Int,
  trial: Trial,
  sums: Seats,
  outgoing: Seats,
  halves: Halves,
) {
  spec (grid, place) = (pricer.grid, pricer.probe.place)

  require pricer.is_aimed(), 0 <= block < pricer.grid.costs.size, pricer.is_ready(block)
  require pricer.pairing(block)
    .has_sums(sums, outgoing, pricer.grid.per_block, pricer.grid.per_block, halves)
  require is_stored(pricer.trials[block], trial, sums, outgoing, place % block_width, group_size)

  claim grid.is_ready(place, block, trial), grid.is_tried(place / group_size, block, trial)

  prove every other in block * block_width..(block + 1) * block_width {
    every flip in 0..group_size {
      is_price(
        grid,
        place,
        other,
        flip,
        grid.has_exact_half(place, other, pricer.trials[block]),
        trial.incoming_of(beside(place, flip), other),
        trial.outgoing_of(beside(place, flip), other),
      )
    }
  } by {
    k = other - block * block_width
    price_is_stored(pricer, block, sums, outgoing, halves, flip, k)
  }

  prove every other in block * block_width..(block + 1) * block_width {
    (grid.has_exact_half(place, other, trial) or is_barred(place, other, trial))
      and every seat in place / group_size * group_size..(place / group_size + 1) * group_size {
        grid.has_price(seat, other, trial)
      }
  } by {
    prices_are_right(
      grid,
      place,
      other,
      trial,
      grid.has_exact_half(place, other, pricer.trials[block]),
    )
  }
}

proof fn prices_are_right(grid: Grid, place: Int, other: Int, trial: Trial, is_exact: Bool) {
  require grid.is_valid(), 0 <= place < grid.costs.size * block_width, other >= 0
  require every flip in 0..group_size {
    is_price(
      grid,
      place,
      other,
      flip,
      is_exact,
      trial.incoming_of(beside(place, flip), other),
      trial.outgoing_of(beside(place, flip), other),
    )
  }

  claim grid.has_exact_half(place, other, trial) or is_barred(place, other, trial)
  claim every seat in place / group_size * group_size..(place / group_size + 1) * group_size {
    grid.has_price(seat, other, trial)
  } by {
    seat_has_flip(place, seat)
    if seat / group_size == other / group_size { own_swap_gains_nothing(grid, seat, other) }
  }
}

// The formula is meant for two groups. Within one, it's too high a price, which does no harm.
proof fn own_swap_gains_nothing(grid: Grid, place: Int, other: Int) {
  require grid.is_valid(),
    0 <= place < grid.costs.size * block_width,
    other >= 0,
    place / group_size == other / group_size
  claim grid.incoming(place, other) + grid.outgoing(place, other) >= grid.cost(place)

  place_is_fresh(grid, other)
  (own, given, own_caps, given_caps) =
    (grid.magnitudes(place), grid.magnitudes(other), grid.caps(place), grid.caps(other))
  prove every row in 0..grid.per_block * quad_height {
    row_cost(own, own_caps, row) + row_cost(given, given_caps, row)
      <= row_cost(given, own_caps, row) + row_cost(own, given_caps, row)
  } by {
    larger_has_lower_cap(grid, place, other, row)
  }

  costs_add_up(own, own_caps, given, given_caps, grid.per_block)
}

proof fn larger_has_lower_cap(grid: Grid, place: Int, other: Int, row: Int) {
  require grid.is_valid(),
    0 <= place < grid.costs.size * block_width,
    other >= 0,
    place / group_size == other / group_size
  require 0 <= row < grid.per_block * quad_height
  claim if value(grid.magnitudes(place), row) <= value(grid.magnitudes(other), row) {
    value(grid.caps(place), row) >= value(grid.caps(other), row)
  }

  claim if value(grid.magnitudes(place), row) >= value(grid.magnitudes(other), row) {
    value(grid.caps(place), row) <= value(grid.caps(other), row)
  }

  cap_is_middle_of_others(grid, place, row)
  cap_is_middle_of_others(grid, other, row)
  seats_are_beside(place)
}

proof fn cap_is_middle_of_others(grid: Grid, place: Int, row: Int) {
  require grid.is_valid(),
    0 <= place < grid.costs.size * block_width,
    0 <= row < grid.per_block * quad_height
  claim value(grid.caps(place), row) == middle(
    value(grid.magnitudes(beside(place, 1)), row),
    value(grid.magnitudes(beside(place, 2)), row),
    value(grid.magnitudes(beside(place, 3)), row),
  )

  place_is_fresh(grid, place)
}

proof fn costs_add_up(a: [u8], a_caps: [u8], b: [u8], b_caps: [u8], quads: Int) {
  require every row in 0..quads * quad_height {
    row_cost(a, a_caps, row) + row_cost(b, b_caps, row)
      <= row_cost(b, a_caps, row) + row_cost(a, b_caps, row)
  }

  decreases max(quads, 0)
  claim cost_of(a, a_caps, quads) + cost_of(b, b_caps, quads)
    <= cost_of(b, a_caps, quads) + cost_of(a, b_caps, quads)

  if quads > 0 { costs_add_up(a, a_caps, b, b_caps, quads - 1) }
}

spec fn Grid.is_kept(self, place: Int, block: Int, trial: Trial) -> Bool {
  opaque
  every other in block * block_width..(block + 1) * block_width {
    other / group_size == place / group_size or @has_exact_half(place, other, trial)
  }
}

spec fn has_barred(before: Trial, after: Trial, first_lane: Int, seats: Int) -> Bool {
  every seat in 0..group_size {
    every k in 0..block_width {
      is_done = seat < seats and first_lane <= k < first_lane + group_size
      after.incoming[seat][k] == (if is_done { 2 * max_cost } else { before.incoming[seat][k] })
        and after.outgoing[seat][k] == if is_done { max_cost } else { before.outgoing[seat][k] }
    }
  }
}

proof fn kept_is_ready(grid: Grid, place: Int, block: Int, before: Trial, after: Trial) {
  require place >= 0, block >= 0, grid.is_kept(place, block, before)
  require if block == place / block_width {
    has_barred(before, after, place % block_width / group_size * group_size, group_size)
  } else {
    after == before
  }

  claim grid.is_ready(place, block, after)
}

proof fn price_is_known(pricer: Pricer, place: Int, other: Int) {
  require place >= 0, other >= 0, pricer.has_tried(place / group_size, other / block_width)
  claim pricer.grid.has_price(place, other, pricer.trials[other / block_width])
}
