// The search's inner loop, which adds up the costs of a group's swaps with a few blocks.
part of prices

// Adds up the costs over the strip's rows, from zeros. The changed half is the probe's differences
// and seat 0's outgoing costs. Both halves share one pass, so that each quad is loaded only once.
inline fn Pricer.add_up<n>(
  self,
  first_block: Size,
  halves: Halves,
  edit incoming: [Seats; n],
  edit outgoing: [Seats; n],
) {
  proved require @is_aimed(), every seats in incoming { is_zero(seats) }
  claim first_block + n <= @grid.costs.size
  claim every b in 0..n {
    @pairing(first_block + b)
      .has_sums(incoming[b], outgoing[b], @grid.per_block, @grid.per_block, halves)
  }

  own = @grid.quads.chunk(@probe.place / block_width, @grid.per_block)
  lane = @probe.place % block_width
  others = @grid.quads[first_block * own.size..(first_block + n) * own.size]
  costs = @grid.costs[first_block..first_block + n]
  proof block_is_at(@grid, @probe.place / block_width)
  for b in 0..n {
    invariant every done in 0..b {
      @pairing(first_block + done).has_sums(incoming[done], outgoing[done], 0, 0, halves)
    }

    start_below(edit outgoing[b], costs[b])
    proof sums_begin(self, first_block + b, incoming[b], outgoing[b], halves)
  }

  var start: Size = 0
  for number, stretch in @probe.stretches {
    invariant start == start_of(@probe.stretches, number)
    invariant every b in 0..n {
      @pairing(first_block + b).has_sums(incoming[b], outgoing[b], start, start, halves)
    }

    end = stretch.end
    if end > own.size { panic("a stretch lies within its strip") }
    lanes = @probe.lanes[..end * group_bytes]
    var near = [[i32(0); block_width]; n], far = [[i32(0); block_width]; n]
    prove @aim().is_short(start, end, stretch.most)
    for quad in start..end {
      invariant every b in 0..n {
        @pairing(first_block + b).has_sums(incoming[b], outgoing[b], quad, start, halves)
      }

      invariant every b in 0..n {
        @pairing(first_block + b).has_carried(near[b], far[b], start, quad)
      }

      for b in 0..n {
        invariant every each in 0..n {
          @pairing(first_block + each).has_sums(
            incoming[each],
            outgoing[each],
            if each < b { quad + 1 } else { quad },
            start,
            halves,
          )
        }

        invariant every each in 0..n {
          @pairing(first_block + each)
            .has_carried(near[each], far[each], start, if each < b { quad + 1 } else { quad })
        }

        other = others[b * own.size + quad]
        spec pairing = @pairing(first_block + b)
        proof quad_is_paired(self, first_block, b, quad)
        spec (near_before, far_before, incoming_before, outgoing_before) =
          (near[b], far[b], incoming[b], outgoing[b])
        add_excesses(edit near[b], edit far[b], other.magnitudes, lanes, quad)
        proof carried_grow(
          pairing,
          near_before,
          far_before,
          near[b],
          far[b],
          @probe.lanes,
          start,
          quad,
          end,
        )
        if halves is :both {
          add_kept_half(edit incoming[b], edit outgoing[b], own[quad], other, lane)
        }

        add_lesser(edit outgoing[b][0], other.caps, repeated(own[quad].magnitudes, lane))
        proof sums_grow(
          pairing,
          incoming_before,
          outgoing_before,
          incoming[b],
          outgoing[b],
          start,
          quad,
          halves,
        )
      }
    }

    for b in 0..n {
      invariant every each in 0..n {
        @pairing(first_block + each)
          .has_sums(incoming[each], outgoing[each], end, if each < b { end } else { start }, halves)
      }

      spec before = incoming[b]
      stretch.add_differences(near[b], far[b], edit incoming[b])
      proof stretch_ends(
        @pairing(first_block + b),
        stretch,
        start,
        near[b],
        far[b],
        before,
        incoming[b],
        outgoing[b],
        halves,
      )
    }

    start = end
  }
}

inline fn start_below(edit outgoing: Seats, costs: Lanes) {
  claim every seat in 0..group_size {
    every k in 0..block_width { outgoing[seat][k] == 0 -% costs[k] }
  }

  for flip in 0..group_size {
    for k in 0..block_width { outgoing[flip][k] = 0 -% costs[k] }
  }
}

// Adds one quad to the incoming costs of seat 0, and the outgoing costs of the others.
inline fn add_kept_half(
  edit incoming: Seats,
  edit outgoing: Seats,
  own: Quad,
  other: Quad,
  lane: Int,
) {
  proved require 0 <= lane < block_width
  claim is_kept_half_added(old incoming, old outgoing, incoming, outgoing, own, other, lane)

  add_lesser(edit incoming[0], other.magnitudes, repeated(own.caps, lane))
  for flip in 1..group_size {
    proof flips_are_beside(lane, flip)
    add_lesser(edit outgoing[flip], other.caps, repeated(own.magnitudes, lane ^ flip))
  }
}

// One lane of a vector, in every lane.
inline fn repeated(vector: Vector, lane: Int) -> Vector {
  claim every k in 0..vector_size {
    result[k] == vector[(lane & (block_width - 1)) * quad_height + k % quad_height]
  }

  at = (lane & (block_width - 1)) * quad_height
  var copies = [u8(0); vector_size]
  for k in 0..vector_size { copies[k] = vector[at + (k & 3)] }
  copies
}
