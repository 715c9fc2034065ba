// Finds a column's costs in three places of a group from its cost in the fourth, with four vector
// instructions where working them out directly takes six.
//
// In one row, a group's caps have just two values, `low` and `high`. A magnitude costs more under
// the high cap by its "excess", which is how far it reaches from low toward high. So the difference
// d between its costs in two places is the sum of its excesses, each times -1, 0 or 1. A dot
// product has room for larger factors than those, so two of them can carry three differences:
//
//     near = d1 + 64 d2        far = d2 + 64 d3
//
// Then 64 far - near is 4,096 d3 - d1, which gives d3 if d1 has at most 4,096 possible values. The
// rows are cut into stretches that are short enough for that, which is usually a few hundred rows.
part of prices

const radix_bits = 6
const radix = 1 << radix_bits

// This keeps 4,096 d3 within 32 bits, as `differences_come_back` proves.
const max_stretch_quads = 512

// The place that the differences are from. For each quad, `lanes` has a lane each of low caps, high
// caps, near factors and far factors.
type Probe { place: Size = 0, lanes: List<u8>, stretches: List<Stretch> = [] }

const low_lane = 0
const high_lane = 1
const near_lane = 2
const far_lane = 3

// It starts where the one before it ends. In its quads, d1 is never more than `most`.
data Stretch { end: Size, most: i32 }

// A vector holds one group's bytes for this many quads.
const quads_per_vector = vector_size / group_bytes

fn Probe.new(quads: Size) -> Probe {
  Probe { lanes: List.filled(quads.round_up(quads_per_vector) * group_bytes, u8(0)) }
}

// The quads are those of the place's block. Difference k is to the place whose seat differs from
// this one's in the bits of k.
simd fn Probe.aim(edit self, place: Size, quads: [Quad]) {
  spec aim = Aim { quads, lane: place % block_width }

  proved require quads.size <= max_quads, is_bounded(quads), has_caps(quads)
  claim @place == place, @is_aimed(aim)

  @place = place
  @stretches.clear()
  at = place % block_width / group_size * group_bytes
  flip = u8(place % group_size * quad_height)
  var start: Size = 0, least = 0, most = 0
  for first in 0..quads.size by quads_per_vector {
    invariant aim.has_lanes(@lanes, first),
      aim.has_stretches(@stretches, start),
      start % quads_per_vector == 0
    invariant aim.is_short(start, first, most), least == aim.fall(start) - aim.fall(first)

    var by_seat = [u8(0); vector_size], caps = [u8(0); vector_size]
    for quad in 0..quads_per_vector {
      var own = [u8(0); group_bytes]
      if first + quad < quads.size {
        for k in 0..group_bytes { own[k] = quads[first + quad].caps[at + k] }
      }

      for k in 0..group_bytes { by_seat[quad * group_bytes + k] = own[k] }
    }

    for k in 0..vector_size { caps[k] = by_seat[Int((u8(k) ^ flip) & 63)] }
    proof caps_are_gathered(aim, first, by_seat, caps)
    spec lanes_before = @lanes
    edit lanes = @lanes[first * group_bytes..first * group_bytes + vector_size]
    made = lanes_for(caps)
    for k in 0..vector_size { lanes[k] = made[k] }
    proof lanes_grow(aim, lanes_before, @lanes, first, caps, made)

    (fall, rise) = reach_of_first(caps)
    proof reach_is_right(aim, first, caps)
    if (most + rise) - (least - fall) >= radix * radix or first - start >= max_stretch_quads {
      @stretches.push(Stretch { end: first, most: i32(most) })
      (start, least, most) = (first, 0, 0)
    }

    (least, most) = (least - fall, most + rise)
  }

  @stretches.push(Stretch { end: quads.size, most: i32(most) })
}

// Each 16 bytes of caps are one quad's, and begin with the probe's own place.
inline fn lanes_for(caps: Vector) -> Vector {
  claim every quad in 0..quads_per_vector {
    every row in 0..quad_height {
      are_lanes_for(
        four_at(result, quad * group_bytes + row),
        four_at(caps, quad * group_bytes + row),
      )
    }
  }

  var low = [u8(0); vector_size], high = [u8(0); vector_size]
  for k in 0..vector_size { low[k] = min(min(caps[k], caps[k ^ 4]), caps[k ^ 8]) }
  for k in 0..vector_size { high[k] = max(max(caps[k], caps[k ^ 4]), caps[k ^ 8]) }

  // The factors are signed bytes, which wrapping arithmetic gives the bits of.
  var is_high = [u8(0); vector_size], signs = [u8(0); vector_size], factors = [u8(0); vector_size]
  for k in 0..vector_size {
    is_high[k] = if caps[k] == low[k] { 0 } else { 1 }
  }

  for k in 0..vector_size { signs[k] = is_high[k] -% is_high[k & ~12] }

  // Lane k is the sign of difference k - 1, plus 64 times that of difference k.
  for k in 0..vector_size {
    factors[k] = signs[(k & 48) | ((k + 12) & 15)] +% (signs[k] <<% radix_bits)
  }

  var lanes = [u8(0); vector_size]
  for k in 0..vector_size {
    lane = (k >> 2) & 3
    lanes[k] = if lane == low_lane {
      low[k]
    } else if lane == high_lane {
      high[k]
    } else {
      factors[k]
    }
  }

  prove every quad in 0..quads_per_vector {
    every row in 0..quad_height {
      are_lanes_for(
        four_at(lanes, quad * group_bytes + row),
        four_at(caps, quad * group_bytes + row),
      )
    }
  } by {
    row_has_lanes(caps, low, high, is_high, signs, factors, lanes, quad * group_bytes + row)
  }

  lanes
}

// How far below and above zero these quads can take d1. Together that's at most 2,048.
inline fn reach_of_first(caps: Vector) -> (Int, Int) {
  claim result.0 == leads_in(caps, 0, 4), result.1 == leads_in(caps, 4, 0)

  var leads = [u8(0); vector_size], sums = [i32(0); block_width]
  for k in 0..vector_size { leads[k] = caps[k].saturating_sub(caps[k ^ 4]) }
  add_bytes(edit sums, leads)
  var halves = [i32(0); block_width], totals = [i32(0); block_width]
  for k in 0..block_width { halves[k] = sums[k] +% sums[k ^ 8] }
  for k in 0..block_width { totals[k] = halves[k] +% halves[k ^ 4] }
  (totals[0], totals[1])
}

// One of a quad's four lanes, in every lane.
inline fn lane_of(lanes: [u8], quad: Size, lane: Seat) -> Vector {
  require (quad + 1) * group_bytes <= lanes.size
  claim every k in 0..vector_size {
    result[k] == lanes[quad * group_bytes + lane * quad_height + k % quad_height]
  }

  var copies = [u8(0); vector_size]
  for k in 0..vector_size {
    copies[k] = lanes[quad * group_bytes + lane * quad_height + (k & 3)]
  }

  copies
}

// Adds a quad of a block's magnitudes to the block's two sums.
inline fn add_excesses(
  edit near: Lanes,
  edit far: Lanes,
  magnitudes: Vector,
  lanes: [u8],
  quad: Size,
) {
  claim are_excesses_added(old near, near, magnitudes, lanes, quad, near_lane)
  claim are_excesses_added(old far, far, magnitudes, lanes, quad, far_lane)

  (low, high) = (lane_of(lanes, quad, low_lane), lane_of(lanes, quad, high_lane))
  var excesses = [u8(0); vector_size]
  for k in 0..vector_size {
    excesses[k] = min(magnitudes[k], high[k]).saturating_sub(low[k])
  }

  add_products(edit near, excesses, lane_of(lanes, quad, near_lane))
  add_products(edit far, excesses, lane_of(lanes, quad, far_lane))
  proof excesses_are_right(
    excesses,
    lane_of(lanes, quad, near_lane),
    magnitudes,
    lanes,
    quad,
    near_lane,
  )
  proof excesses_are_right(
    excesses,
    lane_of(lanes, quad, far_lane),
    magnitudes,
    lanes,
    quad,
    far_lane,
  )
}

// Takes a stretch's two sums apart, and adds each difference to the lanes that have its number.
inline fn Stretch.add_differences(self, near: Lanes, far: Lanes, edit sums: Seats) {
  claim sums[0] == (old sums)[0]
  claim every k in 0..block_width {
    (first, second, third) = @differences(near[k], far[k])
    sums[1][k] == (old sums)[1][k] +% first
      and sums[2][k] == (old sums)[2][k] +% second
      and sums[3][k] == (old sums)[3][k] +% third
  }

  for k in 0..block_width {
    (first, second, third) = @differences(near[k], far[k])
    sums[1][k] = sums[1][k] +% first
    sums[2][k] = sums[2][k] +% second
    sums[3][k] = sums[3][k] +% third
  }
}

inline fn Stretch.differences(self, near: i32, far: i32) -> (i32, i32, i32) {
  third = ((far <<% radix_bits) -% near +% @most) >> (2 * radix_bits)
  second = far -% (third <<% radix_bits)
  (near -% (second <<% radix_bits), second, third)
}

// The argument at the top of this file: two sums give three differences back.
proof fn differences_come_back(
  stretch: Stretch,
  near: i32,
  far: i32,
  first: Int,
  second: Int,
  third: Int,
) {
  spec limit = 128 * quad_height * max_stretch_quads
  spec found = stretch.differences(near, far)

  require near == first + radix * second, far == second + radix * third
  require 0 <= stretch.most - first < radix * radix
  require -limit <= first <= limit, -limit <= second <= limit, -limit <= third <= limit

  claim found.0 == first, found.1 == second, found.2 == third
}
