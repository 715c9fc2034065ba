// What a network's controls mean.
part of network

// The number of the pair that a stage puts this place in, if it pairs places that are `high` apart.
spec fn pair_of(at: Int, high: Int) -> Int { ((at >> 1) & ~(high - 1)) | (at & (high - 1)) }

// A pair's bits for all of the stages.
spec fn setting(switches: Controls, pair: Int) -> u8 {
  if 0 <= pair < switches.size * vector_size {
    switches[pair / vector_size][pair % vector_size]
  } else {
    0
  }
}

spec fn is_traded(switches: Controls, pair: Int, stage: u8) -> Bool {
  setting(switches, pair) & stage != 0
}

// Where a stage moves a byte to, which is also where it takes that place's new byte from.
spec fn across(switches: Controls, at: Int, high: Int, stage: u8) -> Int {
  opaque

  claim every n in [2, 4, 8, 16] {
    if 0 <= at < n * vector_size and high is 64 | 128 | 256 | 512 and high < n * vector_size {
      0 <= result < n * vector_size
    }
  }

  if is_traded(switches, pair_of(at, high), stage) { at ^ high } else { at }
}

spec fn shuffled_from(shuffles: Controls, at: Int) -> Int {
  opaque

  claim result >> 6 == at >> 6

  if not (0 <= at < shuffles.size * vector_size) { return at }
  at / vector_size * vector_size + (shuffles[at / vector_size][at % vector_size] & 63)
}

// Where the shuffles and the innermost levels take a place's byte from.
spec fn source_within(shuffles: Controls, switches: Controls, levels: Int, place: Int) -> Int {
  require 0 <= levels <= 4

  if levels == 0 { return shuffled_from(shuffles, place) }
  level = Level(levels - 1)
  high = vector_size << level
  inner = across(switches, place, high, bit_after(level))
  across(switches, source_within(shuffles, switches, level, inner), high, bit_before(level))
}

spec fn is_loaded<n>(vectors: [Vector; n], values: [i8], count: Int) -> Bool {
  every v in 0..min(count, n) {
    every k in 0..vector_size { vectors[v][k] == (values.get(v * vector_size + k) else 0) }
  }
}

proof fn pair_has_two(pair: Int, distance: Int, v: Int) {
  spec low = pair / distance * 2 * distance + pair % distance

  require 0 <= pair < 8, distance is 1 | 2 | 4 | 8, 0 <= v < 16

  claim (pair_of(v, distance) == pair) == (v == low or v == low + distance)
  claim low ^ distance == low + distance, (low + distance) ^ distance == low
}

// A stage moves a byte between vectors, and leaves it in its lane.
proof fn lanes_stay(at: Int, distance: Int) {
  spec high = distance * vector_size

  require 0 <= at < max_size, distance is 1 | 2 | 4 | 8

  claim pair_of(at, high) == pair_of(at / vector_size, distance) * vector_size + at % vector_size
  claim at ^ high == ((at / vector_size) ^ distance) * vector_size + at % vector_size
}
