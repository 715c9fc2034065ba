// Reorders up to 1,024 bytes with about a dozen vector instructions for each 64.
//
// It's a Benes network on n vectors, where n is a power of two. In a stage, each vector trades some
// of its bytes with the vector at a fixed distance from it. The first stages, at distances from n/2
// down to 1, collect the bytes in vectors. A shuffle puts each in its lane, and the last stages, at
// distances from 1 up to n/2, deliver them.
part proofs/network, proofs/routing

pub const vector_size = 64

// This many vectors take eight stages, which is as many as a byte has bits for, and fit in
// registers.
pub const max_vectors = 16
pub const max_size = max_vectors * vector_size

pub type Vector = [i8; vector_size]

type Controls = [[u8; vector_size]]

// There's a shuffle for each vector, and then a switch for each pair. A switch's byte has a bit for
// each stage, which says whether the pair trades that lane.
pub type Network { pub readonly size: Size, controls: List<[u8; vector_size]> }
  claim 1 <= @size <= max_size
  claim @controls.size == vectors_for(@size) + vectors_for(@size) / 2

pub Network is Equal

// The two stages of a level pair the vectors that are 2^level apart.
type Level = Int where 0 <= it < 4

inline fn bit_before(level: Level) -> u8 { u8(1) << level }
inline fn bit_after(level: Level) -> u8 { u8(16) << level }

// The power of two that's enough vectors for this many bytes.
pub inline fn vectors_for(size: Size) -> Size {
  require 1 <= size <= max_size
  claim result is 1 | 2 | 4 | 8 | 16
  claim result / 2 * vector_size < size <= result * vector_size

  1 << ((size - 1) / vector_size).bit_width()
}

// Whether every number from 0 up to the size is listed once.
pub spec fn is_order(sources: [Int]) -> Bool {
  (every source in sources { 0 <= source < sources.size })
    and sources.all_distinct(source => source)
}

// Makes the network that brings the byte at `sources[place]` to each place. No source may repeat.
pub fn Network.of(sources: [Int]) -> Network {
  require 1 <= sources.size <= max_size
  proved require is_order(sources)
  claim result.size == sources.size
  claim every place, source in sources { result.source(place) == source }
  claim result.keeps_padding()

  count = vectors_for(sources.size)
  var controls = List.filled(count + count / 2, [u8(0); vector_size])
  wanted = List.filled_by(count * vector_size, at => u16(sources.get(at) else at))
  prove is_routable(wanted, count.trailing_zeros())
  route(wanted, count.trailing_zeros(), edit controls[..count], edit controls[count..])
  Network { size: sources.size, controls }
}

// Sets the switches of the innermost levels, and the shuffles between them.
fn route(wanted: [u16], levels: Size, edit shuffles: Controls, edit switches: Controls) {
  require levels <= 4
  decreases levels
  proved require shuffles.size is 1 | 2 | 4 | 8 | 16, 1 << levels <= shuffles.size
  proved require wanted.size == shuffles.size * vector_size, switches.size == shuffles.size / 2
  proved require is_routable(wanted, levels), are_clear(switches, bits_within(levels))
  claim never panics except ["deep recursion"]
  claim terminates
  claim every place, source in wanted { source_within(shuffles, switches, levels, place) == source }
  claim differ_only_in(switches, old switches, bits_within(levels))

  if levels == 0 {
    for place, source in wanted {
      shuffles[place / vector_size][place % vector_size] = u8(source % vector_size)
    }

    return
  }

  level = Level(levels - 1)
  inner = split(wanted, level, edit switches)
  spec outer = switches
  route(inner, level, edit shuffles, edit switches)
  proof level_is_routed(wanted, inner, level, shuffles, outer, switches)
}

// Sets the switches of a level's two stages, and returns the sources that are wanted from the
// stages between them. Those work on a low half and a high half separately, so each pair of
// sources, and each pair of places, needs one byte in each half. Sending one byte low forces a
// chain of such choices, which always closes without a conflict.
fn split(wanted: [u16], level: Level, edit switches: Controls) -> List<u16> {
  proved require has_level(wanted.size, vector_size << level),
    wanted.size == 2 * vector_size * switches.size
  proved require is_routable(wanted, level + 1), are_clear(switches, bits_of(level))
  claim never panics
  claim terminates
  claim result.size == wanted.size, is_routable(result, level)
  claim is_split(wanted, result, switches, level)
  claim differ_only_in(switches, old switches, bits_of(level))

  high = vector_size << level
  var place_of = List.filled(wanted.size, u16(0)), inner = List.filled(wanted.size, u16(0))
  for place, source in wanted { place_of[source] = u16(place) }

  spec plan = Plan { wanted, place_of, level }
  spec var is_low = List.filled(wanted.size, false)
  var is_routed = List.filled(wanted.size, false)
  proof plan_starts(plan, is_low, is_routed, inner, switches)
  for start in 0..wanted.size {
    // Between chains, every choice has had the choices that it forces.
    invariant is_low.size == wanted.size,
      plan.is_closed(is_low),
      plan.is_recorded(is_low, is_routed)
    invariant plan.is_inner(is_low, inner), plan.is_switched(is_low, switches)
    invariant differ_only_in(switches, old switches, bits_of(level))
    invariant every at in 0..start { is_routed[at & ~high] }

    var place = start
    proof chain_starts(plan, is_low, is_routed, start)
    while not is_routed[place & ~high] {
      decreases is_routed.count(is_done => not is_done)
      invariant 0 <= place < wanted.size, place == start or is_routed[start & ~high]
      invariant if is_routed[place & ~high] {
        plan.is_closed(is_low)
      } else {
        plan.is_chain(is_low, start, place)
      }

      // The switches and the inner sources are those of the choices so far.
      invariant is_routed.size == wanted.size, inner.size == wanted.size
      invariant is_low.size == wanted.size, plan.is_recorded(is_low, is_routed)
      invariant plan.is_inner(is_low, inner), plan.is_switched(is_low, switches)
      invariant differ_only_in(switches, old switches, bits_of(level))
      invariant every at in 0..start { is_routed[at & ~high] }

      spec (routed_before, inner_before, before) = (is_routed, inner, switches)
      is_routed[place & ~high] = true
      source = Int(wanted[place])
      partner_place = Int(place_of[source ^ high])
      proof plan_has(plan, place)
      proof bits_mean(place, high, wanted.size)
      proof bits_mean(source, high, wanted.size)
      proof bits_mean(partner_place, high, wanted.size)
      send_low(edit switches, source, high, bit_before(level))
      spec between = switches
      send_low(edit switches, place, high, bit_after(level))
      inner[place & ~high] = u16(source & ~high)
      inner[partner_place | high] = u16(source | high)
      proof {
        chain_grows(plan, is_low, routed_before, is_routed, start, place)
        inner_grows(plan, is_low, inner_before, inner, start, place)
        switches_grow(plan, is_low, old switches, before, between, switches, place)
      }

      spec is_low = is_low.with_item_at(place, true)
      place = partner_place ^ high
      proof bits_mean(place, high, wanted.size)
    }
  }

  proof plan_ends(plan, is_low, is_routed, inner, switches)
  inner
}

// Has a stage trade the byte at `at` with its partner, if it's the higher of the two.
inline fn send_low(edit switches: Controls, at: Int, high: Int, stage: u8) {
  proved require high is 64 | 128 | 256 | 512, 0 <= at < max_size
  claim is_sent_low(old switches, switches, at, high, stage)

  among_pairs = ((at >> 1) & ~(high - 1)) | (at & (high - 1))
  switches[among_pairs >> 6][at & 63] |= stage * u8(at & high != 0)
}

pub fn Network.size_in_bytes(self) -> Size { vector_size * @controls.size }

// The place that the network takes this place's byte from. It follows the byte back through the
// switches.
pub spec fn Network.source(self, place: Int) -> Int {
  opaque
  count = vectors_for(@size)
  source_within(@controls[..count], @controls[count..], count.trailing_zeros(), place)
}

pub spec fn Network.keeps_padding(self) -> Bool {
  every place in @size..vectors_for(@size) * vector_size { @source(place) == place }
}

// The byte in a place of some vectors, or zero if there's no such place.
pub spec fn byte_at<n>(vectors: [Vector; n], at: Int) -> i8 {
  if 0 <= at < n * vector_size { vectors[at / vector_size][at % vector_size] } else { 0 }
}

// Returns the values in n vectors, with zeros after them.
pub inline fn load<n>(values: [i8]) -> [Vector; n] {
  require n / 2 * vector_size <= values.size <= n * vector_size
  claim every at: Int { byte_at(result, at) == (values.get(at) else 0) }

  var vectors = [[i8(0); vector_size]; n]
  for v in 0..n / 2 {
    invariant is_loaded(vectors, values, v)

    for k in 0..vector_size { vectors[v][k] = values[v * vector_size + k] }
  }

  // A copy into part of a single vector becomes one masked load.
  for v in n / 2..n {
    invariant is_loaded(vectors, values, v)

    some_values = values[min(v * vector_size, values.size)..].first_items(vector_size)
    var vector = [i8(0); vector_size]
    vector[..some_values.size].copy_from(some_values)
    for k in 0..vector_size { vectors[v][k] = vector[k] }
  }

  vectors
}

// The count of vectors is a constant so that they can stay in registers.
pub inline fn Network.reorder<n>(self, edit vectors: [Vector; n]) {
  require @controls.size == n + n / 2
  claim every place in 0..n * vector_size {
    byte_at(vectors, place) == byte_at(old vectors, @source(place))
  }

  switches = @controls[n..]
  prove vectors_for(@size) == n
  prove every place in 0..n * vector_size {
    @source(place) == source_within(@controls[..n], switches, n.trailing_zeros(), place)
  }

  if n > 8 { trade(edit vectors, switches, 8, bit_before(3)) }
  if n > 4 { trade(edit vectors, switches, 4, bit_before(2)) }
  if n > 2 { trade(edit vectors, switches, 2, bit_before(1)) }
  if n > 1 { trade(edit vectors, switches, 1, bit_before(0)) }

  shuffle(edit vectors, @controls[..n])

  if n > 1 { trade(edit vectors, switches, 1, bit_after(0)) }
  if n > 2 { trade(edit vectors, switches, 2, bit_after(1)) }
  if n > 4 { trade(edit vectors, switches, 4, bit_after(2)) }
  if n > 8 { trade(edit vectors, switches, 8, bit_after(3)) }
}

inline fn shuffle<n>(edit vectors: [Vector; n], shuffles: [[u8; vector_size]]) {
  require shuffles.size == n
  claim every at in 0..n * vector_size {
    byte_at(vectors, at) == byte_at(old vectors, shuffled_from(shuffles, at))
  }

  for v in 0..n {
    invariant every w in 0..n {
      every k in 0..vector_size {
        vectors[w][k] == (old vectors)[w][if w < v { Int(shuffles[w][k] & 63) } else { k }]
      }
    }

    var bytes = [i8(0); vector_size]
    for k in 0..vector_size { bytes[k] = vectors[v][k] }
    for k in 0..vector_size { vectors[v][k] = bytes[Int(shuffles[v][k] & 63)] }
  }
}

inline fn trade<n>(
  edit vectors: [Vector; n],
  switches: [[u8; vector_size]],
  distance: Size,
  stage: u8,
) {
  require distance >= 1, switches.size == n / 2
  proved require distance is 1 | 2 | 4 | 8, distance < n
  claim every at in 0..n * vector_size {
    byte_at(vectors, at)
      == byte_at(old vectors, across(switches, at, distance * vector_size, stage))
  }

  for pair in 0..n / 2 {
    invariant every v in 0..n {
      every k in 0..vector_size {
        own = pair_of(v, distance)
        is_done = own < pair and switches[own][k] & stage != 0
        vectors[v][k] == (old vectors)[if is_done { v ^ distance } else { v }][k]
      }
    }

    low = pair / distance * 2 * distance + pair % distance
    prove every v in 0..n {
      (pair_of(v, distance) == pair) == (v == low or v == low + distance)
    } by {
      pair_has_two(pair, distance, v)
    }

    proof pair_has_two(pair, distance, low)

    trade_pair(edit vectors, low, low + distance, switches[pair], stage)
  }

  prove every at in 0..n * vector_size {
    byte_at(vectors, at)
      == byte_at(old vectors, across(switches, at, distance * vector_size, stage))
  } by {
    lanes_stay(at, distance)
    unfold across(switches, at, distance * vector_size, stage)
  }
}

inline fn trade_pair<n>(
  edit vectors: [Vector; n],
  low: Size,
  high: Size,
  switch: [u8; vector_size],
  stage: u8,
) {
  require low < high < n
  claim every v in 0..n {
    v == low or v == high or identical(vectors[v], (old vectors)[v])
  }

  claim every k in 0..vector_size {
    vectors[low][k] == (old vectors)[if switch[k] & stage != 0 { high } else { low }][k]
      and vectors[high][k] == (old vectors)[if switch[k] & stage != 0 { low } else { high }][k]
  }

  var a = [i8(0); vector_size], b = [i8(0); vector_size], trades = [u8(0); vector_size]
  for k in 0..vector_size { a[k] = vectors[low][k] }
  for k in 0..vector_size { b[k] = vectors[high][k] }
  for k in 0..vector_size { trades[k] = switch[k] & stage }
  for k in 0..vector_size {
    vectors[low][k] = if trades[k] != 0 { b[k] } else { a[k] }
  }

  for k in 0..vector_size {
    vectors[high][k] = if trades[k] != 0 { a[k] } else { b[k] }
  }
}

// Fills `out` with the values, reordered.
pub fn Network.gather(self, values: [i8], edit out: [i8]) {
  require values.size == @size, out.size == @size
  claim never panics
  claim every place in 0..@size { out[place] == (values.get(@source(place)) else 0) }

  match vectors_for(@size) {
    1 => @gather_vectors<1>(values, edit out)
    2 => @gather_vectors<2>(values, edit out)
    4 => @gather_vectors<4>(values, edit out)
    8 => @gather_vectors<8>(values, edit out)
    else => @gather_vectors<max_vectors>(values, edit out)
  }
}

simd fn Network.gather_vectors<n>(self, values: [i8], edit out: [i8]) {
  claim every place in 0..out.size { out[place] == (values.get(@source(place)) else 0) }

  var vectors = load<n>(values), flat = [i8(0); n * vector_size]
  @reorder(edit vectors)
  for v in 0..n {
    for k in 0..vector_size { flat[v * vector_size + k] = vectors[v][k] }
  }

  out.copy_from(flat[..out.size])
}

// Reads the order back, by sending each byte of the sources' numbers through the network.
pub fn Network.sources(self) -> List<Int> {
  claim never panics
  claim result.size == @size
  claim every place in 0..@size {
    if 0 <= @source(place) < @size { result[place] == @source(place) }
  }

  var low = List.filled(@size, i8(0)), high = List.filled(@size, i8(0))
  @gather(List.filled_by(@size, source => i8.wrap(source)), edit low)
  @gather(List.filled_by(@size, source => i8(source >> 8)), edit high)
  List.filled_by(@size, place => 256 * Int(high[place]) + u8.wrap(low[place]))
}
