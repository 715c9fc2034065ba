// Sums of four bytes in each 32-bit lane of a vector. Each is written out as four terms, which is
// the form that becomes one dot-product instruction. They wrap, so a caller only learns the sums
// that it proves to fit.

pub spec fn fits(sum: Int) -> Bool { i32.min_value() <= sum <= i32.max_value() }

pub spec fn lane_sum(bytes: [u8; 64], lane: Int) -> Int {
  require 0 <= lane < 16

  bytes[4 * lane] + bytes[4 * lane + 1] + bytes[4 * lane + 2] + bytes[4 * lane + 3]
}

// A factor is given as the bits of a signed byte.
pub spec fn product(unsigned: u8, signed_bits: u8) -> Int {
  opaque

  claim -(1 << 15) < result < 1 << 15

  unsigned * i8.wrap(signed_bits)
}

pub spec fn lane_products(unsigned: [u8; 64], signed_bits: [u8; 64], lane: Int) -> Int {
  require 0 <= lane < 16

  product(unsigned[4 * lane], signed_bits[4 * lane])
    + product(unsigned[4 * lane + 1], signed_bits[4 * lane + 1])
    + product(unsigned[4 * lane + 2], signed_bits[4 * lane + 2])
    + product(unsigned[4 * lane + 3], signed_bits[4 * lane + 3])
}

pub inline fn add_bytes(edit sums: [i32; 16], bytes: [u8; 64]) {
  claim every lane in 0..16 {
    exact = (old sums)[lane] + lane_sum(bytes, lane)
    if fits(exact) { sums[lane] == exact }
  }

  for lane in 0..16 {
    sums[lane] = sums[lane] +% (
      i32(bytes[4 * lane]) + i32(bytes[4 * lane + 1]) + i32(bytes[4 * lane + 2])
        + i32(bytes[4 * lane + 3])
    )
  }
}

// The second vector holds the bits of signed bytes.
pub inline fn add_products(edit sums: [i32; 16], unsigned: [u8; 64], signed_bits: [u8; 64]) {
  claim every lane in 0..16 {
    exact = (old sums)[lane] + lane_products(unsigned, signed_bits, lane)
    if fits(exact) { sums[lane] == exact }
  }

  var signed = [i8(0); 64]
  for k in 0..64 { signed[k] = i8.wrap(signed_bits[k]) }

  for lane in 0..16 {
    sums[lane] = sums[lane] +% (
      i32(unsigned[4 * lane]) * i32(signed[4 * lane])
        + i32(unsigned[4 * lane + 1]) * i32(signed[4 * lane + 1])
        + i32(unsigned[4 * lane + 2]) * i32(signed[4 * lane + 2])
        + i32(unsigned[4 * lane + 3]) * i32(signed[4 * lane + 3])
    )
  }
}
