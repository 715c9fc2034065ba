// Sums of four bytes in each 32-bit lane of a vector. Each is written out as four terms, which is
// the form that becomes one dot-product instruction. Each caller says why its sums fit.

pub inline fn add_bytes(edit sums: [i32; 16], bytes: [u8; 64]) {
  for lane in 0..16 {
    sums[lane] = sums[lane] +% (
      i32(bytes[4 * lane]) + i32(bytes[4 * lane + 1]) + i32(bytes[4 * lane + 2])
        + i32(bytes[4 * lane + 3])
    )
  }
}

// The second vector holds the bits of signed bytes.
pub inline fn add_products(edit sums: [i32; 16], unsigned: [u8; 64], signed_bits: [u8; 64]) {
  var signed = [i8(0); 64]
  for k in 0..64 { signed[k] = i8.wrap(signed_bits[k]) }

  for lane in 0..16 {
    sums[lane] = sums[lane] +% (
      i32(unsigned[4 * lane]) * i32(signed[4 * lane])
        + i32(unsigned[4 * lane + 1]) * i32(signed[4 * lane + 1])
        + i32(unsigned[4 * lane + 2]) * i32(signed[4 * lane + 2])
        + i32(unsigned[4 * lane + 3]) * i32(signed[4 * lane + 3])
    )
  }
}
