// A row is a small array that the compiler keeps in vector registers, and a lane is one of its
// items. Each function here becomes one instruction with AVX-512, and two with AVX2.

pub const lanes = 16

// Two samples in each lane, with the earlier one in the low half.
pub type Pairs = [i32; lanes]

pub inline fn pair(first: i16, second: i16) -> i32 { i32(u16.wrap(first)) | (i32(second) << 16) }

pub inline fn pairs_at(samples: [i16], at: Size) -> Pairs {
  part = samples[at..at + 2 * lanes]
  var row = [i32(0); lanes]
  for k in 0..lanes { row[k] = pair(part[2 * k], part[2 * k + 1]) }
  row
}

// Adds the dot product of each lane's pairs to its sum, modulo 2^32 as the instruction does. The
// caller has to know that the whole sum fits.
pub inline fn add_products(edit sums: [i32; lanes], a: Pairs, b: Pairs) {
  for k in 0..lanes {
    sums[k] +%= i32(i16.wrap(a[k])) * i32(i16.wrap(b[k])) +% (a[k] >> 16) * (b[k] >> 16)
  }
}

// Treats `earlier` and `row` as one stream, and returns `row` delayed by this many lanes.
pub inline fn delayed(earlier: [i32; lanes], row: [i32; lanes], by: Size) -> [i32; lanes] {
  var moved = [i32(0); lanes]
  for k in 0..lanes {
    moved[k] = if k >= by { row[(k - by) & 15] } else { earlier[(k - by) & 15] }
  }

  moved
}
