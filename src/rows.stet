// A row is a small array that the compiler keeps in vector registers, and a lane is one of its
// items. A loop over a row becomes one instruction with AVX-512, and two with AVX2.

pub const lanes = 16

// Two samples in each lane, with the earlier one in the low half.
pub type Pairs = [i32; lanes]

pub inline fn pair(first: i16, second: i16) -> i32 { i32(u16.wrap(first)) | (i32(second) << 16) }
pub inline fn first_of(both: i32) -> i16 { i16.wrap(both) }
pub inline fn second_of(both: i32) -> i16 { i16(both >> 16) }

pub inline fn pairs_at(samples: [i16], at: Size) -> Pairs {
  part = samples[at..at + 2 * lanes]
  var row = [i32(0); lanes]
  for k in 0..lanes { row[k] = pair(part[2 * k], part[2 * k + 1]) }
  row
}

pub inline fn masked(row: Pairs, mask: Pairs) -> Pairs {
  var kept = [i32(0); lanes]
  for k in 0..lanes { kept[k] = row[k] & mask[k] }
  kept
}

// Adds the dot product of each lane's pairs to its sum, modulo 2^32 as the instruction does. The
// caller has to know that the whole sum fits.
pub inline fn add_products(edit sums: [i32; lanes], a: Pairs, b: Pairs) {
  for k in 0..lanes {
    sums[k] +%= i32(first_of(a[k])) * i32(first_of(b[k])) +% (a[k] >> 16) * (b[k] >> 16)
  }
}

pub inline fn products(a: Pairs, b: Pairs) -> [i32; lanes] {
  var sums = [i32(0); lanes]
  add_products(edit sums, a, b)
  sums
}

pub inline fn least(row: [i32; lanes]) -> Int {
  var found = row[0]
  for k in 0..lanes { found = min(found, row[k]) }
  found
}

pub inline fn most(row: [i32; lanes]) -> Int {
  var found = row[0]
  for k in 0..lanes { found = max(found, row[k]) }
  found
}

// Treats `earlier` and `row` as one stream, and returns `row` delayed by this many lanes.
pub inline fn delayed(earlier: [i32; lanes], row: [i32; lanes], by: Size) -> [i32; lanes] {
  var moved = [i32(0); lanes]
  for k in 0..lanes {
    moved[k] = if k >= by { row[(k - by) & 15] } else { earlier[(k - by) & 15] }
  }

  moved
}

// Returns rows whose lane k holds `row_for(k)`. Interleaving the two halves four times does that.
pub inline fn transposed(row_for: fn(Size) -> [i32; lanes]) -> [[i32; lanes]; lanes] {
  var now = [[i32(0); lanes]; lanes]
  for k in 0..lanes { now[k] = row_for(k) }
  for _ in 0..4 {
    var next = [[i32(0); lanes]; lanes]
    for n in 0..lanes {
      for k in 0..lanes { next[n][k] = now[n / 2 + 8 * (k % 2)][8 * (n % 2) + k / 2] }
    }

    now = next
  }

  now
}
