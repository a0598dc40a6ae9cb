// A row is a small array that the compiler keeps in vector registers, and a lane is one of its
// items. A loop over a row becomes one instruction with AVX-512, and two with AVX2.

pub const lanes = 16

// Two samples in each lane, with the earlier one in the low half.
pub type Pairs = [i32; lanes]

pub inline fn first_of(both: i32) -> i16 { i16.wrap(both) }
pub inline fn second_of(both: i32) -> i16 { i16(both >> 16) }

pub spec fn is_pair(both: i32, first: Int, second: Int) -> Bool {
  opaque

  first_of(both) == first and second_of(both) == second
}

pub inline fn pair(first: i16, second: i16) -> i32 {
  claim is_pair(result, first, second)

  i32(u16.wrap(first)) | (i32(second) << 16)
}

pub inline fn pairs_at(samples: [i16], at: Size) -> Pairs {
  proved require at + 2 * lanes <= samples.size
  claim every k in 0..lanes {
    is_pair(result[k], samples[at + 2 * k], samples[at + 2 * k + 1])
  }

  part = samples[at..at + 2 * lanes]
  var row = [i32(0); lanes]
  for k in 0..lanes { row[k] = pair(part[2 * k], part[2 * k + 1]) }
  row
}

pub inline fn masked(row: Pairs, mask: Pairs) -> Pairs {
  claim every k in 0..lanes { result[k] == row[k] & mask[k] }

  var kept = [i32(0); lanes]
  for k in 0..lanes { kept[k] = row[k] & mask[k] }
  kept
}

// Proofs go faster when they don't look inside a product.
pub spec fn times(a: Int, b: Int) -> Int {
  opaque

  a * b
}

pub spec fn dot(a: i32, b: i32) -> Int {
  opaque

  times(first_of(a), first_of(b)) + times(second_of(a), second_of(b))
}

// Whether these are the same modulo 2^32.
pub spec fn wraps_to(exact: Int, held: Int) -> Bool { (exact - held) % (1 << 32) == 0 }

// Adds the dot product of each lane's pairs to its sum, modulo 2^32 as the instruction does. The
// caller has to know that the whole sum fits.
pub inline fn add_products(edit sums: [i32; lanes], a: Pairs, b: Pairs) {
  claim every k in 0..lanes { wraps_to((old sums)[k] + dot(a[k], b[k]), sums[k]) }

  for k in 0..lanes {
    sums[k] +%= i32(first_of(a[k])) * i32(first_of(b[k])) +% (a[k] >> 16) * (b[k] >> 16)
  }
}

pub inline fn products(a: Pairs, b: Pairs) -> [i32; lanes] {
  claim every k in 0..lanes { wraps_to(dot(a[k], b[k]), result[k]) }

  var sums = [i32(0); lanes]
  add_products(edit sums, a, b)
  sums
}

// Adds two rows modulo 2^32.
pub inline fn added(a: [i32; lanes], b: [i32; lanes]) -> [i32; lanes] {
  claim every k in 0..lanes { wraps_to(a[k] + b[k], result[k]) }

  var row = [i32(0); lanes]
  for k in 0..lanes { row[k] = a[k] +% b[k] }
  row
}

pub inline fn least(row: [i32; lanes]) -> Int {
  claim every k in 0..lanes { result <= row[k] }
  claim any k in 0..lanes { result == row[k] }

  var found = row[0]
  for k in 0..lanes { found = min(found, row[k]) }
  found
}

pub inline fn most(row: [i32; lanes]) -> Int {
  claim every k in 0..lanes { result >= row[k] }
  claim any k in 0..lanes { result == row[k] }

  var found = row[0]
  for k in 0..lanes { found = max(found, row[k]) }
  found
}

// Treats `earlier` and `row` as one stream, and returns `row` delayed by this many lanes.
pub inline fn delayed(earlier: [i32; lanes], row: [i32; lanes], by: Size) -> [i32; lanes] {
  proved require by <= lanes
  claim every k in 0..lanes {
    result[k] == if k >= by { row[k - by] } else { earlier[lanes + k - by] }
  }

  var moved = [i32(0); lanes]
  for k in 0..lanes {
    moved[k] = if k >= by { row[(k - by) & 15] } else { earlier[(k - by) & 15] }
  }

  moved
}

pub type Square = [[i32; lanes]; lanes]

// Returns rows whose lane k has the pairs that begin `offset` samples after `starts[k]`.
pub inline fn pairs_across(samples: [i16], starts: [Int; lanes], offset: Size) -> Square {
  proved require every start in starts { 0 <= start <= samples.size - offset - 2 * lanes }
  claim every n in 0..lanes {
    every k in 0..lanes {
      at = starts[k] + offset + 2 * n
      is_pair(result[n][k], samples[at], samples[at + 1])
    }
  }

  var square = [[i32(0); lanes]; lanes]
  for k in 0..lanes { square[k] = pairs_at(samples, starts[k] + offset) }
  transposed(square)
}

inline fn transposed(square: Square) -> Square {
  claim every n in 0..lanes {
    every k in 0..lanes { result[n][k] == square[k][n] }
  }

  interleaved(interleaved(interleaved(interleaved(square))))
}

// Interleaves the first half of the rows with the second.
inline fn interleaved(square: Square) -> Square {
  claim every n in 0..lanes {
    every k in 0..lanes {
      result[n][k] == square[n / 2 + 8 * (k % 2)][8 * (n % 2) + k / 2]
    }
  }

  var next = [[i32(0); lanes]; lanes]
  for n in 0..lanes {
    for k in 0..lanes {
      next[n][k] = square[n / 2 + 8 * (k % 2)][8 * (n % 2) + k / 2]
    }
  }

  next
}
