// What the scorer's buffers hold, and why.
part of scores

spec fn lane_of(halves: Halves, k: Int) -> Int {
  if 0 <= k < lanes { Int(halves[k / 8][k % 8]) } else { 0 }
}

// The row has samples n and n + 1 of each hop.
spec fn is_row(row: Pairs, band: [i16], hops: [Hop; lanes], n: Int) -> Bool {
  every k in 0..lanes {
    is_pair(row[k], sample(band, hops[k].start + n), sample(band, hops[k].start + n + 1))
  }
}

proof fn row_between(
  first: Pairs,
  row: Pairs,
  second: Pairs,
  band: [i16],
  hops: [Hop; lanes],
  n: Int,
) {
  require is_row(first, band, hops, n), is_row(second, band, hops, n + 2)
  require every k in 0..lanes {
    is_pair(row[k], rows.second_of(first[k]), rows.first_of(second[k]))
  }

  claim is_row(row, band, hops, n + 1)
}

// A mask keeps the first sample of a pair, the second, both or neither.
spec fn mask_for(keeps_first: Bool, keeps_second: Bool) -> i32 {
  if keeps_first {
    if keeps_second { -1 } else { only_first }
  } else if keeps_second {
    only_second
  } else {
    0
  }
}

proof fn masking(both: i32, keeps_first: Bool, keeps_second: Bool) {
  spec kept = both & mask_for(keeps_first, keeps_second)

  claim rows.first_of(kept) == if keeps_first { rows.first_of(both) } else { 0 }
  claim rows.second_of(kept) == if keeps_second { rows.second_of(both) } else { 0 }
}

spec fn is_pair_at(both: i32, band: [i16], at: Int) -> Bool {
  is_pair(both, sample(band, at), sample(band, at + 1))
}

proof fn masked_dot(
  a: i32,
  b: i32,
  band: [i16],
  at: Int,
  lag: Int,
  keeps_first: Bool,
  keeps_second: Bool,
) {
  require is_pair_at(a, band, at), is_pair_at(b, band, at + lag)
  claim rows.dot(a & mask_for(keeps_first, keeps_second), b)
    == (if keeps_first { product(band, at, lag) } else { 0 })
      + (if keeps_second { product(band, at + 1, lag) } else { 0 })

  masking(a, keeps_first, keeps_second)
}

proof fn whole_dot(a: i32, b: i32, band: [i16], at: Int, lag: Int) {
  require is_pair_at(a, band, at), is_pair_at(b, band, at + lag), at >= 0
  claim rows.dot(a, b) == between(band, at, at + 2, lag)

  sums.step(band, at, lag)
  sums.step(band, at + 1, lag)
}

proof fn keeps_one(both: i32, band: [i16], at: Int, which: Int) {
  require is_pair_at(both, band, at), 0 <= which <= 1
  claim rows.dot(both & if which == 0 { only_first } else { only_second }, both)
    == product(band, at + which, 0)

  masked_dot(both, both, band, at, 0, which == 0, which == 1)
}

// The row has what each lane's window gains as it moves from sample n of its span to n + 1.
spec fn is_gain(row: Halves, band: [i16], hops: [Hop; lanes], window: Int, n: Int) -> Bool {
  every k in 0..lanes {
    end = hops[k].start + hops[k].head
    if end >= window {
      lane_of(row, k) == product(band, end + n, 0) - product(band, end - window + n, 0)
    }
  }
}

// The energy of this many pairs in 256ths, with that of each pair rounded down.
spec fn coarse(band: [i16], start: Int, pairs: Int) -> Int {
  opaque

  claim if pairs <= 0 { result == 0 }

  if pairs <= 0 { return 0 }
  coarse(band, start, pairs - 1) + between(band, start + 2 * pairs - 2, start + 2 * pairs, 0) / 256
}

spec fn is_energy(row: [u32; lanes], band: [i16], hops: [Hop; lanes], pairs: Int) -> Bool {
  every k in 0..lanes { wraps_to(coarse(band, hops[k].start, pairs), row[k]) }
}

proof fn pair_energy_fits(both: i32) { claim 0 <= rows.dot(both, both) <= 1 << 31 }

proof fn energy_grows(
  before: [u32; lanes],
  after: [u32; lanes],
  row: Pairs,
  band: [i16],
  hops: [Hop; lanes],
  n: Int,
) {
  require n >= 0, is_energy(before, band, hops, n), is_row(row, band, hops, 2 * n)
  require every k in 0..lanes {
    wraps_to(before[k] + rows.dot(row[k], row[k]) / 256, after[k])
  }

  claim is_energy(after, band, hops, n + 1)

  prove every k in 0..lanes { wraps_to(coarse(band, hops[k].start, n + 1), after[k]) } by {
    whole_dot(row[k], row[k], band, hops[k].start + 2 * n, 0)
    unfold coarse(band, hops[k].start, n + 1)
  }
}

proof fn coarse_is_close(band: [i16], start: Int, from: Int, to: Int) {
  require start >= 0, 0 <= from <= to
  decreases to - from

  spec gained = coarse(band, start, to) - coarse(band, start, from)

  claim 0 <= gained <= (to - from) * (1 << 23)
  claim between(band, start + 2 * from, start + 2 * to, 0) <= 256 * gained + 255 * (to - from)

  if from < to {
    coarse_is_close(band, start, from, to - 1)
    sums.is_bounded(band, start + 2 * to - 2, start + 2 * to, 0)
    unfold coarse(band, start, to)
  }
}

// What `piece_limit` tests. Any `limit` samples in a row lie in this many blocks.
spec fn are_below_limit(energies: [[u32; lanes]], limit: Int) -> Bool {
  blocks = min((limit + 6) / block_size + 1, energies.size - 1)
  blocks >= 0 and every n in 0..energies.size - blocks {
    every k in 0..lanes {
      Int(energies[n + blocks][k] -% energies[n][k]) + 4 * blocks <= 1 << 23
    }
  }
}

// Among each hop's first `size` samples, no `limit` in a row have an energy of 2^31.
spec fn is_quiet(band: [i16], hops: [Hop; lanes], size: Int, limit: Int) -> Bool {
  opaque

  every k in 0..lanes {
    every from in 0..=size {
      every to in from..=min(from + limit, size) {
        between(band, hops[k].start + from, hops[k].start + to, 0) < 1 << 31
      }
    }
  }
}

proof fn limit_is_safe(
  energies: [[u32; lanes]],
  band: [i16],
  hops: [Hop; lanes],
  size: Int,
  limit: Int,
) {
  require energies.size >= 2, size == block_size * (energies.size - 1), 1 <= limit <= 256
  require limit == 1 or are_below_limit(energies, limit)
  require every n, row in energies { is_energy(row, band, hops, 4 * n) }
  claim is_quiet(band, hops, size, limit)

  prove every k in 0..lanes {
    every from in 0..=size {
      every to in from..=min(from + limit, size) {
        between(band, hops[k].start + from, hops[k].start + to, 0) < 1 << 31
      }
    }
  } by {
    start = hops[k].start
    sums.is_bounded(band, start + from, start + to, 0)
    if limit > 1 {
      blocks = min((limit + 6) / block_size + 1, energies.size - 1)
      first = min(from / block_size, energies.size - 1 - blocks)
      last = first + blocks
      coarse_is_close(band, start, 4 * first, 4 * last)
      prove is_energy(energies[first], band, hops, 4 * first)
      prove is_energy(energies[last], band, hops, 4 * last)
      prove energies[last][k] -% energies[first][k]
        == coarse(band, start, 4 * last) - coarse(band, start, 4 * first)
      sums.is_bounded(band, start + block_size * first, start + from, 0)
      sums.is_bounded(band, start + to, start + block_size * last, 0)
    }
  }

  unfold is_quiet(band, hops, size, limit)
}
