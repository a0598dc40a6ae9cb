// What the scorer's buffers hold, and why.
part of scores

spec fn lane_of(halves: Halves, k: Int) -> Int {
  claim -(1 << 31) <= result < 1 << 31

  if 0 <= k < lanes { Int(halves[k / 8][k % 8]) } else { 0 }
}

// The row has samples n and n + 1 of each hop.
spec fn is_row(row: Pairs, band: [i16], hops: [Hop; lanes], n: Int) -> Bool {
  every k in 0..lanes {
    is_pair(row[k], sample(band, hops[k].start + n), sample(band, hops[k].start + n + 1))
  }
}

// A mask keeps the first sample of a pair, the second, both or neither.
spec fn mask_for(keeps_first: Bool, keeps_second: Bool) -> i32 {
  if keeps_first {
    if keeps_second { -1 } else { only_first }
  } else if keeps_second {
    only_second
  } else {
    0
  }
}

proof fn masking(both: i32, keeps_first: Bool, keeps_second: Bool) {
  spec kept = both & mask_for(keeps_first, keeps_second)

  claim rows.first_of(kept) == if keeps_first { rows.first_of(both) } else { 0 }
  claim rows.second_of(kept) == if keeps_second { rows.second_of(both) } else { 0 }
}

spec fn is_pair_at(both: i32, band: [i16], at: Int) -> Bool {
  is_pair(both, sample(band, at), sample(band, at + 1))
}

proof fn masked_dot(
  a: i32,
  b: i32,
  band: [i16],
  at: Int,
  lag: Int,
  keeps_first: Bool,
  keeps_second: Bool,
) {
  require is_pair_at(a, band, at), is_pair_at(b, band, at + lag)
  claim rows.dot(a & mask_for(keeps_first, keeps_second), b)
    == (if keeps_first { product(band, at, lag) } else { 0 })
      + (if keeps_second { product(band, at + 1, lag) } else { 0 })

  masking(a, keeps_first, keeps_second)
}

proof fn whole_dot(a: i32, b: i32, band: [i16], at: Int, lag: Int) {
  require is_pair_at(a, band, at), is_pair_at(b, band, at + lag), at >= 0
  claim rows.dot(a, b) == between(band, at, at + 2, lag)
}

proof fn keeps_one(both: i32, band: [i16], at: Int, which: Int) {
  require is_pair_at(both, band, at), 0 <= which <= 1
  claim rows.dot(both & if which == 0 { only_first } else { only_second }, both)
    == product(band, at + which, 0)
}

// The row has what each lane's window gains as it moves from sample n of its span to n + 1.
spec fn is_gain(row: Halves, band: [i16], hops: [Hop; lanes], window: Int, n: Int) -> Bool {
  every k in 0..lanes {
    end = hops[k].start + hops[k].head
    if end >= window {
      lane_of(row, k) == product(band, end + n, 0) - product(band, end - window + n, 0)
    }
  }
}

// The energy of this many pairs in 256ths, with that of each pair rounded down.
spec fn coarse(band: [i16], start: Int, pairs: Int) -> Int {
  opaque

  claim if pairs <= 0 { result == 0 }

  if pairs <= 0 { return 0 }
  coarse(band, start, pairs - 1) + between(band, start + 2 * pairs - 2, start + 2 * pairs, 0) / 256
}

spec fn is_energy(row: [u32; lanes], band: [i16], hops: [Hop; lanes], pairs: Int) -> Bool {
  every k in 0..lanes { wraps_to(coarse(band, hops[k].start, pairs), row[k]) }
}

proof fn energy_grows(
  before: [u32; lanes],
  after: [u32; lanes],
  row: Pairs,
  band: [i16],
  hops: [Hop; lanes],
  n: Int,
) {
  require n >= 0, is_energy(before, band, hops, n), is_row(row, band, hops, 2 * n)
  require every k in 0..lanes {
    wraps_to(before[k] + rows.dot(row[k], row[k]) / 256, after[k])
  }

  claim is_energy(after, band, hops, n + 1)

  prove every k in 0..lanes { wraps_to(coarse(band, hops[k].start, n + 1), after[k]) } by {
    whole_dot(row[k], row[k], band, hops[k].start + 2 * n, 0)
  }
}

proof fn coarse_is_close(band: [i16], start: Int, from: Int, to: Int) {
  require start >= 0, 0 <= from <= to
  decreases to - from

  spec gained = coarse(band, start, to) - coarse(band, start, from)

  claim 0 <= gained <= (to - from) * (1 << 23)
  claim between(band, start + 2 * from, start + 2 * to, 0) <= 256 * gained + 255 * (to - from)

  if from < to { coarse_is_close(band, start, from, to - 1) }
}

// What `piece_limit` tests. Any `limit` samples in a row lie in this many blocks.
spec fn are_below_limit(energies: [[u32; lanes]], limit: Int) -> Bool {
  blocks = min((limit + 6) / block_size + 1, energies.size - 1)
  blocks >= 0 and every n in 0..energies.size - blocks {
    every k in 0..lanes {
      Int(energies[n + blocks][k] -% energies[n][k]) + 4 * blocks <= 1 << 23
    }
  }
}

// Among each hop's first `size` samples, no `limit` in a row have an energy of 2^31.
spec fn is_quiet(band: [i16], hops: [Hop; lanes], size: Int, limit: Int) -> Bool {
  opaque

  every k in 0..lanes {
    every from in 0..=size {
      every to in from..=min(from + limit, size) {
        between(band, hops[k].start + from, hops[k].start + to, 0) < 1 << 31
      }
    }
  }
}

proof fn limit_is_safe(
  energies: [[u32; lanes]],
  band: [i16],
  hops: [Hop; lanes],
  size: Int,
  limit: Int,
) {
  require energies.size >= 2, size == block_size * (energies.size - 1), 1 <= limit <= 256
  require limit == 1 or are_below_limit(energies, limit)
  require every n, row in energies { is_energy(row, band, hops, 4 * n) }
  claim is_quiet(band, hops, size, limit)

  prove every k in 0..lanes {
    every from in 0..=size {
      every to in from..=min(from + limit, size) {
        between(band, hops[k].start + from, hops[k].start + to, 0) < 1 << 31
      }
    }
  } by {
    start = hops[k].start
    if limit > 1 {
      blocks = min((limit + 6) / block_size + 1, energies.size - 1)
      first = min(from / block_size, energies.size - 1 - blocks)
      last = first + blocks
      coarse_is_close(band, start, 4 * first, 4 * last)
      prove energies[last][k] -% energies[first][k]
        == coarse(band, start, 4 * last) - coarse(band, start, 4 * first)
      sums.is_bounded(band, start + to, start + block_size * last, 0)
    }
  }
}

// Keeps those of samples `at` and `at + 1` that are in `from..to`, and are before `end`.
spec fn lane_mask(at: Int, end: Int, from: Int, to: Int) -> i32 {
  mask_for(from <= at < to, from <= at + 1 < min(to, end))
}

spec fn is_edge(each: Edge, at: Int, end: Int, from: Bounds, to: Bounds) -> Bool {
  each.at == at and every k in 0..lanes { each.mask[k] == lane_mask(at, end, from[k], to[k]) }
}

// A piece's edges lead up to its blocks, and then go on from them.
spec fn edge_at(piece: Piece, number: Int) -> Int {
  at = piece.first + 2 * (number - piece.first_edge)
  if at < piece.start { at } else { at + piece.blocks * block_size }
}

spec fn is_piece(piece: Piece, edges: [Edge], from: Bounds, to: Bounds) -> Bool {
  past_blocks = piece.start + piece.blocks * block_size
  0 <= piece.first <= min(piece.start, piece.end)
    and (piece.start - piece.first) % 2 == 0
    and (piece.blocks == 0
      or (past_blocks <= piece.end
        and every k in 0..lanes { from[k] <= piece.start and past_blocks <= to[k] }))
    and piece.first_edge <= piece.end_edge <= edges.size
    and piece.end_edge - piece.first_edge
      == (piece.end - piece.first - piece.blocks * block_size + 1) / 2
    and every n in piece.first_edge..piece.end_edge {
      is_edge(edges[n], edge_at(piece, n), piece.end, from, to)
    }
}

// Each piece starts where the one before it ends.
spec fn are_pieces(pieces: [Piece], edges: [Edge], from: Bounds, to: Bounds, limit: Int) -> Bool {
  every n, piece in pieces {
    is_piece(piece, edges, from, to)
      and piece.end <= min(piece.first + limit, rows.most(to))
      and (n == 0 or piece.first == pieces[n - 1].end)
  }
}

spec fn is_plan(pieces: [Piece], edges: [Edge], from: Bounds, to: Bounds, limit: Int) -> Bool {
  1 <= pieces.size <= 1 << 20
    and are_pieces(pieces, edges, from, to, limit)
    and every k in 0..lanes {
      0 <= from[k] <= to[k] and pieces[0].first <= from[k] and to[k] <= pieces[pieces.size - 1].end
    }
}

proof fn one_more_piece(
  pieces: [Piece],
  piece: Piece,
  before: [Edge],
  after: [Edge],
  from: Bounds,
  to: Bounds,
  limit: Int,
) {
  require are_pieces(pieces, before, from, to, limit), before.is_prefix_of(after)
  require is_piece(piece, after, from, to), piece.end <= min(piece.first + limit, rows.most(to))
  require pieces.size == 0 or piece.first == pieces[pieces.size - 1].end
  claim are_pieces(pieces + [piece], after, from, to, limit)
}

// These say what `multiply` adds up for lag n of a tile, in lane k, in terms of its rows.
spec fn item(pairs: [Pairs], at: Int, k: Int) -> i32 {
  if 0 <= at < pairs.size and 0 <= k < lanes { pairs[at][k] } else { 0 }
}

spec fn of_step(early: [Pairs], late: [Pairs], at: Int, n: Int, k: Int) -> Int {
  rows.dot(item(early, at + 5 - n / 2, k), item(late, at + (n + 1) / 2, k))
}

spec fn of_steps(early: [Pairs], late: [Pairs], start: Int, steps: Int, n: Int, k: Int) -> Int {
  opaque

  claim if steps <= 0 { result == 0 }

  if steps <= 0 { return 0 }
  of_steps(early, late, start, steps - 1, n, k) + of_step(early, late, start + 2 * steps - 2, n, k)
}

// The steps that begin in the first `done` samples of a block.
spec fn of_block(early: [Pairs], late: [Pairs], at: Int, done: Int, n: Int, k: Int) -> Int {
  opaque

  claim if done <= 0 { result == 0 }
  claim if done >= 7 { result == of_steps(early, late, at, 4, n, k) }

  of_steps(early, late, at, min((done + 1) / 2, 4), n, k)
}

spec fn of_edge(early: [Pairs], late: [Pairs], each: Edge, n: Int, k: Int) -> Int {
  if not 0 <= k < lanes { return 0 }
  rows.dot(item(early, each.at + 5 - n / 2, k) & each.mask[k], item(late, each.at + (n + 1) / 2, k))
}

spec fn of_edges(
  early: [Pairs],
  late: [Pairs],
  edges: [Edge],
  from: Int,
  to: Int,
  n: Int,
  k: Int,
) -> Int {
  if not 0 <= from < to <= edges.size { return 0 }
  of_edges(early, late, edges, from, to - 1, n, k) + of_edge(early, late, edges[to - 1], n, k)
}

spec fn of_piece(
  early: [Pairs],
  late: [Pairs],
  piece: Piece,
  edges: [Edge],
  n: Int,
  k: Int,
) -> Int {
  of_steps(early, late, piece.start, 4 * piece.blocks, n, k)
    + of_edges(early, late, edges, piece.first_edge, piece.end_edge, n, k)
}

proof fn block_grows(early: [Pairs], late: [Pairs], at: Int, step: Int, n: Int) {
  claim every k in 0..lanes {
    added = if 0 <= step <= 6 and step % 2 == 0 { of_step(early, late, at + step, n, k) } else { 0 }
    of_block(early, late, at, step + 1, n, k) == of_block(early, late, at, step, n, k) + added
  }
}

proof fn four_steps(early: [Pairs], late: [Pairs], start: Int, steps: Int) {
  require steps >= 0
  claim every n in 0..tile_lags {
    every k in 0..lanes {
      of_steps(early, late, start, steps + 4, n, k)
        == of_steps(early, late, start, steps, n, k)
          + of_block(early, late, start + 2 * steps, 8, n, k)
    }
  }
}

// What `load` worked out: the rows that it gathered, the limit on a piece, and each lane's bounds.
spec data Layout {
  size: Int = 0,
  limit: Int = 0,
  heads: Bounds = [0; lanes],
  sizes: Bounds = [0; lanes],
}

spec fn Layout.from(self, is_head: Bool) -> Bounds {
  if is_head { [0; lanes] } else { @heads }
}

spec fn Layout.to(self, is_head: Bool) -> Bounds {
  if is_head { @heads } else { @sizes }
}

spec fn Layout.suits(self, batch: Batch) -> Bool {
  is_quiet(batch.band, batch.hops, @size, @limit) and every k in 0..lanes {
    hop = batch.hops[k]
    @heads[k] == hop.head
      and @sizes[k] == hop.size
      and hop.head <= hop.size <= batch.window
      and hop.size + batch.longest_lag + block_size <= @size
      and hop.start + batch.window + batch.longest_lag <= batch.band.size
  }
}

spec fn has_rows(pairs: [Pairs], band: [i16], hops: [Hop; lanes], size: Int) -> Bool {
  opaque

  claim if result { margin + size + 2 * lanes <= pairs.size }

  margin + size + 2 * lanes <= pairs.size
    and every n in 0..size - 1 { is_row(pairs[margin + n], band, hops, n) }
}

spec fn has_plans(pieces: [Piece], head_pieces: Int, edges: [Edge], layout: Layout) -> Bool {
  opaque

  claim if result {
    1 <= head_pieces <= 1 << 20 and 1 <= pieces.size - head_pieces <= 1 << 20
  }

  0 <= head_pieces <= pieces.size
    and is_plan(pieces[..head_pieces], edges, [0; lanes], layout.heads, layout.limit)
    and is_plan(pieces[head_pieces..], edges, layout.heads, layout.sizes, layout.limit)
}

spec fn has_gains(gains: [Halves], batch: Batch) -> Bool {
  opaque

  batch.longest_lag <= gains.size and every n in 0..batch.longest_lag {
    is_gain(gains[n], batch.band, batch.hops, batch.window, n)
  }
}

spec fn Scorer.is_loaded(self) -> Bool {
  @layout.suits(@batch)
    and has_rows(@pairs, @batch.band, @batch.hops, @layout.size)
    and has_gains(@gains, @batch)
    and has_plans(@pieces, @head_pieces, @edges, @layout)
    and @sums.size >= @pieces.size
}

spec fn is_planned(piece: Piece, is_head: Bool, edges: [Edge], layout: Layout) -> Bool {
  is_piece(piece, edges, layout.from(is_head), layout.to(is_head))
    and piece.end <= piece.first + layout.limit
    and any k in 0..lanes { piece.end <= layout.sizes[k] }
}

proof fn piece_is_planned(scorer: Scorer, number: Int) {
  require scorer.is_loaded(), 0 <= number < scorer.pieces.size
  claim is_planned(scorer.pieces[number], number < scorer.head_pieces, scorer.edges, scorer.layout)
}

// The running sum of a lag's products, for a span that starts at `position`.
spec fn Batch.up_to(self, position: Int, lag: Int) -> Int {
  sums.running(@band, position + (@longest_lag - lag) / 2, lag)
}

// The same, at sample `at` of lane k's hop. It stands still outside the head, or outside the rest.
spec fn Batch.within(self, k: Int, is_head: Bool, at: Int, lag: Int) -> Int {
  if not 0 <= k < lanes { return 0 }
  hop = @hops[k]
  (from, to) = if is_head { (0, hop.head) } else { (hop.head, hop.size) }
  @up_to(hop.start + min(max(at, from), to), lag)
}

spec fn has_products(
  found: Sums,
  piece: Piece,
  is_head: Bool,
  batch: Batch,
  first_lag: Int,
) -> Bool {
  opaque

  every n in max(-first_lag, 0)..tile_lags {
    every k in 0..lanes {
      lane_of(found[n], k)
        == batch.within(k, is_head, piece.end, first_lag + n)
          - batch.within(k, is_head, piece.first, first_lag + n)
    }
  }
}

// Lane k of the rows for lag n of a tile has the samples from `base` on, and those `lag` later.
spec data View {
  early: List<Pairs>,
  late: List<Pairs>,
  n: Int,
  k: Int,
  band: List<i16>,
  base: Int,
  lag: Int,
}

spec fn View.is_true(self, size: Int) -> Bool {
  @base >= 0 and 0 <= @k < lanes and every at in 0..size { @has_pairs_at(at) }
}

spec fn View.has_pairs_at(self, at: Int) -> Bool {
  is_pair_at(item(@early, at + 5 - @n / 2, @k), @band, @base + at)
    and is_pair_at(item(@late, at + (@n + 1) / 2, @k), @band, @base + at + @lag)
}

spec fn View.up_to(self, at: Int, from: Int, to: Int) -> Int {
  sums.running(@band, @base + min(max(at, from), to), @lag)
}

proof fn steps_are_exact(view: View, start: Int, steps: Int) {
  require start >= 0, steps >= 0, steps == 0 or view.is_true(start + 2 * steps)
  decreases steps
  claim of_steps(view.early, view.late, start, steps, view.n, view.k)
    == between(view.band, view.base + start, view.base + start + 2 * steps, view.lag)

  if steps > 0 { steps_are_exact(view, start, steps - 1) }
}

proof fn edge_is_exact(view: View, each: Edge, end: Int, from: Bounds, to: Bounds) {
  require view.is_true(end),
    each.at < end,
    is_edge(each, each.at, end, from, to),
    from[view.k] <= to[view.k]
  claim of_edge(view.early, view.late, each, view.n, view.k)
    == view.up_to(min(each.at + 2, end), from[view.k], to[view.k])
      - view.up_to(each.at, from[view.k], to[view.k])

  (at, k) = (each.at, view.k)
  masked_dot(
    item(view.early, at + 5 - view.n / 2, k),
    item(view.late, at + (view.n + 1) / 2, k),
    view.band,
    view.base + at,
    view.lag,
    from[k] <= at < to[k],
    from[k] <= at + 1 < min(to[k], end),
  )
  sums.step(view.band, view.base + at, view.lag)
}

// The edges before this one cover the piece up to it, apart from any blocks that they've passed.
proof fn edges_are_exact(
  view: View,
  piece: Piece,
  edges: [Edge],
  number: Int,
  from: Bounds,
  to: Bounds,
) {
  require view.is_true(piece.end), is_piece(piece, edges, from, to), from[view.k] <= to[view.k]
  require piece.first_edge <= number <= piece.end_edge
  decreases number

  spec (low, high, at) = (from[view.k], to[view.k], edge_at(piece, number))
  spec passed = view.up_to(piece.start + piece.blocks * block_size, low, high)
    - view.up_to(piece.start, low, high)

  claim of_edges(view.early, view.late, edges, piece.first_edge, number, view.n, view.k)
      + (if at >= piece.start { passed } else { 0 })
    == view.up_to(min(at, piece.end), low, high) - view.up_to(piece.first, low, high)

  if number > piece.first_edge {
    edges_are_exact(view, piece, edges, number - 1, from, to)
    edge_is_exact(view, edges[number - 1], piece.end, from, to)
  }
}

proof fn piece_is_exact(view: View, piece: Piece, edges: [Edge], from: Bounds, to: Bounds) {
  require view.is_true(piece.end), is_piece(piece, edges, from, to), from[view.k] <= to[view.k]
  claim of_piece(view.early, view.late, piece, edges, view.n, view.k)
    == view.up_to(piece.end, from[view.k], to[view.k])
      - view.up_to(piece.first, from[view.k], to[view.k])

  steps_are_exact(view, piece.start, 4 * piece.blocks)
  edges_are_exact(view, piece, edges, piece.end_edge, from, to)
}

// So a sum that's right modulo 2^32 is right.
proof fn fits_in_32_bits(batch: Batch, layout: Layout, k: Int, from: Int, to: Int, lag: Int) {
  require is_quiet(batch.band, batch.hops, layout.size, layout.limit), 0 <= k < lanes
  require 0 <= from <= to <= min(from + layout.limit, layout.size - lag), lag >= 0
  claim between(batch.band, batch.hops[k].start + from, batch.hops[k].start + to, lag).abs()
    < 1 << 31

  start = batch.hops[k].start
  sums.energy_bounds_products(batch.band, start + from, start + to, lag)
}

proof fn products_are_exact(
  found: Sums,
  piece: Piece,
  is_head: Bool,
  pairs: [Pairs],
  edges: [Edge],
  batch: Batch,
  layout: Layout,
  inset: Int,
) {
  require layout.suits(batch), has_rows(pairs, batch.band, batch.hops, layout.size)
  require is_planned(piece, is_head, edges, layout), 0 <= 2 * inset <= batch.longest_lag

  spec (early, late) = (pairs[margin + inset..], pairs[batch.longest_lag - inset..])
  spec first_lag = batch.longest_lag + 1 - 2 * inset - tile_lags

  require every n in 0..tile_lags {
    every k in 0..lanes {
      wraps_to(of_piece(early, late, piece, edges, n, k), lane_of(found[n], k))
    }
  }

  claim has_products(found, piece, is_head, batch, first_lag)

  (from, to) = (layout.from(is_head), layout.to(is_head))
  prove every n in max(-first_lag, 0)..tile_lags {
    every k in 0..lanes {
      lane_of(found[n], k)
        == batch.within(k, is_head, piece.end, first_lag + n)
          - batch.within(k, is_head, piece.first, first_lag + n)
    }
  } by {
    (lag, offset) = (first_lag + n, inset + 5 - n / 2)
    view = View { early, late, n, k, band: batch.band, base: batch.hops[k].start + offset, lag }
    piece_is_exact(view, piece, edges, from, to)
    (low, high) = (min(max(piece.first, from[k]), to[k]), min(max(piece.end, from[k]), to[k]))
    fits_in_32_bits(batch, layout, k, offset + low, offset + high, lag)
  }
}

// The total of the first `count` pieces, for lag n of a tile, in lane k.
spec fn total(pieces: [Sums], count: Int, n: Int, k: Int) -> Int {
  claim result.abs() <= max(count, 0) * (1 << 31)

  if not (0 < count <= pieces.size and 0 <= n < tile_lags) { return 0 }
  total(pieces, count - 1, n, k) + lane_of(pieces[count - 1][n], k)
}

spec fn have_totals(heads: [Sums], rests: [Sums], batch: Batch, n: Int, lag: Int) -> Bool {
  opaque

  every k in 0..lanes {
    hop = batch.hops[k]
    total(heads, heads.size, n, k)
        == batch.up_to(hop.start + hop.head, lag) - batch.up_to(hop.start, lag)
      and total(rests, rests.size, n, k)
        == batch.up_to(hop.start + hop.size, lag) - batch.up_to(hop.start + hop.head, lag)
  }
}

proof fn pieces_join(
  found: [Sums],
  pieces: [Piece],
  count: Int,
  is_head: Bool,
  batch: Batch,
  first_lag: Int,
  n: Int,
  k: Int,
) {
  require 1 <= count <= min(found.size, pieces.size),
    max(-first_lag, 0) <= n < tile_lags,
    0 <= k < lanes
  require every i in 0..count { has_products(found[i], pieces[i], is_head, batch, first_lag) }
  require every i in 1..count { pieces[i].first == pieces[i - 1].end }
  decreases count
  claim total(found, count, n, k)
    == batch.within(k, is_head, pieces[count - 1].end, first_lag + n)
      - batch.within(k, is_head, pieces[0].first, first_lag + n)

  if count > 1 {
    pieces_join(found, pieces, count - 1, is_head, batch, first_lag, n, k)
  }
}

proof fn pieces_add_up(scorer: Scorer, found: [Sums], first_lag: Int, n: Int) {
  spec (pieces, split, batch) = (scorer.pieces, scorer.head_pieces, scorer.batch)

  require scorer.is_loaded(), found.size >= pieces.size, max(-first_lag, 0) <= n < tile_lags
  require every i, piece in pieces { has_products(found[i], piece, i < split, batch, first_lag) }

  claim have_totals(found[..split], found[split..pieces.size], batch, n, first_lag + n)

  (heads, rests, lag) = (found[..split], found[split..pieces.size], first_lag + n)
  prove every k in 0..lanes {
    hop = batch.hops[k]
    total(heads, heads.size, n, k)
      == batch.up_to(hop.start + hop.head, lag) - batch.up_to(hop.start, lag)
  } by {
    pieces_join(heads, pieces[..split], heads.size, true, batch, first_lag, n, k)
  }

  prove every k in 0..lanes {
    hop = batch.hops[k]
    total(rests, rests.size, n, k)
      == batch.up_to(hop.start + hop.size, lag) - batch.up_to(hop.start + hop.head, lag)
  } by {
    pieces_join(rests, pieces[split..], rests.size, false, batch, first_lag, n, k)
  }
}

spec fn Batch.is_small(self) -> Bool {
  @window >= 0
    and @longest_lag >= 0
    and @window + @longest_lag < 1 << 20
    and 0 <= @whole_hops <= most_hops
    and every k in 0..lanes { @hops[k].head <= @hops[k].size <= @window }
}

spec fn whole_of(band: [i16], hop: Hop, longest_lag: Int, lag: Int) -> Int {
  start = hop.start + (longest_lag - lag) / 2
  between(band, start, start + hop.size, lag)
}

spec fn has_last_hops(
  row: [F64; most_hops],
  band: [i16],
  hops: [Hop; lanes],
  longest_lag: Int,
  lag: Int,
) -> Bool {
  every k in 0..most_hops {
    is_exactly(row[k], whole_of(band, hops[lanes - most_hops + k], longest_lag, lag))
  }
}

// What's carried for a lag is from the batch before, until that lag is done.
spec fn Batch.carries(self, row: [F64; most_hops], lag: Int, is_done: Bool) -> Bool {
  claim if lag < 0 { result }

  if lag < 0 { return true }
  if is_done { return has_last_hops(row, @band, @hops, @longest_lag, lag) }
  earlier = @earlier else return true
  has_last_hops(row, @band, earlier, @longest_lag, lag)
}

spec fn Scorer.has_done(self, tiles: Int) -> Bool {
  every at, row in @carried {
    @batch.carries(row, @longest_lag + 1 - @carried.size + at, at < tiles * tile_lags)
  }
}

pub spec fn Scorer.is_ready(self) -> Bool { @is_loaded() and @has_done(0) }
pub spec fn Scorer.is_finished(self) -> Bool { @has_done(@tile_count()) }

pub spec fn Scorer.has_reached(self, tile: Size, squares: Floats) -> Bool {
  @is_loaded()
    and @has_done(tile)
    and (tile == 0
      or @batch.has_squares(squares, @longest_lag - (@tile_count() - tile) * tile_lags))
}

spec fn Batch.has_wholes(self, wholes: [F64; most_hops + lanes], lag: Int) -> Bool {
  every k in -most_hops..lanes {
    if k >= 0 or @earlier is not none {
      is_exactly(wholes[most_hops + k], whole_of(@band, @hop(k), @longest_lag, lag))
    }
  }
}

// The dot product of lane k's head, and of this many whole hops before it.
spec fn Batch.dot_of(self, k: Int, back: Int, lag: Int) -> Int {
  @up_to(@hop(k).start + @hop(k).head, lag) - @up_to(@hop(k - back).start, lag)
}

spec fn Batch.has_dots(self, row: Floats, back: Int, lag: Int) -> Bool {
  every k in 0..lanes {
    if @ends_window(k) { is_exactly(row[k], @dot_of(k, back, lag)) }
  }
}

proof fn hops_are_whole(
  batch: Batch,
  heads: [Sums],
  rests: [Sums],
  n: Int,
  lag: Int,
  head: Floats,
  rest: Floats,
  whole: Floats,
) {
  require batch.is_small(), 0 <= lag <= batch.longest_lag, have_totals(heads, rests, batch, n, lag)
  require every k in 0..lanes {
    is_exactly(head[k], total(heads, heads.size, n, k))
      and is_exactly(rest[k], total(rests, rests.size, n, k))
      and identical(whole[k], head[k] + rest[k])
  }

  claim batch.has_dots(head, 0, lag)
  claim every k in 0..lanes {
    is_exactly(whole[k], whole_of(batch.band, batch.hops[k], batch.longest_lag, lag))
  }

  prove every k in 0..lanes {
    is_exactly(whole[k], whole_of(batch.band, batch.hops[k], batch.longest_lag, lag))
  } by {
    start = batch.hops[k].start + (batch.longest_lag - lag) / 2
    sums.is_bounded(batch.band, start, start + batch.hops[k].size, lag)
    sums.adds_exactly(
      head[k],
      total(heads, heads.size, n, k),
      rest[k],
      total(rests, rests.size, n, k),
    )
  }
}

proof fn one_hop_back(
  batch: Batch,
  wholes: [F64; most_hops + lanes],
  back: Int,
  lag: Int,
  before: Floats,
  after: Floats,
) {
  require batch.is_small(), 0 <= lag <= batch.longest_lag, 0 <= back < batch.whole_hops
  require batch.has_wholes(wholes, lag), batch.has_dots(before, back, lag)
  require every k in 0..lanes {
    identical(after[k], before[k] + wholes[most_hops - 1 - back + k])
  }

  claim batch.has_dots(after, back + 1, lag)

  prove every k in 0..lanes {
    if batch.ends_window(k) { is_exactly(after[k], batch.dot_of(k, back + 1, lag)) }
  } by {
    (hop, offset) = (batch.hop(k - back - 1), (batch.longest_lag - lag) / 2)
    sums.is_bounded(
      batch.band,
      hop.start + offset,
      batch.hop(k).start + batch.hop(k).head + offset,
      lag,
    )
    whole = whole_of(batch.band, hop, batch.longest_lag, lag)
    sums.adds_exactly(
      before[k],
      batch.dot_of(k, back, lag),
      wholes[most_hops - 1 - back + k],
      whole,
    )
  }
}

// The energy of lane k's window when it's `offset` samples into its span.
spec fn Batch.energy_at(self, k: Int, offset: Int) -> Int {
  between(@band, @span_start(k) + offset, @span_start(k) + offset + @window, 0)
}

spec fn Batch.squares_of(self, k: Int, lag: Int) -> Int {
  @energy_at(k, (@longest_lag - lag) / 2) + @energy_at(k, (@longest_lag - lag) / 2 + lag)
}

spec fn Batch.has_squares(self, row: Floats, lag: Int) -> Bool {
  opaque

  every k in 0..lanes {
    if @ends_window(k) { is_exactly(row[k], @squares_of(k, lag)) }
  }
}

proof fn window_is_bounded(batch: Batch, k: Int, lag: Int) {
  require batch.is_small(), batch.ends_window(k), 0 <= lag <= batch.longest_lag

  spec start = batch.span_start(k) + (batch.longest_lag - lag) / 2

  claim batch.dot_of(k, batch.whole_hops, lag)
    == between(batch.band, start, start + batch.window, lag)
  claim batch.dot_of(k, batch.whole_hops, lag).abs() <= 1 << 50
  claim 0 <= batch.squares_of(k, lag) <= 1 << 51

  sums.is_bounded(batch.band, start, start + batch.window, lag)
  sums.is_bounded(batch.band, start, start + batch.window, 0)
  sums.is_bounded(batch.band, start + lag, start + lag + batch.window, 0)
}

proof fn squares_begin(batch: Batch, dot: Floats, squares: Floats) {
  require batch.is_small(), batch.has_dots(dot, batch.whole_hops, 0)
  require every k in 0..lanes { identical(squares[k], dot[k] + dot[k]) }
  claim batch.has_squares(squares, 0)

  prove every k in 0..lanes {
    if batch.ends_window(k) { is_exactly(squares[k], batch.squares_of(k, 0)) }
  } by {
    window_is_bounded(batch, k, 0)
    exact = batch.dot_of(k, batch.whole_hops, 0)
    sums.adds_exactly(dot[k], exact, dot[k], exact)
  }
}

proof fn earlier_moves(
  batch: Batch,
  gains: [Halves],
  offset: Int,
  lag: Int,
  before: Floats,
  after: Floats,
) {
  require batch.is_small(), has_gains(gains, batch), 1 <= lag <= batch.longest_lag <= gains.size
  require batch.longest_lag - lag == 2 * offset + 1, batch.has_squares(before, lag - 1)
  require every k in 0..lanes {
    identical(after[k], before[k] - F64(lane_of(gains[offset], k)))
  }

  claim batch.has_squares(after, lag)

  prove every k in 0..lanes {
    if batch.ends_window(k) { is_exactly(after[k], batch.squares_of(k, lag)) }
  } by {
    window_is_bounded(batch, k, lag)
    gain = lane_of(gains[offset], k)
    sums.subtracts_exactly(before[k], batch.squares_of(k, lag - 1), F64(gain), gain)
  }
}

proof fn later_moves(
  batch: Batch,
  gains: [Halves],
  offset: Int,
  lag: Int,
  before: Floats,
  after: Floats,
) {
  require batch.is_small(), has_gains(gains, batch), 1 <= lag <= batch.longest_lag <= gains.size
  require batch.longest_lag + lag == 2 * offset + 2, batch.has_squares(before, lag - 1)
  require every k in 0..lanes {
    identical(after[k], before[k] + F64(lane_of(gains[offset], k)))
  }

  claim batch.has_squares(after, lag)

  prove every k in 0..lanes {
    if batch.ends_window(k) { is_exactly(after[k], batch.squares_of(k, lag)) }
  } by {
    window_is_bounded(batch, k, lag)
    gain = lane_of(gains[offset], k)
    sums.adds_exactly(before[k], batch.squares_of(k, lag - 1), F64(gain), gain)
  }
}

proof fn scores_are_plain(
  batch: Batch,
  layout: Layout,
  lag: Int,
  dot: Floats,
  squares: Floats,
  scores: Floats,
) {
  require batch.is_small(), layout.suits(batch), 0 <= lag <= batch.longest_lag
  require batch.has_dots(dot, batch.whole_hops, lag), batch.has_squares(squares, lag)
  require every k in 0..lanes { identical(scores[k], squares[k] - (dot[k] + dot[k])) }
  claim batch.has_scores(scores, lag)

  prove every k in 0..lanes {
    if batch.ends_window(k) {
      is_exactly(scores[k], sums.score_of(batch.span(k), batch.window, lag))
    }
  } by {
    window_is_bounded(batch, k, lag)
    (exact, offset) = (batch.dot_of(k, batch.whole_hops, lag), (batch.longest_lag - lag) / 2)
    sums.adds_exactly(dot[k], exact, dot[k], exact)
    sums.subtracts_exactly(squares[k], batch.squares_of(k, lag), dot[k] + dot[k], 2 * exact)
    sums.expands(batch.band, batch.span_start(k), batch.span(k), offset, offset + batch.window, lag)
  }
}
