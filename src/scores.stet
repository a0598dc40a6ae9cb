// Compares windows of samples with delayed copies of themselves. This is the package's hot loop.
//
// A window's score for a lag is the sum of the squared differences between it and the window that's
// `lag` samples later. A score near 0 means that the sound repeats after that lag. Each pair of
// windows is centered in the frame's span, so that every lag measures the same moment.
//
// The sum of (a - b)^2 is that of a^2 + b^2 - 2ab. The squares change by one sample from each lag
// to the next, which leaves a dot product. A window is a few whole hops from frame to frame, and
// then the head of one more. So each hop's products are worked out once, and shared by the windows
// that overlap there. A batch of sixteen hops is done side by side, one in each lane.
//
// The samples are called the band here, and those of its pulses are scored in just the same way.
part proofs/scores

import ./lookahead { Lookahead }
import ./rows { Pairs, is_pair, lanes, wraps_to }
import ./sums { between, is_exactly, product, sample }

// The most whole hops that a window can be made of.
pub const most_hops = 8

// How far the band may be read past the longest hop and the longest lag. Those samples don't count.
pub const overrun = 48

// This many lags are done at once, in blocks of this many samples. Their sums and the samples that
// they share just fit in AVX-512's registers.
pub const tile_lags = 12
const block_size = 8

// The first tile may include lags below 0, which read a little before the first sample.
const margin = tile_lags / 2

// The `size` samples from one span's start to the next's. The first `head` of them end a window.
pub data Hop { start: Size, head: Size, size: Size }

// Every score is a whole number below 2^52, so an F64 holds it exactly.
pub type Floats = [F64; lanes]
pub type Tile = [Floats; tile_lags]

pub const zeros: Floats = [0.0; lanes]

// Half a row can be widened as it's loaded, where a whole one takes three more instructions.
type Halves = [[i32; lanes / 2]; 2]
type Sums = [Halves; tile_lags]

// A stretch whose products can be added up in 32 bits: some whole blocks, and a range of edges.
// Together they cover the samples in `first..end`.
data Piece {
  start: Size,
  blocks: Size,
  first_edge: Size,
  end_edge: Size,
  first: ProofOnly<Int>,
  end: ProofOnly<Int>,
}

// A position in each lane's hop.
type Bounds = [i32; lanes]

// Two samples, of which a lane only counts those that the mask keeps.
data Edge { at: Size, mask: Pairs }

pub type Scorer {
  pub readonly window: Size,
  pub readonly longest_lag: Size,
  pub readonly whole_hops: Size where it <= most_hops,
  // For each lag, the products of the last hops of the batch before.
  carried: List<[F64; most_hops]>,
  // Row `margin + n` has samples n and n + 1 of each hop.
  pairs: List<Pairs> = [],
  // Row n has the energy of each hop's first n blocks, in 256ths and modulo 2^32.
  energies: List<[u32; lanes]> = [],
  // Row n has what a window's energy gains as it moves from sample n of its span to n + 1.
  gains: List<Halves>,
  // Those of the heads come first, and then those of the rest of each hop.
  pieces: List<Piece> = [],
  head_pieces: Size = 0,
  edges: List<Edge> = [],
  // One tile's products, for each piece.
  sums: List<Sums> = [],
  pub readonly batch: ProofOnly<Batch>,
  layout: ProofOnly<Layout> = proof_only(Layout {}),
}
  claim @window + @longest_lag < 1 << 20
  claim @carried.size == (@longest_lag / tile_lags + 1) * tile_lags
  claim @gains.size == (@longest_lag + 2 * lanes - 1) / (2 * lanes) * (2 * lanes)
  claim @batch.window == @window and @batch.longest_lag == @longest_lag
  claim @batch.whole_hops == @whole_hops

// What a scorer was last given. `earlier` has the hops before these, if they were in the same band.
pub spec data Batch {
  window: Int,
  longest_lag: Int,
  whole_hops: Int,
  band: List<i16> = [],
  hops: [Hop; lanes] = [Hop { start: 0, head: 0, size: 0 }; lanes],
  earlier: [Hop; lanes]? = none,
}

// The hop in lane k, or for a negative k, that many before the batch's first.
pub spec fn Batch.hop(self, k: Int) -> Hop {
  if 0 <= k < lanes { return @hops[k] }
  if -lanes <= k < 0 and @earlier is some(earlier) { return earlier[lanes + k] }
  Hop { start: 0, head: 0, size: 0 }
}

pub spec fn Batch.span_start(self, k: Int) -> Int { @hop(k).start + @hop(k).head - @window }

// Whether the whole hops before lane k lead up to its head, and make up a window with it.
pub spec fn Batch.ends_window(self, k: Int) -> Bool {
  opaque

  claim if result { 0 <= k < lanes and @span_start(k) >= 0 }

  first = k - @whole_hops
  0 <= k < lanes
    and (first >= 0 or @earlier is not none)
    and @hop(first).start == @span_start(k)
    and every j in first..k {
      @hop(j).start >= @span_start(k)
        and @hop(j).start + @hop(j).size == @hop(j + 1).start <= @hop(k).start
    }
}

pub spec fn Batch.span(self, k: Int) -> [i16] {
  (start, end) = (@span_start(k), @span_start(k) + @window + @longest_lag)
  if 0 <= start <= end <= @band.size { @band[start..end] } else { [] }
}

// Each lane that ends a window has the plain version's score for this lag.
pub spec fn Batch.has_scores(self, row: Floats, lag: Int) -> Bool {
  every k in 0..lanes {
    if @ends_window(k) { is_exactly(row[k], sums.score_of(@span(k), @window, lag)) }
  }
}

pub fn Scorer.new(window: Size, longest_lag: Size, whole_hops: Size) -> Scorer {
  require window + longest_lag < 1 << 20, whole_hops <= most_hops
  claim result.window == window and result.longest_lag == longest_lag
  claim result.whole_hops == whole_hops

  Scorer {
    window,
    longest_lag,
    whole_hops,
    carried: List.filled((longest_lag + 1).round_up(tile_lags), [0.0; most_hops]),
    gains: List.filled(longest_lag.round_up(2 * lanes), [[0; lanes / 2]; 2]),
    batch: proof_only(Batch { window, longest_lag, whole_hops }),
  }
}

// Whether `load` may be given these hops. Their heads may differ by one sample at most.
pub fn Scorer.can_load(self, band: [i16], hops: [Hop; lanes]) -> Bool {
  claim result
    == (have_close_heads(hops) and every hop in hops {
      hop.head <= hop.size <= @window and hop.start + @window + @longest_lag + overrun <= band.size
    })

  hops.all(
    hop => hop.head <= hop.size <= @window
      and hop.start <= band.size - @window - @longest_lag - overrun
      and hops.all(other => hop.head <= other.head + 1)
  )
}

pub spec fn have_close_heads(hops: [Hop]) -> Bool {
  every a in hops {
    every b in hops { a.head <= b.head + 1 }
  }
}

// Takes in the next batch of hops.
pub fn Scorer.load(edit self, band: [i16], hops: [Hop; lanes]) {
  proved require @can_load(band, hops)

  spec continues = (old self).is_finished() and band == (old @batch).band

  claim @is_ready() and @batch.band == band and @batch.hops == hops
  claim @batch.earlier == if continues { some((old @batch).hops) } else { none }

  var heads = [i32(0); lanes], sizes = [i32(0); lanes]
  for k, hop in hops { (heads[k], sizes[k]) = (i32(hop.head), i32(hop.size)) }
  (shortest_head, longest_head, longest_hop) =
    (rows.least(heads), rows.most(heads), rows.most(sizes))

  size = (longest_hop + @longest_lag + block_size).round_up(2 * lanes)
  @pairs.grow_to(margin + size + 2 * lanes, [0; lanes])
  @energies.grow_to(size / block_size + 1, [0; lanes])
  edit energies = @energies[..size / block_size + 1]
  gather_pairs(band, hops, edit @pairs[margin..margin + size], edit energies)
  gather_gains(band, hops, @window, @longest_lag, heads, @pairs[margin..], edit @gains)

  limit = piece_limit(energies, max(max(longest_head, longest_hop - shortest_head), 1))
  proof limit_is_safe(energies, band, hops, size, limit)
  @pieces.clear()
  @edges.clear()
  plan(edit @pieces, edit @edges, [0; lanes], heads, limit)
  @head_pieces = @pieces.size
  plan(edit @pieces, edit @edges, heads, sizes, limit)
  @sums.grow_to(@pieces.size, [[[0; lanes / 2]; 2]; tile_lags])

  @layout = proof_only(Layout { size, limit, heads, sizes })
  @batch = proof_only(
    Batch { ..@batch, band, hops, earlier: if continues { some(@batch.hops) } else { none } }
  )
}

simd fn gather_pairs(
  band: [i16],
  hops: [Hop; lanes],
  edit pairs: [Pairs],
  edit energies: [[u32; lanes]],
) {
  proved require pairs.size % (2 * lanes) == 0 and energies.size == pairs.size / block_size + 1
  proved require every hop in hops { hop.start + pairs.size <= band.size }
  claim every n in 0..pairs.size - 1 { is_row(pairs[n], band, hops, n) }
  claim every n, row in energies { is_energy(row, band, hops, 4 * n) }

  var energy = [u32(0); lanes], starts = [0; lanes]
  for k, hop in hops { starts[k] = hop.start }
  energies[0] = energy
  for step in 0..pairs.size / (2 * lanes) {
    invariant every n in 0..=4 * step { is_energy(energies[n], band, hops, 4 * n) }
    invariant is_energy(energy, band, hops, step * lanes)

    square = rows.pairs_across(band, starts, step * 2 * lanes)

    edit out = pairs[step * 2 * lanes..][..2 * lanes]
    edit so_far = energies[4 * step + 1..][..4]
    for n in 0..lanes {
      invariant every i in 0..n / 4 { is_energy(so_far[i], band, hops, 4 * (4 * step + 1 + i)) }

      out[2 * n] = square[n]
      spec before = energy
      add_energy(edit energy, square[n])
      proof energy_grows(before, energy, square[n], band, hops, step * lanes + n)
      if n % 4 == 3 { so_far[n / 4] = energy }
    }
  }

  for n in 0..pairs.size / 2 - 1 {
    invariant every i in 0..pairs.size - 1 {
      if i % 2 == 0 or i < 2 * n { is_row(pairs[i], band, hops, i) }
    }

    (first, second) = (pairs[2 * n], pairs[2 * n + 2])
    var row = [i32(0); lanes]
    for k in 0..lanes {
      invariant every j in 0..k {
        is_pair(row[j], rows.second_of(first[j]), rows.first_of(second[j]))
      }

      row[k] = rows.pair(rows.second_of(first[k]), rows.first_of(second[k]))
    }

    pairs[2 * n + 1] = row
  }
}

inline fn add_energy(edit energy: [u32; lanes], row: Pairs) {
  claim every k in 0..lanes {
    wraps_to((old energy)[k] + rows.dot(row[k], row[k]) / 256, energy[k])
  }

  squares = rows.products(row, row)
  prove every k in 0..lanes { u32.wrap(squares[k]) == rows.dot(row[k], row[k]) }

  for k in 0..lanes { energy[k] +%= u32.wrap(squares[k]) >> 8 }
}

const only_first = rows.pair(-1, 0)
const only_second = rows.pair(0, -1)

// The samples that enter a window follow its head, so they're already among the pairs.
simd fn gather_gains(
  band: [i16],
  hops: [Hop; lanes],
  window: Size,
  longest_lag: Size,
  heads: [i32; lanes],
  pairs: [Pairs],
  edit gains: [Halves],
) {
  proved require gains.size == longest_lag.round_up(2 * lanes) and have_close_heads(hops)
  proved require every k, hop in hops {
    heads[k] == hop.head
      and hop.head <= window
      and hop.start + gains.size <= band.size
      and hop.head + gains.size <= pairs.size
      and every n in 0..hop.head + longest_lag { is_row(pairs[n], band, hops, n) }
  }

  claim every n in 0..longest_lag { is_gain(gains[n], band, hops, window, n) }

  shortest = i32(rows.least(heads))
  var after_head = [i32(0); lanes], starts = [0; lanes]
  for k in 0..lanes {
    after_head[k] = if heads[k] == shortest { only_first } else { only_second }
  }

  // A hop that only leads up to others may have no window behind it.
  for k, hop in hops { starts[k] = max(hop.start + hop.head - window, 0) }

  for step in 0..gains.size / (2 * lanes) {
    leaving = rows.pairs_across(band, starts, step * 2 * lanes)
    entering = pairs[Int(shortest) + step * 2 * lanes..][..2 * lanes]
    edit out = gains[step * 2 * lanes..][..2 * lanes]
    for n in 0..2 * lanes {
      invariant every i in 0..min(n, longest_lag - step * 2 * lanes) {
        is_gain(out[i], band, hops, window, step * 2 * lanes + i)
      }

      half = [if n % 2 == 0 { only_first } else { only_second }; lanes]
      store_halves(edit out[n], gain_of(entering[n], after_head, leaving[n / 2], half))

      spec at = step * 2 * lanes + n
      prove every k in 0..lanes {
        if at < longest_lag {
          lane_of(out[n], k)
            == product(band, hops[k].start + hops[k].head + at, 0)
              - product(band, starts[k] + at, 0)
        }
      } by {
        keeps_one(entering[n][k], band, hops[k].start + shortest + at, heads[k] - shortest)
        keeps_one(leaving[n / 2][k], band, starts[k] + at - n % 2, n % 2)
      }
    }
  }
}

// The square of the sample that each lane's mask keeps of `entering`, less that of `leaving`.
inline fn gain_of(
  entering: Pairs,
  entering_mask: Pairs,
  leaving: Pairs,
  leaving_mask: Pairs,
) -> [i32; lanes] {
  claim every k in 0..lanes {
    gained = rows.dot(entering[k] & entering_mask[k], entering[k])
    wraps_to(gained - rows.dot(leaving[k] & leaving_mask[k], leaving[k]), result[k])
  }

  lost = rows.products(rows.masked(leaving, leaving_mask), leaving)
  var gain = rows.products(rows.masked(entering, entering_mask), entering)
  for k in 0..lanes { gain[k] -%= lost[k] }

  gain
}

// Returns how many products can be added up in 32 bits, or `wanted` if that many can. A dot product
// is no larger than the energy of its louder side, so only very loud sound needs shorter pieces.
simd fn piece_limit(energies: [[u32; lanes]], wanted: Size) -> Size {
  proved require energies.size >= 2 and wanted >= 1
  claim 1 <= result <= 256
  claim result == 1 or are_below_limit(energies, result)

  // The energy of a piece this short can't wrap, in 256ths.
  var limit = min(wanted, 256)
  loop {
    decreases limit

    blocks = min((limit - 1).ceil_div(block_size) + 1, energies.size - 1)
    (from, to) = (energies[..energies.size - blocks], energies[blocks..])
    var most = [u32(0); lanes], loudest: u32 = 0
    for n in 0..from.size {
      invariant every i in 0..n {
        every k in 0..lanes { to[i][k] -% from[i][k] <= most[k] }
      }

      for k in 0..lanes { most[k] = max(most[k], to[n][k] -% from[n][k]) }
    }

    for k in 0..lanes { loudest = max(loudest, most[k]) }
    prove every k in 0..lanes { most[k] <= loudest }

    // The energy of each pair was rounded down.
    if (Int(loudest) + blocks * block_size / 2) * 256 <= 1 << 31 { return limit }
    if limit <= block_size { return 1 }
    limit = (limit / 2).round_up(block_size)
  }
}

// Adds one or more pieces, which cover each lane's samples in `from..to`.
fn plan(edit pieces: List<Piece>, edit edges: List<Edge>, from: Bounds, to: Bounds, limit: Size) {
  require limit >= 1
  proved require limit <= 256 and every k in 0..lanes { 0 <= from[k] <= to[k] < 1 << 20 }
  claim (old pieces).is_prefix_of(pieces) and (old edges).is_prefix_of(edges)
  claim is_plan(pieces[(old pieces).size..], edges, from, to, limit)

  (earliest_start, latest_start) = (rows.least(from), rows.most(from))
  (earliest_end, latest_end) = (rows.least(to), rows.most(to))
  spec base = pieces.size
  for first in earliest_start..max(latest_end, earliest_start + 1) by limit {
    invariant pieces.size - base <= first - earliest_start
    invariant if pieces.size == base {
      first == earliest_start
    } else {
      pieces[base].first == earliest_start and pieces[pieces.size - 1].end == first
    }

    spec (pieces_before, edges_before) = (pieces, edges)
    piece = plan_piece(
      edit edges,
      first,
      min(first + limit, latest_end),
      latest_start,
      earliest_end,
      from,
      to,
    )
    pieces.push(piece)
    proof one_more_piece(pieces_before[base..], piece, edges_before, edges, from, to, limit)
  }
}

// Every lane has the samples in `latest_start..earliest_end`, so only the others need a mask.
inline fn plan_piece(
  edit edges: List<Edge>,
  first: Size,
  end: Size,
  latest_start: Size,
  earliest_end: Size,
  from: Bounds,
  to: Bounds,
) -> Piece {
  proved require first <= end < 1 << 20 and latest_start < 1 << 20
  proved require every k in 0..lanes { from[k] <= latest_start and earliest_end <= to[k] }
  claim (old edges).is_prefix_of(edges) and result.first == first and result.end == end
  claim is_piece(result, edges, from, to)

  start = first + max(latest_start - first, 0).round_up(2)
  blocks = max(min(end, earliest_end) - start, 0) / block_size
  first_edge = edges.size
  add_edges(edit edges, first, min(start, end), end, from, to)
  add_edges(edit edges, start + blocks * block_size, end, end, from, to)
  Piece {
    start,
    blocks,
    first_edge,
    end_edge: edges.size,
    first: proof_only(first),
    end: proof_only(end),
  }
}

inline fn add_edges(
  edit edges: List<Edge>,
  first: Size,
  stop: Size,
  end: Size,
  from: Bounds,
  to: Bounds,
) {
  proved require stop <= end < 1 << 20
  claim (old edges).is_prefix_of(edges)
  claim edges.size == (old edges).size + max(stop - first + 1, 0) / 2
  claim every n in (old edges).size..edges.size {
    is_edge(edges[n], first + 2 * (n - (old edges).size), end, from, to)
  }

  for n in 0..max(stop - first + 1, 0) / 2 { edges.push(edge(first + 2 * n, end, from, to)) }
}

simd fn edge(at: Size, end: Size, from: Bounds, to: Bounds) -> Edge {
  proved require at < end < 1 << 20
  claim is_edge(result, at, end, from, to)

  (first, second, stop) = (i32(at), i32(at + 1), i32(end))
  var mask = [i32(0); lanes]
  for k in 0..lanes {
    mask[k] = (if (from[k] <= first) & (first < to[k]) { only_first } else { 0 })
      | (if (from[k] <= second) & (second < min(to[k], stop)) { only_second } else { 0 })
  }

  Edge { at, mask }
}

pub inline fn Scorer.tile_count(self) -> Size { @longest_lag / tile_lags + 1 }

// The last tile ends at the longest lag, so the first may begin below 0.
pub inline fn Scorer.first_lag(self, tile: Size) -> Int {
  @longest_lag + 1 - (@tile_count() - tile) * tile_lags
}

// Works out one tile of the batch's scores. The tiles have to be done in order, and `squares` is
// carried from each to the next. The rows for lags below 0 are left alone.
//
// A lane has the scores of the window that ends in its hop. They only mean something if the
// `whole_hops` before it, in this batch or the last, lead up to that one. `ahead` is advanced
// meanwhile, since the memory bus has nothing else to do.
pub inline fn Scorer.score_tile(
  edit self,
  tile: Size,
  edit squares: Floats,
  edit scores: Tile,
  edit ahead: Lookahead,
) {
  proved require tile < @tile_count() and @has_reached(tile, squares)
  claim @batch == old @batch and @has_reached(tile + 1, squares)
  claim every n, row in scores {
    lag = @first_lag(tile) + n
    if lag >= 0 { @batch.has_scores(row, lag) } else { identical(row, (old scores)[n]) }
  }

  // The windows of the tile's last lag are this far from the two ends of the span.
  inset = (@tile_count() - 1 - tile) * tile_lags / 2
  @multiply_all(inset, edit ahead)

  // The usual case gets a copy of its own, in which the loops and branches fold away.
  first_lag = @first_lag(tile)
  if @pieces.size == 2 and @whole_hops == 2 and first_lag > 0 {
    @add_up(
      tile,
      inset,
      Makeup { head_pieces: 1, pieces: 2, whole_hops: 2, lag_zero: -1 },
      edit squares,
      edit scores,
    )
  } else {
    makeup = Makeup {
      head_pieces: @head_pieces,
      pieces: @pieces.size,
      whole_hops: @whole_hops,
      lag_zero: -first_lag,
    }

    @add_up(tile, inset, makeup, edit squares, edit scores)
  }
}

// Works out every piece's dot products for the tile whose last lag is `longest_lag - 2 * inset`.
inline fn Scorer.multiply_all(edit self, inset: Size, edit ahead: Lookahead) {
  spec first_lag = old @longest_lag + 1 - 2 * inset - tile_lags

  proved require @is_loaded() and 2 * inset <= @longest_lag
  claim @sums.size == (old @sums).size
  claim every n in max(-first_lag, 0)..tile_lags {
    have_totals(@sums[..@head_pieces], @sums[@head_pieces..@pieces.size], @batch, n, first_lag + n)
  }

  (early, late) = (@pairs[margin + inset..], @pairs[@longest_lag - inset..])
  for number, piece in @pieces {
    spec is_head = number < @head_pieces
    proof piece_is_planned(old self, number)
    multiply(early, late, piece, @edges, edit @sums[number], edit ahead)
    proof products_are_exact(@sums[number], piece, is_head, @pairs, @edges, @batch, @layout, inset)
  }

  prove every n in max(-first_lag, 0)..tile_lags {
    have_totals(@sums[..@head_pieces], @sums[@head_pieces..@pieces.size], @batch, n, first_lag + n)
  } by {
    pieces_add_up(old self, @sums, first_lag, n)
  }
}

// Works out one piece's dot products for a tile's lags. For lag n of the tile, the earlier window
// is `5 - n / 2` rows into `early`, and the later one is `(n + 1) / 2` rows into `late`.
inline fn multiply(
  early: [Pairs],
  late: [Pairs],
  piece: Piece,
  edges: [Edge],
  edit out: Sums,
  edit ahead: Lookahead,
) {
  proved require piece.first_edge <= piece.end_edge <= edges.size
  proved require piece.blocks == 0
    or piece.start + piece.blocks * block_size + 5 <= min(early.size, late.size)
  proved require every n in piece.first_edge..piece.end_edge {
    edges[n].at + 7 <= min(early.size, late.size)
  }

  claim every n in 0..tile_lags {
    every k in 0..lanes {
      wraps_to(of_piece(early, late, piece, edges, n, k), lane_of(out[n], k))
    }
  }

  var totals = [[i32(0); lanes]; tile_lags]
  for block in 0..piece.blocks {
    invariant every n in 0..tile_lags {
      every k in 0..lanes {
        wraps_to(of_steps(early, late, piece.start, 4 * block, n, k), totals[n][k])
      }
    }

    ahead.advance()
    add_block(early, late, piece.start + block * block_size, edit totals)
    proof four_steps(early, late, piece.start, 4 * block)
  }

  for number in piece.first_edge..piece.end_edge {
    invariant every n in 0..tile_lags {
      every k in 0..lanes {
        of_blocks = of_steps(early, late, piece.start, 4 * piece.blocks, n, k)
        wraps_to(
          of_blocks + of_edges(early, late, edges, piece.first_edge, number, n, k),
          totals[n][k],
        )
      }
    }

    add_edge(early, late, edges[number], edit totals)
  }

  for n in 0..tile_lags { store_halves(edit out[n], totals[n]) }
}

inline fn add_block(
  early: [Pairs],
  late: [Pairs],
  at: Size,
  edit totals: [[i32; lanes]; tile_lags],
) {
  proved require at + 13 <= min(early.size, late.size)
  claim every n in 0..tile_lags {
    every k in 0..lanes {
      wraps_to((old totals)[n][k] + of_block(early, late, at, 8, n, k), totals[n][k])
    }
  }

  (firsts, seconds) = (early[at..at + 12], late[at..at + 13])

  // Each row is loaded once, and used for every lag and step that it's in.
  var held = [[i32(0); lanes]; 13]
  for n in 0..13 { held[n] = seconds[n] }
  for row in 0..12 {
    first = firsts[row]
    for n in 0..tile_lags {
      invariant every i in 0..tile_lags {
        every k in 0..lanes {
          done = row - (5 - i / 2) + Int(i < n)
          wraps_to((old totals)[i][k] + of_block(early, late, at, done, i, k), totals[i][k])
        }
      }

      step = row - (5 - n / 2)
      proof block_grows(early, late, at, step, n)
      if step is 0 | 2 | 4 | 6 {
        rows.add_products(edit totals[n], first, held[step + (n + 1) / 2])
      }
    }
  }
}

inline fn add_edge(
  early: [Pairs],
  late: [Pairs],
  each: Edge,
  edit totals: [[i32; lanes]; tile_lags],
) {
  proved require each.at + 7 <= min(early.size, late.size)
  claim every n in 0..tile_lags {
    every k in 0..lanes {
      wraps_to((old totals)[n][k] + of_edge(early, late, each, n, k), totals[n][k])
    }
  }

  (firsts, seconds) = (early[each.at..each.at + 6], late[each.at..each.at + 7])
  for n in 0..tile_lags {
    first = rows.masked(firsts[5 - n / 2], each.mask)
    rows.add_products(edit totals[n], first, seconds[(n + 1) / 2])
  }
}

// What a tile's scores are made of. `lag_zero` is where lag 0 is in the tile, or is negative.
data Makeup { head_pieces: Size, pieces: Size, whole_hops: Size, lag_zero: Int }

// Turns a tile's products into its scores. `squares` has the energy of both windows at the last
// lag.
inline fn Scorer.add_up(
  edit self,
  tile: Size,
  inset: Size,
  makeup: Makeup,
  edit squares: Floats,
  edit scores: Tile,
) {
  spec first_lag = (old self).first_lag(tile)

  proved require tile < @tile_count() and @has_reached(tile, squares)
  proved require 2 * inset == (@tile_count() - 1 - tile) * tile_lags
  proved require makeup.head_pieces == @head_pieces and makeup.pieces == @pieces.size
  proved require makeup.whole_hops == @whole_hops
    and max(makeup.lag_zero, -1) == max(-first_lag, -1)
  proved require every n in max(-first_lag, 0)..tile_lags {
    have_totals(@sums[..@head_pieces], @sums[@head_pieces..@pieces.size], @batch, n, first_lag + n)
  }

  claim @has_reached(tile + 1, squares)
  claim every n, row in scores {
    if first_lag + n >= 0 {
      @batch.has_scores(row, first_lag + n)
    } else {
      identical(row, (old scores)[n])
    }
  }

  spec (batch, layout) = (@batch, @layout)
  (heads, rests) = (@sums[..makeup.head_pieces], @sums[makeup.head_pieces..makeup.pieces])
  edit carried = @carried[tile * tile_lags..][..tile_lags]
  for n in max(makeup.lag_zero, 0)..tile_lags {
    invariant first_lag + n == 0 or batch.has_squares(squares, first_lag + n - 1)
    invariant every i in 0..tile_lags { batch.carries(carried[i], first_lag + i, i < n) }

    spec (lag, before) = (first_lag + n, squares)
    dot = join_hops(
      heads,
      rests,
      n,
      makeup.whole_hops,
      edit carried[n],
      proof_only(batch),
      proof_only(lag),
    )
    doubled = plus(dot, dot)

    // At lag 0 the windows are the same. Then the earlier and the later take turns to move out.
    if n == makeup.lag_zero {
      squares = doubled
      proof squares_begin(batch, dot, squares)
    } else if n % 2 == 0 {
      squares = minus(squares, widened(@gains[inset + 5 - n / 2]))
      proof earlier_moves(batch, @gains, inset + 5 - n / 2, lag, before, squares)
    } else {
      squares = plus(squares, widened(@gains[@longest_lag - inset - 6 + n / 2]))
      proof later_moves(batch, @gains, @longest_lag - inset - 6 + n / 2, lag, before, squares)
    }

    scores[n] = minus(squares, doubled)
    proof scores_are_plain(batch, layout, lag, dot, squares, scores[n])
  }
}

// Adds up the pieces' products for lag n of the tile. There's usually just one piece.
inline fn total_of(pieces: [Sums], n: Size) -> Floats {
  proved require 1 <= pieces.size <= 1 << 20 and n < tile_lags
  claim every k in 0..lanes { is_exactly(result[k], total(pieces, pieces.size, n, k)) }

  var found = widened(pieces[0][n])
  for at in 1..pieces.size {
    invariant every k in 0..lanes { is_exactly(found[k], total(pieces, at, n, k)) }

    spec before = found
    more = widened(pieces[at][n])
    found = plus(found, more)
    prove every k in 0..lanes { is_exactly(found[k], total(pieces, at + 1, n, k)) } by {
      sums.adds_exactly(before[k], total(pieces, at, n, k), more[k], lane_of(pieces[at][n], k))
    }
  }

  found
}

// Returns each window's dot product for lag n of the tile: that of its lane's head, and those of
// the `count` whole hops before it. The last hops are carried over to the next batch.
inline fn join_hops(
  heads: [Sums],
  rests: [Sums],
  n: Size,
  count: Size,
  edit carried: [F64; most_hops],
  batch: ProofOnly<Batch>,
  lag: ProofOnly<Int>,
) -> Floats {
  proved require 1 <= heads.size <= 1 << 20 and 1 <= rests.size <= 1 << 20 and n < tile_lags
  proved require batch.is_small() and count == batch.whole_hops and 0 <= lag <= batch.longest_lag
  proved require have_totals(heads, rests, batch, n, lag) and batch.carries(carried, lag, false)
  claim batch.carries(carried, lag, true) and batch.has_dots(result, count, lag)

  var dot = total_of(heads, n), wholes = [0.0; most_hops + lanes]
  rest = total_of(rests, n)
  whole = plus(dot, rest)
  proof hops_are_whole(batch, heads, rests, n, lag, dot, rest, whole)
  for k in 0..most_hops { wholes[k] = carried[k] }
  for k in 0..lanes { wholes[most_hops + k] = whole[k] }
  for k in 0..most_hops { carried[k] = wholes[lanes + k] }
  for back in 0..most_hops {
    // Each lane has its head and this many hops, and no sum has been rounded.
    invariant back <= count and batch.has_dots(dot, back, lag)

    if back == count { break }
    spec before = dot
    var earlier = [0.0; lanes]
    for k in 0..lanes { earlier[k] = wholes[most_hops - 1 - back + k] }
    dot = plus(dot, earlier)
    proof one_hop_back(batch, wholes, back, lag, before, dot)
  }

  dot
}

pub inline fn plus(a: Floats, b: Floats) -> Floats {
  claim every k in 0..lanes { identical(result[k], a[k] + b[k]) }

  var row = [0.0; lanes]
  for k in 0..lanes { row[k] = a[k] + b[k] }
  row
}

pub inline fn minus(a: Floats, b: Floats) -> Floats {
  claim every k in 0..lanes { identical(result[k], a[k] - b[k]) }

  var row = [0.0; lanes]
  for k in 0..lanes { row[k] = a[k] - b[k] }
  row
}

inline fn store_halves(edit out: Halves, row: [i32; lanes]) {
  claim every k in 0..lanes { lane_of(out, k) == row[k] }

  for k in 0..lanes { out[k / 8][k % 8] = row[k] }
}

inline fn widened(halves: Halves) -> Floats {
  claim every k in 0..lanes { identical(result[k], F64(lane_of(halves, k))) }
  claim every k in 0..lanes { is_exactly(result[k], lane_of(halves, k)) }

  var wide = [0.0; lanes]
  for half in 0..2 {
    for k in 0..8 { wide[8 * half + k] = F64(halves[half][k]) }
  }

  wide
}
