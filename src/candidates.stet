// Finds the pitches that a frame might have. Each is a dip in the difference scores, measured
// against the average score of the shorter lags, as in YIN (de Cheveigné and Kawahara, 2002).
// Sixteen frames are done side by side, one in each lane.
part proofs/candidates

import masks
import ./band { Hertz }
import ./cents { Cents }
import ./dips { Dip }
import ./rows { lanes }
import ./scores { Floats, Tile, tile_lags, zeros }

// A key holds a candidate: the complement of its cost, above its pitch in cents above 1 Hz. So a
// larger key is likelier, or is as likely and higher. Costs are in thousandths. A dip's is about 0
// if the sound repeats exactly, and 1000 for noise.
pub type Key = u32

// It stands for no candidate. It reads as a pitch below any other, at a cost above any other, so it
// loses every comparison.
pub const no_key: Key = 0

claim pitch_of(no_key) == 0 and cost_of(no_key) == 65_535

pub inline fn key_of(pitch: u16, cost: u16) -> Key {
  claim result == (65_535 - cost) * 65_536 + pitch
  claim pitch_of(result) == pitch and cost_of(result) == cost

  (u32(~cost) << 16) | u32(pitch)
}

pub inline fn pitch_of(key: Key) -> u16 { u16(key & 0xffff) }
pub inline fn cost_of(key: Key) -> u16 { u16(~key >> 16) }

// The same candidate at a higher cost, or `no_key` if that's more than a key can hold.
pub inline fn dearer(key: Key, extra: u16) -> Key { key.saturating_sub(u32(extra) << 16) }

pub const most_candidates = 6
const worst_cost = 700

// What repeats after one period also repeats after two or three. So a dip that's no deeper than one
// at a higher pitch is probably its echo, and costs `echo_cost` more. That charge fades as the dip
// gets deeper than the other, and is gone when it leads by `echo_margin`.
const echo_cost = 160
const echo_margin = 80

// A voice that goes above the ceiling is followed this much farther, so that the path can overrule
// its octave mistakes there too. Anything higher is taken to be a whistle, and not the speaker.
const headroom = cents.per_octave

// Any cost above the worst is held as this.
type Cost = i32 where 0 <= it <= worst_cost + 1

// A frame's candidates, with the likeliest first, and then `no_key` for any room that's left.
pub type Options = [Key; most_candidates]

pub const no_options: Options = [no_key; most_candidates]

// A dip in each lane, with the scores around it and the total of those up to it.
data Dips {
  lag: Floats = zeros,
  before: Floats = zeros,
  here: Floats = zeros,
  after: Floats = zeros,
  total: Floats = zeros,
}

// The band's sample rate, and the pitches to search.
pub data Range { band_rate: F64, lowest: Cents, highest: Cents }

pub fn Range.new(band_rate: F64, floor: Hertz, ceiling: Hertz) -> Range {
  Range { band_rate, lowest: cents.from_hz(F64(floor)), highest: cents.from_hz(F64(ceiling)) }
}

// Whether a candidate at this pitch is kept for the path. It has no branch, for vector code.
inline fn Range.follows(self, pitch: i32) -> Bool {
  (i32(@lowest) <= pitch) & (pitch <= i32(@highest + headroom))
}

// What a rank of some options holds once `key` is put in its place, given what it and the rank
// above held before.
inline fn after_insertion(here: Key, above: Key, key: Key) -> Key { max(here, min(above, key)) }

// Puts a candidate in its place among one frame's options, if its pitch is one that's followed.
pub inline fn offer(edit options: Options, pitch: u16, cost: u16, range: Range) {
  claim options
    == if dips.is_followed(pitch, range) {
      dips.with_key(old options, key_of(pitch, cost))
    } else {
      old options
    }

  if not range.follows(pitch) { return }
  key = key_of(pitch, cost)
  for rank in reverse 1..most_candidates {
    options[rank] = after_insertion(options[rank], options[rank - 1], key)
  }

  options[0] = max(options[0], key)
}

pub type Keys = [Key; lanes]
type Recent = [Floats; 2 + tile_lags]
type Totals = [Floats; 1 + tile_lags]
type Found = [u64; tile_lags / 4]

pub type Finder {
  pub readonly range: Range,
  // The last tile's scores, after the two before them, and the total of the scores up to each.
  recent: Recent = [zeros; 2 + tile_lags],
  totals: Totals = [zeros; 1 + tile_lags],
  // Item n has each lane's nth dip, counting from the highest pitch down.
  noted: List<Dips> = [],
  counts: [u32; lanes] = [0; lanes],
  lags: ProofOnly<Lists> = proof_only(empty_lists()),
}

// A list for each lane. As a batch's scores, it's empty in a lane that isn't wanted.
pub type Lists = List<List<Int>>

pub fn Finder.new(range: Range) -> Finder {
  claim result.is_fresh() and identical(result.range, range)

  Finder { range }
}

// A dip is only worth noting if its bottom, times its lag, times this, may be below the total. The
// extra thousandth is far more than any rounding.
const screen = 1000.0 / F64(worst_cost + 2)

// Notes the dips in the next tile of scores, in the lanes that have a bit in `wanted`. A dip needs
// a score on each side of it, so this keeps one lag behind.
pub inline fn Finder.scan(
  edit self,
  first_lag: Int,
  tile: Tile,
  wanted: u16,
  all: ProofOnly<Lists>,
) {
  proved require is_tile_of(all, wanted, first_lag, tile) and @has_scanned(all, first_lag)
  claim identical(@range, old @range) and @has_scanned(all, first_lag + tile_lags)

  found = screened(first_lag, tile, wanted, edit @recent, edit @totals, all)
  for group, all_bits in found {
    invariant have_noted(@noted, @counts, @lags, all, first_lag - 1, 64 * group)

    var bits = all_bits
    spec var done = 0
    while bits != 0 {
      invariant 0 <= done <= 64
        and every at in 0..64 { has_bit(bits, at) == (has_bit(all_bits, at) and at >= done) }
      decreases bits

      bit = masks.first_set_bit(bits)
      bits = masks.clear_first_set_bit(bits)
      proof skips_clear_bits(@noted, @counts, @lags, all, first_lag - 1, found, group, done, bit)
      @note(first_lag - 1, 4 * group + bit / lanes, bit % lanes, all)
      spec done = bit + 1
    }

    proof skips_clear_bits(@noted, @counts, @lags, all, first_lag - 1, found, group, done, 64)
  }

  proof next_tile(@noted, @counts, @lags, all, first_lag - 1)
}

// Moves `recent` and `totals` on by a tile. Returns a bit for each lag and lane, in that order,
// that says whether it has a dip which may be deep enough.
inline fn screened(
  first_lag: Int,
  tile: Tile,
  wanted: u16,
  edit recent: Recent,
  edit totals: Totals,
  all: ProofOnly<Lists>,
) -> Found {
  proved require is_tile_of(all, wanted, first_lag, tile)
    and lead_up_to(recent, totals, all, first_lag)
  claim cover(recent, totals, all, first_lag, tile_lags)
  claim every at in 0..lanes * tile_lags { is_right(result, all, first_lag - 1, at) }

  var here = copy recent[tile_lags + 1], total = copy totals[tile_lags]
  var rise = scores.minus(here, recent[tile_lags])
  store(edit recent[0], recent[tile_lags])
  store(edit recent[1], here)

  var scale = F64(first_lag - 1) * screen, found = [u64(0); tile_lags / 4]
  var falling = below(rise, zeros)
  for n in 0..tile_lags {
    invariant are_at(here, rise, total, all, first_lag - 1 + n)
    invariant every k in 0..lanes { has_bit(falling, k) == (rise[k] < 0.0) }
    invariant is_scale(scale, first_lag - 1 + n, n)

    // The screen has let through every dip that's deep enough to be a candidate.
    invariant every at in 0..lanes * n { is_right(found, all, first_lag - 1, at) }
    invariant every at in lanes * n..lanes * tile_lags { not is_set(found, at) }

    next_rise = scores.minus(tile[n], here)
    next_total = scores.plus(total, here)
    least = least_bottoms(here, rise, next_rise, scale)
    was_falling = falling
    falling = below(next_rise, zeros)
    dip_bits = dip_bits_of(was_falling, falling, below(least, next_total), wanted)
    prove every k in 0..lanes {
      if all[k].size > 0 {
        identical(next_total[k], dips.total_to(all[k], first_lag - 1 + n))
          and is_marked_well(has_bit(dip_bits, k), all[k], first_lag - 1 + n)
      }
    } by {
      lane_is_screened(
        all[k],
        first_lag - 1 + n,
        here[k],
        rise[k],
        total[k],
        next_rise[k],
        least[k],
        scale,
        n,
      )
    }

    proof scale_grows(scale, first_lag - 1 + n, n)

    found[n / 4] |= u64(dip_bits) << (lanes * (n % 4))
    (here, rise, total, scale) = (tile[n], next_rise, next_total, scale + screen)
    store(edit recent[n + 2], here)
    store(edit totals[n + 1], total)
  }

  found
}

// A parabola's bottom is at most an eighth of its bend below its lowest score.
inline fn least_bottoms(here: Floats, rise: Floats, next_rise: Floats, scale: F64) -> Floats {
  claim every k in 0..lanes {
    identical(result[k], (rise[k] - next_rise[k]).mul_add(0.125, here[k]) * scale)
  }

  var least = [0.0; lanes]
  for k in 0..lanes {
    least[k] = (rise[k] - next_rise[k]).mul_add(0.125, here[k]) * scale
  }

  least
}

inline fn store(edit out: Floats, row: Floats) {
  claim identical(out, row)

  for k in 0..lanes { out[k] = row[k] }
}

inline fn below(a: Floats, b: Floats) -> u16 {
  claim every k in 0..lanes { has_bit(result, k) == (a[k] < b[k]) }

  masks.bitmask_x16(k => a[k] < b[k])
}

inline fn dip_bits_of(was_falling: u16, falling: u16, deep: u16, wanted: u16) -> u16 {
  claim every k in 0..lanes {
    has_bit(result, k)
      == (has_bit(was_falling, k)
        and not has_bit(falling, k)
        and has_bit(deep, k)
        and has_bit(wanted, k))
  }

  was_falling & ~falling & deep & wanted
}

// Notes lane k's dip at item n of the scan that began at `first_lag`.
inline fn Finder.note(edit self, first_lag: Int, n: Size, k: Size, all: ProofOnly<Lists>) {
  proved require n < tile_lags and k < lanes == all.size and dips.is_dip(all[k], first_lag + n)
  proved require cover(@recent, @totals, all, first_lag + 1, tile_lags)
  proved require have_noted(@noted, @counts, @lags, all, first_lag, lanes * n + k)
  claim have_noted(@noted, @counts, @lags, all, first_lag, lanes * n + k + 1)

  if @counts[k] == @noted.size { @noted.grow_by(4, Dips {}) }
  @noted[@counts[k]].set(k, Dip {
    lag: F64(first_lag + n),
    before: @recent[n][k],
    here: @recent[n + 1][k],
    after: @recent[n + 2][k],
    total: @totals[n + 1][k],
  })

  @counts[k] += 1
  @lags = proof_only(@lags.with_item_at(k, @lags[k] + [first_lag + n]))
  proof one_more_dip(old @noted, old @counts, old @lags, @noted, all, first_lag, n, k)
}

inline fn Dips.set(edit self, k: Size, dip: Dip) {
  proved require k < lanes
  claim every j in 0..lanes {
    identical(@get(j), if j == k { dip } else { (old self).get(j) })
  }

  (@lag[k], @before[k], @here[k], @after[k], @total[k]) =
    (dip.lag, dip.before, dip.here, dip.after, dip.total)
}

// Returns a row of each lane's likeliest candidate, then one of its next, and so on. It's then
// ready for the next batch.
pub simd fn Finder.finish(
  edit self,
  all: ProofOnly<Lists>,
  size: ProofOnly<Int>,
) -> [Keys; most_candidates] {
  proved require @has_scanned(all, size) and every lane in all { lane.size <= size }
  claim identical(@range, old @range) and @is_fresh()
  claim every k in 0..lanes { column(result, k) == dips.options_of(all[k], @range) }

  var most: u32 = 0
  for k in 0..lanes { most = max(most, @counts[k]) }

  var best = [[no_key; lanes]; most_candidates], likeliest = [no_key; lanes]
  var deepest = [i32(worst_cost + echo_margin); lanes]
  for number, row in @noted[..most] {
    invariant every k in 0..lanes {
      choice_in(best, likeliest, deepest, k)
        == dips.choice_before(all[k], past(@lags[k], number), @range)
    }

    (costs, pitches) = row.measured(@range.band_rate)
    var is_noted = [false; lanes]
    for k in 0..lanes { is_noted[k] = u32(number) < @counts[k] }
    spec (best_before, likeliest_before, deepest_before) = (best, likeliest, deepest)
    choose(edit best, edit likeliest, edit deepest, costs, pitches, is_noted, @range)
    prove every k in 0..lanes {
      choice_in(best, likeliest, deepest, k)
        == dips.choice_before(all[k], past(@lags[k], number + 1), @range)
    } by {
      if number < @counts[k] { takes_next_dip(all[k], @lags[k], number, size - 1, @range) }
    }
  }

  prove every k in 0..lanes {
    choice_in(best, likeliest, deepest, k) == dips.choice_before(all[k], all[k].size, @range)
  } by {
    takes_no_more(all[k], @lags[k], size - 1, @range)
  }

  drop_echoes_from_above(edit best, likeliest, @range)

  (@recent[tile_lags], @recent[tile_lags + 1], @totals[tile_lags]) = (zeros, zeros, zeros)
  (@counts, @lags) = ([0; lanes], proof_only(empty_lists()))
  best
}

// A lane whose likeliest pitch is above the ceiling keeps no other. A whistle beside a vowel would
// otherwise be traced an octave or more too low, to save the leap.
inline fn drop_echoes_from_above(
  edit best: [Keys; most_candidates],
  likeliest: Keys,
  range: Range,
) {
  claim every rank in 0..most_candidates {
    every k in 0..lanes {
      best[rank][k] == kept_key((old best)[rank][k], rank, likeliest[k], range)
    }
  }

  for rank in 0..most_candidates {
    var kept = [no_key; lanes]
    for k in 0..lanes { kept[k] = kept_key(best[rank][k], rank, likeliest[k], range) }
    best[rank] = kept
  }
}

inline fn kept_key(key: Key, rank: Size, likeliest: Key, range: Range) -> Key {
  is_above = i32(pitch_of(likeliest)) > i32(range.highest)
  if is_above & ((rank > 0) | (key != likeliest)) { no_key } else { key }
}

// Each lane's cost and pitch.
inline fn Dips.measured(self, band_rate: F64) -> ([i32; lanes], [i32; lanes]) {
  claim every k in 0..lanes {
    result.0[k] == @get(k).cost() and result.1[k] == @get(k).pitch(band_rate)
  }

  var costs = [i32(0); lanes], pitches = [i32(0); lanes]
  for k in 0..lanes {
    (before, here, after) = (@before[k], @here[k], @after[k])

    // A period is seldom a whole number of samples, so take the bottom of a parabola through the
    // three scores. That's within half a sample of the lag, and may come out a little below 0.
    shift = (before - after) / (2.0 * (before - (here + here) + after))
    bottom = here - (before - after) * shift / 4.0
    cost = 1000.0 * bottom * @lag[k] / @total[k]
    costs[k] = i32(cost.to_int_clamped(0, worst_cost + 1))
    pitches[k] = i32(cents.nearest(band_rate / (@lag[k] + shift)))
  }

  (costs, pitches)
}

// Takes one more dip into each lane's choice, if it has one.
inline fn choose(
  edit best: [Keys; most_candidates],
  edit likeliest: Keys,
  edit deepest: [i32; lanes],
  costs: [i32; lanes],
  pitches: [i32; lanes],
  is_noted: [Bool; lanes],
  range: Range,
) {
  proved require every k in 0..lanes {
    0 <= costs[k] <= worst_cost + 1
      and 0 <= pitches[k] <= 24_000
      and dips.is_in_order(column(best, k))
  }

  claim every k in 0..lanes {
    before = choice_in(old best, old likeliest, old deepest, k)
    choice_in(best, likeliest, deepest, k)
      == if is_noted[k] { before.with_dip(costs[k], pitches[k], range) } else { before }
  }

  var keys = [no_key; lanes]
  for k in 0..lanes {
    invariant every j in 0..k {
      is_dip = is_noted[j] and costs[j] <= worst_cost
      key = if is_dip {
        key_of(u16(pitches[j]), u16(charged(costs[j], (old deepest)[j])))
      } else {
        no_key
      }

      deepest[j] == (if is_dip { min((old deepest)[j], costs[j]) } else { (old deepest)[j] })
        and likeliest[j] == max((old likeliest)[j], key)
        and keys[j] == if dips.is_followed(pitches[j], range) { key } else { no_key }
    }

    is_dip = is_noted[k] & (costs[k] <= worst_cost)
    key = if is_dip { key_of(u16(pitches[k]), u16(charged(costs[k], deepest[k]))) } else { no_key }
    deepest[k] = if is_dip { min(deepest[k], costs[k]) } else { deepest[k] }
    likeliest[k] = max(likeliest[k], key)
    keys[k] = if range.follows(pitches[k]) { key } else { no_key }
  }

  insert(edit best, keys)
}

inline fn insert(edit best: [Keys; most_candidates], keys: Keys) {
  claim every k in 0..lanes {
    column(best, k) == dips.with_key(column(old best, k), keys[k])
  }

  for rank in reverse 1..most_candidates {
    invariant every r in 0..rank { best[r] == (old best)[r] }
    invariant every r in rank..most_candidates {
      every k in 0..lanes {
        best[r][k] == max((old best)[r][k], min((old best)[r - 1][k], keys[k]))
      }
    }

    for k in 0..lanes {
      best[rank][k] = after_insertion(best[rank][k], best[rank - 1][k], keys[k])
    }
  }

  for k in 0..lanes { best[0][k] = max(best[0][k], keys[k]) }
}

// One lane's candidates.
pub inline fn column(found: [Keys; most_candidates], k: Size) -> Options {
  require k < lanes
  claim every rank in 0..most_candidates { result[rank] == found[rank][k] }

  var options = no_options
  for rank in 0..most_candidates { options[rank] = found[rank][k] }
  options
}

// `deepest` is the least cost of the dips at higher pitches.
inline fn charged(cost: Cost, deepest: i32) -> i32 {
  lead = deepest.clamp(cost, cost + echo_margin) - cost
  cost + (echo_margin - lead) * (echo_cost / echo_margin)
}
