// Why the finder's lanes each get the candidates that dips.stet defines.
part of candidates

// In each wanted lane, the row has the score for this lag.
pub spec fn is_row_of(all: Lists, lag: Int, row: Floats) -> Bool {
  all.size == lanes and every k in 0..lanes {
    if all[k].size > 0 { identical(row[k], F64(dips.score_at(all[k], lag))) }
  }
}

spec fn is_total_of(all: Lists, lag: Int, row: Floats) -> Bool {
  all.size == lanes and every k in 0..lanes {
    if all[k].size > 0 { identical(row[k], dips.total_to(all[k], lag)) }
  }
}

pub spec fn is_tile_of(all: Lists, wanted: u16, first_lag: Int, tile: Tile) -> Bool {
  all.size == lanes
    and -tile_lags < first_lag <= (1 << 16) - tile_lags
    and (every k in 0..lanes {
      if has_bit(wanted, k) { all[k].size >= first_lag + tile_lags } else { all[k].size == 0 }
    })
    and every n in 0..tile_lags { is_row_of(all, first_lag + n, tile[n]) }
}

spec fn lead_up_to(recent: Recent, totals: Totals, all: Lists, first_lag: Int) -> Bool {
  is_row_of(all, first_lag - 2, recent[tile_lags])
    and is_row_of(all, first_lag - 1, recent[tile_lags + 1])
    and is_total_of(all, first_lag - 2, totals[tile_lags])
}

// They have the first `count` rows of the tile, and what goes before those.
spec fn cover(recent: Recent, totals: Totals, all: Lists, first_lag: Int, count: Int) -> Bool {
  count <= tile_lags
    and (every n in 0..count + 2 { is_row_of(all, first_lag - 2 + n, recent[n]) })
    and every n in 1..count + 1 { is_total_of(all, first_lag - 2 + n, totals[n]) }
}

spec fn are_at(here: Floats, rise: Floats, total: Floats, all: Lists, lag: Int) -> Bool {
  is_row_of(all, lag, here) and is_total_of(all, lag - 1, total) and every k in 0..lanes {
    if all[k].size > 0 {
      identical(rise[k], here[k] - F64(dips.score_at(all[k], lag - 1)))
    }
  }
}

spec fn is_set(found: Found, at: Int) -> Bool {
  0 <= at < lanes * tile_lags and has_bit(found[at / 64], at % 64)
}

// Only a dip is marked, and every deep one is.
spec fn is_marked_well(is_marked: Bool, all: [Int], lag: Int) -> Bool {
  if is_marked { dips.is_dip(all, lag) } else { not dips.is_deep(all, lag) }
}

spec fn is_right(found: Found, all: Lists, first_lag: Int, at: Int) -> Bool {
  all.size == lanes
    and at >= 0
    and is_marked_well(is_set(found, at), all[at % lanes], first_lag + at / lanes)
}

proof fn total_is_bounded(all: [Int], lag: Int) {
  require -1 <= lag <= 1 << 16
  decreases lag + 1
  claim 0.0 <= dips.total_to(all, lag) <= F64(lag + 1) * 1e15
  claim dips.total_to(all, lag) >= 0.9 * F64(dips.score_at(all, lag))

  unfold dips.total_to(all, lag)
  if lag >= 0 { total_is_bounded(all, lag - 1) }
}

proof fn drop_is_small(slope: F64, bend: F64) {
  require 1.0 <= bend <= 1e16, slope.abs() <= bend
  claim 0.0 <= slope * (slope / (2.0 * bend)) / 4.0 <= bend * 0.125 * 1.000000000001
}

proof fn bound_is_below_bottom(here: F64, drop: F64, bend: F64, down: F64, total: F64) {
  require 1.0 <= bend <= 1e16, down == -bend, 0.0 <= here <= 2.0 * total, 0.5 <= total <= 1e22
  require 0.0 <= drop <= bend * 0.125 * 1.000000000001
  claim down.mul_add(0.125, here) <= 0.0
    or down.mul_add(0.125, here) <= (here - drop) + 1e-11 * total
}

proof fn cost_limits_bottom(bottom: F64, lag: F64, total: F64) {
  require -1e16 <= bottom <= 1e16, 0.5 <= total <= 1e22, 1.0 <= lag <= 70_000.0
  require (1000.0 * bottom * lag / total).to_int_clamped(0, 701) <= 700
  claim bottom * lag <= 0.70101 * total
}

proof fn bound_passes(least: F64, bottom: F64, lag: F64, scale: F64, total: F64) {
  require -1e16 <= bottom <= 1e16, -1e16 <= least <= 1e16, 0.5 <= total <= 1e22
  require 1.0 <= lag <= 70_000.0, lag <= scale <= lag * 1.4246
  require least <= 0.0 or least <= bottom + 1e-11 * total, bottom * lag <= 0.70101 * total
  claim least * scale < total
}

proof fn bends_exactly(before: Int, here: Int, after: Int) {
  require 0 <= before <= 1 << 48, 0 <= here <= 1 << 48, 0 <= after <= 1 << 48

  spec (b, h, a) = (F64(before), F64(here), F64(after))

  claim identical(b - (h + h) + a, F64(before - 2 * here + after))
  claim identical((h - b) - (a - h), F64(2 * here - before - after))
  claim identical(b - a, F64(before - after))

  prove identical(b - F64(here + here), F64(before - (here + here)))
  prove identical(F64(before - (here + here)) + a, F64(before - (here + here) + after))
  prove identical(F64(here - before) - F64(after - here), F64((here - before) - (after - here)))
}

// The screen lets every deep dip through, whatever the rounding.
proof fn deep_dips_pass(all: [Int], lag: Int, scale: F64) {
  require dips.is_deep(all, lag), (scale - F64(lag) * screen).abs() <= 1e-7

  spec dip = dips.dip_at(all, lag)

  claim ((dip.here - dip.before) - (dip.after - dip.here)).mul_add(0.125, dip.here) * scale
    < dip.total

  (before, here, after) =
    (dips.score_at(all, lag - 1), dips.score_at(all, lag), dips.score_at(all, lag + 1))
  bends_exactly(before, here, after)
  total_is_bounded(all, lag - 1)
  total_is_bounded(all, lag)
  unfold dips.total_to(all, lag)
  prove 0.5 <= dip.total <= 1e22
  (slope, bend, down) =
    (F64(before - after), F64(before - 2 * here + after), F64(2 * here - before - after))
  drop_is_small(slope, bend)
  drop = slope * (slope / (2.0 * bend)) / 4.0
  prove identical(dip.bottom(), dip.here - drop)
  bound_is_below_bottom(dip.here, drop, bend, down, dip.total)
  unfold dips.is_deep(all, lag)
  unfold dip.cost()
  cost_limits_bottom(dip.here - drop, dip.lag, dip.total)
  bound_passes(down.mul_add(0.125, dip.here), dip.here - drop, dip.lag, scale, dip.total)
}

// The scale is the lag times `screen`, apart from the rounding in this many additions.
spec fn is_scale(scale: F64, lag: Int, additions: Int) -> Bool {
  opaque

  -tile_lags <= lag <= 1 << 16
    and 0 <= additions <= tile_lags
    and (scale - F64(lag) * screen).abs() <= F64(additions + 1) * 1e-9
}

proof fn scale_grows(scale: F64, lag: Int, additions: Int) {
  require is_scale(scale, lag, additions), lag < 1 << 16, additions < tile_lags
  claim is_scale(scale + screen, lag + 1, additions + 1)
}

proof fn sign_is_exact(a: Int, b: Int) {
  require 0 <= a <= 1 << 48, 0 <= b <= 1 << 48
  claim (F64(a) - F64(b) < 0.0) == (a < b)
}

proof fn lane_is_screened(
  all: [Int],
  lag: Int,
  here: F64,
  rise: F64,
  total: F64,
  next_rise: F64,
  least: F64,
  scale: F64,
  n: Int,
) {
  require lag < min(all.size - 1, 1 << 16), is_scale(scale, lag, n)
  require identical(here, F64(dips.score_at(all, lag))),
    identical(total, dips.total_to(all, lag - 1))
  require identical(rise, here - F64(dips.score_at(all, lag - 1)))
  require identical(next_rise, F64(dips.score_at(all, lag + 1)) - here)
  require identical(least, (rise - next_rise).mul_add(0.125, here) * scale)
  claim identical(total + here, dips.total_to(all, lag))
  claim (rise < 0.0 and not next_rise < 0.0) == dips.is_dip(all, lag)
  claim if dips.is_deep(all, lag) { least < total + here }

  unfold dips.total_to(all, lag)
  if lag < 0 { unfold dips.total_to(all, lag - 1) }
  prove identical(total + here, dips.total_to(all, lag))
  sign_is_exact(dips.score_at(all, lag), dips.score_at(all, lag - 1))
  sign_is_exact(dips.score_at(all, lag + 1), dips.score_at(all, lag))
  if dips.is_deep(all, lag) {
    unfold is_scale(scale, lag, n)
    deep_dips_pass(all, lag, scale)
  }
}

spec fn empty_lists() -> Lists {
  claim result.size == lanes and every list in result { list.size == 0 }

  range_list(0, lanes).map(_ => range_list(0, 0))
}

spec fn Dips.get(self, k: Int) -> Dip {
  require 0 <= k < lanes

  Dip { lag: @lag[k], before: @before[k], here: @here[k], after: @after[k], total: @total[k] }
}

// The lag after the first `count` of these.
spec fn past(lags: [Int], count: Int) -> Int {
  if min(count, lags.size) <= 0 { 0 } else { lags[min(count, lags.size) - 1] + 1 }
}

// These lags are dips, in order, and no other before `end` is a deep one.
spec fn are_the_dips(lags: [Int], all: [Int], end: Int) -> Bool {
  (every n, lag in lags {
    dips.is_dip(all, lag)
      and max(past(lags, n), n) <= lag < end
      and every other in past(lags, n)..lag { not dips.is_deep(all, other) }
  }) and every other in past(lags, lags.size)..end { not dips.is_deep(all, other) }
}

spec fn holds_dips(noted: [Dips], k: Int, lags: [Int], all: [Int]) -> Bool {
  0 <= k < lanes
    and lags.size <= min(noted.size, 1 << 16)
    and every n, lag in lags { identical(noted[n].get(k), dips.dip_at(all, lag)) }
}

// The dips are noted for every lag before `first_lag`, and then for this many bits.
spec fn have_noted(
  noted: [Dips],
  counts: [u32; lanes],
  lags: Lists,
  all: Lists,
  first_lag: Int,
  bits: Int,
) -> Bool {
  opaque

  claim if result { lags.size == lanes and all.size == lanes }

  lags.size == lanes and all.size == lanes and every k in 0..lanes {
    counts[k] == lags[k].size
      and holds_dips(noted, k, lags[k], all[k])
      and are_the_dips(lags[k], all[k], first_lag + (bits - k + lanes - 1) / lanes)
  }
}

pub spec fn Finder.is_fresh(self) -> Bool {
  @lags.size == lanes and every k in 0..lanes {
    @counts[k] == 0
      and @lags[k].size == 0
      and identical(@recent[tile_lags][k], 0.0)
      and identical(@recent[tile_lags + 1][k], 0.0)
      and identical(@totals[tile_lags][k], 0.0)
  }
}

// It has been given every score before this lag.
pub spec fn Finder.has_scanned(self, all: Lists, lag: Int) -> Bool {
  lead_up_to(@recent, @totals, all, lag) and have_noted(@noted, @counts, @lags, all, lag - 1, 0)
}

pub proof fn starts_fresh(finder: Finder, all: Lists, first_lag: Int) {
  require finder.is_fresh(), all.size == lanes, first_lag <= 0
  claim finder.has_scanned(all, first_lag)
}

proof fn next_tile(noted: [Dips], counts: [u32; lanes], lags: Lists, all: Lists, first_lag: Int) {
  require have_noted(noted, counts, lags, all, first_lag, lanes * tile_lags)
  claim have_noted(noted, counts, lags, all, first_lag + tile_lags, 0)
}

proof fn skips_clear_bits(
  noted: [Dips],
  counts: [u32; lanes],
  lags: Lists,
  all: Lists,
  first_lag: Int,
  found: Found,
  group: Int,
  from: Int,
  to: Int,
) {
  require 0 <= group < 3,
    0 <= from <= to <= 64,
    have_noted(noted, counts, lags, all, first_lag, 64 * group + from)
  require every at in 0..lanes * tile_lags { is_right(found, all, first_lag, at) }
  require every at in from..to { not has_bit(found[group], at) }
  claim have_noted(noted, counts, lags, all, first_lag, 64 * group + to)
  claim if to < 64 and has_bit(found[group], to) {
    dips.is_dip(all[to % lanes], first_lag + 4 * group + to / lanes)
  }

  prove every k in 0..lanes {
    every lag in first_lag + (64 * group + from - k + lanes - 1) / lanes
        ..first_lag + (64 * group + to - k + lanes - 1) / lanes {
      not dips.is_deep(all[k], lag)
    }
  } by {
    at = lanes * (lag - first_lag) + k
    prove not has_bit(found[group], at - 64 * group)
  }
}

proof fn one_more_dip(
  before: [Dips],
  counts: [u32; lanes],
  lags: Lists,
  after: [Dips],
  all: Lists,
  first_lag: Int,
  n: Int,
  k: Int,
) {
  spec lag = first_lag + n

  require 0 <= k < lanes, n >= 0, have_noted(before, counts, lags, all, first_lag, lanes * n + k)
  require dips.is_dip(all[k], lag), after.size >= before.size, counts[k] < min(after.size, 1 << 17)
  require identical(after[counts[k]].get(k), dips.dip_at(all[k], lag))
  require every at in 0..before.size {
    every j in 0..lanes {
      (at == counts[k] and j == k) or identical(after[at].get(j), before[at].get(j))
    }
  }

  claim every next: [u32; lanes] {
    if every j in 0..lanes { next[j] == counts[j] + Int(j == k) } {
      have_noted(
        after,
        next,
        lags.with_item_at(k, lags[k] + [lag]),
        all,
        first_lag,
        lanes * n + k + 1,
      )
    }
  }
}

spec fn choice_in(
  best: [Keys; most_candidates],
  likeliest: Keys,
  deepest: [i32; lanes],
  k: Size,
) -> dips.Choice {
  require k < lanes

  dips.Choice { deepest: deepest[k], likeliest: likeliest[k], best: column(best, k) }
}

proof fn shallow_dips_change_nothing(all: [Int], from: Int, to: Int, range: Range) {
  require 0 <= from <= to, every lag in from..to { not dips.is_deep(all, lag) }
  decreases to - from
  claim dips.choice_before(all, to, range) == dips.choice_before(all, from, range)

  if from < to { shallow_dips_change_nothing(all, from, to - 1, range) }
}

proof fn takes_next_dip(all: [Int], lags: [Int], n: Int, end: Int, range: Range) {
  require are_the_dips(lags, all, end), 0 <= n < lags.size

  spec dip = dips.dip_at(all, lags[n])

  claim dips.choice_before(all, past(lags, n + 1), range)
    == dips.choice_before(all, past(lags, n), range)
      .with_dip(dip.cost(), dip.pitch(range.band_rate), range)

  shallow_dips_change_nothing(all, past(lags, n), lags[n], range)
}

proof fn takes_no_more(all: [Int], lags: [Int], end: Int, range: Range) {
  require are_the_dips(lags, all, end), all.size <= end + 1
  claim dips.choice_before(all, all.size, range)
    == dips.choice_before(all, past(lags, lags.size), range)

  shallow_dips_change_nothing(all, past(lags, lags.size), all.size, range)
}
