// Lemmas about tiers.
part of tiers

proof fn one_tier_is_kept(voiced: [Point], tiers: [Int]) {
  require voiced.size <= tiers.size, every tier in tiers { tier == 0 }
  claim is_fullest(0, tiers)
  claim picked(voiced, tiers, 0, true) == voiced and picked(voiced, tiers, 0, false).is_empty()

  if voiced.size > 0 { one_tier_is_kept(voiced[..voiced.size - 1], tiers) }
}

proof fn splits_count(
  kept: [Point],
  set_aside: [Point],
  voiced: [Point],
  rate: SampleRate,
  point: Point,
) {
  require is_split(kept, set_aside, voiced, rate)
  claim kept.count_of(point) + set_aside.count_of(point) == voiced.count_of(point)

  tiers = tiers_of(voiced, rate)
  prove every tier: Int {
    picked(voiced, tiers, tier, true).count_of(point)
        + picked(voiced, tiers, tier, false).count_of(point)
      == voiced.count_of(point)
  } by {
    picks_count(voiced, tiers, tier, point)
  }
}

proof fn picks_count(voiced: [Point], tiers: [Int], tier: Int, point: Point) {
  require voiced.size <= tiers.size
  claim picked(voiced, tiers, tier, true).count_of(point)
      + picked(voiced, tiers, tier, false).count_of(point)
    == voiced.count_of(point)

  if voiced.size > 0 { picks_count(voiced[..voiced.size - 1], tiers, tier, point) }
}

proof fn keeps_some(kept: [Point], set_aside: [Point], voiced: [Point], rate: SampleRate) {
  require is_split(kept, set_aside, voiced, rate)
  claim kept.is_empty() == voiced.is_empty()

  tiers = tiers_of(voiced, rate)
  prove every tier: Int {
    picked(voiced, tiers, tier, true).size == tiers.count_of(tier)
  } by {
    picks_whole_tier(voiced, tiers, tier)
  }
}

proof fn picks_whole_tier(voiced: [Point], tiers: [Int], tier: Int) {
  require voiced.size <= tiers.size
  claim picked(voiced, tiers, tier, true).size == tiers[..voiced.size].count_of(tier)

  if voiced.size > 0 { picks_whole_tier(voiced[..voiced.size - 1], tiers, tier) }
}

// The same frames are kept, whatever pitch they're measured from.
pub proof fn moves_with_points(
  was: Split,
  now: Split,
  before: [Point],
  after: [Point],
  rate: SampleRate,
  interval: Int,
) {
  require are_moved(before, after, interval)
  require is_split(was.kept, was.set_aside, before, rate)
  require is_split(now.kept, now.set_aside, after, rate)
  claim are_moved(was.kept, now.kept, interval)
  claim are_moved(was.set_aside, now.set_aside, interval)

  tiers_stay(before, after, rate, interval)
  tiers = tiers_of(before, rate)
  prove every a: Int {
    every b: Int {
      if is_fullest(a, tiers) and is_fullest(b, tiers) and tiers.size > 0 { a == b }
    }
  }

  prove every tier: Int {
    are_moved(picked(before, tiers, tier, true), picked(after, tiers, tier, true), interval)
      and are_moved(picked(before, tiers, tier, false), picked(after, tiers, tier, false), interval)
  } by {
    picked_move(before, after, tiers, tier, true, interval)
    picked_move(before, after, tiers, tier, false, interval)
  }
}

proof fn tiers_stay(before: [Point], after: [Point], rate: SampleRate, interval: Int) {
  require are_moved(before, after, interval)
  claim tiers_of(after, rate) == tiers_of(before, rate)

  last = before.size - 1
  if last > 0 { tiers_stay(before[..last], after[..last], rate, interval) }
}

proof fn picked_move(
  before: [Point],
  after: [Point],
  tiers: [Int],
  tier: Int,
  is_on: Bool,
  interval: Int,
) {
  require are_moved(before, after, interval)
  claim are_moved(picked(before, tiers, tier, is_on), picked(after, tiers, tier, is_on), interval)

  last = before.size - 1
  if last >= 0 {
    picked_move(before[..last], after[..last], tiers, tier, is_on, interval)
  }
}
