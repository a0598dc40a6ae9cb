// Sets aside the frames of a syllable that were probably traced in the wrong octave. Creak really
// does repeat an octave down, so the sound can't always settle that, but a voice doesn't jump by
// half an octave at once. Each such break leads to another tier, and the fullest tier is kept.
part proofs/tiers

import ./frames { SampleRate }
import ./melody { Point, Shape, are_moved, is_fair }

// Successive voiced frames make a break if they're this far apart in pitch, and this near in time.
const least_break_cents = 600
const most_break_frames = 3

// Each list is in the order of the frames.
pub data Split { kept: List<Point>, set_aside: List<Point> }

// The number of the frame at a position.
spec fn number_at(position: Int, rate: SampleRate) -> Int {
  claim every n: Int {
    if frames.is_exact(position, n, rate) { result == n }
  }

  (position * 100).ceil_div(rate)
}

spec fn step_of(before: Point, after: Point, rate: SampleRate) -> Int {
  if number_at(after.position, rate) > number_at(before.position, rate) + 3 { return 0 }
  Int(after.cents >= before.cents + 600) - Int(after.cents <= before.cents - 600)
}

// Each frame's tier, counted from the first one's.
spec fn tiers_of(voiced: [Point], rate: SampleRate) -> [Int] {
  claim result.size == voiced.size

  last = voiced.size - 1
  if last <= 0 { return voiced.map(_ => 0) }
  earlier = tiers_of(voiced[..last], rate)
  earlier + [earlier[last - 1] + step_of(voiced[last - 1], voiced[last], rate)]
}

// Every other tier has fewer frames, or has as many and is lower.
spec fn is_fullest(tier: Int, tiers: [Int]) -> Bool {
  every other in tiers {
    tiers.count_of(other) + Int(other > tier) <= tiers.count_of(tier)
  }
}

// The frames that are on a tier, or else those that aren't.
spec fn picked(voiced: [Point], tiers: [Int], tier: Int, is_on: Bool) -> [Point] {
  last = voiced.size - 1
  if not 0 <= last < tiers.size { return [] }
  earlier = picked(voiced[..last], tiers, tier, is_on)
  if (tiers[last] == tier) == is_on { earlier + [voiced[last]] } else { earlier }
}

// The frames of the fullest tier are kept, and the others are set aside.
pub spec fn is_split(kept: [Point], set_aside: [Point], voiced: [Point], rate: SampleRate) -> Bool {
  tiers = tiers_of(voiced, rate)
  any tier: Int {
    is_fullest(tier, tiers)
      and kept == picked(voiced, tiers, tier, true)
      and set_aside == picked(voiced, tiers, tier, false)
  }
}

spec fn is_smooth(voiced: [Point]) -> Bool {
  every n in 1..voiced.size { (voiced[n].cents - voiced[n - 1].cents).abs() < 600 }
}

// `voiced` has one syllable's voiced frames, in order.
pub fn split(take voiced: List<Point>, rate: SampleRate) -> Split {
  claim is_split(result.kept, result.set_aside, old voiced, rate)

  // No frame is lost, made up or listed twice.
  claim every point: Point {
    result.kept.count_of(point) + result.set_aside.count_of(point) == (old voiced).count_of(point)
  } by {
    splits_count(result.kept, result.set_aside, old voiced, rate, point)
  }

  // A syllable never loses all its frames, and one that moves smoothly loses none.
  claim result.kept.is_empty() == (old voiced).is_empty() by {
    keeps_some(result.kept, result.set_aside, old voiced, rate)
  }

  claim if is_smooth(old voiced) { result.kept == old voiced and result.set_aside.is_empty() }

  // Setting frames aside can't make a rise look like a fall, or a fall like a rise.
  claim every shape: Shape {
    if is_fair(shape, result.kept) { is_fair(shape, old voiced) }
  }

  // Most syllables have no break, and need no more lists.
  if not has_break(voiced, rate) {
    proof one_tier_is_kept(voiced, tiers_of(voiced, rate))
    return Split { kept: voiced, set_aside: [] }
  }

  var tiers: List<Int> = [0]
  for n in 1..voiced.size {
    invariant tiers == tiers_of(voiced[..n], rate) and tiers[n - 1].abs() < n

    tiers.push(tiers[n - 1] + step(voiced[n - 1], voiced[n], rate))
  }

  kept_tier = fullest(tiers)
  var kept = List<Point>(), set_aside = List<Point>()
  for n, point in voiced {
    invariant kept == picked(voiced[..n], tiers, kept_tier, true)
    invariant set_aside == picked(voiced[..n], tiers, kept_tier, false)

    if tiers[n] == kept_tier { kept.push(point) } else { set_aside.push(point) }
  }

  Split { kept, set_aside }
}

fn has_break(voiced: [Point], rate: SampleRate) -> Bool {
  claim result or every tier in tiers_of(voiced, rate) { tier == 0 }

  for n in 1..voiced.size {
    if step(voiced[n - 1], voiced[n], rate) != 0 { return true }
  }

  false
}

// Returns 1 for a break upward, -1 for one downward, and otherwise 0.
inline fn step(before: Point, after: Point, rate: SampleRate) -> Int {
  claim result == step_of(before, after, rate)

  interval = after.cents - before.cents
  if interval.abs() < least_break_cents { return 0 }
  apart = frames.count_before(after.position, rate) - frames.count_before(before.position, rate)
  if apart <= most_break_frames { interval.sign() } else { 0 }
}

// The tier that has the most frames, or the highest of those that tie.
fn fullest(tiers: [Int]) -> Int {
  claim is_fullest(result, tiers)

  var sizes = Map<Int, Int>(), best = 0, most = 0
  for n, tier in tiers {
    invariant every each: Int { (sizes.get(each) else 0) == tiers[..n].count_of(each) }
    invariant most == tiers[..n].count_of(best) and is_fullest(best, tiers[..n])

    size = (sizes.get(tier) else 0) + 1
    sizes[tier] = size
    if size > most or (size == most and tier > best) { (best, most) = (tier, size) }
  }

  best
}
