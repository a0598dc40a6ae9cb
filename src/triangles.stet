// The arithmetic behind the band's averages, for proofs.
import ./rows { times }

// The first and last samples stand in for those beyond the ends.
pub spec fn nearest(samples: [i16], at: Int) -> Int {
  opaque

  claim -32_768 <= result <= 32_767
  claim if samples.size > 0 { result == samples[min(max(at, 0), samples.size - 1)] }

  if samples.size == 0 { 0 } else { Int(samples[min(max(at, 0), samples.size - 1)]) }
}

// The weight of the sample that's this far into a triangle.
pub spec fn height(at: Int, reach: Int) -> Int { max(reach - (at - reach).abs(), 0) }

// The weighted sum of the first `count` samples of the triangle that begins at `start`.
pub spec fn weighted(samples: [i16], start: Int, reach: Int, count: Int) -> Int {
  opaque

  claim if count <= 0 { result == 0 }

  if count <= 0 { return 0 }
  weighted(samples, start, reach, count - 1)
    + times(nearest(samples, start + count - 1), height(count - 1, reach))
}

pub spec fn total_around(samples: [i16], center: Int, reach: Int) -> Int {
  weighted(samples, center - reach, reach, 2 * reach)
}

// A triangle's weights add up to the square of its reach.
pub spec fn average_around(samples: [i16], center: Int, reach: Int) -> Int {
  opaque

  claim -32_768 <= result <= 32_767 by {
    if reach >= 1 { is_bounded(samples, center - reach, reach, 2 * reach) }
  }

  if reach < 1 { 0 } else { total_around(samples, center, reach) / (reach * reach) }
}

// Twice the sum of a triangle's first `count` weights.
spec fn weights(reach: Int, count: Int) -> Int {
  if count <= reach {
    count * (count - 1)
  } else {
    2 * reach * reach - (2 * reach - count) * (2 * reach - count + 1)
  }
}

proof fn weights_bound(samples: [i16], start: Int, reach: Int, count: Int) {
  require reach >= 1, 0 <= count <= 2 * reach
  decreases count
  claim -32_768 * weights(reach, count)
    <= 2 * weighted(samples, start, reach, count)
    <= 32_767 * weights(reach, count)

  if count > 0 { weights_bound(samples, start, reach, count - 1) }
}

pub proof fn is_bounded(samples: [i16], start: Int, reach: Int, count: Int) {
  require reach >= 1, 0 <= count <= 2 * reach
  claim -32_768 * (reach * reach)
    <= weighted(samples, start, reach, count)
    <= 32_767 * (reach * reach)

  weights_bound(samples, start, reach, count)
}

pub proof fn is_complete(samples: [i16], start: Int, reach: Int, count: Int) {
  require reach >= 1, count >= 2 * reach
  decreases count
  claim weighted(samples, start, reach, count) == weighted(samples, start, reach, 2 * reach)

  if count > 2 * reach { is_complete(samples, start, reach, count - 1) }
}

// An average only depends on the samples that are under its triangle.
pub proof fn is_local(a: [i16], a_start: Int, b: [i16], b_start: Int, reach: Int, count: Int) {
  require every at in a_start..a_start + count {
    nearest(a, at) == nearest(b, at - a_start + b_start)
  }

  decreases count
  claim weighted(a, a_start, reach, count) == weighted(b, b_start, reach, count)

  if count > 0 { is_local(a, a_start, b, b_start, reach, count - 1) }
}

// The running sum of the samples in `from..to`, and the running sum of that.
pub spec fn once(samples: [i16], from: Int, to: Int) -> Int {
  decreases to - from
  claim result.abs() <= 32_768 * max(to - from, 0)

  if to <= from { 0 } else { once(samples, from, to - 1) + nearest(samples, to - 1) }
}

pub spec fn twice(samples: [i16], from: Int, to: Int) -> Int {
  decreases to - from

  if to <= from { 0 } else { twice(samples, from, to - 1) + once(samples, from, to) }
}

proof fn rising_side(samples: [i16], from: Int, start: Int, reach: Int, count: Int) {
  require from <= start, 0 <= count <= reach
  decreases count
  claim weighted(samples, start, reach, count)
    == count * once(samples, from, start + count)
      - twice(samples, from, start + count)
      + twice(samples, from, start)

  if count > 0 { rising_side(samples, from, start, reach, count - 1) }
}

proof fn falling_side(samples: [i16], from: Int, start: Int, reach: Int, count: Int) {
  require from <= start, 0 <= reach <= count <= 2 * reach
  decreases count
  claim weighted(samples, start, reach, count)
    == (2 * reach - count) * once(samples, from, start + count)
      + twice(samples, from, start + count)
      - 2 * twice(samples, from, start + reach)
      + twice(samples, from, start)

  if count == reach {
    rising_side(samples, from, start, reach, count)
  } else {
    falling_side(samples, from, start, reach, count - 1)
    prove height(count - 1, reach) == 2 * reach - count + 1
  }
}

pub proof fn is_second_difference(samples: [i16], from: Int, center: Int, reach: Int) {
  require reach >= 1, from <= center - reach
  claim total_around(samples, center, reach)
    == twice(samples, from, center + reach)
      - 2 * twice(samples, from, center)
      + twice(samples, from, center - reach)

  falling_side(samples, from, center - reach, reach, 2 * reach)
}

// How much the total has grown since the sample before.
pub spec fn slope_at(samples: [i16], center: Int, reach: Int) -> Int {
  once(samples, center, center + reach) - once(samples, center - reach, center)
}

proof fn once_splits(samples: [i16], from: Int, middle: Int, to: Int) {
  require from <= middle <= to
  decreases to - middle
  claim once(samples, from, to) == once(samples, from, middle) + once(samples, middle, to)

  if middle < to { once_splits(samples, from, middle, to - 1) }
}

// A triangle bends in only three places.
pub proof fn moves(samples: [i16], center: Int, reach: Int) {
  require reach >= 1
  claim slope_at(samples, center + 1, reach)
    == slope_at(samples, center, reach)
      + nearest(samples, center - reach)
      - 2 * nearest(samples, center)
      + nearest(samples, center + reach)
  claim total_around(samples, center + 1, reach)
    == total_around(samples, center, reach) + slope_at(samples, center + 1, reach)

  from = center - reach
  is_second_difference(samples, from, center, reach)
  is_second_difference(samples, from, center + 1, reach)
  once_splits(samples, from, center, center + reach)
  once_splits(samples, from, center + 1, center + 1 + reach)
}
