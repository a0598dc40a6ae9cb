// Why the band's vector code gives the plain averages.
part of band

proof fn scaled_quotient(total: Int, weight: Int, factor: Int, scale: Int) {
  require total > 0,
    weight > 0,
    scale > 0,
    factor * weight > scale,
    total * (factor * weight - scale) < scale
  claim (total / weight) * scale < total * factor < (total / weight + 1) * scale
}

proof fn divides_exactly(weight: Divisor, reach: Int, total: i32) {
  require weight.is_for(reach), -(1 << 30) < total < 1 << 30
  claim weight.divide(total) == total / (reach * reach)

  (size, scale) = (Int(total).abs(), (1 << 32) * (1 << weight.shift))
  if total != 0 {
    scaled_quotient(size, reach * reach, weight.factor, scale)
    prove weight.divide(total)
      == if total > 0 { size / (reach * reach) } else { -(size / (reach * reach)) }
  }
}

// A triangle's total only has to be right modulo 2^32.
proof fn gives_average(weight: Divisor, samples: [i16], center: Int, reach: Int, total: i32) {
  require weight.is_for(reach), rows.wraps_to(total_around(samples, center, reach), total)
  claim weight.divide(total) == average_around(samples, center, reach)

  triangles.is_bounded(samples, center - reach, reach, 2 * reach)
  divides_exactly(weight, reach, total)
}

proof fn part_has_the_same_rumble(part: [i16], whole: [i16], first: Int, at: Int, reach: Int) {
  require 1 <= reach <= at <= part.size - reach
  require every n, sample in part { sample == nearest(whole, first + n) }
  claim without_rumble(part, at, reach) == without_rumble(whole, first + at, reach)
}

spec fn is_pair_at(both: i32, samples: [i16], at: Int) -> Bool {
  rows.is_pair(both, nearest(samples, at), nearest(samples, at + 1))
}

spec fn has_pairs(row: Pairs, samples: [i16], at: Int, stride: Int) -> Bool {
  every k in 0..lanes {
    is_pair_at(row[k], samples, at + k * stride - k * stride % 2)
  }
}

spec fn has_weights(row: Pairs, n: Int, reach: Int, stride: Int) -> Bool {
  every k in 0..lanes {
    at = 2 * n + 1 - k * stride % 2
    rows.is_pair(row[k], triangles.height(at, reach), triangles.height(at + 1, reach))
  }
}

// What `weighed` adds up in lane k, from the first `count` rows of a span.
spec fn dots(span: [Pairs], weights: [Pairs], first: Int, count: Int, k: Int) -> Int {
  if not (0 < count <= span.size and 0 <= first <= weights.size - count and 0 <= k < lanes) {
    return 0
  }

  dots(span, weights, first, count - 1, k)
    + rows.dot(span[count - 1][k], weights[first + count - 1][k])
}

// The total of a triangle's first spans, whose samples begin at `at`, or one before if `is_odd`.
spec fn of_roles(samples: [i16], at: Int, reach: Int, stride: Int, roles: Int, odd: Int) -> Int {
  weighted(samples, at - 1, reach, 2 * roles * stride + 1 - odd)
}

// Each lane has what its span adds to the triangle in which it has this role.
spec fn has_shares(
  row: [i32; lanes],
  samples: [i16],
  at: Int,
  reach: Int,
  stride: Int,
  role: Int,
) -> Bool {
  opaque

  every k in 0..lanes {
    rows.wraps_to(share_of(samples, at + k * stride, reach, stride, role, k * stride % 2), row[k])
  }
}

spec fn share_of(samples: [i16], at: Int, reach: Int, stride: Int, role: Int, odd: Int) -> Int {
  start = at - 2 * role * stride
  of_roles(samples, start, reach, stride, role + 1, odd)
    - of_roles(samples, start, reach, stride, role, odd)
}

spec fn has_roles(
  row: [i32; lanes],
  samples: [i16],
  at: Int,
  reach: Int,
  stride: Int,
  roles: Int,
) -> Bool {
  opaque

  claim if roles == 0 and stride >= 1 and every k in 0..lanes { row[k] == 0 } { result } by {
    prove every k in 0..lanes { weighted(samples, at + k * stride - 1, reach, 1) == 0 } by {
      unfold weighted(samples, at + k * stride - 1, reach, 1)
    }
  }

  every k in 0..lanes {
    rows.wraps_to(of_roles(samples, at + k * stride, reach, stride, roles, k * stride % 2), row[k])
  }
}

proof fn dots_are_weighted(
  span: [Pairs],
  weights: [Pairs],
  first: Int,
  count: Int,
  k: Int,
  samples: [i16],
  start: Int,
  reach: Int,
  odd: Int,
) {
  require 0 <= count <= span.size, 0 <= first <= weights.size - count, 0 <= k < lanes, 0 <= odd <= 1
  require every n in 0..count {
    at = 2 * (first + n) + 1 - odd
    is_pair_at(span[n][k], samples, start + at)
      and rows.is_pair(
        weights[first + n][k],
        triangles.height(at, reach),
        triangles.height(at + 1, reach),
      )
  }

  decreases count
  claim dots(span, weights, first, count, k)
    == weighted(samples, start, reach, 2 * (first + count) + 1 - odd)
      - weighted(samples, start, reach, 2 * first + 1 - odd)

  if count > 0 {
    dots_are_weighted(span, weights, first, count - 1, k, samples, start, reach, odd)
  }
}

proof fn shares_are_exact(
  share: [i32; lanes],
  span: [Pairs],
  weights: [Pairs],
  samples: [i16],
  at: Int,
  reach: Int,
  role: Int,
) {
  spec stride = span.size

  require role >= 0, (role + 1) * stride <= weights.size
  require every n, row in span { has_pairs(row, samples, at + 2 * n, stride) }
  require every n, row in weights { has_weights(row, n, reach, stride) }
  require every k in 0..lanes {
    rows.wraps_to(dots(span, weights, role * stride, stride, k), share[k])
  }

  claim has_shares(share, samples, at, reach, stride, role)

  prove every k in 0..lanes {
    dots(span, weights, role * stride, stride, k)
      == share_of(samples, at + k * stride, reach, stride, role, k * stride % 2)
  } by {
    start = at + k * stride - 2 * role * stride - 1
    dots_are_weighted(
      span,
      weights,
      role * stride,
      stride,
      k,
      samples,
      start,
      reach,
      k * stride % 2,
    )
  }
}

proof fn one_more_role(
  before: [i32; lanes],
  after: [i32; lanes],
  moved: [i32; lanes],
  passed: [i32; lanes],
  share: [i32; lanes],
  samples: [i16],
  at: Int,
  reach: Int,
  stride: Int,
  spans: Int,
  role: Int,
) {
  spec (delay, origin) = (2 * (spans - 1 - role), at - 2 * (spans - 1) * stride)

  require 0 <= role < spans <= 8, 1 <= stride <= 10
  require has_roles(before, samples, origin, reach, stride, role)
  require has_shares(passed, samples, at - lanes * stride, reach, stride, role)
  require has_shares(share, samples, at, reach, stride, role)
  require every k in 0..lanes {
    moved[k] == if k >= delay { share[k - delay] } else { passed[lanes + k - delay] }
  }

  require every k in 0..lanes { rows.wraps_to(before[k] + moved[k], after[k]) }

  claim has_roles(after, samples, origin, reach, stride, role + 1)
}

proof fn roles_make_averages(
  weight: Divisor,
  sums: [i32; lanes],
  samples: [i16],
  first: Int,
  reach: Int,
  stride: Int,
  spans: Int,
) {
  require weight.is_for(reach), reach <= stride * spans, stride >= 1
  require has_roles(sums, samples, first * stride - reach + 1, reach, stride, spans)
  claim every k in 0..lanes {
    weight.divide(sums[k]) == average_around(samples, (first + k) * stride, reach)
  }

  prove every k in 0..lanes {
    weight.divide(sums[k]) == average_around(samples, (first + k) * stride, reach)
  } by {
    triangles.is_complete(
      samples,
      (first + k) * stride - reach,
      reach,
      2 * spans * stride + 1 - k * stride % 2,
    )
    gives_average(weight, samples, (first + k) * stride, reach, sums[k])
  }
}

// Where `sum_row` is: pass 0 sums the samples, and pass 1 sums those sums.
spec data Place { samples: List<i16>, pass: Int, at: Int }

spec fn summed(samples: [i16], pass: Int, end: Int) -> Int {
  claim if end <= 0 { result == 0 }

  if pass == 0 { triangles.once(samples, 0, end) } else { triangles.twice(samples, 0, end) }
}

// Lane k has the sum of the `count` items that end with number `at + k`.
spec fn has_recent(row: [i32; lanes], samples: [i16], pass: Int, at: Int, count: Int) -> Bool {
  every k in 0..lanes {
    rows.wraps_to(
      summed(samples, pass, at + k + 1) - summed(samples, pass, at + k + 1 - count),
      row[k],
    )
  }
}

spec fn has_summed(
  earlier: [[i32; lanes]; 4],
  totals: [i32; lanes],
  samples: [i16],
  pass: Int,
  at: Int,
) -> Bool {
  (every n in 0..4 { has_recent(earlier[n], samples, pass, at - lanes, 1 << n) })
    and every k in 0..lanes {
      rows.wraps_to(summed(samples, pass, at - lanes + k + 1), totals[k])
    }
}

proof fn doubles(
  earlier: [i32; lanes],
  row: [i32; lanes],
  moved: [i32; lanes],
  place: Place,
  count: Int,
) {
  require 1 <= count <= lanes,
    has_recent(earlier, place.samples, place.pass, place.at - lanes, count)
  require has_recent(row, place.samples, place.pass, place.at, count)
  require every k in 0..lanes {
    moved[k] == if k >= count { row[k - count] } else { earlier[lanes + k - count] }
  }

  claim has_recent(rows.added(row, moved), place.samples, place.pass, place.at, 2 * count)

  prove has_recent(moved, place.samples, place.pass, place.at - count, count)
}
