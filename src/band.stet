// Keeps the band of a recording that carries its pitch. Hiss above the band and wind below it both
// hide the repetition, and without the hiss far fewer samples are needed.
//
// Both are found by averages whose weights are a triangle, which falls to 0 at `reach` samples to
// each side, so nothing is delayed. The first and last samples stand in for those beyond the ends.
part proofs/band

import ./frames { SampleRate }
import ./rows { Pairs, lanes }
import ./triangles { average_around, nearest, slope_at, total_around, weighted }

// A limit for the search, within the range of human hearing.
pub type Hertz = Int where 20 <= it <= 20_000

// Sample n of the band is centered on sample `n * stride` of the recording. The band has half of
// the recording's amplitude, which leaves room for the filter to overshoot without clipping. `top`
// is the highest pitch that it's made for.
pub type Band {
  pub readonly top: Hertz,
  pub readonly stride: Size,
  hiss_reach: Size,
  rumble_reach: Size,
} where 1 <= stride < 1 << 19, 1 <= hiss_reach < 1 << 21, 1 <= rumble_reach < 1 << 14

// Buffers that one call of `fill` leaves for the next to use again.
pub data Scratch { smooth: List<i16> = [], sums: List<i32> = [] }

pub fn Band.new(rate: SampleRate, floor: Hertz, ceiling: Hertz) -> Band {
  // A low ceiling doesn't narrow the band, since a telephone leaves only the higher harmonics.
  top = max(ceiling, 600)
  stride = max(rate / (16 * top), 1)

  // A triangle's response falls from 1, at 0 Hz, to 0 at the sample rate divided by its reach.
  Band {
    top,
    stride,
    hiss_reach: rate.ceil_div(5 * top),
    rumble_reach: rate.ceil_div(2 * floor * stride),
  }
}

pub fn Band.size(self, recording: [i16]) -> Size { recording.size.ceil_div(@stride) }

// The recording without its hiss, at every `stride`th sample.
spec fn Band.smoothed(self, recording: [i16]) -> [i16] {
  opaque

  claim result.size == recording.size.ceil_div(@stride)
  claim every n, sample in result {
    sample == average_around(recording, n * @stride, @hiss_reach)
  }

  range_list(0, recording.size.ceil_div(@stride))
    .map(n => i16(average_around(recording, n * @stride, @hiss_reach)))
}

// Sample n of the band.
pub spec fn Band.sample(self, recording: [i16], n: Int) -> Int {
  opaque

  claim -32_768 <= result <= 32_767

  without_rumble(@smoothed(recording), n, @rumble_reach)
}

spec fn without_rumble(smooth: [i16], at: Int, reach: Int) -> Int {
  (nearest(smooth, at) - average_around(smooth, at, reach)) / 2
}

// Fills `out` with the band's samples, starting at number `from`. Any past the band's end are only
// padding.
pub fn Band.fill(self, recording: [i16], from: Size, edit out: [i16], edit scratch: Scratch) {
  require from < @size(recording)
  claim every n, sample in out { sample == @sample(recording, from + n) }

  // The rumble under a sample depends on those around it.
  first = from - @rumble_reach - 1
  size = (out.size + 2 * @rumble_reach).round_up(lanes)
  scratch.smooth.grow_to(size, 0)
  edit smooth = scratch.smooth[..size]
  (start, end) = (max(-first, 0), min(@size(recording) - first, size))
  average(recording, @hiss_reach, @stride, first + start, edit smooth[start..end])
  (earliest, latest) = (smooth[start], smooth[end - 1])
  smooth[..start].fill(earliest)
  smooth[end..].fill(latest)

  spec whole = @smoothed(recording)
  prove every n, sample in smooth { sample == nearest(whole, first + n) }
  prove every n in 0..out.size {
    without_rumble(smooth, n + @rumble_reach + 1, @rumble_reach) == @sample(recording, from + n)
  } by {
    part_has_the_same_rumble(smooth, whole, first, n + @rumble_reach + 1, @rumble_reach)
  }

  if Divisor.for_triangle(@rumble_reach) is some(weight) and out.size >= lanes {
    scratch.sums.grow_to(size, 0)
    sum_twice(smooth, edit scratch.sums[..size])
    remove_rumble(smooth, scratch.sums[..size], @rumble_reach, weight, edit out)
  } else {
    running_average(smooth, @rumble_reach, 1, @rumble_reach + 1, edit out)
    for at, edit sample in out {
      sample = i16((Int(smooth[at + @rumble_reach + 1]) - sample) / 2)
    }
  }
}

// Fills `out` with the averages around every `stride`th sample, starting at `from * stride`.
fn average(samples: [i16], reach: Size, stride: Size, from: Size, edit out: [i16]) {
  proved require 1 <= reach < 1 << 23 and stride >= 1 and samples.size > 0
  proved require (from + out.size) * stride <= 1 << 60
  claim every n, mean in out { mean == average_around(samples, (from + n) * stride, reach) }

  weight = Divisor.for_triangle(reach) else {
    running_average(samples, reach, stride, from, edit out)
    return
  }

  // A shuffle is fixed when the program is built, so each stride needs a copy of the vector code.
  // These cover the usual rates up to 96,000 Hz, each with enough spans for its widest triangle.
  (start, end) = match stride {
    1 => average_inside<1, 7>(samples, reach, weight, from, edit out)
    2 => average_inside<2, 5>(samples, reach, weight, from, edit out)
    3 => average_inside<3, 5>(samples, reach, weight, from, edit out)
    4 => average_inside<4, 4>(samples, reach, weight, from, edit out)
    5 => average_inside<5, 4>(samples, reach, weight, from, edit out)
    9 => average_inside<9, 4>(samples, reach, weight, from, edit out)
    10 => average_inside<10, 4>(samples, reach, weight, from, edit out)
    else => (0, 0)
  }

  running_average(samples, reach, stride, from, edit out[..start])
  running_average(samples, reach, stride, from + end, edit out[end..])
}

// Does the part of `average` that's clear of the recording's ends, and returns its range in `out`.
//
// Each lane works on one average. Its triangle is cut into `spans` of two strides each, and a
// lane's next span is the one that the lane two along has read. So each span is read once and
// weighed in every role, and each role's share is moved along the lanes to the average that it
// belongs to.
simd fn average_inside<stride, spans>(
  samples: [i16],
  reach: Size,
  weight: Divisor,
  from: Size,
  edit out: [i16],
) -> (Size, Size) {
  proved require weight.is_for(reach) and (from + out.size) * stride <= 1 << 60
  claim result.0 <= result.1 <= out.size
  claim every n in result.0..result.1 {
    out[n] == average_around(samples, (from + n) * stride, reach)
  }

  if reach > stride * spans { return (0, 0) }

  weights = weight_rows<stride, spans>(reach)

  // The sums come out 2 * (spans - 1) lanes late, so a row is read before the first that's kept.
  lead = lanes - 2 * (spans - 1)
  start = min(max((reach - 1).ceil_div(stride) + lead - from, 0), out.size)
  first = (from + start - lead) * stride - (reach - 1)
  read_size = (17 * stride + 31) / 32 * 32
  count = min((out.size - start) / lanes, (samples.size - first - read_size) / (lanes * stride))
  if count <= 0 { return (0, 0) }

  var passed = [[i32(0); lanes]; spans]
  for step in 0..count + 1 {
    invariant step == 0 or every role in 0..spans {
      has_shares(passed[role], samples, first + (step - 1) * lanes * stride, reach, stride, role)
    }

    invariant every n in start..start + (step - 1) * lanes {
      out[n] == average_around(samples, (from + n) * stride, reach)
    }

    at = first + step * lanes * stride
    span = spans_at<stride>(samples, at)
    var sums = [i32(0); lanes]
    for role in 0..spans {
      invariant every done in 0..role { has_shares(passed[done], samples, at, reach, stride, done) }

      share = weighed<stride, spans>(span, weights, role)
      proof shares_are_exact(share, span, weights, samples, at, reach, role)
      moved = rows.delayed(passed[role], share, 2 * (spans - 1 - role))
      spec before = sums
      sums = rows.added(sums, moved)
      proof if step > 0 {
        one_more_role(
          before,
          sums,
          moved,
          passed[role],
          share,
          samples,
          at,
          reach,
          stride,
          spans,
          role,
        )
      }

      passed[role] = share
    }

    to = start + max(step - 1, 0) * lanes
    prove if step > 0 {
      every k in 0..lanes {
        weight.divide(sums[k]) == average_around(samples, (from + to + k) * stride, reach)
      }
    } by {
      roles_make_averages(weight, sums, samples, from + to, reach, stride, spans)
    }

    edit averages = out[to..to + lanes]
    for k in 0..lanes { averages[k] = i16.wrap(weight.divide(sums[k])) }
  }

  (start, start + count * lanes)
}

// At an odd stride, every second triangle starts in the middle of a pair.
inline fn weight_rows<stride, spans>(reach: Size) -> [Pairs; stride * spans] {
  proved require reach <= stride * spans
  claim every n, row in result { has_weights(row, n, reach, stride) }

  var weights = [[i32(0); lanes]; stride * spans]
  for n in 0..stride * spans {
    even = rows.pair(triangle(2 * n + 1, reach), triangle(2 * n + 2, reach))
    odd = rows.pair(triangle(2 * n, reach), triangle(2 * n + 1, reach))
    var row = [i32(0); lanes]
    for k in 0..lanes {
      row[k] = if k * stride % 2 == 0 { even } else { odd }
    }

    weights[n] = row
  }

  weights
}

// Lane k gets the span that begins at the pair which holds sample `at + k * stride`.
inline fn spans_at<stride>(samples: [i16], at: Size) -> [Pairs; stride] {
  proved require at + (17 * stride + 31) / 32 * 32 <= samples.size
  claim every n, row in result { has_pairs(row, samples, at + 2 * n, stride) }

  part = samples[at..at + (17 * stride + 31) / 32 * 32]
  var span = [[i32(0); lanes]; stride]
  for n in 0..stride {
    var row = [i32(0); lanes]
    for k in 0..lanes {
      row[k] = rows.pair(part[k * stride / 2 * 2 + 2 * n], part[k * stride / 2 * 2 + 2 * n + 1])
    }

    span[n] = row
  }

  span
}

// Each lane's span, as weighed in one role.
inline fn weighed<stride, spans>(
  span: [Pairs; stride],
  weights: [Pairs; stride * spans],
  role: Size,
) -> [i32; lanes] {
  proved require role < spans
  claim every k in 0..lanes {
    rows.wraps_to(dots(span, weights, role * stride, stride, k), result[k])
  }

  var share = [i32(0); lanes]
  for n in 0..stride {
    invariant every k in 0..lanes {
      rows.wraps_to(dots(span, weights, role * stride, n, k), share[k])
    }

    rows.add_products(edit share, span[n], weights[role * stride + n])
  }

  share
}

// The weight of the sample that's this far into a triangle.
inline fn triangle(at: Int, reach: Int) -> i16 { i16(max(reach - (at - reach).abs(), 0)) }

// The same as `average`, for any triangle, a sample at a time.
fn running_average(samples: [i16], reach: Size, stride: Size, from: Size, edit out: [i16]) {
  proved require 1 <= reach < 1 << 23 and stride >= 1 and samples.size > 0
  proved require (from + out.size) * stride <= 1 << 60
  claim every n, mean in out { mean == average_around(samples, (from + n) * stride, reach) }

  if out.is_empty() { return }
  last = samples.size - 1
  var center = from * stride, total = 0, slope = 0
  for offset in -reach..reach {
    invariant total == weighted(samples, center - reach, reach, offset + reach)
    invariant slope
      == triangles.once(samples, center, center + offset)
        - triangles.once(samples, center - reach, center + min(offset, 0))

    sample = Int(samples[(center + offset).clamp(0, last)])
    proof {
      prove sample == nearest(samples, center + offset)
      unfold weighted(samples, center - reach, reach, offset + reach + 1)
      triangles.is_bounded(samples, center - reach, reach, offset + reach + 1)
    }

    total += (reach - offset.abs()) * sample
    slope += if offset < 0 { -sample } else { sample }
  }

  // A triangle bends in only three places, so moving it one sample along takes only three samples.
  for n in 0..out.size {
    invariant center == (from + n) * stride
    invariant total == total_around(samples, center, reach)
      and slope == slope_at(samples, center, reach)
    invariant every i in 0..n {
      out[i] == average_around(samples, (from + i) * stride, reach)
    }

    proof unfold average_around(samples, center, reach)
    out[n] = i16(total / (reach * reach))
    for moved in 0..stride {
      invariant center == (from + n) * stride + moved
      invariant total == total_around(samples, center, reach)
        and slope == slope_at(samples, center, reach)

      proof triangles.moves(samples, center, reach)
      proof triangles.is_bounded(samples, center + 1 - reach, reach, 2 * reach)
      behind = Int(samples[(center - reach).clamp(0, last)])
      ahead = Int(samples[min(center + reach, last)])
      slope += behind - 2 * Int(samples[min(center, last)]) + ahead
      total += slope
      center += 1
    }
  }
}

// Fills `sums` with the running sums of the running sums of the samples. They're meant to wrap,
// since `remove_rumble` only takes differences of them.
simd fn sum_twice(samples: [i16], edit sums: [i32]) {
  require sums.size == samples.size
  proved require samples.size % lanes == 0
  claim every at, sum in sums { rows.wraps_to(triangles.twice(samples, 0, at + 1), sum) }

  var earlier = [[[i32(0); lanes]; 4]; 2], totals = [[i32(0); lanes]; 2]
  for step in 0..samples.size / lanes {
    var row = [i32(0); lanes]
    for k in 0..lanes { row[k] = samples[step * lanes + k] }
    spec at = step * lanes
    sum_row(row, edit earlier[0], edit totals[0], proof_only(Place { samples, pass: 0, at }))
    sum_row(totals[0], edit earlier[1], edit totals[1], proof_only(Place { samples, pass: 1, at }))
    for k in 0..lanes { sums[step * lanes + k] = totals[1][k] }
  }
}

// Moves `totals` on to the running sums at the next row of a stream. `earlier` has the row before
// it, as that was before each doubling.
inline fn sum_row(
  next: [i32; lanes],
  edit earlier: [[i32; lanes]; 4],
  edit totals: [i32; lanes],
  place: ProofOnly<Place>,
) {
  proved require has_summed(earlier, totals, place.samples, place.pass, place.at)
  proved require has_recent(next, place.samples, place.pass, place.at, 1)
  claim has_summed(earlier, totals, place.samples, place.pass, place.at + lanes)

  // Four doublings give each lane the sum of its last 16 samples.
  var row = copy next
  for n in 0..4 {
    invariant has_recent(row, place.samples, place.pass, place.at, 1 << n)
    invariant every i in 0..4 {
      has_recent(
        earlier[i],
        place.samples,
        place.pass,
        if i < n { place.at } else { place.at - lanes },
        1 << i,
      )
    }

    moved = rows.delayed(earlier[n], row, 1 << n)
    proof doubles(earlier[n], row, moved, place, 1 << n)
    earlier[n] = row
    row = rows.added(row, moved)
  }

  totals = rows.added(row, totals)
}

// A triangle's total is a second difference of those sums.
simd fn remove_rumble(smooth: [i16], sums: [i32], reach: Size, weight: Divisor, edit out: [i16]) {
  require out.size >= lanes
  proved require weight.is_for(reach) and out.size + 2 * reach <= sums.size == smooth.size
  proved require every at, sum in sums { rows.wraps_to(triangles.twice(smooth, 0, at + 1), sum) }
  claim every at, sample in out { sample == without_rumble(smooth, at + reach + 1, reach) }

  (behind, middle, ahead) =
    (sums[..out.size], sums[reach..][..out.size], sums[2 * reach..][..out.size])
  samples = smooth[reach + 1..][..out.size]
  for step in 0..out.size.ceil_div(lanes) {
    invariant every i in 0..min(step * lanes, out.size) {
      out[i] == without_rumble(smooth, i + reach + 1, reach)
    }

    at = min(step * lanes, out.size - lanes)
    var row = [i32(0); lanes]
    for k in 0..lanes {
      row[k] = behind[at + k] -% middle[at + k] -% middle[at + k] +% ahead[at + k]
    }

    prove every k in 0..lanes {
      weight.divide(row[k]) == average_around(smooth, at + k + reach + 1, reach)
    } by {
      triangles.is_second_difference(smooth, 0, at + k + reach + 1, reach)
      gives_average(weight, smooth, at + k + reach + 1, reach, row[k])
    }

    for k in 0..lanes { row[k] = (i32(samples[at + k]) - weight.divide(row[k])) / 2 }
    for k in 0..lanes { out[at + k] = i16.wrap(row[k]) }
  }
}

// Divides by a triangle's weight with a multiplication, as in Granlund and Montgomery (1994).
type Divisor { factor: i32, shift: Int } where 0 <= shift < 32

// The factor is a power of two over the weight, rounded up by no more than the method allows.
spec fn Divisor.is_for(self, reach: Int) -> Bool {
  scale = (1 << 32) * (1 << @shift)
  2 <= reach <= 181 and scale < @factor * (reach * reach) <= scale + 4 * (1 << @shift)
}

// The method is exact up to 2^30, so a triangle can't weigh more than 2^15.
fn Divisor.for_triangle(reach: Size) -> Divisor? {
  claim if result is some(found) { found.is_for(reach) }

  if not 2 <= reach <= 181 { return none }
  weight = reach * reach
  bits = (weight - 1).bit_width()
  Divisor { factor: i32((1 << (30 + bits)) / weight + 1), shift: bits - 2 }
}

// Rounds toward 0, as `/` does.
inline fn Divisor.divide(self, total: i32) -> i32 {
  high = i32((Int(total) * Int(@factor)) >> 32)
  (high >> @shift) - (total >> 31)
}
