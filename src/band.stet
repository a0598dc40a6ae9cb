// Keeps the band of a recording that carries its pitch. Hiss above the band and wind below it both
// hide the repetition, and without the hiss far fewer samples are needed.
//
// Both are found by averages whose weights are a triangle, which falls to 0 at `reach` samples to
// each side, so nothing is delayed. The first and last samples stand in for those beyond the ends.
import ./frames { SampleRate }
import ./rows { lanes }

// A limit for the search, within the range of human hearing.
pub type Hertz = Int where 20 <= it <= 20_000

// Sample n of the band is centered on sample `n * stride` of the recording. The band has half of
// the recording's amplitude, which leaves room for the filter to overshoot without clipping.
pub type Band { pub readonly stride: Size, hiss_reach: Size, rumble_reach: Size }
  where stride >= 1, hiss_reach >= 1, rumble_reach >= 1

// Buffers that one call of `fill` leaves for the next to use again.
pub data Scratch { smooth: List<i16> = [], sums: List<i32> = [] }

pub fn Band.new(rate: SampleRate, floor: Hertz, ceiling: Hertz) -> Band {
  // A low ceiling doesn't narrow the band, since a telephone leaves only the higher harmonics.
  top = max(ceiling, 600)
  stride = max(rate / (16 * top), 1)

  // A triangle's response falls from 1, at 0 Hz, to 0 at the sample rate divided by its reach.
  Band {
    stride,
    hiss_reach: rate.ceil_div(5 * top),
    rumble_reach: rate.ceil_div(2 * floor * stride),
  }
}

pub fn Band.size(self, recording: [i16]) -> Size { recording.size.ceil_div(@stride) }

// Fills `out` with the band's samples, starting at number `from`. Any past the band's end are only
// padding.
pub fn Band.fill(self, recording: [i16], from: Size, edit out: [i16], edit scratch: Scratch) {
  require from < @size(recording)

  // The rumble under a sample depends on those around it.
  first = from - @rumble_reach - 1
  size = (out.size + 2 * @rumble_reach).round_up(lanes)
  scratch.smooth.grow_to(size, 0)
  edit smooth = scratch.smooth[..size]
  (start, end) = (max(-first, 0), min(@size(recording) - first, size))
  average(recording, @hiss_reach, @stride, first + start, edit smooth[start..end])
  (earliest, latest) = (smooth[start], smooth[end - 1])
  smooth[..start].fill(earliest)
  smooth[end..].fill(latest)

  if Divisor.for_triangle(@rumble_reach) is some(weight) and out.size >= lanes {
    scratch.sums.grow_to(size, 0)
    sum_twice(smooth, edit scratch.sums[..size])
    remove_rumble(smooth, scratch.sums, @rumble_reach, weight, edit out)
  } else {
    running_average(smooth, @rumble_reach, 1, @rumble_reach + 1, edit out)
    for at, edit sample in out {
      sample = i16((Int(smooth[at + @rumble_reach + 1]) - sample) / 2)
    }
  }
}

// Fills `out` with the averages around every `stride`th sample, starting at `from * stride`.
fn average(samples: [i16], reach: Size, stride: Size, from: Size, edit out: [i16]) {
  weight = Divisor.for_triangle(reach) else {
    running_average(samples, reach, stride, from, edit out)
    return
  }

  // A shuffle is fixed when the program is built, so each stride needs a copy of the vector code.
  // These cover the usual rates up to 96,000 Hz, each with enough spans for its widest triangle.
  (start, end) = match stride {
    1 => average_inside<1, 7>(samples, reach, weight, from, edit out)
    2 => average_inside<2, 5>(samples, reach, weight, from, edit out)
    3 => average_inside<3, 5>(samples, reach, weight, from, edit out)
    4 => average_inside<4, 4>(samples, reach, weight, from, edit out)
    5 => average_inside<5, 4>(samples, reach, weight, from, edit out)
    9 => average_inside<9, 4>(samples, reach, weight, from, edit out)
    10 => average_inside<10, 4>(samples, reach, weight, from, edit out)
    else => (0, 0)
  }

  running_average(samples, reach, stride, from, edit out[..start])
  running_average(samples, reach, stride, from + end, edit out[end..])
}

// Does the part of `average` that's clear of the recording's ends, and returns its range in `out`.
//
// Each lane works on one average. Its triangle is cut into `spans` of two strides each, and a
// lane's next span is the one that the lane two along has read. So each span is read once and
// weighed in every role, and each role's share is moved along the lanes to the average that it
// belongs to.
simd fn average_inside<stride, spans>(
  samples: [i16],
  reach: Size,
  weight: Divisor,
  from: Size,
  edit out: [i16],
) -> (Size, Size) {
  if reach > stride * spans { return (0, 0) }

  // At an odd stride, every second triangle starts in the middle of a pair.
  var weights = [[i32(0); lanes]; stride * spans]
  for n in 0..stride * spans {
    even = rows.pair(triangle(2 * n + 1, reach), triangle(2 * n + 2, reach))
    odd = rows.pair(triangle(2 * n, reach), triangle(2 * n + 1, reach))
    for k in 0..lanes {
      weights[n][k] = if k * stride % 2 == 0 { even } else { odd }
    }
  }

  // The sums come out 2 * (spans - 1) lanes late, so a row is read before the first that's kept.
  lead = lanes - 2 * (spans - 1)
  start = min(max((reach - 1).ceil_div(stride) + lead - from, 0), out.size)
  first = (from + start - lead) * stride - (reach - 1)
  read_size = (17 * stride + 31) / 32 * 32
  count = min((out.size - start) / lanes, (samples.size - first - read_size) / (lanes * stride))
  if count <= 0 { return (0, 0) }

  var passed = [[i32(0); lanes]; spans], seen = [i32(0); lanes]
  for step in 0..=count {
    at = first + step * lanes * stride
    part = samples[at..at + read_size]
    var span = [[i32(0); lanes]; stride]
    for n in 0..stride {
      for k in 0..lanes {
        span[n][k] =
          rows.pair(part[k * stride / 2 * 2 + 2 * n], part[k * stride / 2 * 2 + 2 * n + 1])
      }
    }

    var sums = [i32(0); lanes]
    for role in 0..spans {
      var share = [i32(0); lanes]
      for n in 0..stride {
        rows.add_products(edit share, span[n], weights[role * stride + n])
      }

      moved = rows.delayed(passed[role], share, 2 * (spans - 1 - role))
      for k in 0..lanes { sums[k] +%= moved[k] }
      passed[role] = share
    }

    to = start + max(step - 1, 0) * lanes
    edit averages = out[to..to + lanes]
    for k in 0..lanes { averages[k] = narrowed(weight.divide(sums[k]), edit seen[k]) }
  }

  check_narrowed(seen)
  (start, start + count * lanes)
}

// The weight of the sample that's this far into a triangle.
inline fn triangle(at: Int, reach: Int) -> i16 { i16(max(reach - (at - reach).abs(), 0)) }

// The same as `average`, for any triangle, a sample at a time.
fn running_average(samples: [i16], reach: Size, stride: Size, from: Size, edit out: [i16]) {
  require 1 <= reach < 1 << 23, stride >= 1

  if out.is_empty() { return }
  last = samples.size - 1
  var center = from * stride, total = 0, slope = 0
  for offset in -reach..reach {
    sample = Int(samples[(center + offset).clamp(0, last)])
    total += (reach - offset.abs()) * sample
    slope += if offset < 0 { -sample } else { sample }
  }

  // A triangle bends in only three places, so moving it one sample along takes only three samples.
  for edit mean in out {
    mean = i16(total / (reach * reach))
    for _ in 0..stride {
      behind = Int(samples[(center - reach).clamp(0, last)])
      ahead = Int(samples[min(center + reach, last)])
      slope += behind - 2 * Int(samples[min(center, last)]) + ahead
      total += slope
      center += 1
    }
  }
}

// Fills `sums` with the running sums of the running sums of the samples. They're meant to wrap,
// since `remove_rumble` only takes differences of them.
simd fn sum_twice(samples: [i16], edit sums: [i32]) {
  require sums.size == samples.size

  var earlier = [[i32(0); lanes]; 8], totals = [[i32(0); lanes]; 2]
  for step in 0..samples.size / lanes {
    var row = [i32(0); lanes]
    for k in 0..lanes { row[k] = samples[step * lanes + k] }
    for pass in 0..2 {
      // Four doublings give each lane the sum of its last 16 samples.
      for n in 0..4 {
        moved = rows.delayed(earlier[4 * pass + n], row, 1 << n)
        earlier[4 * pass + n] = row
        for k in 0..lanes { row[k] +%= moved[k] }
      }

      for k in 0..lanes { row[k] +%= totals[pass][k] }
      totals[pass] = row
    }

    for k in 0..lanes { sums[step * lanes + k] = row[k] }
  }
}

// A triangle's total is a second difference of those sums.
simd fn remove_rumble(smooth: [i16], sums: [i32], reach: Size, weight: Divisor, edit out: [i16]) {
  require out.size >= lanes

  (behind, middle, ahead) =
    (sums[..out.size], sums[reach..][..out.size], sums[2 * reach..][..out.size])
  samples = smooth[reach + 1..][..out.size]
  var seen = [i32(0); lanes]
  for step in 0..out.size.ceil_div(lanes) {
    at = min(step * lanes, out.size - lanes)
    var row = [i32(0); lanes]
    for k in 0..lanes {
      row[k] = behind[at + k] -% middle[at + k] -% middle[at + k] +% ahead[at + k]
    }

    for k in 0..lanes { row[k] = (i32(samples[at + k]) - weight.divide(row[k])) / 2 }
    for k in 0..lanes { out[at + k] = narrowed(row[k], edit seen[k]) }
  }

  check_narrowed(seen)
}

// `i16(value)`, with its range test put off until after the loop, where `check_narrowed` makes it.
inline fn narrowed(value: i32, edit seen: i32) -> i16 {
  seen |= value + 32_768
  i16.wrap(value)
}

inline fn check_narrowed(seen: [i32; lanes]) {
  var bits: i32 = 0
  for k in 0..lanes { bits |= seen[k] }
  if not 0 <= bits <= 0xffff { panic("a filtered sample fits in 16 bits") }
}

// Divides by a triangle's weight with a multiplication, as in Granlund and Montgomery (1994).
type Divisor { factor: i32, shift: Int } where 0 <= shift < 32

// The method is exact up to 2^30, so a triangle can't weigh more than 2^15.
fn Divisor.for_triangle(reach: Size) -> Divisor? {
  if not 2 <= reach <= 181 { return none }
  weight = reach * reach
  bits = (weight - 1).bit_width()
  Divisor { factor: i32((1 << (30 + bits)) / weight + 1), shift: bits - 2 }
}

// Rounds toward 0, as `/` does.
inline fn Divisor.divide(self, total: i32) -> i32 {
  high = i32((Int(total) * Int(@factor)) >> 32)
  (high >> @shift) - (total >> 31)
}
