// Summarizes the pitches of one syllable. It compares the medians of thirds, so that a frame which
// a consonant has pushed up or down doesn't decide the label. That takes nine frames or more.
part proofs/melody

import ./rows { lanes }

// Cents above the speaker's usual pitch, or below it if negative.
pub type Interval = Int where -24_000 <= it <= 24_000

// Three frames are the fewest that have a start, a middle and an end.
pub type FrameCount = Int where it >= 3
pub type Change = Int where it >= 1

pub type Shape = rising | falling | level | rise_fall | fall_rise

// A voiced frame.
pub data Point { position: Size, cents: Interval }

// `start`, `middle` and `end` are the median pitches of the thirds of the kept frames. `peak` and
// `trough` are the highest and lowest frames, or the first of them if there's a tie.
pub data Melody {
  shape: Shape,
  start: Interval,
  middle: Interval,
  end: Interval,
  peak: Point,
  trough: Point,
}

// A pitch that never goes down isn't called falling, and one that never goes up isn't called
// rising. Neither is said to turn.
pub spec fn is_fair(shape: Shape, points: [Point]) -> Bool {
  never_down = every j in 0..points.size {
    every i in 0..j { points[i].cents <= points[j].cents }
  }

  never_up = every j in 0..points.size {
    every i in 0..j { points[i].cents >= points[j].cents }
  }

  match shape {
    :rising => not never_up
    :falling => not never_down
    :level => true
    :rise_fall | :fall_rise => not never_up and not never_down
  }
}

// Of an even number of values, it's halfway between the middle two, rounded down.
pub spec fn median_of(values: [Int]) -> Int {
  opaque

  require values.size > 0

  (ranked(values, (values.size - 1) / 2) + ranked(values, values.size / 2)).floor_div(2)
}

spec fn ranked(values: [Int], rank: Int) -> Int {
  opaque

  require 0 <= rank < values.size

  values.sorted()[rank]
}

pub spec fn pitches_of(points: [Point]) -> [Int] { points.map(point => Int(point.cents)) }

// Whether this is the first of the highest points, or with a `sign` of -1, of the lowest.
spec fn is_extreme(found: Point, points: [Point], sign: Int) -> Bool {
  (every point in points { sign * point.cents <= sign * found.cents })
    and any at in 0..points.size {
      points[at] == found and every i in 0..at { points[i].cents != found.cents }
    }
}

// Says what every field of a melody is.
pub spec fn is_melody_of(found: Melody, points: [Point], min_change: Int) -> Bool {
  third = (points.size + 1) / 3
  turns = found.shape is :rise_fall | :fall_rise
  points.size >= 3
    and found.start == median_of(pitches_of(points[..third]))
    and found.middle == median_of(pitches_of(points[third..points.size - third]))
    and found.end == median_of(pitches_of(points[points.size - third..]))
    and (found.shape is :rise_fall) == (found.middle >= max(found.start, found.end) + min_change)
    and (found.shape is :fall_rise) == (found.middle <= min(found.start, found.end) - min_change)
    and (found.shape is :rising) == (not turns and found.end >= found.start + min_change)
    and (found.shape is :falling) == (not turns and found.end <= found.start - min_change)
    and is_extreme(found.peak, points, 1)
    and is_extreme(found.trough, points, -1)
}

spec fn is_moved(before: Point, after: Point, interval: Int) -> Bool {
  after.position == before.position and after.cents == before.cents + interval
}

pub spec fn are_moved(before: [Point], after: [Point], interval: Int) -> Bool {
  after.size == before.size and every n, point in after { is_moved(before[n], point, interval) }
}

// The same melody in another key.
pub spec fn is_moved_melody(before: Melody, after: Melody, interval: Int) -> Bool {
  after.shape == before.shape
    and after.start == before.start + interval
    and after.middle == before.middle + interval
    and after.end == before.end + interval
    and is_moved(before.peak, after.peak, interval)
    and is_moved(before.trough, after.trough, interval)
}

pub fn summarize(points: [Point], min_frames: FrameCount, min_change: Change) -> Melody? {
  claim (result is none) == (points.size < min_frames)
  claim if result is some(found) { is_melody_of(found, points, min_change) }
  claim if result is some(found) { is_fair(found.shape, points) }

  if points.size < min_frames { return none }

  third = (points.size + 1) / 3
  start = median_pitch(points[..third])
  middle = median_pitch(points[third..points.size - third])
  end = median_pitch(points[points.size - third..])
  var peak = points[0], trough = points[0]
  for at, point in points {
    invariant is_extreme(peak, points[..max(at, 1)], 1)
    invariant is_extreme(trough, points[..max(at, 1)], -1)

    if point.cents > peak.cents { peak = point }
    if point.cents < trough.cents { trough = point }
  }

  Melody { shape: shape_of(start, middle, end, min_change), start, middle, end, peak, trough }
}

fn shape_of(start: Interval, middle: Interval, end: Interval, min_change: Change) -> Shape {
  if middle - start >= min_change and middle - end >= min_change { return :rise_fall }
  if start - middle >= min_change and end - middle >= min_change { return :fall_rise }
  change = end - start
  if change >= min_change { :rising } else if change <= -min_change { :falling } else { :level }
}

// A third of a syllable nearly always fits in one row, where it can be sorted without a branch.
simd fn median_pitch(points: [Point]) -> Int {
  require not points.is_empty()
  claim result == median_of(pitches_of(points))
  claim any point in points { point.cents <= result }
  claim any point in points { point.cents >= result }

  proof median_is_between(pitches_of(points))
  if points.size > lanes {
    values = points.map(point => i16(point.cents))
    return median(values)
  }

  var sorted = [i32.max_value(); lanes]
  for point in points {
    below = rows.delayed([i32.min_value(); lanes], sorted, 1)
    for k in 0..lanes { sorted[k] = min(sorted[k], max(below[k], i32(point.cents))) }
  }

  proof lowest_are_ranked(sorted, pitches_of(points), (points.size - 1) / 2)
  proof lowest_are_ranked(sorted, pitches_of(points), points.size / 2)
  halfway(sorted[(points.size - 1) / 2], sorted[points.size / 2])
}

pub fn median(values: [i16]) -> Int {
  require not values.is_empty()
  claim result == median_of(values.map(value => Int(value)))
  claim any value in values { value <= result }
  claim any value in values { value >= result }

  halfway(at_rank(values, (values.size - 1) / 2), at_rank(values, values.size / 2))
}

inline fn halfway(a: Int, b: Int) -> Int { (a + b).floor_div(2) }

// What would be at this index if the values were sorted. Counting is so quick in vectors that it's
// faster to halve the range of values a dozen times.
simd fn at_rank(values: [i16], rank: Size) -> i16 {
  require rank < values.size
  claim result == ranked(values.map(value => Int(value)), rank)

  spec all = values.map(value => Int(value))
  var low = values[0], high = values[0]
  for at, value in values {
    invariant every i in 0..at { low <= values[i] <= high }

    (low, high) = (min(low, value), max(high, value))
  }

  while low < high {
    invariant low <= ranked(all, rank) <= high

    middle = i16(halfway(low, high))
    proof ranks_count(all, rank, middle)
    if values.count(value => value <= middle) > rank { high = middle } else { low = middle + 1 }
  }

  low
}
