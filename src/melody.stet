// Summarizes the pitches of one syllable. It compares the medians of thirds, so that a frame which
// a consonant has pushed up or down doesn't decide the label.
import ./rows { lanes }

// Cents above the speaker's usual pitch, or below it if negative.
pub type Interval = Int where -24_000 <= it <= 24_000

// Three frames are the fewest that have a start, a middle and an end.
pub type FrameCount = Int where it >= 3
pub type Change = Int where it >= 1

pub type Shape = rising | falling | level

// A voiced frame.
pub data Point { position: Size, cents: Interval }

// `start`, `middle` and `end` are the median pitches of the thirds of the voiced frames. `peak` and
// `trough` are the highest and lowest frames, or the first of them if there's a tie.
pub data Melody {
  shape: Shape,
  start: Interval,
  middle: Interval,
  end: Interval,
  peak: Point,
  trough: Point,
}

// A pitch that never goes down isn't called falling, and one that never goes up isn't called
// rising.
pub spec fn is_fair(shape: Shape, points: [Point]) -> Bool {
  never_down = every j in 0..points.size {
    every i in 0..j { points[i].cents <= points[j].cents }
  }

  never_up = every j in 0..points.size {
    every i in 0..j { points[i].cents >= points[j].cents }
  }

  not (never_down and shape is :falling) and not (never_up and shape is :rising)
}

pub fn summarize(points: [Point], min_frames: FrameCount, min_change: Change) -> Melody? {
  claim (result is none) == (points.size < min_frames)
  claim if result is some(found) { is_fair(found.shape, points) }

  if points.size < min_frames { return none }

  third = (points.size + 1) / 3
  start = median_pitch(points[..third])
  end = median_pitch(points[points.size - third..])
  var peak = points[0], trough = points[0]
  for point in points {
    if point.cents > peak.cents { peak = point }
    if point.cents < trough.cents { trough = point }
  }

  Melody {
    shape: shape_of(end - start, min_change),
    start,
    middle: median_pitch(points[third..points.size - third]),
    end,
    peak,
    trough,
  }
}

fn shape_of(change: Int, min_change: Change) -> Shape {
  if change >= min_change { :rising } else if change <= -min_change { :falling } else { :level }
}

// A third of a syllable nearly always fits in one row, where it can be sorted without a branch.
simd fn median_pitch(points: [Point]) -> Int {
  require not points.is_empty()
  claim any point in points { point.cents <= result }
  claim any point in points { point.cents >= result }

  if points.size > lanes { return median(points.map(point => i16(point.cents))) }
  var sorted = [i32.max_value(); lanes]
  for point in points {
    below = rows.delayed([i32.min_value(); lanes], sorted, 1)
    for k in 0..lanes { sorted[k] = min(sorted[k], max(below[k], i32(point.cents))) }
  }

  halfway(sorted[(points.size - 1) / 2], sorted[points.size / 2])
}

// Of an even number of values, it's halfway between the middle two, rounded down.
pub fn median(values: [i16]) -> Int {
  require not values.is_empty()
  claim any value in values { value <= result }
  claim any value in values { value >= result }

  halfway(at_rank(values, (values.size - 1) / 2), at_rank(values, values.size / 2))
}

inline fn halfway(a: Int, b: Int) -> Int { (a + b).floor_div(2) }

// What would be at this index if the values were sorted. Counting is so quick in vectors that it's
// faster to halve the range of values a dozen times.
simd fn at_rank(values: [i16], rank: Size) -> i16 {
  require rank < values.size
  claim any value in values { value <= result }
  claim any value in values { value >= result }

  var low = values[0], high = values[0]
  for value in values { (low, high) = (min(low, value), max(high, value)) }

  while low < high {
    middle = i16(halfway(low, high))
    if values.count(value => value <= middle) > rank { high = middle } else { low = middle + 1 }
  }

  low
}
