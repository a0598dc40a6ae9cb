// Summarizes the pitches of one syllable. It compares the medians of thirds, so that a frame which
// a consonant has pushed up or down doesn't decide the label.

// Cents above the speaker's usual pitch, or below it if negative.
pub type Interval = Int where -24_000 <= it <= 24_000

// Three frames are the fewest that have a start, a middle and an end.
pub type FrameCount = Int where it >= 3
pub type Change = Int where it >= 1

pub type Shape = rising | falling | level

// A voiced frame.
pub data Point { position: Size, cents: Interval }

// `start`, `middle` and `end` are the median pitches of the thirds of the voiced frames. `peak` and
// `trough` are the highest and lowest frames, or the first of them if there's a tie.
pub data Melody {
  shape: Shape,
  start: Interval,
  middle: Interval,
  end: Interval,
  peak: Point,
  trough: Point,
}

// A pitch that never goes down isn't called falling, and one that never goes up isn't called
// rising.
pub spec fn is_fair(shape: Shape, points: [Point]) -> Bool {
  never_down = every j in 0..points.size {
    every i in 0..j { points[i].cents <= points[j].cents }
  }

  never_up = every j in 0..points.size {
    every i in 0..j { points[i].cents >= points[j].cents }
  }

  not (never_down and shape is :falling) and not (never_up and shape is :rising)
}

pub fn summarize(points: [Point], min_frames: FrameCount, min_change: Change) -> Melody? {
  claim (result is none) == (points.size < min_frames)
  claim if result is some(found) { is_fair(found.shape, points) }

  if points.size < min_frames { return none }

  third = (points.size + 1) / 3
  pitches = points.map(point => Int(point.cents))
  start = median(pitches[..third])
  end = median(pitches[pitches.size - third..])
  Melody {
    shape: shape_of(end - start, min_change),
    start,
    middle: median(pitches[third..pitches.size - third]),
    end,
    peak: points.max_by(point => point.cents) else panic("there are at least three points"),
    trough: points.min_by(point => point.cents) else panic("there are at least three points"),
  }
}

fn shape_of(change: Int, min_change: Change) -> Shape {
  if change >= min_change { :rising } else if change <= -min_change { :falling } else { :level }
}

// Of an even number of values, it's halfway between the middle two, rounded down.
pub fn median(values: [Int]) -> Int {
  require not values.is_empty()
  claim any value in values { value <= result }
  claim any value in values { value >= result }

  sorted = values.sorted()
  (sorted[(sorted.size - 1) / 2] + sorted[sorted.size / 2]).floor_div(2)
}
