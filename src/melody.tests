fn points_of(pitches: [Interval]) -> List<Point> {
  List.filled_by(pitches.size, n => Point { position: 160 * n, cents: pitches[n] })
}

fn label(pitches: [Interval]) -> Shape? { summarize(points_of(pitches), 5, 100)?.shape }

test label {
  []                            => none
  [0, 200, 400, 600]            => none
  [0, 200, 400, 600, 800]       => some(:rising)
  [800, 600, 400, 200, 0]       => some(:falling)
  [0, 0, 50, 99, 99]            => some(:level)
  [0, 0, 50, 100, 100]          => some(:rising)
  [0, 0, -50, -99, -99]         => some(:level)
  [0, 0, -50, -100, -100]       => some(:falling)
  // A consonant has pushed the first frame up.
  [900, 0, 0, 0, 0, 0, 0, 0, 0] => some(:level)
}

test "a middle that's far enough from both ends makes a turn, wherever the end is" {
  (thirds, shape) = each(
    ([0, 100, 0], Shape.rise_fall),
    ([0, 99, 0], Shape.level),
    ([0, 500, 400], Shape.rise_fall),
    ([0, 500, 401], Shape.rising),
    ([300, 0, 100], Shape.fall_rise),
    ([300, 0, 99], Shape.falling),
  )

  expect label(List.filled_by(9, n => thirds[n / 3])) == shape
}

test median {
  [7]              => 7
  [9, -4, 1]       => 1
  [10, 0, 30, 900] => 20
  [-1, 0]          => -1
}

test "a rise and fall shows in its label, its middle and its peak" {
  expect summarize(points_of([0, 100, 300, 500, 500, 400, 200, 50, -20]), 5, 100) == Melody {
    shape: :rise_fall,
    start: 100,
    middle: 500,
    end: 50,
    peak: Point { position: 480, cents: 500 },
    trough: Point { position: 1280, cents: -20 },
  }
}

test "a label ignores the key, and turns over when played backward" (steps: List<i8>, key: i8) {
  pitches: List<Interval> = steps.map(step => Int(step) * 5)
  expect label(pitches.map(pitch => pitch + Int(key) * 7)) == label(pitches)
  expect (label(pitches.reversed()) == :rising) == (label(pitches) == :falling)
  expect (label(pitches.map(pitch => -pitch)) == :rise_fall) == (label(pitches) == :fall_rise)
}

test "medians match those of a sorted list" (values: List<i16>, coarseness: u8) {
  if values.is_empty() { return }
  sorted = values.sorted().map(value => Int(value))
  expect median(values) == (sorted[(sorted.size - 1) / 2] + sorted[sorted.size / 2]).floor_div(2)

  pitches: List<Interval> = values.map(value => Int(value) / (2 << (coarseness % 15)))
  for size in 1..=min(pitches.size, 20) {
    part = pitches[..size].sorted()
    expect median_pitch(points_of(pitches[..size]))
      == (part[(size - 1) / 2] + part[size / 2]).floor_div(2)
  }
}
