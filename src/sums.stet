// Defines the scores, for proofs, and has the arithmetic behind them. Every sum over a window is
// the difference of two running sums, so windows and hops can be cut up and joined by plain
// addition.
import ./rows { times }

// Compares the samples in `from..to` with those that are `lag` later.
pub spec fn squared_differences(span: [i16], from: Int, to: Int, lag: Int) -> Int {
  claim 0 <= result <= max(to - from, 0) * (1 << 32)

  if not (0 <= from < to <= span.size - lag and lag >= 0) { return 0 }
  difference = Int(span[to - 1]) - Int(span[to - 1 + lag])
  squared_differences(span, from, to - 1, lag) + difference * difference
}

// The two windows are centered in the span.
pub spec fn score_of(span: [i16], window: Int, lag: Int) -> Int {
  start = (span.size - window - lag) / 2
  squared_differences(span, start, start + window, lag)
}

pub spec fn scores_of(span: [i16], window: Int) -> [Int] {
  opaque

  claim result.size == max(span.size - window + 1, 0)
  claim every lag, score in result { score == score_of(span, window, lag) }

  range_list(0, span.size - window + 1).map(lag => score_of(span, window, lag))
}

// Samples outside the band count as 0.
pub spec fn sample(band: [i16], at: Int) -> Int {
  opaque

  claim -32_768 <= result <= 32_767
  claim if 0 <= at < band.size { result == band[at] }

  if 0 <= at < band.size { Int(band[at]) } else { 0 }
}

pub spec fn product(band: [i16], at: Int, lag: Int) -> Int {
  claim -(1 << 30) < result <= 1 << 30
  claim if lag == 0 { result >= 0 }

  times(sample(band, at), sample(band, at + lag))
}

// The sum of each sample before `end` times the one that's `lag` later. At a lag of 0, it's energy.
pub spec fn running(band: [i16], end: Int, lag: Int) -> Int {
  opaque

  if end <= 0 { 0 } else { running(band, end - 1, lag) + product(band, end - 1, lag) }
}

pub spec fn between(band: [i16], from: Int, to: Int, lag: Int) -> Int {
  running(band, to, lag) - running(band, from, lag)
}

pub proof fn step(band: [i16], at: Int, lag: Int) {
  require at >= 0
  claim between(band, at, at + 1, lag) == product(band, at, lag)
}

pub proof fn is_bounded(band: [i16], from: Int, to: Int, lag: Int) {
  require 0 <= from <= to
  decreases to - from
  claim between(band, from, to, lag).abs() <= (to - from) * (1 << 30)
  claim if lag == 0 { between(band, from, to, lag) >= 0 }

  if from < to { is_bounded(band, from, to - 1, lag) }
}

proof fn square_of_difference(a: Int, b: Int) {
  claim (a - b) * (a - b) == times(a, a) + times(b, b) - 2 * times(a, b)
  claim 2 * times(a, b).abs() <= times(a, a) + times(b, b)
}

// A dot product is no larger than the average energy of its two sides.
pub proof fn energy_bounds_products(band: [i16], from: Int, to: Int, lag: Int) {
  require 0 <= from <= to, lag >= 0
  decreases to - from
  claim 2 * between(band, from, to, lag).abs()
    <= between(band, from, to, 0) + between(band, from + lag, to + lag, 0)

  if from < to {
    energy_bounds_products(band, from, to - 1, lag)
    square_of_difference(sample(band, to - 1), sample(band, to - 1 + lag))
  }
}

// The sum of (a - b)^2 is that of a^2 + b^2 - 2ab. The span starts at `start` in the band.
pub proof fn expands(band: [i16], start: Int, span: [i16], from: Int, to: Int, lag: Int) {
  require 0 <= start <= band.size - span.size, span == band[start..start + span.size]
  require 0 <= from <= to <= span.size - lag, lag >= 0
  decreases to - from
  claim squared_differences(span, from, to, lag)
    == between(band, start + from, start + to, 0)
      + between(band, start + from + lag, start + to + lag, 0)
      - 2 * between(band, start + from, start + to, lag)

  if from < to {
    expands(band, start, span, from, to - 1, lag)
    step(band, start + to - 1, lag)
    step(band, start + to - 1, 0)
  }
}

// Whether a float holds just this whole number.
pub spec fn is_exactly(held: F64, number: Int) -> Bool {
  opaque

  -(1 << 52) <= number <= 1 << 52 and identical(held, F64(number))
}

pub proof fn converts_exactly(a: Int) {
  require a.abs() <= 1 << 52
  claim is_exactly(F64(a), a)
}

pub proof fn adds_exactly(x: F64, a: Int, y: F64, b: Int) {
  require is_exactly(x, a), is_exactly(y, b), (a + b).abs() <= 1 << 52
  claim is_exactly(x + y, a + b)

  prove identical(F64(a) + F64(b), F64(a + b))
}

pub proof fn subtracts_exactly(x: F64, a: Int, y: F64, b: Int) {
  require is_exactly(x, a), is_exactly(y, b), (a - b).abs() <= 1 << 52
  claim is_exactly(x - y, a - b)

  prove identical(F64(a) - F64(b), F64(a - b))
}

pub proof fn converts_back(x: F64, a: Int) {
  require is_exactly(x, a)
  claim x.to_int() == a
}
