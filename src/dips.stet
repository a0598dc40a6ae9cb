// Says which candidates one frame's scores give, a lag at a time. It's a definition for proofs.
import ./candidates { Key, Options, Range, key_of, most_candidates, no_key, no_options, pitch_of }
import ./cents

// A lag that has no score counts as having 0.
pub spec fn score_at(scores: [Int], lag: Int) -> Int {
  opaque

  claim 0 <= result <= 1 << 48
  claim if not 0 <= lag < scores.size { result == 0 }
  claim if 0 <= lag < scores.size and 0 <= scores[lag] <= 1 << 48 { result == scores[lag] }

  if 0 <= lag < scores.size and 0 <= scores[lag] <= 1 << 48 { scores[lag] } else { 0 }
}

pub spec fn total_to(scores: [Int], lag: Int) -> F64 {
  opaque

  if lag < 0 { 0.0 } else { total_to(scores, lag - 1) + F64(score_at(scores, lag)) }
}

pub spec fn is_dip(scores: [Int], lag: Int) -> Bool {
  1 <= lag < min(scores.size - 1, 1 << 16)
    and score_at(scores, lag - 1) > score_at(scores, lag)
    and score_at(scores, lag) <= score_at(scores, lag + 1)
}

// A dip's lag, the scores around it, and the total of those up to it.
pub data Dip { lag: F64, before: F64, here: F64, after: F64, total: F64 }

pub spec fn dip_at(scores: [Int], lag: Int) -> Dip {
  Dip {
    lag: F64(min(max(lag, 0), 1 << 16)),
    before: F64(score_at(scores, lag - 1)),
    here: F64(score_at(scores, lag)),
    after: F64(score_at(scores, lag + 1)),
    total: total_to(scores, lag),
  }
}

// How far from the lag a parabola through the three scores has its bottom.
pub spec fn Dip.shift(self) -> F64 {
  bend = @before - (@here + @here) + @after
  (@before - @after) / (2.0 * bend)
}

pub spec fn Dip.bottom(self) -> F64 { @here - (@before - @after) * @shift() / 4.0 }

// The bottom, in thousandths of the average score so far.
pub spec fn Dip.cost(self) -> Int {
  opaque

  claim 0 <= result <= 701

  (1000.0 * @bottom() * @lag / @total).to_int_clamped(0, 701)
}

pub spec fn Dip.pitch(self, band_rate: F64) -> Int {
  opaque

  claim 0 <= result <= 24_000

  cents.nearest(band_rate / (@lag + @shift()))
}

pub spec fn is_deep(scores: [Int], lag: Int) -> Bool {
  opaque

  claim if result { is_dip(scores, lag) }

  is_dip(scores, lag) and dip_at(scores, lag).cost() <= 700
}

// The path follows a voice for an octave above the range.
pub spec fn is_followed(pitch: Int, range: Range) -> Bool {
  range.lowest <= pitch <= range.highest + 1200
}

// What the dips so far have offered: the least cost, the likeliest key, and the best ones to
// follow.
pub spec data Choice { deepest: Int = 780, likeliest: Key = no_key, best: Options = no_options }

// A dip that isn't well below every one at a higher pitch is charged as an echo.
pub spec fn Choice.with_dip(self, cost: Int, pitch: Int, range: Range) -> Choice {
  opaque

  require 0 <= cost <= 701, 0 <= pitch <= 24_000

  if cost > 700 { return self }
  lead = min(max(@deepest - cost, 0), 80)
  key = key_of(u16(pitch), u16(cost + 2 * (80 - lead)))
  Choice {
    deepest: min(@deepest, cost),
    likeliest: max(@likeliest, key),
    best: if is_followed(pitch, range) { with_key(@best, key) } else { @best },
  }
}

// Puts a key in its place among the options, which are in falling order, and drops the last.
pub spec fn with_key(options: Options, key: Key) -> Options {
  claim result[0] == max(options[0], key)
  claim every n in 1..most_candidates { result[n] == max(options[n], min(options[n - 1], key)) }

  var next = options
  next[0] = max(options[0], key)
  for n in 1..most_candidates { next[n] = max(options[n], min(options[n - 1], key)) }
  next
}

pub spec fn is_in_order(options: Options) -> Bool {
  every n in 1..most_candidates { options[n - 1] >= options[n] }
}

// The options are in order, and each has a pitch that's followed, unless it's empty.
pub spec fn are_valid(options: Options, range: Range) -> Bool {
  is_in_order(options)
    and every key in options { key == no_key or is_followed(pitch_of(key), range) }
}

// One of the options has this key's pitch.
pub spec fn is_from(options: Options, key: Key) -> Bool {
  any other in options { other != no_key and pitch_of(other) == pitch_of(key) }
}

pub spec fn choice_before(scores: [Int], end: Int, range: Range) -> Choice {
  opaque

  claim are_valid(result.best, range) and 0 <= result.deepest <= 780

  if end <= 0 { return Choice {} }
  (earlier, dip) = (choice_before(scores, end - 1, range), dip_at(scores, end - 1))
  if is_dip(scores, end - 1) {
    earlier.with_dip(dip.cost(), dip.pitch(range.band_rate), range)
  } else {
    earlier
  }
}

// A frame whose likeliest pitch is above the range has no other option.
pub spec fn options_of(scores: [Int], range: Range) -> Options {
  claim are_valid(result, range)

  choice = choice_before(scores, scores.size, range)
  if pitch_of(choice.likeliest) <= range.highest { return choice.best }
  if choice.best[0] == choice.likeliest {
    with_key(no_options, choice.likeliest)
  } else {
    no_options
  }
}
