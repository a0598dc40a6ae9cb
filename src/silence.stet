// Tells silence from sound. Loudness is measured as swing, the distance from the lowest sample to
// the highest, so that a recorder's constant offset isn't taken for sound.
import masks
import parallel
import ./frames { SampleRate }
import ./lookahead { Lookahead }

// A level has to last for this many frames to count as the recording's loudest. A vowel does, and
// a click or a knock on the microphone doesn't.
const sustained_frames = 8

// Whether no two of the samples in `from..to` are more than `level` apart.
spec fn is_silent(samples: [i16], from: Int, to: Int, level: Int) -> Bool {
  0 <= from <= to <= samples.size and every i in from..to {
    every j in from..to { Int(samples[i]) - Int(samples[j]) <= level }
  }
}

// Whether `position` is in a silent stretch that's at least `length` samples long, or that reaches
// an end of the recording.
pub spec fn is_in_silence(samples: [i16], position: Int, length: Int, level: Int) -> Bool {
  any from in 0..=position {
    any to in position + 1..=samples.size {
      (to - from >= length or from == 0 or to == samples.size)
        and is_silent(samples, from, to, level)
    }
  }
}

pub spec fn swing_of(samples: [i16]) -> Int {
  opaque

  claim 0 <= result <= 65_535

  Int(samples.max() else 0) - Int(samples.min() else 0)
}

// A frame's level is the swing on the quieter side of its position, looking `reach` samples each
// way. If both sides were taken together, a frame at the edge of a pause would get the loudness of
// the vowel beside it.
pub spec fn level_of(samples: [i16], position: Int, reach: Int) -> Int {
  claim 0 <= result <= 65_535

  if reach < 0 or not 0 <= position < samples.size { return 0 }
  min(
    swing_of(samples[max(position - reach, 0)..position + 1]),
    swing_of(samples[position..min(position + reach + 1, samples.size)]),
  )
}

// The level of each frame.
pub spec fn levels_of(samples: [i16], rate: SampleRate, reach: Int) -> [Int] {
  opaque

  claim result.size == (samples.size * 100).ceil_div(rate)
  claim every n, level in result { level == level_of(samples, n * rate / 100, reach) }

  range_list(0, (samples.size * 100).ceil_div(rate))
    .map(n => level_of(samples, n * rate / 100, reach))
}

// Whether eight frames in a row, from number `start` on, all reach this level.
spec fn sustains(levels: [Int], start: Int, level: Int) -> Bool {
  0 <= start <= levels.size - 8 and every n in start..start + 8 { levels[n] >= level }
}

spec fn is_sustained(levels: [Int], level: Int) -> Bool {
  level == 0 or any start in 0..levels.size { sustains(levels, start, level) }
}

pub spec fn is_loudest(levels: [Int], level: Int) -> Bool {
  is_sustained(levels, level) and not is_sustained(levels, level + 1)
}

// This many samples fill a vector.
const row_size = 32

simd fn swing(samples: [i16]) -> u16 {
  require not samples.is_empty()
  claim result == swing_of(samples)
  claim any low in samples {
    any high in samples { result == Int(high) - Int(low) }
  }

  claim every a in samples {
    every b in samples { Int(a) - Int(b) <= result }
  }

  var lowest = samples[0], highest = samples[0]
  if samples.size < row_size {
    for sample in samples {
      (lowest, highest) = (min(lowest, sample), max(highest, sample))
    }

    return u16(Int(highest) - Int(lowest))
  }

  // The last row may overlap the one before.
  var lows = [i16(0); row_size]
  for k in 0..row_size { lows[k] = samples[samples.size - row_size + k] }
  var highs = copy lows
  for step in 0..samples.size / row_size {
    invariant every k in 0..row_size { samples.has(lows[k]) and samples.has(highs[k]) }
    invariant every k in 0..row_size { lows[k] <= samples[samples.size - row_size + k] <= highs[k] }
    invariant every i in 0..step * row_size {
      lows[i % row_size] <= samples[i] <= highs[i % row_size]
    }

    widen(edit lows, edit highs, samples[step * row_size..][..row_size])
  }

  for k in 0..row_size {
    invariant samples.has(lowest) and samples.has(highest)
    invariant every j in 0..k { lowest <= lows[j] and highs[j] <= highest }

    (lowest, highest) = (min(lowest, lows[k]), max(highest, highs[k]))
  }

  u16(Int(highest) - Int(lowest))
}

inline fn widen(edit lows: [i16; row_size], edit highs: [i16; row_size], row: [i16]) {
  require row.size == row_size
  claim every k in 0..row_size {
    lows[k] == min((old lows)[k], row[k]) and highs[k] == max((old highs)[k], row[k])
  }

  for k in 0..row_size {
    (lows[k], highs[k]) = (min(lows[k], row[k]), max(highs[k], row[k]))
  }
}

// Whether the swing is above `level`. A sound nearly always shows that in its first few samples.
pub simd fn is_above(samples: [i16], level: u16) -> Bool {
  require not samples.is_empty()
  claim result == not is_silent(samples, 0, samples.size, level)
  claim result == (swing_of(samples) > level)

  if samples.size >= row_size {
    low = i16(max(Int(samples[0]) - level, -32_768))
    high = i16(min(Int(samples[0]) + level, 32_767))
    if masks.bitmask_x32(k => (samples[k] < low) | (samples[k] > high)) != 0 { return true }
  }

  swing(samples) > level
}

inline fn before(samples: [i16], position: Size, reach: Size) -> [i16] {
  samples[max(position - reach, 0)..position + 1]
}

inline fn after(samples: [i16], position: Size, reach: Size) -> [i16] {
  samples[position..min(position + reach + 1, samples.size)]
}

// Whether `position` is outside every silence of `reach` samples, and any that reaches an end.
pub fn is_sound(samples: [i16], position: Size, reach: Size, level: u16) -> Bool {
  require position < samples.size
  claim result == not is_in_silence(samples, position, reach, level)

  if not is_above_on_both_sides(samples, position, reach, level) { return false }

  // A silence that's long enough covers half of `reach` on one side, which a vowel soon rules out.
  is_above_on_both_sides(samples, position, reach / 2, level)
    or not is_in_pause(samples, position, reach, level)
}

inline fn is_above_on_both_sides(samples: [i16], position: Size, reach: Size, level: u16) -> Bool {
  require position < samples.size
  claim result
    == not (is_silent(samples, max(position - reach, 0), position + 1, level)
      or is_silent(samples, position, min(position + reach + 1, samples.size), level))

  is_above(before(samples, position, reach), level)
    and is_above(after(samples, position, reach), level)
}

// Where the lowest and the highest samples of a stretch are.
data Extremes { low: Size, high: Size }

spec fn Extremes.are_of(self, samples: [i16], from: Int, to: Int) -> Bool {
  0 <= from <= @low < to <= samples.size
    and from <= @high < to
    and every at in from..to { samples[@low] <= samples[at] <= samples[@high] }
}

inline fn Extremes.take_in(edit self, samples: [i16], at: Size) {
  if samples[at] < samples[@low] { @low = at }
  if samples[at] > samples[@high] { @high = at }
}

// Whether `position` is in a silent stretch of just `length` samples. Each such stretch is a part
// that ends there and a part that starts there, so one pass each way measures them all.
fn is_in_pause(samples: [i16], position: Size, length: Size, level: u16) -> Bool {
  require position < samples.size
  claim result == any from in position + 1 - length..=position {
    is_silent(samples, from, from + length, level)
  }

  var extremes = Extremes { low: position, high: position }, later = List<Extremes>()
  for at in position..min(position + length, samples.size) {
    invariant later.size == at - position
      and extremes.are_of(samples, position, max(at, position + 1))
    invariant every n, each in later { each.are_of(samples, position, position + n + 1) }

    extremes.take_in(samples, at)
    later.push(extremes)
  }

  var earlier = Extremes { low: position, high: position }
  for from in reverse max(position + 1 - length, 0)..position + 1 {
    invariant earlier.are_of(samples, min(from, position), position + 1)

    // Every stretch that starts later has been ruled out.
    invariant every start in from..=position {
      not is_silent(samples, start, start + length, level)
    }

    earlier.take_in(samples, from)
    rest = later.get(from + length - 1 - position) else continue
    highest = max(samples[earlier.high], samples[rest.high])
    if Int(highest) - min(samples[earlier.low], samples[rest.low]) <= level {
      prove is_silent(samples, from, from + length, level)
      return true
    }
  }

  false
}

// The level at `position`, or `at_least` if that's higher.
fn level_at(samples: [i16], position: Size, reach: Size, at_least: u16) -> u16 {
  require position < samples.size
  claim result == max(level_of(samples, position, reach), at_least)

  later = swing(after(samples, position, reach))
  if later <= at_least { return at_least }
  max(min(later, swing(before(samples, position, reach))), at_least)
}

// The loudest level that the recording sustains.
pub fn loudest(samples: [i16], rate: SampleRate, reach: Size) -> u16 {
  proved require reach < 1 << 32
  claim is_loudest(levels_of(samples, rate, reach), result)

  count = frames.count_before(samples.size, rate)
  size = max(count.ceil_div(32), 64).round_up(sustained_frames)
  in_parts = parallel.filled_by(count.ceil_div(size), part => {
    loudest_around(samples, rate, reach, part * size, min((part + 1) * size, count))
  })

  found = in_parts.max() else 0
  spec levels = levels_of(samples, rate, reach)

  prove every start in 0..count { not sustains(levels, start, found + 1) } by {
    probe = start.round_up(sustained_frames)
    part = probe / size
    prove part * size <= probe < (part + 1) * size
    prove if probe < count { in_parts[part] <= found }
  }

  found
}

// What a level is divided by, for each number of decibels.
type Ratio = F64 where 1.0 <= it <= 1e13

const ratios: List<Ratio> =
  List.filled_by(256, decibels => Ratio(F64(10).pow(F64(decibels) / 20.0)))

// The level that's `decibels` below this one, rounded down.
pub fn lowered(level: u16, decibels: u8) -> u16 {
  claim never panics
  claim result <= level

  ratio: Ratio = ratios[decibels]
  u16(F64(level) / ratio)
}

// No run that's louder than `level` has its probe in `from..to`.
spec fn rules_out(levels: [Int], from: Int, to: Int, level: Int) -> Bool {
  every start in 0..levels.size {
    if from <= start.round_up(sustained_frames) < to { not sustains(levels, start, level + 1) }
  }
}

// Every run of frames that's long enough has one whose number is a multiple of its length. This
// probes those in `from..to`. Few are louder than the best run, so most samples are never read.
fn loudest_around(samples: [i16], rate: SampleRate, reach: Size, from: Size, to: Size) -> u16 {
  spec levels = levels_of(samples, rate, reach)

  proved require from % sustained_frames == 0 and from <= to <= levels.size and reach < 1 << 32
  claim is_sustained(levels, result) and rules_out(levels, from, to, result)

  probes = (to - from).ceil_div(sustained_frames)
  for n in 0..2 {
    fetch_frames(samples, rate, reach, from + n * sustained_frames, 1)
  }

  // One side's swing is a bound on a probe's level.
  bounds = List.filled_by(probes, n => {
    if n + 2 < probes {
      fetch_frames(samples, rate, reach, from + (n + 2) * sustained_frames, 1)
    }

    swing(after(samples, frames.position(from + n * sustained_frames, rate), reach))
  })

  prove every n, bound in bounds { bound >= levels[from + n * sustained_frames] }

  // Starting at the loudest probe rules out more of the others. A run tends to grow both ways.
  count = frames.count_before(samples.size, rate)
  first = bounds.find_max_by(bound => bound) else return 0
  var best: u16 = 0
  for turn in 0..probes {
    invariant every start in 0..levels.size {
      probe = start.round_up(sustained_frames)
      if from <= probe < to and swapped((probe - from) / sustained_frames, first) < turn {
        not sustains(levels, start, best + 1)
      }
    }

    n = swapped(turn, first)
    if bounds[n] <= best { continue }
    probe = from + n * sustained_frames
    fetch_frames(samples, rate, reach, probe - 5, 10)
    best = loudest_run(samples, rate, reach, probe, count, best)
  }

  best
}

// Counts up from 0, except that 0 and `first` change places.
inline fn swapped(turn: Int, first: Int) -> Int {
  if turn == 0 { first } else if turn == first { 0 } else { turn }
}

fn fetch_frames(samples: [i16], rate: SampleRate, reach: Size, first: Int, count: Size) {
  proved require -5 <= first and count <= 10 and reach < 1 << 32
  proved require (first - 2 * sustained_frames) * rate <= frames.per_second * samples.size

  var ahead = Lookahead { samples, at: frames.position(max(first, 0), rate) }
  ahead.catch_up(frames.position(first + count - 1, rate) + reach + 1)
}

// The highest level that's sustained by a run with this frame in it, or `at_least` if that's
// higher. The run grows a frame at a time, toward its louder neighbor.
fn loudest_run(
  samples: [i16],
  rate: SampleRate,
  reach: Size,
  frame: Size,
  count: Size,
  at_least: u16,
) -> u16 {
  spec levels = levels_of(samples, rate, reach)

  proved require frame < count == levels.size
  claim result == at_least or (result > at_least and is_sustained(levels, result))
  claim every start in frame - 7..=frame { not sustains(levels, start, result + 1) }

  var held = frame_level(samples, rate, reach, frame, at_least), first = frame, last = frame
  var earlier: u16? = none, later: u16? = none
  for length in 1..sustained_frames {
    // Any run with this frame in it has to take in one of the two neighbors, so none is louder.
    invariant every start in frame - 7..=frame {
      not sustains(levels, start, max(held, at_least) + 1)
    }

    invariant if held > at_least {
      0 <= first <= frame <= last < count
        and last - first + 1 == length
        and (every n in first..=last { levels[n] >= held })
        and (earlier is none
          or earlier == if first > 0 { max(levels[first - 1], at_least) } else { 0 })
        and (later is none
          or later == if last + 1 < count { max(levels[last + 1], at_least) } else { 0 })
    }

    if held <= at_least { break }
    left = earlier
      else if first > 0 { frame_level(samples, rate, reach, first - 1, at_least) } else { 0 }
    right = later
      else if last + 1 < count { frame_level(samples, rate, reach, last + 1, at_least) } else { 0 }
    held = min(held, max(left, right))
    if left > right {
      (first, earlier, later) = (first - 1, none, right)
    } else {
      (last, earlier, later) = (last + 1, left, none)
    }
  }

  prove if held > at_least { sustains(levels, first, held) }
  max(held, at_least)
}

fn frame_level(samples: [i16], rate: SampleRate, reach: Size, frame: Size, at_least: u16) -> u16 {
  proved require frame < levels_of(samples, rate, reach).size
  claim result == max(levels_of(samples, rate, reach)[frame], at_least)

  level_at(samples, frames.position(frame, rate), reach, at_least)
}
