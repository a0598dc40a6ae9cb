// Tells silence from sound. Loudness is measured as swing, the distance from the lowest sample to
// the highest, so that a recorder's constant offset isn't taken for sound.
import masks
import parallel
import ./frames { SampleRate }
import ./lookahead { Lookahead }

// A level has to last for this many frames to count as the recording's loudest. A vowel does, and
// a click or a knock on the microphone doesn't.
const sustained_frames = 8

// Whether no two of the samples in `from..to` are more than `level` apart.
spec fn is_silent(samples: [i16], from: Int, to: Int, level: Int) -> Bool {
  0 <= from <= to <= samples.size and every i in from..to {
    every j in from..to { Int(samples[i]) - Int(samples[j]) <= level }
  }
}

// Whether `position` is in a silent stretch that's at least `length` samples long, or that reaches
// an end of the recording.
pub spec fn is_in_silence(samples: [i16], position: Int, length: Int, level: Int) -> Bool {
  any from in 0..=position {
    any to in position + 1..=samples.size {
      (to - from >= length or from == 0 or to == samples.size)
        and is_silent(samples, from, to, level)
    }
  }
}

// This many samples fill a vector.
const row_size = 32

simd fn swing(samples: [i16]) -> u16 {
  require not samples.is_empty()
  claim any low in samples {
    any high in samples { result == Int(high) - Int(low) }
  }

  claim every a in samples {
    every b in samples { Int(a) - Int(b) <= result }
  }

  var lowest = samples[0], highest = samples[0]
  if samples.size < row_size {
    for at, sample in samples {
      invariant every i in 0..at { lowest <= samples[i] <= highest }

      (lowest, highest) = (min(lowest, sample), max(highest, sample))
    }

    return u16(Int(highest) - Int(lowest))
  }

  // The last row may overlap the one before.
  var lows = [i16(0); row_size]
  for k in 0..row_size { lows[k] = samples[samples.size - row_size + k] }
  var highs = copy lows
  for step in 0..samples.size / row_size {
    invariant every k in 0..row_size { samples.has(lows[k]) and samples.has(highs[k]) }
    invariant every k in 0..row_size { lows[k] <= samples[samples.size - row_size + k] <= highs[k] }
    invariant every i in 0..step * row_size {
      lows[i % row_size] <= samples[i] <= highs[i % row_size]
    }

    widen(edit lows, edit highs, samples[step * row_size..][..row_size])
  }

  for k in 0..row_size {
    invariant samples.has(lowest) and samples.has(highest)
    invariant every j in 0..k { lowest <= lows[j] and highs[j] <= highest }

    (lowest, highest) = (min(lowest, lows[k]), max(highest, highs[k]))
  }

  u16(Int(highest) - Int(lowest))
}

inline fn widen(edit lows: [i16; row_size], edit highs: [i16; row_size], row: [i16]) {
  require row.size == row_size
  claim every k in 0..row_size {
    lows[k] == min((old lows)[k], row[k]) and highs[k] == max((old highs)[k], row[k])
  }

  for k in 0..row_size {
    (lows[k], highs[k]) = (min(lows[k], row[k]), max(highs[k], row[k]))
  }
}

// Whether the swing is above `level`. A sound nearly always shows that in its first few samples.
pub simd fn is_above(samples: [i16], level: u16) -> Bool {
  require not samples.is_empty()
  claim result == not is_silent(samples, 0, samples.size, level)

  if samples.size >= row_size {
    low = i16(max(Int(samples[0]) - level, -32_768))
    high = i16(min(Int(samples[0]) + level, 32_767))
    if masks.bitmask_x32(k => (samples[k] < low) | (samples[k] > high)) != 0 { return true }
  }

  swing(samples) > level
}

// A frame's level is the swing on the quieter side of its position, looking `reach` samples each
// way. If both sides were taken together, a frame at the edge of a pause would get the loudness of
// the vowel beside it.
inline fn before(samples: [i16], position: Size, reach: Size) -> [i16] {
  samples[max(position - reach, 0)..position + 1]
}

inline fn after(samples: [i16], position: Size, reach: Size) -> [i16] {
  samples[position..min(position + reach + 1, samples.size)]
}

// Whether the level at `position` is above `level`.
pub fn is_sound(samples: [i16], position: Size, reach: Size, level: u16) -> Bool {
  require position < samples.size
  claim if is_in_silence(samples, position, 2 * reach, level) { not result }

  is_above(before(samples, position, reach), level)
    and is_above(after(samples, position, reach), level)
}

// The level at `position`, or `at_least` if that's higher.
fn level_at(samples: [i16], position: Size, reach: Size, at_least: u16) -> u16 {
  require position < samples.size

  later = swing(after(samples, position, reach))
  if later <= at_least { return at_least }
  max(min(later, swing(before(samples, position, reach))), at_least)
}

// The level that's `decibels` below the loudest one that the recording sustains.
pub fn below_loudest(samples: [i16], rate: SampleRate, reach: Size, decibels: u8) -> u16 {
  count = frames.count_before(samples.size, rate)
  size = max(count.ceil_div(32), 64).round_up(sustained_frames)
  in_parts = parallel.filled_by(count.ceil_div(size), part => {
    loudest_around(samples, rate, reach, part * size, min((part + 1) * size, count))
  })

  level = F64(in_parts.max() else 0) / F64(10).pow(F64(decibels) / 20.0)
  u16(level.to_int() else panic("a fraction of a level is finite"))
}

// Every run of frames that's long enough has one whose number is a multiple of its length. This
// probes those in `from..to`. Few are louder than the best run, so most samples are never read.
fn loudest_around(samples: [i16], rate: SampleRate, reach: Size, from: Size, to: Size) -> u16 {
  probes = (to - from).ceil_div(sustained_frames)
  for n in 0..2 {
    fetch_frames(samples, rate, reach, from + n * sustained_frames, 1)
  }

  // One side's swing is a bound on a probe's level.
  bounds = List.filled_by(probes, n => {
    if n + 2 < probes {
      fetch_frames(samples, rate, reach, from + (n + 2) * sustained_frames, 1)
    }

    swing(after(samples, frames.position(from + n * sustained_frames, rate), reach))
  })

  // Starting at the loudest probe rules out more of the others. A run tends to grow both ways.
  count = frames.count_before(samples.size, rate)
  first = bounds.find_max_by(bound => bound) else return 0
  var loudest: u16 = 0
  for turn in 0..probes {
    n = if turn == 0 { first } else if turn == first { 0 } else { turn }
    if bounds[n] <= loudest { continue }
    probe = from + n * sustained_frames
    fetch_frames(samples, rate, reach, probe - 5, 10)
    loudest = loudest_run(probe, count, loudest, frame => {
      level_at(samples, frames.position(frame, rate), reach, loudest)
    })
  }

  loudest
}

fn fetch_frames(samples: [i16], rate: SampleRate, reach: Size, first: Int, count: Size) {
  var ahead = Lookahead { samples, at: frames.position(max(first, 0), rate) }
  ahead.catch_up(frames.position(first + count - 1, rate) + reach + 1)
}

// The highest level that's sustained by a run with this frame in it, or `at_least` if that's
// higher. The run grows a frame at a time, toward its louder neighbor.
fn loudest_run(frame: Size, count: Size, at_least: u16, level_of: fn(Size) -> u16) -> u16 {
  var held = level_of(frame), first = frame, last = frame, earlier: u16? = none, later: u16? = none
  for _ in 1..sustained_frames {
    if held <= at_least { break }
    left = earlier else if first > 0 { level_of(first - 1) } else { 0 }
    right = later else if last + 1 < count { level_of(last + 1) } else { 0 }
    held = min(held, max(left, right))
    if left > right {
      (first, earlier, later) = (first - 1, none, right)
    } else {
      (last, earlier, later) = (last + 1, left, none)
    }
  }

  max(held, at_least)
}
