// Tells silence from sound. Loudness is measured as swing, the distance from the lowest sample to
// the highest, so that a recorder's constant offset isn't taken for sound.

// A level has to last for this many frames to count as the recording's loudest. A vowel does, and
// a click or a knock on the microphone doesn't.
const sustained_frames = 8

// Whether no two of the samples in `from..to` are more than `level` apart.
spec fn is_silent(samples: [i16], from: Int, to: Int, level: Int) -> Bool {
  0 <= from <= to <= samples.size and every i in from..to {
    every j in from..to { Int(samples[i]) - Int(samples[j]) <= level }
  }
}

// Whether `position` is in a silent stretch that's at least `length` samples long, or that reaches
// an end of the recording.
pub spec fn is_in_silence(samples: [i16], position: Int, length: Int, level: Int) -> Bool {
  any from in 0..=position {
    any to in position + 1..=samples.size {
      (to - from >= length or from == 0 or to == samples.size)
        and is_silent(samples, from, to, level)
    }
  }
}

pub simd fn swing(samples: [i16]) -> u16 {
  require not samples.is_empty()
  claim any low in samples {
    any high in samples { result == Int(high) - Int(low) }
  }

  claim every a in samples {
    every b in samples { Int(a) - Int(b) <= result }
  }

  var lowest = samples[0], highest = samples[0]
  for at, sample in samples {
    invariant every i in 0..at { lowest <= samples[i] <= highest }

    lowest = min(lowest, sample)
    highest = max(highest, sample)
  }

  u16(Int(highest) - Int(lowest))
}

// The swing on the quieter side of `position`, looking `reach` samples each way. If both sides were
// taken together, a frame at the edge of a pause would get the loudness of the vowel beside it.
pub fn level_at(samples: [i16], position: Size, reach: Size) -> u16 {
  require position < samples.size
  claim every level: u16 {
    if is_in_silence(samples, position, 2 * reach, level) { result <= level }
  }

  before = samples[max(position - reach, 0)..position + 1]
  after = samples[position..min(position + reach + 1, samples.size)]
  min(swing(before), swing(after))
}

// The level that's `decibels` below the loudest one that these frames sustain.
pub fn below_loudest(levels: [u16], decibels: u8) -> u16 {
  var loudest: u16 = 0
  for end in sustained_frames..=levels.size {
    held = levels[end - sustained_frames..end].min() else panic("a run of frames is never empty")
    loudest = max(loudest, held)
  }

  level = F64(loudest) / F64(10).pow(F64(decibels) / 20.0)
  u16(level.to_int() else panic("a fraction of a level is finite"))
}
