// Traces the pitch of a whole recording.
import ./candidates { Options }
import ./cents { Cents }
import ./combining
import ./dips
import ./frames { SampleRate }
import ./path
import ./search { Search, silence_is_not_searched, sound_is_searched }
import ./settings { Settings }
import ./silence { is_in_silence }

// `pitches` has an item for each frame, in cents above 1 Hz. `searched` is false for a frame
// that's silent, or too near an end to be searched. `silence_swing` is the higher of the two levels
// that the settings gave.
pub type Track {
  pub readonly rate: SampleRate,
  pub readonly pitches: List<u16?>,
  pub readonly searched: List<Bool>,
  pub readonly silence_swing: u16,
}
  claim @searched.size == @pitches.size
  claim (@pitches.size - 1) * @rate < frames.per_second << 48
  claim every found in @pitches { (found else 0) <= 20 * cents.per_octave }

pub Track is Equal

// It's the higher of `silence_swing` and the level that's `silence_below_db` below the loudest.
pub spec fn is_silence_swing(
  swing: Int,
  samples: [i16],
  rate: SampleRate,
  settings: Settings,
) -> Bool {
  levels = silence.levels_of(samples, rate, rate.ceil_div(settings.floor_hz))
  any loudest: u16 {
    silence.is_loudest(levels, loudest)
      and swing == max(settings.silence_swing, silence.lowered(loudest, settings.silence_below_db))
  }
}

// Both searches cover every frame that isn't silent. The pitches are the cheapest path through what
// they find, once that's weighed, less the path's parts above the ceiling.
pub spec fn is_traced(found: Track, samples: [i16], of_band: Search, of_pulses: Search) -> Bool {
  heard = of_band.options_of(samples, found.silence_swing)
  pulses = of_pulses.options_of(samples, found.silence_swing)
  pulses.size == heard.size and any whole: List<u16?> {
    path.is_cheapest(whole, combining.all_combined(heard, pulses, of_band.range))
      and is_cut_off(found.pitches, whole, of_band.range.highest)
  }
}

// A frame in silence isn't searched. Any other is, if there's a voiced frame on each side of it.
pub spec fn is_searched_outside_silence(found: Track, samples: [i16], reach: Int) -> Bool {
  every n, flag in found.searched {
    if is_in_silence(samples, n * found.rate / 100, reach, found.silence_swing) {
      not flag
    } else {
      flag or not is_amid_voice(found.pitches, n)
    }
  }
}

spec fn is_amid_voice(pitches: [u16?], n: Int) -> Bool {
  (any a, found in pitches { a <= n and found is not none })
    and any b, found in pitches { b >= n and found is not none }
}

spec fn is_cut_off(pitches: [u16?], whole: [u16?], highest: Int) -> Bool {
  pitches.size == whole.size and every n, found in whole {
    pitches[n] == if found is some(pitch) and pitch <= highest { found } else { none }
  }
}

pub fn track(samples: [i16], rate: SampleRate, settings: Settings) -> Track {
  claim result.rate == rate and result.pitches.size == frames.count_before(samples.size, rate)
  claim is_silence_swing(result.silence_swing, samples, rate, settings)
  claim is_traced(result, samples, Search.of_band(rate, settings), Search.of_pulses(rate, settings))
  claim every found in result.pitches {
    if found is some(pitch) {
      cents.from_hz(F64(settings.floor_hz)) <= pitch <= cents.from_hz(F64(settings.ceiling_hz))
    }
  }

  claim every n, pitch in result.pitches {
    if is_in_silence(
      samples,
      frames.position(n, rate),
      rate.ceil_div(settings.floor_hz),
      result.silence_swing,
    ) {
      pitch is none
    }
  }

  claim is_searched_outside_silence(result, samples, rate.ceil_div(settings.floor_hz))

  of_band = Search.of_band(rate, settings)
  loudest = silence.loudest(samples, rate, of_band.reach)
  silence_swing = max(settings.silence_swing, silence.lowered(loudest, settings.silence_below_db))
  (options, searched) =
    weighed_candidates(of_band, Search.of_pulses(rate, settings), samples, silence_swing)
  prove every n, each in options {
    if is_in_silence(samples, n * rate / 100, of_band.reach, silence_swing) {
      each == candidates.no_options
    }
  } by {
    // This is why silence gets no pitch: the path can only choose from a frame's candidates.
    silence_is_not_searched(of_band, samples, silence_swing, n)
  }

  var pitches = path.smoothest(options)
  cut_off(edit pitches, of_band.range.highest)
  prove every n, found in pitches { found is none or searched[n] }
  prove every n, flag in searched {
    if is_in_silence(samples, n * rate / 100, of_band.reach, silence_swing) {
      not flag
    } else {
      flag or not is_amid_voice(pitches, n)
    }
  } by {
    sound_is_searched(of_band, samples, silence_swing, n)
  }

  Track { rate, pitches, searched, silence_swing }
}

// Runs both searches. Returns every frame's weighed candidates, and whether its band was searched.
fn weighed_candidates(
  of_band: Search,
  of_pulses: Search,
  samples: [i16],
  silence_swing: u16,
) -> (List<Options>, List<Bool>) {
  proved require of_pulses.rate == of_band.rate
  spec heard = of_band.options_of(samples, silence_swing)
  spec pulses = of_pulses.options_of(samples, silence_swing)

  claim result.0 == combining.all_combined(heard, pulses, of_band.range)
    and result.1.size == result.0.size
  claim every n, flag in result.1 { flag == of_band.is_searched(samples, silence_swing, n) }
  claim every n, options in result.0 {
    dips.are_valid(options, of_band.range) and (result.1[n] or options == candidates.no_options)
  }

  var (options, searched) = of_band.find_all(samples, silence_swing)
  combining.combine_all(edit options, of_pulses.find_all(samples, silence_swing).0, of_band.range)
  (options, searched)
}

fn cut_off(edit pitches: [u16?], highest: Cents) {
  claim is_cut_off(pitches, old pitches, highest)

  for edit found in pitches {
    if (found else 0) > highest { found = none }
  }
}

// The range of the frames whose positions are from `start` up to `end`, which isn't included.
pub fn Track.frames_between(self, start: Size, end: Size) -> (Size, Size) {
  claim result.0 <= result.1 <= @pitches.size
  claim every n in 0..@pitches.size {
    (result.0 <= n < result.1) == (start <= frames.position(n, @rate) < end)
  }

  to = min(frames.count_before(end, @rate), @pitches.size)
  (min(frames.count_before(start, @rate), to), to)
}
