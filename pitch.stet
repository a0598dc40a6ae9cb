// Traces the rise and fall of a speaker's voice, and summarizes the melody of each marked syllable.
// `compare` then sets groups of syllables side by side, such as the questions of two towns.
//
// Positions are sample numbers. Pitches are in cents, which are hundredths of a semitone, above or
// below the speaker's usual pitch.

pub module

must only panic explicitly

part src/comparison
part src/comparison_terms
part src/contour_terms
part src/proofs/comparison
part src/proofs/pitch

import parallel
import ./src/band
import ./src/cents { Cents }
import ./src/csv_text
import ./src/frames { SampleRate }
import ./src/gaps
import ./src/groups { outline_size }
import ./src/melody
import ./src/search { Search }
import ./src/settings as options
import ./src/silence { is_in_silence }
import ./src/tiers
import ./src/tracking { Track }

pub type Settings = options.Settings
pub type Hertz = band.Hertz
pub type FrameCount = melody.FrameCount
pub type Change = melody.Change
pub type Interval = melody.Interval
pub type Melody = melody.Melody
pub type Point = melody.Point
pub type Shape = melody.Shape
pub type Outline = groups.Outline
pub type Row = groups.Row
pub type Counts = groups.Counts
pub type Member = groups.Member
pub type Group = groups.Group

// The samples from `start` up to `end`, which isn't included.
pub data Syllable { start: Int, end: Int }

// Converts marks in seconds, as Praat and ELAN give them, to the nearest samples. Returns none if
// one of them isn't a finite number, or is too large for an Int.
pub fn Syllable.from_seconds(start: F64, end: F64, sample_rate: Int) -> Syllable? {
  Syllable {
    start: try (start * F64(sample_rate)).round().to_int(),
    end: try (end * F64(sample_rate)).round().to_int(),
  }
}

pub data Pitch { hz: F64, cents: Interval }

// `position` is the sample at the frame's center. A frame that isn't voiced has no pitch.
pub data Frame { position: Size, pitch: Pitch? }

// Each voiced frame whose center is in the syllable is either one of its `points`, or `set_aside`
// as a likely octave slip. The melody is that of the points, and with too few there's none.
pub data Summary {
  syllable: Syllable,
  points: List<Point>,
  set_aside: List<Point>,
  melody: Melody?,
}

pub type Contour {
  // The pitch that's 0 cents. It's none only if no frame is voiced.
  pub readonly usual_hz: F64?,
  // One for every 10 ms.
  pub readonly frames: List<Frame>,
  // One for each syllable, in the order that they were given.
  pub readonly summaries: List<Summary>,
  // The swing at or below which this recording counted as silent.
  pub readonly silence_swing: u16,
  // These are kept for `relative_to` and `compare`.
  track: Track,
  settings: Settings,
  usual: Cents?,
}
  claim identical(@usual_hz, @usual.map(pitch => cents.to_hz(pitch)))
  claim @silence_swing == @track.silence_swing
  claim follows(@frames, @track, @usual)
  claim every summary in @summaries { is_labeled_well(summary, @frames, @track.rate, @settings) }
  claim every summary in @summaries { lists_each_once(summary, @frames) }
  claim every summary in @summaries { is_possible(summary.syllable) }

pub type Problem =
  | empty_range
  | bad_sample_rate(Int)
  // This holds the syllable's index.
  | bad_syllable(Size)
  | bad_usual_pitch
  // These hold the index of the recording, and of the tag.
  | other_label_settings(Size)
  | bad_tag(Size)

Problem is Shown {
  fn text(self) -> Text {
    match self {
      :empty_range => "floor_hz has to be below ceiling_hz"
      :bad_sample_rate(rate) =>
        "a sample rate of {rate} isn't from 100 to 2^32 - 1, or is under five times ceiling_hz"
      :bad_syllable(index) =>
        "the syllable at index {index} ends before it starts, or isn't inside the recording"
      :bad_usual_pitch => "a usual pitch has to be from 1 Hz to 1 MHz"
      :other_label_settings(index) => "the recording at index {index} differs from the first in "
        + "min_voiced_frames or min_change_cents"
      :bad_tag(index) => "the tag at index {index} has an empty name, or points to a syllable "
        + "that doesn't exist or is already tagged"
    }
  }
}

// Traces one channel of 16-bit samples. The syllables may overlap, and may be in any order.
pub fn analyze(
  samples: [i16],
  sample_rate: Int,
  syllables: [Syllable],
  settings: Settings = Settings {},
) -> Contour fails Problem {
  // The prover can't follow a logarithm. A test tries every floor and ceiling that there can be.
  claim never panics except [cents.from_hz]
  claim terminates

  claim succeeds
    == (settings.floor_hz < settings.ceiling_hz
      and max(100, 5 * settings.ceiling_hz) <= sample_rate < 1 << 32
      and every each in syllables { 0 <= each.start <= each.end <= samples.size })

  // Positions never drift, and the frames cover the recording.
  claim if succeeds {
    every n, frame in result.frames {
      frames.is_exact(frame.position, n, sample_rate) and frame.position < samples.size
    }
  }

  claim if succeeds { result.frames.size * sample_rate >= samples.size * 100 }

  // The level of silence is the higher of the two that the settings give.
  claim if succeeds {
    tracking.is_silence_swing(result.silence_swing, samples, sample_rate, settings)
  }

  // Silence never receives a pitch. A stretch shorter than the longest period could be the lull
  // between a voice's pulses.
  claim if succeeds {
    every frame in result.frames {
      if is_in_silence(
        samples,
        frame.position,
        sample_rate.ceil_div(settings.floor_hz),
        result.silence_swing,
      ) {
        frame.pitch is none
      }
    }
  }

  // Nor does it in an outline, which is only filled in on frames that were searched.
  claim if succeeds {
    tracking.is_searched_outside_silence(
      result.track,
      samples,
      sample_rate.ceil_div(settings.floor_hz),
    )
  }

  // Every other frame is searched, and the contour is the cheapest path through what's found,
  // wherever that's in the range.
  claim if succeeds {
    tracking.is_traced(
      result.track,
      samples,
      Search.of_band(sample_rate, settings),
      Search.of_pulses(sample_rate, settings),
    )
  }

  // No pitch is outside the range, once both are rounded to whole cents.
  claim if succeeds {
    every found in result.track.pitches {
      if found is some(pitch) {
        cents.from_hz(F64(settings.floor_hz)) <= pitch <= cents.from_hz(F64(settings.ceiling_hz))
      }
    }
  }

  claim if succeeds {
    result.settings == settings and result.summaries.size == syllables.size
  }

  claim if succeeds {
    every n, summary in result.summaries {
      summary.syllable == syllables[n]
        and is_labeled_well(summary, result.frames, sample_rate, settings)
    }
  }

  // The usual pitch is the median in the marked syllables, or else in the whole recording.
  claim if succeeds {
    marked = result.voice_in(syllables)
    whole = result.voice_in([Syllable { start: 0, end: samples.size }])
    voice = if marked.is_empty() { whole } else { marked }
    match result.usual {
      none => voice.is_empty()
      some(usual) => not voice.is_empty() and usual == melody.median_of(voice)
    }
  }

  if settings.floor_hz >= settings.ceiling_hz { fail :empty_range }
  rate = SampleRate.of(sample_rate) else fail :bad_sample_rate(sample_rate)

  // A period of fewer than five samples has so narrow a dip that its echo may seem deeper.
  if rate < 5 * settings.ceiling_hz { fail :bad_sample_rate(rate) }
  if syllables.find_where(each => not 0 <= each.start <= each.end <= samples.size) is some(index) {
    fail :bad_syllable(index)
  }

  track = tracking.track(samples, rate, settings)
  var voice = List<i16>()
  add_marked_pitches(edit voice, track, syllables)
  if voice.is_empty() {
    add_marked_pitches(edit voice, track, [Syllable { start: 0, end: samples.size }])
  }

  describe(track, syllables, settings, if voice.is_empty() { none } else { melody.median(voice) })
}

// The median pitch in the marked syllables of several recordings of one speaker, or none if they
// have no voiced frame. One short question is a poor sample of a voice.
pub fn usual_hz(contours: [Contour]) -> F64? {
  claim never panics
  claim terminates
  claim (result is none) == pooled(contours).is_empty()
  claim if result is some(hz) {
    identical(hz, cents.to_hz(melody.median_of(pooled(contours))))
  }

  var voice = List<i16>()
  for n, contour in contours {
    invariant voice.map(pitch => Int(pitch)) == pooled(contours[..n])
    invariant are_cents(voice)

    add_marked_pitches(edit voice, contour.track, contour.syllables())
  }

  if voice.is_empty() { none } else { cents.to_hz(melody.median(voice)) }
}

// The same contour, measured from another usual pitch. No label changes.
pub fn Contour.relative_to(self, hz: F64) -> Contour fails Problem {
  claim never panics except [cents.from_hz]
  claim terminates
  claim succeeds == (1.0 <= hz <= 1_000_000.0)
  claim if succeeds { result.usual == cents.from_hz(hz) }
  claim if succeeds { result.track == @track and result.settings == @settings }

  // Every pitch moves by the same interval, and nothing else changes.
  claim if succeeds { result.frames.size == @frames.size }
  claim if succeeds {
    every n, frame in result.frames { is_moved_frame(@frames[n], frame, @interval_to(result)) }
  }

  claim if succeeds { result.summaries.size == @summaries.size }
  claim if succeeds {
    every n, summary in result.summaries {
      is_moved_summary(@summaries[n], summary, @interval_to(result))
    }
  }

  if not 1.0 <= hz <= 1_000_000.0 { fail :bad_usual_pitch }
  moved = describe(@track, @syllables(), @settings, cents.from_hz(hz))
  prove every n, summary in moved.summaries {
    is_moved_summary(@summaries[n], summary, @interval_to(moved))
  } by {
    summaries_move_with_frames(self, moved, n)
  }

  moved
}

fn Contour.syllables(self) -> List<Syllable> { @summaries.map(summary => summary.syllable) }

fn add_marked_pitches(edit voice: List<i16>, track: Track, syllables: [Syllable]) {
  proved require every syllable in syllables { is_possible(syllable) }
  claim voice.map(pitch => Int(pitch))
    == (old voice).map(pitch => Int(pitch)) + marked_pitches(track, syllables, track.pitches.size)
  claim if are_cents(old voice) { are_cents(voice) }

  // Only the marked frames are visited, so that a recording with many speakers isn't read in full
  // for each of them.
  ordered = syllables.sorted_by(each => each.start)
  var done = 0
  for at, syllable in ordered {
    invariant 0 <= done <= track.pitches.size
    invariant voice.map(pitch => Int(pitch))
      == (old voice).map(pitch => Int(pitch)) + marked_pitches(track, syllables, done)
    invariant every n in done..track.pitches.size {
      not is_in_any(ordered[..at], n * track.rate / 100)
    }

    (from, to) = track.frames_between(syllable.start, syllable.end)
    if to > done {
      proof unmarked_add_nothing(track, syllables, done, max(from, done))
      proof marked_add_their_pitches(track, syllables, max(from, done), to)
      add_voiced(edit voice, track.pitches[max(from, done)..to])
      done = to
    }
  }

  proof unmarked_add_nothing(track, syllables, done, track.pitches.size)
}

fn add_voiced(edit voice: List<i16>, pitches: [u16?]) {
  proved require every found in pitches { (found else 0) <= 20 * cents.per_octave }
  claim voice.map(pitch => Int(pitch))
    == (old voice).map(pitch => Int(pitch)) + voiced_pitches(pitches)
  claim if are_cents(old voice) { are_cents(voice) }

  // Every frame is stored, and those that don't count are written over, which needs no branch.
  var size = voice.size
  voice.grow_by(pitches.size, 0)
  for found in pitches {
    voice[size] = i16(found else 0)
    size += Int(found is not none)
  }

  voice.truncate(size)
}

fn describe(
  take track: Track,
  syllables: [Syllable],
  settings: Settings,
  usual: Cents?,
) -> Contour {
  proved require every syllable in syllables { is_possible(syllable) }
  proved require usual is not none or every pitch in track.pitches { pitch is none }
  claim result.track == old track and result.settings == settings and result.usual == usual
  claim result.summaries.size == syllables.size
  claim every n, summary in result.summaries { summary.syllable == syllables[n] }

  all_frames = built(track.pitches.size, 8192, n => frame_at(track, n, usual))
  summaries = built(syllables.size, 256, n => summarize(syllables[n], track, all_frames, settings))

  Contour {
    usual_hz: usual.map(pitch => cents.to_hz(pitch)),
    frames: all_frames,
    summaries,
    silence_swing: track.silence_swing,
    track,
    settings,
    usual,
  }
}

// Makes a list, on every core if it has more than `few` items.
inline fn built<T: Owned>(size: Size, few: Size, item: pure fn(Int) -> T) -> List<T> {
  if size > few { parallel.filled_by(size, item) } else { List.filled_by(size, item) }
}

inline fn frame_at(track: Track, n: Size, usual: Cents?) -> Frame {
  proved require n < track.pitches.size and (usual is not none or track.pitches[n] is none)

  position = frames.position(n, track.rate)
  traced = track.pitches[n] else return Frame { position, pitch: none }
  zero = usual else panic("a recording with a voiced frame has a usual pitch")
  Frame { position, pitch: Pitch { hz: cents.to_hz(traced), cents: traced - zero } }
}

fn summarize(syllable: Syllable, track: Track, all_frames: [Frame], settings: Settings) -> Summary {
  proved require is_possible(syllable) and all_frames.size == track.pitches.size
  proved require every n, frame in all_frames { frames.is_exact(frame.position, n, track.rate) }
  claim result.syllable == syllable and is_labeled_well(result, all_frames, track.rate, settings)
  claim lists_each_once(result, all_frames)

  (from, to) = track.frames_between(syllable.start, syllable.end)
  prove every n, frame in all_frames {
    (from <= n < to) == (syllable.start <= frame.position < syllable.end)
  }

  var voiced = List<Point>()
  voiced.reserve_exact(all_frames[from..to].count(frame => frame.pitch is not none))
  for n in from..to {
    invariant voiced == voiced_in(all_frames[..n], syllable)
    invariant every point in voiced { point.position * 100 <= (n - 1) * track.rate }
    invariant every point: Point { voiced.count_of(point) <= 1 }

    frame = all_frames[n]
    if frame.pitch is some(pitch) {
      voiced.push(Point { position: frame.position, cents: pitch.cents })
    }
  }

  tiers.Split { kept, set_aside } = tiers.split(voiced, track.rate)
  Summary {
    syllable,
    melody: melody.summarize(kept, settings.min_voiced_frames, settings.min_change_cents),
    points: kept,
    set_aside,
  }
}
