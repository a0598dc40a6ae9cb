// The terms that the claims about contours use. They have to change with pitch.stet.
part of pitch

// It's inside the longest recording that there can be.
spec fn is_possible(syllable: Syllable) -> Bool { 0 <= syllable.start <= syllable.end <= 1 << 48 }

// The frames are at the track's positions, and have its pitches, measured from `usual`.
spec fn follows(all_frames: [Frame], track: Track, usual: Cents?) -> Bool {
  all_frames.size == track.pitches.size and every n, frame in all_frames {
    frames.is_exact(frame.position, n, track.rate) and match track.pitches[n] {
      none => frame.pitch is none
      some(traced) => frame.pitch is some(pitch) and is_measured(pitch, traced, usual)
    }
  }
}

spec fn is_measured(pitch: Pitch, traced: Int, usual: Cents?) -> Bool {
  0 <= traced <= 20 * cents.per_octave
    and identical(pitch.hz, cents.to_hz(traced))
    and usual is some(zero)
    and pitch.cents == traced - zero
}

// A summary has just the voiced frames that are in its syllable, split by their tiers. It has a
// melody exactly when enough are kept. The melody is theirs, and its label doesn't go against them,
// or against all the voiced frames.
spec fn is_labeled_well(
  summary: Summary,
  all_frames: [Frame],
  rate: SampleRate,
  settings: Settings,
) -> Bool {
  voiced = voiced_in(all_frames, summary.syllable)
  tiers.is_split(summary.points, summary.set_aside, voiced, rate) and match summary.melody {
    none => summary.points.size < settings.min_voiced_frames
    some(found) => summary.points.size >= settings.min_voiced_frames
      and melody.is_melody_of(found, summary.points, settings.min_change_cents)
      and melody.is_fair(found.shape, summary.points)
      and melody.is_fair(found.shape, voiced)
  }
}

// Each voiced frame in a syllable is either kept or set aside, and never both.
spec fn lists_each_once(summary: Summary, all_frames: [Frame]) -> Bool {
  every point: Point {
    summary.points.count_of(point) + summary.set_aside.count_of(point)
      == Int(voiced_in(all_frames, summary.syllable).has(point))
  }
}

spec fn voiced_in(all_frames: [Frame], syllable: Syllable) -> [Point] {
  all_frames.filter_map(frame => {
    if syllable.start <= frame.position < syllable.end and frame.pitch is some(pitch) {
      Point { position: frame.position, cents: pitch.cents }
    } else {
      none
    }
  })
}

// The pitches of the voiced frames before number `end` that are in any syllable, each taken once.
spec fn marked_pitches(track: Track, syllables: [Syllable], end: Int) -> [Int] {
  claim if result.is_empty() and end <= track.pitches.size {
    every n in 0..end {
      track.pitches[n] is none or not is_in_any(syllables, n * track.rate / 100)
    }
  }

  if not 0 < end <= track.pitches.size { return [] }
  earlier = marked_pitches(track, syllables, end - 1)
  pitch = track.pitches[end - 1] else return earlier
  if is_in_any(syllables, (end - 1) * track.rate / 100) { earlier + [Int(pitch)] } else { earlier }
}

spec fn is_in_any(syllables: [Syllable], position: Int) -> Bool {
  any syllable in syllables { syllable.start <= position < syllable.end }
}

spec fn Contour.voice_in(self, syllables: [Syllable]) -> [Int] {
  marked_pitches(@track, syllables, @track.pitches.size)
}

spec fn pooled(contours: [Contour]) -> [Int] {
  contours.flat_map(contour => contour.voice_in(contour.summaries.map(summary => summary.syllable)))
}

// A contour that has no usual pitch has no pitch to move.
spec fn Contour.interval_to(self, other: Contour) -> Int { (@usual else 0) - (other.usual else 0) }

spec fn is_moved_frame(before: Frame, after: Frame, interval: Int) -> Bool {
  after.position == before.position and match before.pitch {
    none => after.pitch is none
    some(was) =>
      after.pitch is some(now) and identical(now.hz, was.hz) and now.cents == was.cents + interval
  }
}

spec fn is_moved_summary(before: Summary, after: Summary, interval: Int) -> Bool {
  after.syllable == before.syllable
    and melody.are_moved(before.points, after.points, interval)
    and melody.are_moved(before.set_aside, after.set_aside, interval)
    and match before.melody {
      none => after.melody is none
      some(was) => after.melody is some(now) and melody.is_moved_melody(was, now, interval)
    }
}

spec fn are_cents(pitches: [i16]) -> Bool {
  every pitch in pitches { 0 <= pitch <= 20 * cents.per_octave }
}

spec fn voiced_pitches(pitches: [u16?]) -> [Int] {
  pitches.filter_map(found => found.map(pitch => Int(pitch)))
}
