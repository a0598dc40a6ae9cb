// Lemmas about contours.
part of pitch

proof fn summaries_move_with_frames(before: Contour, after: Contour, n: Int) {
  require after.track == before.track, after.settings == before.settings
  require 0 <= n < min(before.summaries.size, after.summaries.size)
  require after.summaries[n].syllable == before.summaries[n].syllable
  claim is_moved_summary(before.summaries[n], after.summaries[n], before.interval_to(after))

  (was, now, interval) = (before.summaries[n], after.summaries[n], before.interval_to(after))
  points_move_with_frames(before.frames, after.frames, was.syllable, interval)
  tiers.moves_with_points(
    tiers.Split { kept: was.points, set_aside: was.set_aside },
    tiers.Split { kept: now.points, set_aside: now.set_aside },
    voiced_in(before.frames, was.syllable),
    voiced_in(after.frames, was.syllable),
    before.track.rate,
    interval,
  )

  if was.melody is some(a) and now.melody is some(b) {
    melody.moves_with_points(
      a, b, was.points, now.points, before.settings.min_change_cents, interval,
    )
  }
}

proof fn points_move_with_frames(
  before: [Frame],
  after: [Frame],
  syllable: Syllable,
  interval: Int,
) {
  require after.size == before.size
  require every n, frame in after { is_moved_frame(before[n], frame, interval) }
  claim melody.are_moved(voiced_in(before, syllable), voiced_in(after, syllable), interval)

  if before.size > 0 {
    points_move_with_frames(before[..before.size - 1], after[..after.size - 1], syllable, interval)
  }
}

proof fn unmarked_add_nothing(track: Track, syllables: [Syllable], from: Int, to: Int) {
  require 0 <= from <= to <= track.pitches.size
  require every n in from..to { not is_in_any(syllables, n * track.rate / 100) }
  claim marked_pitches(track, syllables, to) == marked_pitches(track, syllables, from)

  if from < to { unmarked_add_nothing(track, syllables, from, to - 1) }
}

proof fn marked_add_their_pitches(track: Track, syllables: [Syllable], from: Int, to: Int) {
  require 0 <= from <= to <= track.pitches.size
  require every n in from..to { is_in_any(syllables, n * track.rate / 100) }
  claim marked_pitches(track, syllables, to)
    == marked_pitches(track, syllables, from) + voiced_pitches(track.pitches[from..to])

  if from < to { marked_add_their_pitches(track, syllables, from, to - 1) }
}

proof fn frames_are_a_slice(all_frames: [Frame], syllable: Syllable, from: Int, to: Int) {
  require 0 <= from <= to <= all_frames.size
  require every n, frame in all_frames {
    (from <= n < to) == (syllable.start <= frame.position < syllable.end)
  }

  claim identical(frames_in(all_frames, syllable), all_frames[from..to])

  last = all_frames.size - 1
  if last >= 0 {
    frames_are_a_slice(all_frames[..last], syllable, min(from, last), min(to, last))
  }
}
