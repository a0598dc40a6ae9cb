// The terms that the claims about comparisons use. They have to change with src/comparison.stet.
part of pitch

spec fn counts_each_once(found: [Group], recordings: [Contour], tags: [Tag]) -> Bool {
  (every tag in tags {
    tag.group is none or found.count(group => tag.group == group.name) == 1
  })
    and every group in found {
      every label: Shape? {
        group.counts.of(label)
          == tags.count(tag => tag.group == group.name and label_of(recordings, tag) == label)
      }
    }
}

spec fn label_of(recordings: [Contour], tag: Tag) -> Shape? {
  recording = try recordings.get(tag.recording)
  recording.summaries.get(tag.syllable)?.melody?.shape
}

spec fn is_odd_recording(recordings: [Contour], n: Int) -> Bool {
  require 0 <= n < recordings.size

  (own, first) = (recordings[n].settings, recordings[0].settings)
  own.min_voiced_frames != first.min_voiced_frames or own.min_change_cents != first.min_change_cents
}

spec fn is_bad_tag(recordings: [Contour], tags: [Tag], n: Int) -> Bool {
  require 0 <= n < tags.size

  tag = tags[n]
  tag.speaker.size == 0
    or (tag.group is some(name) and name.size == 0)
    or not has_syllable(recordings, tag)
    or any i in 0..n {
      tags[i].recording == tag.recording and tags[i].syllable == tag.syllable
    }
}

spec fn has_syllable(recordings: [Contour], tag: Tag) -> Bool {
  recordings.get(tag.recording) is some(recording) and 0 <= tag.syllable < recording.summaries.size
}

spec fn are_in_order(tags: [Tag]) -> Bool {
  every j in 0..tags.size {
    every i in 0..j {
      (a, b) = (tags[i], tags[j])
      (a.group else "", a.speaker, a.recording, a.syllable)
        <= (b.group else "", b.speaker, b.recording, b.syllable)
    }
  }
}

// Says what every field of a comparison is, if the tags are in the order of its rows.
spec fn is_comparison_of(found: Comparison, recordings: [Contour], tags: [Tag]) -> Bool {
  groups.are_groups_of(found.groups, found.rows) and any usuals: Map<Text, Cents?> {
    are_usuals_of(usuals, recordings, tags)
      and are_speakers_of(found.speakers, usuals)
      and are_rows_of(found.rows, recordings, tags.filter(tag => tag.group is not none), usuals)
  }
}

spec fn are_speakers_of(found: [Speaker], usuals: Map<Text, Cents?>) -> Bool {
  found.map(speaker => speaker.name) == usuals.keys().sorted() and every speaker in found {
    usuals.get(speaker.name) is some(usual)
      and identical(speaker.usual_hz, usual.map(pitch => cents.to_hz(pitch)))
  }
}

// The pitches of the voiced frames that the tags cover in recording n, each taken once.
spec fn tagged_voice(recordings: [Contour], tags: [Tag], n: Int) -> [Int] {
  recording = recordings.get(n) else return []
  marks = tags.filter(tag => tag.recording == n)
  recording.voice_in(marks.filter_map(tag => recording.summaries.get(tag.syllable)?.syllable))
}

// It's the median over all the recordings that one speaker's tags point to.
spec fn is_usual(usual: Cents?, recordings: [Contour], tags: [Tag]) -> Bool {
  opaque

  any numbers: List<Int> {
    (every n: Int {
      numbers.count_of(n) == Int(any tag in tags { tag.recording == n })
    }) and is_median(usual, numbers.flat_map(n => tagged_voice(recordings, tags, n)))
  }
}

spec fn is_median(usual: Cents?, voice: [Int]) -> Bool {
  match usual {
    none => voice.is_empty()
    some(pitch) => 0 < voice.size <= Size.max_items() and pitch == melody.median_of(voice)
  }
}

spec fn Contour.is_voiceless(self, syllable: Syllable) -> Bool {
  every n, found in @track.pitches {
    found is none or not syllable.start <= n * @track.rate / 100 < syllable.end
  }
}

spec fn is_voiceless(recordings: [Contour], tag: Tag) -> Bool {
  has_syllable(recordings, tag)
    and recordings[tag.recording].is_voiceless(
      recordings[tag.recording].summaries[tag.syllable].syllable
    )
}

spec fn are_usuals_of(usuals: Map<Text, Cents?>, recordings: [Contour], tags: [Tag]) -> Bool {
  (every name: Text {
    usuals.has(name) == any tag in tags { tag.speaker == name }
  })
    and every name, usual in usuals {
      is_usual(usual, recordings, tags.filter(tag => tag.speaker == name))
    }
}

spec fn can_measure(usuals: Map<Text, Cents?>, recordings: [Contour], tag: Tag) -> Bool {
  usuals.get(tag.speaker) is some(usual) and (usual is not none or is_voiceless(recordings, tag))
}

spec fn are_rows_of(
  rows: [Row],
  recordings: [Contour],
  tags: [Tag],
  usuals: Map<Text, Cents?>,
) -> Bool {
  rows.size == tags.size and every n, tag in tags {
    recordings.get(tag.recording) is some(recording)
      and usuals.get(tag.speaker) is some(usual)
      and recording.is_row(rows[n], tag, usual)
  }
}

spec fn Contour.is_row(self, row: Row, tag: Tag, usual: Cents?) -> Bool {
  summary = @summaries.get(tag.syllable) else return false
  tag.group == row.group
    and tag.speaker == row.speaker
    and tag.recording == row.recording
    and tag.syllable == row.syllable
    and row.shape == summary.melody?.shape
    and row.kept == summary.points.size
    and row.set_aside == summary.set_aside.size
    and (every at, point in row.outline { @is_outline_point(point, summary, at + 1, usual) })
    and every at, point in row.outline { @is_faithful_point(point, summary, at + 1, usual) }
}

spec fn frames_in(all_frames: [Frame], syllable: Syllable) -> [Frame] {
  all_frames.filter(frame => syllable.start <= frame.position < syllable.end)
}

// Point k, from 1 to 10, is at one of the syllable's frames, whether or not they're all voiced.
spec fn Contour.is_outline_point(
  self,
  found: Interval?,
  summary: Summary,
  k: Int,
  usual: Cents?,
) -> Bool {
  opaque

  if summary.melody is none { return found is none }
  inside = frames_in(@frames, summary.syllable)
  frame = inside.get((2 * k - 1) * inside.size / 20) else return false
  any n in 0..@frames.size {
    @frames[n].position == frame.position and match found {
      none => every pitch: Int { not @has_pitch_at(summary, n, pitch) }
      some(pitch) =>
        @usual is some(was) and usual is some(now) and @has_pitch_at(summary, n, pitch + now - was)
    }
  }
}

// Frame n is kept at this pitch, or else it has sound and is at this pitch on a short gap's line.
spec fn Contour.has_pitch_at(self, summary: Summary, n: Int, pitch: Int) -> Bool {
  @kept_pitch(summary, n) == pitch
    or (@track.searched.get(n) == true and any a: Int {
      any b: Int {
        a < n < b
          and @is_short_gap(summary, a, b)
          and @kept_pitch(summary, a) is some(p)
          and @kept_pitch(summary, b) is some(q)
          and pitch == p + ((q - p) * (n - a)).floor_div(b - a)
      }
    })
}

// There are one to four frames between kept frames a and b, and none of them is voiced.
spec fn Contour.is_short_gap(self, summary: Summary, a: Int, b: Int) -> Bool {
  1 <= b - a - 1 <= 4
    and @kept_pitch(summary, a) is some(p)
    and @kept_pitch(summary, b) is some(q)
    and (q - p).abs() < 600
    and every n in a + 1..b { @frames[n].pitch is none }
}

spec fn Contour.kept_pitch(self, summary: Summary, n: Int) -> Int? {
  frame = try @frames.get(n)
  pitch = try frame.pitch
  if any point in summary.points { point.position == frame.position } { pitch.cents } else { none }
}

// Whatever the rule for gaps is, a labeled syllable's point on a kept frame has that frame's pitch.
// Any other that has a pitch isn't silent, and is within the pitches of the nearest kept frames.
spec fn Contour.is_faithful_point(
  self,
  found: Interval?,
  summary: Summary,
  k: Int,
  usual: Cents?,
) -> Bool {
  opaque

  if summary.melody is none { return found is none }
  inside = frames_in(@frames, summary.syllable)
  frame = inside.get((2 * k - 1) * inside.size / 20) else return false
  pitch = found else return every point in summary.points { point.position != frame.position }
  @usual is some(was) and usual is some(now) and any n in 0..@frames.size {
    @frames[n].position == frame.position and match @kept_pitch(summary, n) {
      some(kept) => pitch + now == kept + was
      none => @track.searched.get(n) == true and @is_flanked(summary, n, pitch + now - was)
    }
  }
}

spec fn Contour.is_flanked(self, summary: Summary, n: Int, pitch: Int) -> Bool {
  any a in 0..n {
    any b in n + 1..@frames.size {
      @kept_pitch(summary, a) is some(p)
        and @kept_pitch(summary, b) is some(q)
        and min(p, q) <= pitch <= max(p, q)
        and every i in a + 1..b { @kept_pitch(summary, i) is none }
    }
  }
}
