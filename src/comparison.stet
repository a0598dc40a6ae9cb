// Compares the melodies of groups of syllables, such as the questions of two towns. Each speaker is
// measured from their own usual pitch.
part of pitch

// Says who spoke a syllable. Recordings and their syllables are numbered from 0. A syllable with no
// group only counts toward its speaker's usual pitch.
pub data Tag { recording: Int, syllable: Int, speaker: Text, group: Text? = none }

// `usual_hz` is the median of the voiced frames in the speaker's syllables, if there are any.
pub data Speaker { name: Text, usual_hz: F64? }

// Names are in order of code points. The rows go by group, speaker, recording and syllable.
pub data Comparison { speakers: List<Speaker>, rows: List<Row>, groups: List<Group> }

// The tags may be in any order, and a syllable that has none plays no part.
pub fn compare(recordings: [Contour], tags: [Tag]) -> Comparison fails Problem {
  claim never panics
  claim terminates

  // The first odd recording is refused, or else the first bad tag, and nothing else is.
  spec are_alike = every n in 0..recordings.size { not is_odd_recording(recordings, n) }
  claim succeeds == (are_alike and every n in 0..tags.size { not is_bad_tag(recordings, tags, n) })
  claim every n in 0..recordings.size {
    if is_odd_recording(recordings, n) and every i in 0..n { not is_odd_recording(recordings, i) } {
      fails :other_label_settings(index) and index == n
    }
  }

  claim every n in 0..tags.size {
    if are_alike
        and is_bad_tag(recordings, tags, n)
        and every i in 0..n { not is_bad_tag(recordings, tags, i) } {
      fails :bad_tag(index) and index == n
    }
  }

  claim if succeeds { is_comparison_of(result, recordings, in_order(tags)) }

  // Every syllable with a group is counted exactly once, under its own summary's label.
  claim if succeeds { counts_each_once(result.groups, recordings, tags) } by {
    rows_count_each_once(result, recordings, tags, in_order(tags))
  }

  // The lemma `order_of_tags_is_ignored` rests on this.
  claim if succeeds { identical(result, comparison_of(recordings, in_order(tags))) }

  if recordings.find_where(each => not each.is_labeled_like(recordings[0])) is some(index) {
    fail :other_label_settings(index)
  }

  if first_bad_tag(recordings, tags) is some(index) { fail :bad_tag(index) }
  comparison_of(recordings, in_order(tags))
}

// The rows as CSV, under a header. Whatever is missing is an empty field.
pub fn Comparison.csv(self) -> Text {
  claim never panics
  claim terminates

  csv_text.of_rows(@rows)
}

fn Contour.is_labeled_like(self, other: Contour) -> Bool {
  @settings.min_voiced_frames == other.settings.min_voiced_frames
    and @settings.min_change_cents == other.settings.min_change_cents
}

fn first_bad_tag(recordings: [Contour], tags: [Tag]) -> Size? {
  claim if result is some(n) { n < tags.size and is_bad_tag(recordings, tags, n) }
  claim every n in 0..(result else tags.size) { not is_bad_tag(recordings, tags, n) }

  var is_tagged = recordings.map(recording => List.filled(recording.summaries.size, false))
  for index, tag in tags {
    invariant every n, flags in is_tagged {
      every syllable, flag in flags {
        flag == any i in 0..index { tags[i].recording == n and tags[i].syllable == syllable }
      }
    }

    if tag.speaker == "" or tag.group == "" or not tag.points_into(recordings) { return index }
    if is_tagged[tag.recording][tag.syllable] { return index }
    is_tagged[tag.recording][tag.syllable] = true
  }

  none
}

fn Tag.points_into(self, recordings: [Contour]) -> Bool {
  0 <= @recording < recordings.size and 0 <= @syllable < recordings[@recording].summaries.size
}

fn in_order(tags: [Tag]) -> List<Tag> {
  claim is_permutation(result, tags) and are_in_order(result)

  tags.sorted_by(tag => tag.sort_key())
}

fn Tag.sort_key(self) -> (Str, Str, Int, Int) { (@group else "", @speaker, @recording, @syllable) }

fn comparison_of(recordings: [Contour], tags: [Tag]) -> Comparison {
  proved require are_in_order(tags) and every tag in tags { has_syllable(recordings, tag) }
  claim is_comparison_of(result, recordings, tags)

  usuals = usual_pitches(recordings, tags)
  rows = rows_of(recordings, tags, usuals)
  proof rows_are_in_order(rows, recordings, tags, usuals)
  Comparison { speakers: speakers_of(usuals), groups: groups.summarize(rows), rows }
}

fn speakers_of(usuals: Map<Text, Cents?>) -> List<Speaker> {
  claim are_speakers_of(result, usuals)

  usuals.keys().sorted().map(name => {
    Speaker { name, usual_hz: usuals[name].map(pitch => cents.to_hz(pitch)) }
  })
}

fn usual_pitches(recordings: [Contour], tags: [Tag]) -> Map<Text, Cents?> {
  proved require every tag in tags { has_syllable(recordings, tag) }
  claim are_usuals_of(result, recordings, tags)
  claim every tag in tags { can_measure(result, recordings, tag) }

  by_speaker = tags.group_by(tag => tag.speaker)
  var usuals = Map<Text, Cents?>()
  for name, own in by_speaker {
    invariant every each: Text {
      usuals.has(each) == (by_speaker.has(each) and not _rest.has(each))
    }

    invariant every each, usual in usuals {
      is_usual(usual, recordings, tags.filter(tag => tag.speaker == each))
    }

    invariant every tag in tags {
      if usuals.has(tag.speaker) { can_measure(usuals, recordings, tag) }
    }

    usuals[name] = usual_pitch(recordings, own)
  }

  usuals
}

// The tags are one speaker's.
fn usual_pitch(recordings: [Contour], tags: [Tag]) -> Cents? {
  proved require every tag in tags { has_syllable(recordings, tag) }
  claim is_usual(result, recordings, tags)
  claim result is not none or every tag in tags { is_voiceless(recordings, tag) }

  marks = tags.group_by(tag => tag.recording)
  numbers = marks.keys()
  var voice = List<i16>()
  for at, n in numbers {
    invariant voice.map(pitch => Int(pitch))
      == numbers[..at].flat_map(each => tagged_voice(recordings, tags, each))
    invariant are_cents(voice)
    invariant if voice.is_empty() {
      every tag in tags {
        if numbers[..at].has(tag.recording) { is_voiceless(recordings, tag) }
      }
    }

    syllables = marks[n].map(tag => recordings[n].summaries[tag.syllable].syllable)
    add_marked_pitches(edit voice, recordings[n].track, syllables)
    prove every tag in tags {
      if tag.recording == n {
        syllables.has(recordings[n].summaries[tag.syllable].syllable)
      }
    }

    prove if voice.is_empty() {
      every each in syllables { recordings[n].is_voiceless(each) }
    }
  }

  prove every n: Int {
    numbers.count_of(n) == Int(any tag in tags { tag.recording == n })
  }

  if voice.is_empty() { none } else { melody.median(voice) }
}

fn rows_of(recordings: [Contour], tags: [Tag], usuals: Map<Text, Cents?>) -> List<Row> {
  proved require every tag in tags {
    has_syllable(recordings, tag) and can_measure(usuals, recordings, tag)
  }

  claim are_rows_of(result, recordings, tags.filter(tag => tag.group is not none), usuals)

  var rows = List<Row>()
  for n, tag in tags {
    invariant are_rows_of(
      rows,
      recordings,
      tags[..n].filter(each => each.group is not none),
      usuals,
    )

    if recordings[tag.recording].row(tag, usuals[tag.speaker]) is some(row) { rows.push(row) }
  }

  rows
}

// Only a syllable that has a group gets a row.
fn Contour.row(self, tag: Tag, usual: Cents?) -> Row? {
  proved require 0 <= tag.recording < 1 << 48 and 0 <= tag.syllable < @summaries.size
  proved require usual is not none or @is_voiceless(@summaries[tag.syllable].syllable)
  claim (result is none) == (tag.group is none)
  claim if result is some(row) { @is_row(row, tag, usual) }

  group = try tag.group
  summary = @summaries[tag.syllable]
  var outline = groups.empty_outline
  for at, edit point in outline { point = @outline_point(summary, at, usual) }

  Row {
    group,
    speaker: tag.speaker,
    recording: tag.recording,
    syllable: tag.syllable,
    shape: summary.melody?.shape,
    kept: summary.points.size,
    set_aside: summary.set_aside.size,
    outline,
  }
}

fn Contour.outline_point(self, summary: Summary, at: Size, usual: Cents?) -> Interval? {
  proved require at < outline_size and @summaries.has(summary)
  proved require usual is not none or @is_voiceless(summary.syllable)
  claim @is_outline_point(result, summary, at + 1, usual)
  claim @is_faithful_point(result, summary, at + 1, usual)

  if summary.melody is none { return none }

  (from, to) = @track.frames_between(summary.syllable.start, summary.syllable.end)
  proof frames_are_a_slice(@frames, summary.syllable, from, to)
  prove every point in summary.points {
    any i in from..to {
      @frames[i].position == point.position and @frames[i].pitch?.cents == point.cents
    }
  }

  n = from + (2 * at + 1) * (to - from) / (2 * outline_size)
  pitch = try @joined_pitch(summary, n)
  pitch - (usual else panic("a speaker with a voiced frame has a usual pitch"))
}

// The pitch of frame n, if the syllable keeps it or it's in a short gap between two kept frames.
fn Contour.joined_pitch(self, summary: Summary, n: Size) -> Int? {
  proved require n < @track.pitches.size
  claim every pitch: Int {
    @has_pitch_at(summary, n, pitch) == (@usual is some(zero) and result == pitch + zero)
  }

  claim if result is some(pitch) and @kept_pitch(summary, n) is none {
    @usual is some(zero) and @is_flanked(summary, n, pitch - zero)
  }

  if @track.pitches[n] is some(pitch) {
    return if @keeps(summary, n) { Int(pitch) } else { none }
  }

  // Silence isn't searched, and never receives a pitch, however short it is.
  if not @track.searched[n] { return none }

  join = try gaps.join(@track.pitches, n)
  if @keeps(summary, join.before) and @keeps(summary, join.after) { join.pitch } else { none }
}

fn Contour.keeps(self, summary: Summary, n: Size) -> Bool {
  proved require n < @track.pitches.size
  claim result == any point in summary.points { point.position == @frames[n].position }

  position = frames.position(n, @track.rate)
  summary.points.any(point => point.position == position)
}
