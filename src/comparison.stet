// Compares the melodies of groups of syllables, such as the questions of two towns. Each speaker is
// measured from their own usual pitch.
part of pitch

// Says who spoke a syllable. Recordings and their syllables are numbered from 0. A syllable with no
// group only counts toward its speaker's usual pitch.
pub data Tag { recording: Int, syllable: Int, speaker: Text, group: Text? = none }

// `usual_hz` is the median of the voiced frames in the speaker's syllables, if there are any.
pub data Speaker { name: Text, usual_hz: F64? }

// Names are in order of code points. The rows go by group, speaker, recording and syllable.
pub data Comparison { speakers: List<Speaker>, rows: List<Row>, groups: List<Group> }

// The tags may be in any order, and a syllable that has none plays no part.
pub fn compare(recordings: [Contour], tags: [Tag]) -> Comparison fails Problem {
  if recordings.find_where(each => not each.is_labeled_like(recordings[0])) is some(index) {
    fail :other_label_settings(index)
  }

  if first_bad_tag(recordings, tags) is some(index) { fail :bad_tag(index) }

  usuals = usual_pitches(recordings, tags)
  rows = tags
    .sorted_by(tag => tag.sort_key())
    .filter_map(tag => recordings[tag.recording].row(tag, usuals[tag.speaker]))
  Comparison {
    speakers: usuals.keys().sorted().map(name => {
      Speaker { name, usual_hz: usuals[name].map(pitch => cents.to_hz(pitch)) }
    }),
    groups: groups.summarize(rows),
    rows,
  }
}

// The rows as CSV, under a header. Whatever is missing is an empty field.
pub fn Comparison.csv(self) -> Text { csv_text.of_rows(@rows) }

fn Contour.is_labeled_like(self, other: Contour) -> Bool {
  @settings.min_voiced_frames == other.settings.min_voiced_frames
    and @settings.min_change_cents == other.settings.min_change_cents
}

fn first_bad_tag(recordings: [Contour], tags: [Tag]) -> Size? {
  var is_tagged = recordings.map(recording => List.filled(recording.summaries.size, false))
  for index, tag in tags {
    if tag.speaker == "" or tag.group == "" or not tag.points_into(recordings) { return index }
    if is_tagged[tag.recording][tag.syllable] { return index }
    is_tagged[tag.recording][tag.syllable] = true
  }

  none
}

fn Tag.points_into(self, recordings: [Contour]) -> Bool {
  0 <= @recording < recordings.size and 0 <= @syllable < recordings[@recording].summaries.size
}

fn Tag.sort_key(self) -> (Str, Str, Int, Int) { (@group else "", @speaker, @recording, @syllable) }

fn usual_pitches(recordings: [Contour], tags: [Tag]) -> Map<Text, Cents?> {
  var usuals = Map<Text, Cents?>()
  for name, own in tags.group_by(tag => tag.speaker) { usuals[name] = usual_pitch(recordings, own) }
  usuals
}

// The tags are one speaker's.
fn usual_pitch(recordings: [Contour], tags: [Tag]) -> Cents? {
  var voice = List<i16>()
  for n, marks in tags.group_by(tag => tag.recording) {
    syllables = marks.map(tag => recordings[n].summaries[tag.syllable].syllable)
    add_marked_pitches(edit voice, recordings[n].track, syllables)
  }

  if voice.is_empty() { none } else { melody.median(voice) }
}

// Only a syllable that has a group gets a row.
fn Contour.row(self, tag: Tag, usual: Cents?) -> Row? {
  summary = @summaries[tag.syllable]
  Row {
    group: try tag.group,
    speaker: tag.speaker,
    recording: tag.recording,
    syllable: tag.syllable,
    shape: summary.melody?.shape,
    kept: summary.points.size,
    set_aside: summary.set_aside.size,
    outline: arrays.filled_by(at => @outline_point(summary, at, usual)),
  }
}

fn Contour.outline_point(self, summary: Summary, at: Size, usual: Cents?) -> Interval? {
  if summary.melody is none { return none }

  (from, to) = @track.frames_between(summary.syllable.start, summary.syllable.end)
  n = from + (2 * at + 1) * (to - from) / (2 * outline_size)
  position = frames.position(n, @track.rate)
  if not summary.points.any(point => point.position == position) { return none }

  pitch = @track.pitches[n] else panic("a kept frame is voiced")
  pitch - (usual else panic("a speaker with a voiced frame has a usual pitch"))
}
