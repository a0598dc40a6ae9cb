// Sums up the syllables of each group, such as one town's questions, speaker by speaker.
import arrays
import ./melody { Interval, Shape }

pub const outline_size = 10

// The pitch in the middle of each tenth of a syllable, in cents from its speaker's usual pitch.
pub type Outline = [Interval?; outline_size]

// A syllable that has a group. `kept` and `set_aside` are numbers of frames. A point of the outline
// is empty unless its frame is kept, and they're all empty if there's no `shape`.
pub data Row {
  group: Text,
  speaker: Text,
  recording: Size,
  syllable: Size,
  shape: Shape?,
  kept: Size,
  set_aside: Size,
  outline: Outline,
}

// How many syllables have each label, or none.
pub data Counts {
  rising: Size = 0,
  falling: Size = 0,
  level: Size = 0,
  rise_fall: Size = 0,
  fall_rise: Size = 0,
  unlabeled: Size = 0,
}

// One speaker in one group. The outline is the median of their rows', point by point.
pub data Member { speaker: Text, counts: Counts, outline: Outline }

// The outline is the mean of the members', so that a talkative speaker weighs no more than a quiet
// one. `rests_on` has the number of speakers behind each of its points.
pub data Group {
  name: Text,
  members: List<Member>,
  counts: Counts,
  outline: Outline,
  rests_on: [Size; outline_size],
}

// The rows are in order of group, and then of speaker.
pub fn summarize(rows: [Row]) -> List<Group> {
  rows.chunks_by(row => row.group[..]).map(run => group_of(run))
}

fn group_of(rows: [Row]) -> Group {
  require not rows.is_empty()

  members = rows.chunks_by(row => row.speaker[..]).map(run => member_of(run))
  Group {
    name: rows[0].group,
    counts: counts_of(rows),
    outline: arrays.filled_by(at => mean(members.filter_map(member => member.outline[at]))),
    rests_on: arrays.filled_by(at => members.count(member => member.outline[at] is not none)),
    members,
  }
}

fn member_of(rows: [Row]) -> Member {
  require not rows.is_empty()

  Member {
    speaker: rows[0].speaker,
    counts: counts_of(rows),
    outline: arrays.filled_by(at => median(rows.filter_map(row => row.outline[at]))),
  }
}

fn counts_of(rows: [Row]) -> Counts {
  var counts = Counts {}
  for row in rows {
    match row.shape {
      some(:rising) => counts.rising += 1
      some(:falling) => counts.falling += 1
      some(:level) => counts.level += 1
      some(:rise_fall) => counts.rise_fall += 1
      some(:fall_rise) => counts.fall_rise += 1
      none => counts.unlabeled += 1
    }
  }

  counts
}

fn median(pitches: [Interval]) -> Interval? {
  if pitches.is_empty() { none } else { melody.median(pitches.map(pitch => i16(pitch))) }
}

fn mean(pitches: [Interval]) -> Interval? {
  if pitches.is_empty() { none } else { pitches.sum().floor_div(pitches.size) }
}
