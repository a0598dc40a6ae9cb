// Sums up the syllables of each group, such as one town's questions, speaker by speaker.
part proofs/groups

import ./melody { Interval, Shape }

pub const outline_size = 10

// The pitch in the middle of each tenth of a syllable, in cents from its speaker's usual pitch.
pub type Outline = [Interval?; outline_size]

pub const empty_outline: Outline = [none; outline_size]

// A syllable that has a group. `kept` and `set_aside` are numbers of frames. A point of the outline
// is empty unless its frame is kept, or is a sound in a short gap between two that are. They're all
// empty if there's no `shape`.
pub data Row {
  group: Text,
  speaker: Text,
  recording: Size,
  syllable: Size,
  shape: Shape?,
  kept: Size,
  set_aside: Size,
  outline: Outline,
}

// How many syllables have each label, or none.
pub data Counts {
  rising: Size = 0,
  falling: Size = 0,
  level: Size = 0,
  rise_fall: Size = 0,
  fall_rise: Size = 0,
  unlabeled: Size = 0,
}

// One speaker in one group. The outline is the median of their rows', point by point.
pub data Member { speaker: Text, counts: Counts, outline: Outline }

// The outline is the mean of the members', so that a talkative speaker weighs no more than a quiet
// one. `rests_on` has the number of speakers behind each of its points.
pub data Group {
  name: Text,
  members: List<Member>,
  counts: Counts,
  outline: Outline,
  rests_on: [Size; outline_size],
}

pub spec fn are_in_order(rows: [Row]) -> Bool {
  every j in 0..rows.size {
    every i in 0..j {
      rows[i].group < rows[j].group
        or (rows[i].group == rows[j].group and rows[i].speaker <= rows[j].speaker)
    }
  }
}

spec fn are_one_group(rows: [Row]) -> Bool {
  are_in_order(rows) and every row in rows { row.group == rows[0].group }
}

// Each group that has a row is listed once, in order, and sums up just its own rows.
pub spec fn are_groups_of(found: [Group], rows: [Row]) -> Bool {
  (every j in 0..found.size {
    every i in 0..j { found[i].name < found[j].name }
  })
    and (every row in rows {
      any group in found { group.name == row.group }
    })
    and every group in found {
      is_group_of(group, rows.filter(row => row.group == group.name))
    }
}

spec fn are_members_of(found: [Member], rows: [Row]) -> Bool {
  (every j in 0..found.size {
    every i in 0..j { found[i].speaker < found[j].speaker }
  })
    and (every row in rows {
      any member in found { member.speaker == row.speaker }
    })
    and every member in found {
      is_member_of(member, rows.filter(row => row.speaker == member.speaker))
    }
}

spec fn is_group_of(found: Group, rows: [Row]) -> Bool {
  opaque

  rows.size > 0
    and are_members_of(found.members, rows)
    and are_counts_of(found.counts, rows)
    and every at in 0..outline_size {
      is_mean(
        found.outline[at],
        found.rests_on[at],
        found.members.filter_map(member => member.outline[at]),
      )
    }
}

spec fn is_member_of(found: Member, rows: [Row]) -> Bool {
  opaque

  rows.size > 0 and are_counts_of(found.counts, rows) and every at in 0..outline_size {
    is_median(found.outline[at], rows.filter_map(row => row.outline[at]))
  }
}

pub spec fn Counts.of(self, label: Shape?) -> Int {
  match label {
    some(:rising) => @rising
    some(:falling) => @falling
    some(:level) => @level
    some(:rise_fall) => @rise_fall
    some(:fall_rise) => @fall_rise
    none => @unlabeled
  }
}

spec fn are_counts_of(found: Counts, rows: [Row]) -> Bool {
  every label: Shape? { found.of(label) == rows.count(row => row.shape == label) }
}

spec fn is_median(found: Interval?, pitches: [Interval]) -> Bool {
  middle = found else return pitches.size == 0
  0 < pitches.size <= Size.max_items()
    and middle == melody.median_of(pitches.map(pitch => Int(pitch)))
}

spec fn is_mean(found: Interval?, count: Int, pitches: [Interval]) -> Bool {
  count == pitches.size and match found {
    none => count == 0
    some(average) => average * count <= pitches.sum() < (average + 1) * count
  }
}

pub fn summarize(rows: [Row]) -> List<Group> {
  proved require are_in_order(rows)
  claim are_groups_of(result, rows)

  proof runs_are_groups(rows)
  rows.chunks_by(group_name).map(run => group_of(run))
}

fn group_name(row: Row) -> Str { row.group }
fn speaker_name(row: Row) -> Str { row.speaker }

fn group_of(rows: [Row]) -> Group {
  require not rows.is_empty()
  proved require are_one_group(rows)
  claim result.name == rows[0].group and is_group_of(result, rows)

  proof runs_gather_names(rows, speaker_name)
  members = rows.chunks_by(speaker_name).map(run => member_of(run))
  var outline = empty_outline, rests_on: [Size; outline_size] = [0; outline_size]
  for at in 0..outline_size {
    invariant every done in 0..at {
      is_mean(outline[done], rests_on[done], members.filter_map(member => member.outline[done]))
    }

    pitches = members.filter_map(member => member.outline[at])
    outline[at] = mean(pitches)
    rests_on[at] = pitches.size
  }

  Group { name: rows[0].group, members, counts: counts_of(rows), outline, rests_on }
}

fn member_of(rows: [Row]) -> Member {
  require not rows.is_empty()
  claim result.speaker == rows[0].speaker and is_member_of(result, rows)

  var outline = empty_outline
  for at, edit point in outline { point = median(rows.filter_map(row => row.outline[at])) }
  Member { speaker: rows[0].speaker, counts: counts_of(rows), outline }
}

fn counts_of(rows: [Row]) -> Counts {
  claim are_counts_of(result, rows)

  var counts = Counts {}
  for row in rows {
    match row.shape {
      some(:rising) => counts.rising += 1
      some(:falling) => counts.falling += 1
      some(:level) => counts.level += 1
      some(:rise_fall) => counts.rise_fall += 1
      some(:fall_rise) => counts.fall_rise += 1
      none => counts.unlabeled += 1
    }
  }

  counts
}

fn median(pitches: [Interval]) -> Interval? {
  claim is_median(result, pitches)

  if pitches.is_empty() { none } else { melody.median(pitches.map(pitch => i16(pitch))) }
}

fn mean(pitches: [Interval]) -> Interval? {
  claim is_mean(result, pitches.size, pitches)

  if pitches.is_empty() { none } else { pitches.sum().floor_div(pitches.size) }
}
