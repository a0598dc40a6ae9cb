import random { Rng }
import ../demo/voice { Tape, Vowel }
import ../tests/speech { analyzed }

// A recording that was traced with these pitches, in cents above 128 Hz. Each mark gives a
// syllable's first frame, and the one after its last. `silent` has the numbers of any silent
// frames.
fn marked(
  pitches: [Int?],
  marks: [(Int, Int)],
  rate: Int = 16_000,
  settings: Settings = Settings {},
  silent: [Int] = [],
) -> Contour {
  syllables = marks.map(((from, to)) => Syllable { start: from * rate / 100, end: to * rate / 100 })
  describe(tracking.made_up(pitches, rate, silent), syllables, settings, cents.from_hz(150.0))
}

// A recording of these syllables, one after another.
fn spoken(
  syllables: [List<Int?>],
  rate: Int = 16_000,
  settings: Settings = Settings {},
) -> Contour {
  var pitches = List<Int?>(), marks = List<(Int, Int)>()
  for syllable in syllables {
    marks.push((pitches.size, pitches.size + syllable.size))
    pitches.extend(syllable)
  }

  marked(pitches, marks, rate, settings)
}

fn steady(count: Size, pitch: Int?) -> List<Int?> { List.filled(count, pitch) }

fn tagged(recording: Int, syllable: Int, speaker: Str, take group: Text? = none) -> Tag {
  Tag { recording, syllable, speaker, group }
}

fn speaker_at(name: Str, usual: Int?) -> Speaker {
  Speaker { name, usual_hz: usual.map(pitch => cents.to_hz(cents.from_hz(128.0) + pitch)) }
}

test "each speaker in a recording has their own usual pitch, whatever it was measured from" {
  own = spoken([
    steady(40, 0),
    steady(5, 100),
    steady(5, 200),
    steady(5, 900),
    steady(40, 1200),
    steady(5, 699),
    steady(5, none),
  ])

  found = compare(
    [each(own, own.relative_to(100.0))],
    [
      tagged(0, 0, "A"),
      tagged(0, 1, "A", "Fes"),
      tagged(0, 2, "A", "Fes"),
      tagged(0, 3, "A", "Fes"),
      tagged(0, 4, "B"),
      tagged(0, 5, "B", "Fes"),
      tagged(0, 6, "C", "Fes"),
    ],
  )

  expect found.speakers == [speaker_at("A", 0), speaker_at("B", 1200), speaker_at("C", none)]
  expect found.groups == [
    Group {
      name: "Fes",
      members: [
        Member { speaker: "A", counts: Counts { level: 3 }, outline: [200; 10] },
        Member { speaker: "B", counts: Counts { level: 1 }, outline: [-501; 10] },
        Member { speaker: "C", counts: Counts { unlabeled: 1 }, outline: [none; 10] },
      ],
      counts: Counts { level: 4, unlabeled: 1 },
      outline: [-151; 10],
      rests_on: [2; 10],
    },
  ]
}

test "a frame that's marked twice counts once, and a speaker's recordings are pooled" {
  recordings = [marked(steady(6, 0), [(0, 6), (0, 6)]), spoken([steady(6, 300)], 22_050)]
  found = compare(recordings, [
    tagged(0, 0, "A", "Taza"),
    tagged(0, 1, "A", "Taza"),
    tagged(1, 0, "A", "Fes"),
  ])
  expect found.speakers == [speaker_at("A", 150)]
  [fes, taza] = found.groups else panic("there are two groups")
  expect fes.name == "Fes" and fes.counts == Counts { level: 1 } and fes.outline == [150; 10]
  expect taza.name == "Taza" and taza.counts == Counts { level: 2 } and taza.outline == [-150; 10]
}

test "frames that are set aside count toward a usual pitch, and untagged syllables don't" {
  recording = spoken([steady(4, 0) + steady(4, -1200), steady(50, 500)])
  expect compare([recording], [tagged(0, 0, "A")]).speakers == [speaker_at("A", -600)]
}

test "an outline has the frame in the middle of each tenth, whether or not they're all voiced" {
  late = steady(4, none) + List.filled_by(21, n => some(10 * n))
  recording = spoken([[0, 100, 200, 300, 400], late], each(110, 16_000, 22_050))
  found = compare([recording], [tagged(0, 0, "A", "Fes"), tagged(0, 1, "B", "Fes")])
  expect found.speakers == [speaker_at("A", 200), speaker_at("B", 100)]
  expect found.rows[0].outline == [-200, -200, -100, -100, 0, 0, 100, 100, 200, 200]
  expect found.rows[1].outline == [none, none, -80, -60, -30, -10, 20, 40, 70, 90]
  expect found.groups[0].outline == [-200, -200, -90, -80, -15, -5, 60, 70, 135, 145]
  expect found.groups[0].rests_on == [1, 1, 2, 2, 2, 2, 2, 2, 2, 2]
}

// One syllable has a gap and an octave slip, and the other is too short for a label.
fn flawed_pair() -> Comparison {
  recording = spoken([[0, 20, 40, none, none, 100, -1080, -1060, 160, 180], steady(4, 40)])
  compare([recording], [tagged(0, 1, "A", `Fes, "old"`), tagged(0, 0, "A", `Fes, "old"`)])
}

test "a point is empty if its frame is set aside, or its syllable has no label" {
  found = flawed_pair()
  expect found.speakers == [speaker_at("A", 40)]
  expect found.rows.map(row => (row.shape, row.kept, row.set_aside))
    == [(some(Shape.rising), 6, 2), (none, 4, 0)]
  expect found.rows[0].outline == [-40, -20, 0, 20, 40, 60, none, none, 120, 140]
  expect found.rows[1].outline == [none; 10]
}

test "the rows come as CSV text" {
  header = "group,speaker,recording,syllable,shape,kept,set_aside,p1,p2,p3,p4,p5,p6,p7,p8,p9,p10\n"
  first = `"Fes, ""old""",A,0,0,rising,6,2,-40,-20,0,20,40,60,,,120,140`
  second = `"Fes, ""old""",A,0,1,,4,0,,,,,,,,,,`
  expect flawed_pair().csv() == "{header}{first}\n{second}\n"
  expect compare([], []).csv() == header
}

// The row of a recording's only tagged syllable.
fn row_of(recording: Contour, syllable: Int = 0) -> Row {
  compare([recording], [tagged(0, syllable, "A", "Fes")]).rows[0]
}

fn outline_of(pitches: List<Int?>) -> Outline { row_of(spoken([pitches])).outline }

test "a point in a short gap is filled in, and counts like any other" {
  recording = spoken([[0, 20, 40, none, none, 100, 120, 140, 160, 180], steady(10, 0)])
  found = compare([recording], [tagged(0, 0, "A", "Fes"), tagged(0, 1, "B", "Fes")])
  expect found.speakers[0] == speaker_at("A", 110)
  expect found.rows[0].shape == :rising and found.rows[0].kept == 8
  expect found.rows[0].outline == [-110, -90, -70, -50, -30, -10, 10, 30, 50, 70]
  expect found.groups[0].outline == [-55, -45, -35, -25, -15, -5, 5, 15, 25, 35]
  expect found.groups[0].rests_on == [2; 10]
}

test "a filled point is on the straight line at its own frame, rounded down" {
  expect outline_of(steady(4, 100) + steady(2, none) + steady(4, 0))
    == [50, 50, 50, 50, 16, -17, -50, -50, -50, -50]
  expect outline_of(steady(8, 0) + steady(3, none) + steady(9, 400))
    == [-400, -400, -400, -400, -200, 0, 0, 0, 0, 0]
}

test "a gap is short if it has up to four frames, and spans under 600 cents" {
  expect outline_of(steady(3, 0) + steady(4, none) + steady(3, 500))
    == [-250, -250, -250, -150, -50, 50, 150, 250, 250, 250]
  expect outline_of(steady(3, 0) + steady(4, none) + steady(3, 600))
    == [-300, -300, -300, none, none, none, none, 300, 300, 300]
  expect outline_of(steady(3, 0) + steady(5, none) + steady(2, 500))
    == [0, 0, 0, none, none, none, none, none, 500, 500]
}

test "a gap isn't joined to a neighboring syllable, or in one that has no label" {
  edged = steady(1, none) + steady(8, 0) + steady(1, none)
  expect row_of(spoken([steady(5, 0), edged, steady(5, 0)]), 1).outline
    == [none, 0, 0, 0, 0, 0, 0, 0, 0, none]

  brief = row_of(spoken([[0, 0, none, 0, 0]]))
  expect brief.kept == 4 and brief.shape is none and brief.outline == [none; 10]
}

test "a gap beside a frame that's set aside stays empty" {
  slipped = row_of(spoken([[0, 0, 0, 0, none, -1200, 0, 0, 0, 0]]))
  expect slipped.kept == 8 and slipped.set_aside == 1
  expect slipped.outline == [0, 0, 0, 0, none, none, 0, 0, 0, 0]

  // This gap's two sides are close in pitch, but both are on the lower tier.
  expect outline_of([0, -1200, -1200, none, -1200, 0, 0, 0, 0, 0])
    == [0, none, none, none, none, 0, 0, 0, 0, 0]
}

test "a silent frame in a short gap stays empty, and the others are filled in" {
  pitches = steady(3, 0) + steady(4, none) + steady(3, 500)
  expect row_of(marked(pitches, [(0, 10)], silent: [3, 4, 5, 6])).outline
    == [-250, -250, -250, none, none, none, none, 250, 250, 250]
  expect row_of(marked(pitches, [(0, 10)], silent: [4, 5])).outline
    == [-250, -250, -250, -150, none, none, 150, 250, 250, 250]
}

// The row of one syllable, in which a rising vowel is broken by what `between` adds.
fn row_across(vowel: Vowel, seed: Int, between: fn(edit Tape)) -> Row {
  var tape = Tape.new(16_000, seed)
  tape.pause(100ms)
  tape.mark((edit part) => {
    part.say(vowel, 130ms, [120.0, 138.0])
    between(edit part)
    part.say(vowel, 130ms, [142.0, 162.0])
  })

  tape.pause(100ms)
  row_of(analyzed(tape))
}

fn has_hole(outline: Outline) -> Bool {
  first = outline.find_where(point => point is not none) else return false
  last = outline.find_last_where(point => point is not none) else return false
  outline[first..last].has(none)
}

test "a rasped consonant leaves no hole in an outline" {
  row = row_across(each(Vowel.all), each(1..=5), (edit tape) => {
    // A hiss is a quarter as loud as the tape's vowels, and this one is a third.
    tape.loudness = 16_000.0
    tape.hiss(20ms, each(500.0, 1200.0, 3000.0))
    tape.loudness = 12_000.0
  })

  expect row.shape == :rising and not has_hole(row.outline)
}

test "a pause of the same length does leave a hole" {
  row = row_across(each(Vowel.all), 1, (edit tape) => tape.pause(20ms))
  expect row.shape == :rising and has_hole(row.outline)
}

test "rows go by group, speaker, recording and syllable" {
  recording = spoken(List.filled(11, steady(5, 0)))
  tags = [
    tagged(1, 5, "A", "Fes"),
    tagged(0, 2, "B", "Fes"),
    tagged(0, 10, "B", "Fes"),
    tagged(1, 1, "B", "Fes"),
    tagged(0, 0, "A", "Taza"),
  ]

  rows = compare([recording, recording], tags.reversed() + [tagged(0, 1, "A")]).rows
  expect rows.map(row => tagged(row.recording, row.syllable, row.speaker, row.group)) == tags
}

// The number of a group's highest point, from 1, and its pitch.
fn highest(group: Group) -> (Int, Int) {
  points = List.filled_by(10, at => (at + 1, Int(group.outline[at] else panic("it's voiced"))))
  points.max_by(point => point.1) else panic("there are ten")
}

test "two towns' questions are told apart, in low voices and high ones" {
  vowel = each(Vowel.all)
  var recordings = List<Contour>(), tags = List<Tag>()
  for n, (town, hz) in [("فاس", 110.0), ("فاس", 220.0), ("Oujda", 110.0), ("Oujda", 220.0)] {
    // Three level vowels give the speaker's usual pitch, and the fourth ends a question.
    var tape = Tape.new(16_000)
    for syllable in 0..3 {
      tape.pause(100ms)
      tape.mark((edit part) => part.say(vowel, 130ms, [hz]))
      tags.push(tagged(n, syllable, "{n}"))
    }

    tape.say_alone(vowel, 250ms, [hz, 1.5 * hz, hz][..if town == "Oujda" { 2 } else { 3 }])
    tags.push(tagged(n, 3, "{n}", town))
    recordings.push(analyzed(tape))
  }

  [oujda, fes] = compare(recordings, tags).groups else panic("there are two towns")
  expect oujda.name == "Oujda" and oujda.counts == Counts { rising: 2 }
  expect highest(oujda) is (10, 550..=720)
  expect fes.name == "فاس" and fes.counts == Counts { rise_fall: 2 }
  expect highest(fes) is (5 | 6, 550..=720)
}

test "names match exactly, and go in order of code points" {
  names: List<Text> = [
    " ",
    "Z",
    "Z ",
    "a",
    "e\u{301}",
    "z",
    "\u{e9}",
    "فاس",
    "\u{ff5e}",
    "\u{10000}",
  ]
  recording = spoken(names.map(_ => steady(5, 0)))
  tags = List.filled_by(names.size, n => tagged(0, n, names[n * 3 % 10], names[n * 7 % 10]))
  found = compare([recording], tags)
  expect found.speakers.map(speaker => speaker.name) == names
  expect found.rows.map(row => row.group) == names
  expect found.groups.map(group => group.name) == names
}

test "the first tag that has an empty name, or points to no syllable or a tagged one, is refused" {
  recordings = [spoken([steady(5, 0), steady(5, 0)])]
  first = tagged(0, 0, "A")
  expect compare(recordings, [
    first,
    tagged(0, 1, "A"),
    tagged(0, 0, each("A", "B")),
  ]) fails :bad_tag(2)
  for (recording, syllable) in [
    (0, 2),
    (0, -1),
    (1, 0),
    (-1, 0),
    (Int.max_value(), Int.min_value()),
  ] {
    expect compare(recordings, [first, tagged(recording, syllable, "A"), first]) fails :bad_tag(1)
  }

  for unnamed in [tagged(0, 1, ""), tagged(0, 1, "", "Fes"), tagged(0, 1, "A", "")] {
    expect compare(recordings, [first, unnamed, first]) fails :bad_tag(1)
  }

  expect compare([], [first]) fails :bad_tag(0)
  expect "{Problem.bad_tag(3)}".contains("index 3")
}

test "the first recording whose labels can't be compared is refused, before any tag" {
  syllables = [steady(5, 0), steady(5, 0)]
  usual = spoken(syllables)
  odd = spoken(
    syllables,
    settings: each(Settings { min_change_cents: 150 }, Settings { min_voiced_frames: 4 }),
  )
  picks: List<List<Int>> = [[0, 1, 0], [0, 2], [0], []]
  for picked in picks {
    expect compare(
      [usual, odd, odd],
      picked.map(n => tagged(0, n, "A")),
    ) fails :other_label_settings(1)
  }

  expect compare([odd, odd, usual], []) fails :other_label_settings(2)
  expect "{Problem.other_label_settings(3)}".contains("index 3")

  other = Settings { floor_hz: 80, ceiling_hz: 900, silence_swing: 9, silence_below_db: 20 }
  expect compare([usual, spoken(syllables, 8000, other)], [tagged(1, 0, "A")]) succeeds
}

test "with no tags, a comparison is empty" {
  empty = Comparison { speakers: [], rows: [], groups: [] }
  expect compare([], []) == empty and compare([spoken([steady(5, 0)])], []) == empty
}

const drawn_speakers: List<Text> = ["A", "B", "C"]
const drawn_groups: List<Text> = ["Fes", "Taza"]

// A few recordings with gaps, silent frames, octave slips and marks that overlap. Most of their
// syllables are tagged, in no order.
fn drawn_survey(edit rng: Rng) -> (List<Contour>, List<Tag>) {
  var recordings = List<Contour>(), tags = List<Tag>()
  for n in 0..rng.between(1, 4) {
    (key, voicing) = (rng.between(-900, 900), rng.float().sqrt())
    pitches = List.filled_by(100, _ => {
      slip = if rng.chance(0.1) { 1200 } else { 0 }
      if rng.chance(voicing) { some(key + rng.below(500) - slip) } else { none }
    })

    marks = List.filled_by(rng.below(16), _ => {
      from = rng.below(60)
      (from, from + rng.below(41))
    })

    silent = List.filled_by(100, at => at).filter(at => pitches[at] is none and rng.chance(0.2))
    recordings.push(marked(pitches, marks, [110, 16_000, 22_050][rng.below(3)], silent: silent))
    for syllable in 0..marks.size {
      tag = tagged(n, syllable, drawn_speakers[rng.below(3)], drawn_groups.get(rng.below(3)))
      if rng.chance(0.8) { tags.push(tag) }
    }
  }

  rng.shuffle(edit tags)
  (recordings, tags)
}

test "a talkative speaker weighs no more than a quiet one" (seed: u32) {
  var rng = random.new(seed)
  (recordings, tags) = drawn_survey(edit rng)
  again = tags
    .filter(tag => tag.speaker == "B")
    .map(tag => Tag { ..tag, recording: recordings.size + tag.recording })
  (before, after) = (compare(recordings, tags), compare(recordings + recordings, tags + again))
  expect after.rows.size == before.rows.size + again.count(tag => tag.group is not none)
  expect after.groups.map(group => (group.outline, group.rests_on))
    == before.groups.map(group => (group.outline, group.rests_on))
}

test "the order of the tags changes nothing" (seed: u32) {
  var rng = random.new(seed)
  (recordings, tags) = drawn_survey(edit rng)
  var shuffled = copy tags
  rng.shuffle(edit shuffled)
  expect compare(recordings, shuffled) == compare(recordings, tags)
}

test "another usual pitch beforehand changes no outline" (seed: u32) {
  var rng = random.new(seed)
  (recordings, tags) = drawn_survey(edit rng)
  moved = recordings.map(recording => recording.relative_to(F64(rng.between(1, 1000))))
  expect compare(moved, tags) == compare(recordings, tags)
}

test "a kept frame keeps its pitch, and a filled point is between its neighbors" (seed: u32) {
  var rng = random.new(seed)
  (recordings, tags) = drawn_survey(edit rng)
  found = compare(recordings, tags)
  for row in found.rows.filter(each => each.shape is not none) {
    usual = found.speakers.first_where(speaker => speaker.name == row.speaker)?.usual_hz
    contour = recordings[row.recording].relative_to(usual else panic("it has a voice"))
    Summary { syllable, points, .. } = contour.summaries[row.syllable]
    inside = contour.frames.filter(frame => syllable.start <= frame.position < syllable.end)
    for at, point in row.outline {
      position = inside[(2 * at + 1) * inside.size / 20].position
      before = points.last_where(kept => kept.position <= position)
      after = points.first_where(kept => kept.position >= position)
      if before?.position == position { expect point == before?.cents }
      if point is some(pitch) {
        expect before is some(p)
          and after is some(q)
          and min(p.cents, q.cents) <= pitch <= max(p.cents, q.cents)
      }
    }
  }
}

test "a comparison matches the plain version" (seed: u32) {
  var rng = random.new(seed)
  (recordings, tags) = drawn_survey(edit rng)
  expect compare(recordings, tags) == plain_comparison(recordings, tags)
}

// A drawn survey's comparison, worked out by hand from the contours' public fields, and from which
// frames were searched.
fn plain_comparison(recordings: [Contour], tags: [Tag]) -> Comparison {
  var rows = List<Row>(), towns = List<Group>()
  for group in drawn_groups {
    each_speaker = drawn_speakers
      .map(name => plain_rows(recordings, tags, group, name))
      .filter(own => not own.is_empty())
    for own in each_speaker { rows.extend(own) }
    if not each_speaker.is_empty() { towns.push(plain_group(group, each_speaker)) }
  }

  speakers = drawn_speakers.filter(name => tags.any(tag => tag.speaker == name)).map(name => {
    Speaker { name, usual_hz: plain_usual(recordings, tags, name).map(pitch => cents.to_hz(pitch)) }
  })

  Comparison { speakers, rows, groups: towns }
}

fn plain_usual(recordings: [Contour], tags: [Tag], name: Str) -> Int? {
  var voice = List<Int>()
  for n, recording in recordings {
    own = tags
      .filter(tag => tag.recording == n and tag.speaker == name)
      .map(tag => recording.summaries[tag.syllable].syllable)
    for frame in recording.frames {
      if frame.pitch is some(pitch) and own.any(each => each.start <= frame.position < each.end) {
        voice.push(cents.from_hz(pitch.hz))
      }
    }
  }

  plain_median(voice)
}

fn plain_rows(recordings: [Contour], tags: [Tag], group: Str, speaker: Str) -> List<Row> {
  usual = plain_usual(recordings, tags, speaker)
  var rows = List<Row>()
  for recording, own in recordings {
    contour = if usual is some(pitch) { own.relative_to(cents.to_hz(pitch)) } else { own }
    for syllable, summary in contour.summaries {
      if not tags.has(tagged(recording, syllable, speaker, group)) { continue }
      rows.push(Row {
        group,
        speaker,
        recording,
        syllable,
        shape: own.summaries[syllable].melody?.shape,
        kept: summary.points.size,
        set_aside: summary.set_aside.size,
        outline: plain_outline(contour, summary),
      })
    }
  }

  rows
}

fn plain_outline(contour: Contour, summary: Summary) -> Outline {
  var outline: Outline = [none; 10]
  if summary.melody is none { return outline }

  Syllable { start, end } = summary.syllable
  inside = contour.frames.filter(frame => start <= frame.position < end)
  kept = inside.map(frame => {
    summary.points.first_where(point => point.position == frame.position)?.cents
  })

  first = contour.frames.count(frame => frame.position < start)
  var joined = copy kept
  for a in 0..inside.size {
    for b in a + 2..min(a + 6, inside.size) {
      if kept[a] is some(p)
          and kept[b] is some(q)
          and (q - p).abs() < 600
          and inside[a + 1..b].all(frame => frame.pitch is none) {
        for n in a + 1..b {
          if contour.track.searched[first + n] {
            joined[n] = p + ((q - p) * (n - a)).floor_div(b - a)
          }
        }
      }
    }
  }

  for k in 1..=10 { outline[k - 1] = joined[(2 * k - 1) * inside.size / 20] }
  outline
}

fn plain_member(own: List<Row>) -> Member {
  var outline: Outline = [none; 10]
  for at in 0..10 {
    outline[at] = plain_median(points_at(own.map(row => row.outline), at))
  }

  Member { speaker: own[0].speaker, counts: plain_counts([own]), outline }
}

fn plain_group(name: Str, each_speaker: [List<Row>]) -> Group {
  members = each_speaker.map(own => plain_member(own))
  var outline: Outline = [none; 10], rests_on: [Size; 10] = [0; 10]
  for at in 0..10 {
    points = points_at(members.map(member => member.outline), at)
    rests_on[at] = points.size
    if points.size > 0 { outline[at] = points.sum().floor_div(points.size) }
  }

  Group { name, members, counts: plain_counts(each_speaker), outline, rests_on }
}

fn points_at(outlines: [Outline], at: Size) -> List<Int> {
  outlines.filter_map(outline => outline[at]).map(pitch => Int(pitch))
}

fn plain_counts(each_speaker: [List<Row>]) -> Counts {
  labels = each_speaker.flat_map(own => own.map(row => row.shape))
  Counts {
    rising: labels.count(label => label == :rising),
    falling: labels.count(label => label == :falling),
    level: labels.count(label => label == :level),
    rise_fall: labels.count(label => label == :rise_fall),
    fall_rise: labels.count(label => label == :fall_rise),
    unlabeled: labels.count(label => label is none),
  }
}

fn plain_median(values: [Int]) -> Interval? {
  if values.is_empty() { return none }
  sorted = values.sorted()
  (sorted[(sorted.size - 1) / 2] + sorted[sorted.size / 2]).floor_div(2)
}
