import ../demo/voice { Tape, Vowel }

// A recording that was traced with these pitches, in cents above 128 Hz. Each mark gives a
// syllable's first frame, and the one after its last.
fn marked(
  pitches: [Int?],
  marks: [(Int, Int)],
  rate: Int = 16_000,
  settings: Settings = Settings {},
) -> Contour {
  syllables = marks.map(((from, to)) => Syllable { start: from * rate / 100, end: to * rate / 100 })
  describe(tracking.made_up(pitches, rate), syllables, settings, cents.from_hz(150.0))
}

// A recording of these syllables, one after another.
fn spoken(
  syllables: [List<Int?>],
  rate: Int = 16_000,
  settings: Settings = Settings {},
) -> Contour {
  var pitches = List<Int?>(), marks = List<(Int, Int)>()
  for syllable in syllables {
    marks.push((pitches.size, pitches.size + syllable.size))
    pitches.extend(syllable)
  }

  marked(pitches, marks, rate, settings)
}

fn steady(count: Size, pitch: Int?) -> List<Int?> { List.filled(count, pitch) }

fn tagged(recording: Int, syllable: Int, speaker: Str, take group: Text? = none) -> Tag {
  Tag { recording, syllable, speaker, group }
}

fn speaker_at(name: Str, usual: Int?) -> Speaker {
  Speaker { name, usual_hz: usual.map(pitch => cents.to_hz(cents.from_hz(128.0) + pitch)) }
}

test "each speaker in a recording has their own usual pitch, whatever it was measured from" {
  own = spoken([
    steady(40, 0),
    steady(5, 100),
    steady(5, 200),
    steady(5, 900),
    steady(40, 1200),
    steady(5, 699),
    steady(5, none),
  ])

  found = compare(
    [each(own, own.relative_to(100.0))],
    [
      tagged(0, 0, "A"),
      tagged(0, 1, "A", "Fes"),
      tagged(0, 2, "A", "Fes"),
      tagged(0, 3, "A", "Fes"),
      tagged(0, 4, "B"),
      tagged(0, 5, "B", "Fes"),
      tagged(0, 6, "C", "Fes"),
    ],
  )

  expect found.speakers == [speaker_at("A", 0), speaker_at("B", 1200), speaker_at("C", none)]
  expect found.groups == [
    Group {
      name: "Fes",
      members: [
        Member { speaker: "A", counts: Counts { level: 3 }, outline: [200; 10] },
        Member { speaker: "B", counts: Counts { level: 1 }, outline: [-501; 10] },
        Member { speaker: "C", counts: Counts { unlabeled: 1 }, outline: [none; 10] },
      ],
      counts: Counts { level: 4, unlabeled: 1 },
      outline: [-151; 10],
      rests_on: [2; 10],
    },
  ]
}

test "a frame that's marked twice counts once, and a speaker's recordings are pooled" {
  recordings = [marked(steady(6, 0), [(0, 6), (0, 6)]), spoken([steady(6, 300)], 22_050)]
  found = compare(recordings, [
    tagged(0, 0, "A", "Taza"),
    tagged(0, 1, "A", "Taza"),
    tagged(1, 0, "A", "Fes"),
  ])
  expect found.speakers == [speaker_at("A", 150)]
  [fes, taza] = found.groups else panic("there are two groups")
  expect fes.name == "Fes" and fes.counts == Counts { level: 1 } and fes.outline == [150; 10]
  expect taza.name == "Taza" and taza.counts == Counts { level: 2 } and taza.outline == [-150; 10]
}

test "frames that are set aside count toward a usual pitch, and untagged syllables don't" {
  recording = spoken([steady(4, 0) + steady(4, -1200), steady(50, 500)])
  expect compare([recording], [tagged(0, 0, "A")]).speakers == [speaker_at("A", -600)]
}

test "an outline has the frame in the middle of each tenth, whether or not they're all voiced" {
  late = steady(4, none) + List.filled_by(21, n => some(10 * n))
  recording = spoken([[0, 100, 200, 300, 400], late], each(110, 16_000, 22_050))
  found = compare([recording], [tagged(0, 0, "A", "Fes"), tagged(0, 1, "B", "Fes")])
  expect found.speakers == [speaker_at("A", 200), speaker_at("B", 100)]
  expect found.rows[0].outline == [-200, -200, -100, -100, 0, 0, 100, 100, 200, 200]
  expect found.rows[1].outline == [none, none, -80, -60, -30, -10, 20, 40, 70, 90]
  expect found.groups[0].outline == [-200, -200, -90, -80, -15, -5, 60, 70, 135, 145]
  expect found.groups[0].rests_on == [1, 1, 2, 2, 2, 2, 2, 2, 2, 2]
}

// One syllable has a gap and an octave slip, and the other is too short for a label.
fn flawed_pair() -> Comparison {
  recording = spoken([[0, 20, 40, none, none, 100, -1080, -1060, 160, 180], steady(4, 40)])
  compare([recording], [tagged(0, 1, "A", `Fes, "old"`), tagged(0, 0, "A", `Fes, "old"`)])
}

test "a point is empty unless its frame is kept, and its syllable has a label" {
  found = flawed_pair()
  expect found.speakers == [speaker_at("A", 40)]
  expect found.rows.map(row => (row.shape, row.kept, row.set_aside))
    == [(some(Shape.rising), 6, 2), (none, 4, 0)]
  expect found.rows[0].outline == [-40, -20, 0, none, none, 60, none, none, 120, 140]
  expect found.rows[1].outline == [none; 10]
}

test "the rows come as CSV text" {
  header = "group,speaker,recording,syllable,shape,kept,set_aside,p1,p2,p3,p4,p5,p6,p7,p8,p9,p10\n"
  first = `"Fes, ""old""",A,0,0,rising,6,2,-40,-20,0,,,60,,,120,140`
  second = `"Fes, ""old""",A,0,1,,4,0,,,,,,,,,,`
  expect flawed_pair().csv() == "{header}{first}\n{second}\n"
  expect compare([], []).csv() == header
}

test "rows go by group, speaker, recording and syllable" {
  recording = spoken(List.filled(11, steady(5, 0)))
  tags = [
    tagged(1, 5, "A", "Fes"),
    tagged(0, 2, "B", "Fes"),
    tagged(0, 10, "B", "Fes"),
    tagged(1, 1, "B", "Fes"),
    tagged(0, 0, "A", "Taza"),
  ]

  rows = compare([recording, recording], tags.reversed() + [tagged(0, 1, "A")]).rows
  expect rows.map(row => tagged(row.recording, row.syllable, row.speaker, row.group)) == tags
}

// Three level vowels at the melody's first pitch, and then one that follows it.
fn interview(vowel: Vowel, melody_hz: [F64]) -> Contour {
  var tape = Tape.new(16_000), syllables = List<Syllable>()
  for n in 0..4 {
    tape.pause(100ms)
    start = tape.samples.size
    if n < 3 { tape.say(vowel, 130ms, melody_hz[..1]) } else { tape.say(vowel, 250ms, melody_hz) }
    syllables.push(Syllable { start, end: tape.samples.size })
  }

  tape.pause(100ms)
  analyze(tape.samples, 16_000, syllables)
}

// The number of a group's highest point, from 1, and its pitch.
fn highest(group: Group) -> (Int, Int) {
  points = List.filled_by(10, at => (at + 1, Int(group.outline[at] else panic("it's voiced"))))
  points.max_by(point => point.1) else panic("there are ten")
}

test "two towns' questions are told apart, in low voices and high ones" {
  vowel = each(Vowel.all)
  var recordings = List<Contour>(), tags = List<Tag>()
  for n, (town, hz) in [("فاس", 110.0), ("فاس", 220.0), ("Oujda", 110.0), ("Oujda", 220.0)] {
    recordings.push(interview(vowel, [hz, 1.5 * hz, hz][..if town == "Oujda" { 2 } else { 3 }]))
    for syllable in 0..3 { tags.push(tagged(n, syllable, "{n}")) }
    tags.push(tagged(n, 3, "{n}", town))
  }

  [oujda, fes] = compare(recordings, tags).groups else panic("there are two towns")
  expect oujda.name == "Oujda" and oujda.counts == Counts { rising: 2 }
  expect highest(oujda) is (10, 550..=720)
  expect fes.name == "فاس" and fes.counts == Counts { rise_fall: 2 }
  expect highest(fes) is (5 | 6, 550..=720)
}

test "names match exactly, and go in order of code points" {
  names: List<Text> = [
    " ",
    "Z",
    "Z ",
    "a",
    "e\u{301}",
    "z",
    "\u{e9}",
    "فاس",
    "\u{ff5e}",
    "\u{10000}",
  ]
  recording = spoken(names.map(_ => steady(5, 0)))
  tags = List.filled_by(names.size, n => tagged(0, n, names[n * 3 % 10], names[n * 7 % 10]))
  found = compare([recording], tags)
  expect found.speakers.map(speaker => speaker.name) == names
  expect found.rows.map(row => row.group) == names
  expect found.groups.map(group => group.name) == names
}

test "the first tag that has an empty name, or points to no syllable or a tagged one, is refused" {
  recordings = [spoken([steady(5, 0), steady(5, 0)])]
  first = tagged(0, 0, "A")
  expect compare(recordings, [
    first,
    tagged(0, 1, "A"),
    tagged(0, 0, each("A", "B")),
  ]) fails :bad_tag(2)
  for (recording, syllable) in [
    (0, 2),
    (0, -1),
    (1, 0),
    (-1, 0),
    (Int.max_value(), Int.min_value()),
  ] {
    expect compare(recordings, [first, tagged(recording, syllable, "A"), first]) fails :bad_tag(1)
  }

  for unnamed in [tagged(0, 1, ""), tagged(0, 1, "", "Fes"), tagged(0, 1, "A", "")] {
    expect compare(recordings, [first, unnamed, first]) fails :bad_tag(1)
  }

  expect compare([], [first]) fails :bad_tag(0)
  expect "{Problem.bad_tag(3)}".contains("index 3")
}

test "the first recording whose labels can't be compared is refused, before any tag" {
  syllables = [steady(5, 0), steady(5, 0)]
  usual = spoken(syllables)
  odd = spoken(
    syllables,
    settings: each(Settings { min_change_cents: 150 }, Settings { min_voiced_frames: 4 }),
  )
  picks: List<List<Int>> = [[0, 1, 0], [0, 2], [0], []]
  for picked in picks {
    expect compare(
      [usual, odd, odd],
      picked.map(n => tagged(0, n, "A")),
    ) fails :other_label_settings(1)
  }

  expect compare([odd, odd, usual], []) fails :other_label_settings(2)
  expect "{Problem.other_label_settings(3)}".contains("index 3")

  other = Settings { floor_hz: 80, ceiling_hz: 900, silence_swing: 9, silence_below_db: 20 }
  expect compare([usual, spoken(syllables, 8000, other)], [tagged(1, 0, "A")]) succeeds
}

test "with no tags, a comparison is empty" {
  empty = Comparison { speakers: [], rows: [], groups: [] }
  expect compare([], []) == empty and compare([spoken([steady(5, 0)])], []) == empty
}
