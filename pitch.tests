// Tests of the interface. Those of how well speech is traced are in tests/.
import ./demo/voice { Tape }
import ./src/plain
import ./tests/speech { analyzed, melodies, speak, syllables_of }

// A level syllable, a rise of 7 semitones and a fall of 7.
fn question(base: F64, rate: Int = 16_000) -> Tape {
  var tape = Tape.new(rate)
  speak(edit tape, :a, 350ms, [base])
  speak(edit tape, :i, 150ms, [base, base * 1.5])
  speak(edit tape, :u, 150ms, [base * 1.5, base])
  tape.pause(50ms)
  tape
}

test "the same melody gives the same contour in any voice, at any sample rate" {
  base = each(85.0, 140.0, 260.0)
  rate = each(8000, 22_050, 48_000)
  tape = question(base, rate)
  (contour, syllables) = (analyzed(tape), syllables_of(tape))
  expect contour.usual_hz is some(hz) and hz.is_near(base, base * 0.01)

  found = melodies(contour)
  expect found.map(each => each.shape) == [:level, :rising, :falling]

  // A frame at the very edge of a vowel may or may not be voiced, so each third is compared with
  // the true glide at its median position.
  for n, (from, to) in [(0, 0), (0, 702), (702, 0)] {
    points = contour.summaries[n].points
    onset = syllables[n].start + rate * 60 / 1000
    length = syllables[n].end - onset
    expect (points.size - length * 100 / rate).abs() <= 2

    third = (points.size + 1) / 3
    thirds = [
      (found[n].start, points[..third]),
      (found[n].middle, points[third..points.size - third]),
      (found[n].end, points[points.size - third..]),
    ]

    for (reported, part) in thirds {
      middle = (part[(part.size - 1) / 2].position + part[part.size / 2].position) / 2
      expect (reported - from - (to - from) * (middle - onset) / length).abs() <= 35
    }
  }

  expect syllables[1].end - found[1].peak.position <= rate * 30 / 1000
}

// The summary of a syllable that was traced with these pitches, one for each frame.
fn summary_of(pitches: [Int?], rate: Int = 16_000) -> Summary {
  whole = Syllable { start: 0, end: pitches.size * rate / 100 }
  describe(tracking.made_up(pitches, rate), [whole], Settings {}, cents.from_hz(128.0)).summaries[0]
}

fn held(count: Size, pitch: Int?) -> List<Int?> { List.filled(count, pitch) }
fn cents_of(points: [Point]) -> List<Int> { points.map(point => Int(point.cents)) }

test "an octave slip at the end plays no part in the melody" {
  summary = summary_of(held(12, 0) + held(6, -1200))
  expect summary.points.size == 12 and cents_of(summary.set_aside) == [-1200; 6]
  expect summary.melody is some(found) and found.shape == :level and found.trough.cents == 0
}

test "600 cents make a break, and of two tiers that tie, the higher is kept" {
  under = summary_of(held(6, 0) + held(6, 599))
  expect under.melody?.shape == :rising and under.points.size == 12
  for pitches in [held(6, 0) + held(6, 600), held(6, 600) + held(6, 0)] {
    summary = summary_of(pitches)
    expect cents_of(summary.points) == [600; 6] and cents_of(summary.set_aside) == [0; 6]
    expect summary.melody is some(found) and found.shape == :level and found.middle == 600
  }
}

// At 110 Hz, four samples may be three frames or four.
test "a break spans two unvoiced frames but not three, at any sample rate" {
  (rate, before) = (each(110, 16_000, 22_050), held(each(0..10), none) + held(6, 0))
  near = summary_of(before + held(2, none) + held(6, 600), rate)
  expect near.melody is some(found) and found.shape == :level and found.middle == 600
  expect near.set_aside.size == 6
  far = summary_of(before + held(3, none) + held(6, 600), rate)
  expect far.melody?.shape == :rising and far.points.size == 12
}

test "the frames on both sides of a slip are kept" {
  summary = summary_of([0, 20, 40, 60, -1120, -1100, -1080, -1060, -1040, 180, 200, 220, 240])
  expect summary.set_aside
    == List.filled_by(5, n => Point { position: 160 * (4 + n), cents: -1120 + 20 * n })
  expect summary.melody == Melody {
    shape: :rising,
    start: 20,
    middle: 120,
    end: 220,
    peak: Point { position: 1920, cents: 240 },
    trough: Point { position: 0, cents: 0 },
  }
}

test "frames that are set aside don't count toward a label" {
  summary = summary_of(held(4, 0) + held(4, -1200))
  expect summary.melody is none
  expect cents_of(summary.points) == [0; 4] and cents_of(summary.set_aside) == [-1200; 4]
}

test "a break moves by one tier, whatever its size" {
  back = summary_of(held(3, 0) + held(4, -2400) + held(2, -1800))
  expect cents_of(back.points) == [0, 0, 0, -1800, -1800]
  stairs = summary_of(held(2, 0) + held(2, -600) + held(3, -1200))
  expect cents_of(stairs.points) == [-1200; 3] and cents_of(stairs.set_aside) == [0, 0, -600, -600]
}

test "each syllable is judged by itself, and another usual pitch moves what it set aside" {
  var tape = Tape.new(16_000)
  (tape.creak, tape.creaky_part) = (0.7, (0.68, 1.0))
  speak(edit tape, :a, 250ms, [200.0])
  tape.pause(50ms)
  whole = syllables_of(tape)[0]
  tail = Syllable { start: whole.end - 1600, end: whole.end }
  contour = analyze(tape.samples, 16_000, [whole, tail])

  // The creak has most of the tail's frames, and it still has its own pitch in the contour.
  slipped = contour.summaries[0].set_aside
  expect slipped.size >= 5 and contour.summaries[1].points == slipped
  expect slipped.all(point => contour.frames[point.position / 160].pitch?.cents == point.cents)
  expect analyze(tape.samples, 16_000, [tail, tail, whole]).usual_hz == contour.usual_hz

  moved = contour.relative_to((contour.usual_hz else panic("it's voiced")) / 2.0)
  expect moved.summaries[0].set_aside
    == slipped.map(point => Point { ..point, cents: point.cents + 1200 })
}

test "a syllable gets a label from its fifth voiced frame" {
  syllables = [640, 641, 0].map(size => Syllable { start: 3200, end: 3200 + size })
  summaries = analyze(question(120.0).samples, 16_000, syllables).summaries
  expect summaries.map(summary => summary.points.size) == [4, 5, 0]
  expect summaries.map(summary => summary.melody?.shape) == [none, some(Shape.level), none]
  expect summaries[0].points.map(point => point.position) == [3200, 3360, 3520, 3680]
}

test "the settings say how many frames and how much change a label needs" {
  tape = question(120.0)
  strict = analyzed(tape, Settings { min_voiced_frames: 20 })
  expect strict.summaries.map(summary => summary.melody is none) == [false, true, true]
  coarse = analyzed(tape, Settings { min_change_cents: 600 })
  expect melodies(coarse).all(each => each.shape == :level)
}

test "a syllable with no vowel has no label" {
  var tape = Tape.new(16_000)
  tape.mark((edit part) => part.hiss(200ms))
  contour = analyzed(tape)
  expect contour.usual_hz is none and contour.summaries[0].melody is none
}

test "the usual pitch comes from the marked syllables, each frame counting once" {
  var tape = Tape.new(8000)
  speak(edit tape, :a, 700ms, [220.0])
  tape.pause(300ms)
  speak(edit tape, :a, 300ms, [110.0])
  speak(edit tape, :i, 150ms, [140.0])
  tape.pause(50ms)

  // The interviewer's syllable comes first, and is left out.
  [_, long, short] = syllables_of(tape) else panic("there are three syllables")
  contour = analyze(tape.samples, 8000, [short, short, long, short])
  expect contour.usual_hz is some(hz) and hz.is_near(110.0, 1.5)
  expect contour.summaries.map(summary => summary.syllable) == [short, short, long, short]
  expect contour.frames[30].pitch is some(pitch)
    and pitch.hz.is_near(220.0, 3.0)
    and (pitch.cents - 1200).abs() <= 30

  // With no voice in the marks, all of the recording counts.
  expect analyze(tape.samples, 8000, []).usual_hz is some(whole) and whole.is_near(220.0, 3.0)
}

test "marks that nest, overlap or touch give each of their voiced frames once" (
  marks: List<(u8, u8)>,
) {
  track = tracking.made_up(List.filled_by(150, n => if n % 7 == 0 { none } else { some(n) }), 250)
  syllables = marks.map(((start, size)) => Syllable { start, end: Int(start) + size % 40 })
  var voice = List<i16>()
  add_marked_pitches(edit voice, track, syllables)

  var expected = List<i16>()
  for n, found in track.pitches {
    if found is some(pitch) and syllables.any(each => each.start <= n * 5 / 2 < each.end) {
      expected.push(i16(pitch))
    }
  }

  expect voice == expected
}

// A recording of just one syllable.
fn word(length: Duration, melody_hz: [F64]) -> Contour {
  var tape = Tape.new(8000)
  speak(edit tape, :a, length, melody_hz)
  tape.pause(50ms)
  analyzed(tape)
}

test "a speaker's recordings can share one usual pitch" {
  statement = word(600ms, [110.0])
  high_question = word(200ms, [150.0, 180.0])
  expect melodies(high_question)[0].middle.abs() <= 20

  hz = usual_hz([statement, high_question]) else panic("both are voiced")
  expect hz.is_near(110.0, 1.0)
  moved = high_question.relative_to(hz)
  expect moved.usual_hz == hz and melodies(moved)[0].shape == :rising
  expect (melodies(moved)[0].middle - 695).abs() <= 30
  expect moved.frames.map(frame => frame.pitch?.hz)
    == high_question.frames.map(frame => frame.pitch?.hz)
  expect usual_hz([]) is none and usual_hz([analyze([], 8000, [])]) is none
}

test "every recording counts toward a shared usual pitch, in any order" {
  contours = [110.0, 150.0, 200.0].map(hz => word(200ms, [hz]))
  first = each(0..3)
  expect usual_hz(contours[first..] + contours[..first]) is some(hz) and hz.is_near(150.0, 1.5)
}

test "another usual pitch moves every pitch by the same interval, and changes no label" {
  contour = word(200ms, [150.0, 120.0])
  own = contour.usual_hz else panic("it's voiced")
  expect contour.relative_to(own) == contour

  before = melodies(contour)[0]
  after = melodies(contour.relative_to(own * 2.0))[0]
  expect (after.start, after.middle, after.end)
    == (before.start - 1200, before.middle - 1200, before.end - 1200)
  for hz in [1.0, own * 2.0, 1_000_000.0] {
    expect melodies(contour.relative_to(hz))[0].shape == :falling
  }

  for hz in [0.0, -100.0, F64.nan(), F64.infinity()] {
    expect contour.relative_to(hz) fails :bad_usual_pitch
  }
}

test "another usual pitch keeps the settings that the labels came from" {
  settings = each(Settings { min_change_cents: 600 }, Settings { min_voiced_frames: 20 })
  contour = analyzed(question(120.0), settings)
  moved = contour.relative_to(200.0).relative_to(90.0)
  expect moved.summaries.map(summary => (summary.syllable, summary.melody?.shape))
    == contour.summaries.map(summary => (summary.syllable, summary.melody?.shape))
}

test "marks in seconds go to the nearest sample" {
  // 0.29 * 48000 is just under 13920 as a float.
  expect Syllable.from_seconds(0.29, 1.00002, 48_000) == Syllable { start: 13_920, end: 48_001 }
  expect Syllable.from_seconds(0.0, F64.nan(), 48_000) is none
}

test "an empty recording has an empty contour" {
  contour = analyze([], 44_100, [Syllable { start: 0, end: 0 }])
  expect contour.frames.is_empty() and contour.usual_hz is none
  expect contour.summaries[0].melody is none
}

test "what can't be analyzed is refused, with the reason" {
  samples = [i16(0); 100]
  expect analyze(samples, 8000, [], Settings { floor_hz: 600 }) fails :empty_range
  for rate in [-8000, 0, 2999, 1 << 32] {
    expect analyze(samples, rate, []) fails :bad_sample_rate(_)
  }

  whole = Syllable { start: 0, end: 100 }
  expect analyze(samples, 3000, [whole]) succeeds
  for (start, end) in [(-1, 5), (6, 5), (0, 101)] {
    expect analyze(samples, 8000, [whole, Syllable { start, end }]) fails :bad_syllable(1)
  }

  expect "{Problem.bad_syllable(3)}".contains("index 3")
}

// A pattern that repeats makes dips of every kind, at the extremes of the sample values.
test "any sound is analyzed at any settings" (
  pattern: List<i16>,
  settings: Settings,
  rate_pick: u8,
) {
  if pattern.is_empty() { return }

  // Drawn settings seldom let a frame have a pitch, and the defaults often do.
  for tried in [settings, Settings {}] {
    if tried.floor_hz < tried.ceiling_hz { expect_plain_pitches(pattern, tried, rate_pick) }
  }
}

fn expect_plain_pitches(pattern: [i16], settings: Settings, rate_pick: u8) {
  rate = max(5 * settings.ceiling_hz, 100) * (1 + Int(rate_pick) % 9)
  samples = List.filled_by(1200, at => pattern[at % pattern.size])
  contour = analyze(samples, rate, [Syllable { start: 0, end: samples.size }], settings)
  (pitches, _) = plain.track(samples, rate, settings)
  expect contour.frames.map(frame => frame.pitch?.hz)
    == pitches.map(found => found.map(each => cents.to_hz(each)))
  for frame in contour.frames {
    if frame.pitch is some(pitch) {
      // A pitch is rounded to a whole cent.
      expect F64(settings.floor_hz) * 0.9997 <= pitch.hz <= F64(settings.ceiling_hz) * 1.0003
    }
  }
}

test "the highest sample rate is analyzed" {
  expect analyze([i16.min_value(); 9], (1 << 32) - 1, []).frames
    == [Frame { position: 0, pitch: none }]
}
