// A voice is traced in its own octave, though creak repeats an octave down, and a formant or a
// telephone can favor a harmonic above.
import math { tau }
import pitch { Settings, Shape }
import random
import ../demo/voice { Tape, Vowel }
import ../src/candidates
import ../src/cents
import ../src/search { Search }
import ./speech {
  analyzed, any_glide, any_vowel, drawn_case, expect_pitches_within, melodies, quiet_start,
  said_alone, shape_of,
}

// What a frame would choose by itself.
fn likeliest_hz(tape: Tape, frame: Size) -> F64 {
  var found = [candidates.no_options], searched = [false]
  Search.of_band(tape.rate, Settings {}).find(tape.samples, 0, frame, edit found, edit searched)
  cents.to_hz(candidates.pitch_of(found[0][0]))
}

test "a stretch of creak doesn't drop the contour by an octave" {
  var tape = quiet_start()
  tape.pause(500ms)

  // From 200 to 280 ms, a tone at half the pitch makes every second period differ.
  tape.mix(time => {
    if not 0.04 <= time < 0.5 { return 0.0 }
    creak = if 0.2 <= time < 0.28 { 2500.0 } else { 0.0 }
    8000.0 * (tau * 200.0 * time).sin() + creak * (tau * 100.0 * time).sin()
  })

  expect likeliest_hz(tape, 24).is_near(100.0, 1.0)
  for frame in analyzed(tape).frames[6..48] {
    expect frame.pitch is some(found) and found.hz.is_near(200.0, 8.0)
  }
}

test "a fading fundamental doesn't lift the contour by an octave" {
  var tape = quiet_start()
  tape.pause(500ms)
  tape.mix(time => {
    if not 0.04 <= time < 0.5 { return 0.0 }
    fundamental = if 0.2 <= time < 0.28 { 400.0 } else { 6000.0 }
    8000.0 * (tau * 240.0 * time).sin() + fundamental * (tau * 120.0 * time).sin()
  })

  expect likeliest_hz(tape, 24).is_near(240.0, 2.0)
  for frame in analyzed(tape).frames[6..48] {
    expect frame.pitch is some(found) and found.hz.is_near(120.0, 4.0)
  }
}

test "creak in the last 80 ms doesn't turn a level or rising vowel into a fall" {
  var tape = Tape.new(16_000, each(1..=10))
  (tape.creak, tape.creaky_part) = (0.7, (170.0 / 250.0, 1.0))
  vowel = each(Vowel.all)
  expect shape_of(said_alone(tape, vowel, 250ms, [200.0])) == :level
  expect shape_of(said_alone(tape, vowel, 250ms, [180.0, 240.0])) == :rising
}

test "creak in any third of a vowel leaves it the voice's own label and range" {
  var (rng, tape) = drawn_case(each(0..100), [8000, 11_025, 16_000])
  creak_start = (rng.float() - 1.0 / 6.0).clamp(0.0, 2.0 / 3.0)
  (tape.creak, tape.creaky_part) = (rng.float().sqrt(), (creak_start, creak_start + 1.0 / 3.0))

  low = 80.0 * (2.0 * rng.float()).exp2()
  high = low * 1.3
  glides = [(Shape.rising, low, high), (Shape.falling, high, low), (Shape.level, low, low)]
  (shape, from, to) = glides[rng.below(3)]

  length = Duration.from_ms(rng.between(200, 300))
  contour = said_alone(tape, any_vowel(edit rng), length, [from, to])

  // A slip across more than two unvoiced frames can't be told from a real change.
  runs = contour.frames.chunks_by(frame => frame.pitch is none)
  if runs[1..runs.size - 1].any(run => run[0].pitch is none and run.size > 2) { return }

  found = melodies(contour)[0]
  expect found.shape == shape
  expect found.peak.cents - found.trough.cents
    <= (cents.from_hz(to) - cents.from_hz(from)).abs() + 100
}

// Its sound repeats an octave down, but its pitch is the higher one.
test "creak is traced an octave down in no more frames than the band alone would give" {
  var rng = random.new(1), low_frames = 0
  for seed in 0..120 {
    var tape = Tape.new(8000, seed)
    tape.creak = 0.1 + 0.4 * rng.float()
    glide = any_glide(edit rng, 130.0, 320.0)
    contour = said_alone(tape, Vowel.all[seed % 4], 200ms, glide.hz)
    low_frames += contour.frames.count(
      frame => frame.pitch is some(found) and found.hz < 0.7 * glide.hz[0]
    )
  }

  // The band alone gives 922, of about 2,300.
  expect low_frames <= 922
}

test "a high, hoarse rise isn't called falling" {
  var tape = Tape.new(16_000, each(1..=10))
  tape.roughness = 3.0
  expect shape_of(said_alone(tape, :i, 200ms, [420.0, 580.0])) == :rising
}

// Its first formant is an octave below its pitch, so a little jitter can make it repeat there.
test "a clear vowel that's traced an octave down loses just those frames, and keeps its label" {
  var tape = Tape.new(16_000, 1109)
  tape.pause(8ms)
  hz = 588.7566
  contour = said_alone(tape, :i, 300ms, [hz, hz, hz / 2.0, hz / 2.0])
  expect shape_of(contour) == :falling
  slipped =
    contour.summaries[0].set_aside.filter_map(point => contour.frames[point.position / 160].pitch)
  expect slipped.size == 9 and slipped.all(found => found.hz.is_near(hz / 2.0, 3.0))
}

test "a steady vowel keeps its pitch over a telephone" {
  (vowel, hz) = each((Vowel.schwa, 250.0), (Vowel.i, 150.0))
  var tape = Tape.new(16_000, each(1..=10))
  tape.say_alone(vowel, 250ms, [hz])
  tape.telephone()
  contour = analyzed(tape)
  expect shape_of(contour) == :level
  expect_pitches_within(contour, [hz])
}

test "a vowel keeps its rise or fall over a telephone" {
  (from, to, shape) = each((220.0, 250.0, Shape.rising), (250.0, 200.0, Shape.falling))
  var tape = Tape.new(16_000, each(1..=10))
  tape.say_alone(:schwa, 250ms, [from, from, to, to])
  tape.telephone()
  contour = analyzed(tape)
  expect shape_of(contour) == shape and contour.summaries[0].set_aside.is_empty()
}

test "a clear voice has its own pitch over a telephone, whichever harmonic a formant favors" {
  var (rng, tape) = drawn_case(each(0..200), [8000, 16_000, 22_050])
  vowel = any_vowel(edit rng)
  near = vowel.first_formant / F64([2, 2, 3][rng.below(3)])
  glide = any_glide(edit rng, 0.93 * near, 1.07 * near)
  if rng.chance(0.3) { tape.edge_formants = (280.0, none) }
  tape.say_alone(vowel, 250ms, glide.hz)
  tape.telephone()

  contour = analyzed(tape)
  expect shape_of(contour) == glide.shape and contour.summaries[0].set_aside.is_empty()
  expect_pitches_within(contour, glide.hz.map(hz => hz * 0.97) + glide.hz.map(hz => hz * 1.03))
}

test "a very sharp formant on the second harmonic isn't taken for the pitch" {
  period = 4 * each(15..30)
  var tape = Tape.new(16_000)
  tape.mark((edit part) => part.pause(300ms))

  // Each pulse rings for several periods.
  hz = 16_000.0 / F64(period)
  tape.mix(time => {
    since = time - (hz * time).floor() / hz
    9000.0 * (-100.0 * since).exp() * (2.0 * tau * hz * since).sin()
  })

  tape.telephone()
  contour = analyzed(tape)
  expect shape_of(contour) == :level
  expect_pitches_within(contour, [hz])
}
