// Silence has no pitch, and a voice that's only quiet has its own.
import math { tau }
import pitch { Frame, Settings }
import ../demo/voice { Tape }
import ./speech {
  analyzed, any_glide, any_vowel, drawn_case, expect_traced, quiet_start, said_alone, shape_of,
  voiced_count,
}

test "silence has no pitch, even with an offset or a faint tone in it" {
  offset = each(0.0, -32_000.0, 500.0)
  amplitude = each(0.0, 1.0, 32.0)
  var tape = quiet_start()
  tape.pause(200ms)
  tape.mix(time => offset + amplitude * (tau * 200.0 * time).sin())
  expect voiced_count(analyzed(tape)) == 0
}

test "no frame of a pause borrows a pitch from the sound beside it" {
  (from, to) = (1600 + each(0, 1, 80, 159), 2400 + each(1, 80, 160))
  samples = List.filled_by(4000, at => if from <= at < to { 0 } else { i16(at % 40 * 500) })
  all = pitch.analyze(samples, 16_000, []).frames
  expect all[7].pitch is not none and all[20].pitch is not none
  for frame in all {
    if from <= frame.position < to { expect frame.pitch is none }
  }
}

test "a short pause has no pitch, if it's too long to be the lull between two pulses" {
  (floor_hz, pause_ms) = each((60, 18), (40, 30), (20, 60))
  var tape = quiet_start()
  tape.say(:u, 520ms, [300.0])
  var samples = copy tape.samples
  samples[4800 - 8 * pause_ms..4800 + 8 * pause_ms].fill(0)

  all = pitch.analyze(samples, 16_000, [], Settings { floor_hz }).frames
  expect all[24].pitch is not none and all[36].pitch is not none
  expect all[30] == Frame { position: 4800, pitch: none }
}

test "the settings say how quiet a voice may be" {
  var tape = quiet_start()
  tape.loudness = 25.0
  tape.say(:u, 200ms, [150.0])
  tape.pause(40ms)
  expect voiced_count(analyzed(tape)) == 0
  expect_traced(tape, Settings { silence_swing: 8 })

  tape.loudness = 12_000.0
  tape.say(:u, 200ms, [150.0])
  tape.pause(40ms)
  expect voiced_count(analyzed(tape, Settings { silence_swing: 8 })) <= 21
  expect_traced(tape, Settings { silence_swing: 8, silence_below_db: 70 })
}

test "a quiet syllable after a loud one keeps its label" {
  var tape = Tape.new(16_000, each(1..=10))
  tape.say(:a, 200ms, [130.0])
  tape.loudness = 800.0
  expect shape_of(said_alone(tape, :a, 200ms, [130.0, 170.0])) == :rising
}

test "any clear vowel that's a little louder than silence keeps its label" {
  var (rng, tape) = drawn_case(each(0..100), [8000, 16_000])
  tape.say(:a, 200ms, [130.0])

  // That's from 30 to 24 dB below the first vowel, and silence begins at 35.
  tape.loudness = 380.0 * rng.float().exp2()
  glide = any_glide(edit rng, 90.0, 300.0)
  expect shape_of(said_alone(tape, any_vowel(edit rng), 200ms, glide.hz)) == glide.shape
}
