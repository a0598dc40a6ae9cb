// Noise, wind and hum don't change a voice's contour, and don't pass for a voice themselves.
import math { tau }
import pitch { Settings }
import random
import ../demo/voice { Tape }
import ./speech {
  analyzed, any_glide, any_vowel, drawn_case, expect_pitch_only_near_voice, expect_traced,
  quiet_start, shape_of, voiced_count,
}

fn hum(edit tape: Tape, hz: F64, amplitude: F64) {
  tape.mix(time => amplitude * (tau * hz * time).sin())
}

type Nuisance = noise | wind | hum | offset | clipping

test "a field recording's nuisances don't change the contour" {
  var tape = quiet_start(), rng = random.new(7)
  nuisance = each(Nuisance.all)
  if nuisance is :clipping { tape.loudness = 90_000.0 }
  tape.say(:a, 150ms, [120.0, 150.0])
  tape.hiss(120ms, 5000.0)
  tape.pause(120ms)
  tape.say(:u, 150ms, [170.0, 130.0])
  tape.pause(40ms)
  tape.mix(time => match nuisance {
    :noise => 1000.0 * rng.normal()
    :wind => 8000.0 * (tau * 7.0 * time).sin() + 3000.0 * (tau * 19.0 * time).sin()
    :hum => 120.0 * (tau * 100.0 * time).sin()
    :offset => 9000.0
    :clipping => 0.0
  })

  expect_traced(tape)
}

test "a noisy or hoarse voice's label follows its pitch" {
  var (rng, tape) = drawn_case(each(0..100), [8000, 16_000])
  tape.roughness = 1.0 + 3.0 * rng.float()
  noise = 2500.0 * rng.float()
  glide = any_glide(edit rng, 90.0, 300.0)
  tape.say_alone(any_vowel(edit rng), 200ms, glide.hz)
  tape.mix(_ => noise * rng.normal())
  expect shape_of(analyzed(tape)) == glide.shape
}

test "a clear voice's label follows its pitch with a moving mouth, a telephone and hum at once" {
  var (rng, tape) = drawn_case(each(0..100), [8000, 16_000])
  tape.edge_formants = (280.0, none)
  glide = any_glide(edit rng, 90.0, 300.0)
  length = Duration.from_ms(rng.between(120, 200))
  tape.say_alone(any_vowel(edit rng), length, glide.hz)
  tape.telephone()
  hum(edit tape, 100.0, 16.0)
  expect shape_of(analyzed(tape)) == glide.shape
}

test "a whisper has no pitch" (seed: u8) {
  var tape = quiet_start(8000, seed)
  for around in [700.0, 1200.0, 2500.0] { tape.hiss(100ms, around) }
  expect_traced(tape)
}

// A narrower band would find a low voice's steep falls, but it would find this hum too.
test "a whisper has no pitch over hum that's below the level of silence" {
  var tape = quiet_start(16_000, each(1..=10))
  tape.loudness = 1000.0
  tape.hiss(1s, 1200.0)
  hum(edit tape, 100.0, 30.0)
  expect voiced_count(analyzed(tape)) == 0
}

// Adds a syllable between two pauses. It's "sa" or "as", and its hiss has this peak amplitude.
fn say_with_s(edit tape: Tape, melody_hz: [F64], hiss_hz: F64, hiss_peak: F64, is_s_first: Bool) {
  tape.pause(200ms)
  tape.mark((edit part) => {
    for is_s in [is_s_first, not is_s_first] {
      part.loudness = if is_s { 4.0 * hiss_peak } else { 12_000.0 }
      if is_s { part.hiss(120ms, hiss_hz) } else { part.say(:a, 150ms, melody_hz) }
    }
  })

  tape.pause(200ms)
}

test "faint hum gives a soft s no pitch" {
  var tape = Tape.new(each(16_000, 44_100), each(1..=10))
  say_with_s(edit tape, [130.0], 5000.0, 1000.0, each(true, false))
  hum(edit tape, 100.0, 120.0)
  contour = analyzed(tape)
  expect shape_of(contour) == :level
  expect_pitch_only_near_voice(contour, tape)
}

test "louder hum doesn't change a syllable's label, once silence_swing is raised above it" {
  var tape = Tape.new(16_000, each(1..=10))
  say_with_s(edit tape, [130.0], 5000.0, 3000.0, true)
  hum(edit tape, 100.0, 300.0)
  expect shape_of(analyzed(tape, Settings { silence_swing: 900 })) == :level
}

// README.md advises a `silence_swing` of twice the hum's swing.
test "no voiceless consonant gets a pitch from hum that's half the level of silence" {
  var (rng, tape) = drawn_case(each(0..200), [8000, 16_000, 22_050])
  (glide, swing) = (any_glide(edit rng, 90.0, 300.0), 200.0 + 600.0 * rng.float())
  hiss_hz = F64(tape.rate) * (0.1 + 0.3 * rng.float())
  hiss_peak = swing * (3.0 * rng.float()).exp2()
  say_with_s(edit tape, glide.hz, hiss_hz, hiss_peak, rng.chance(0.5))
  hum(edit tape, [50.0, 60.0, 100.0, 120.0, 150.0, 180.0][rng.below(6)], swing / 2.0)

  settings = Settings { silence_swing: u16((2.0 * swing).to_int_clamped(0, 65_535)) }
  contour = analyzed(tape, settings)
  expect shape_of(contour) == glide.shape
  expect_pitch_only_near_voice(contour, tape)
}
