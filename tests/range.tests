// A voice gets its own pitch anywhere between the floor and the ceiling, and none outside them.
import math { tau }
import pitch { Frame, Settings }
import random
import ../demo/voice { Tape, Vowel }
import ../src/cents
import ./speech {
  analyzed, any_glide, any_vowel, drawn_case, expect_pitches_within, expect_traced, quiet_start,
  said_alone, shape_of, speak, voiced_count,
}

test "the range can be moved for a child or a very low voice" {
  (hz, floor_hz, ceiling_hz) = each((800.0, 200, 1200), (45.0, 35, 200))
  var tape = quiet_start()
  tape.say(:a, 300ms, [hz])
  tape.pause(40ms)
  middle = analyzed(tape, Settings { floor_hz, ceiling_hz }).frames[20]
  expect middle.pitch is some(found) and (cents.from_hz(found.hz) - cents.from_hz(hz)).abs() <= 40
}

test "a voice outside the range gets no pitch, and not one in another octave" {
  var tape = quiet_start(each(8000, 44_100))
  tape.say(each(Vowel.all), 300ms, [each(45.0, 620.0, 700.0, 800.0)])
  tape.pause(40ms)
  expect voiced_count(analyzed(tape)) == 0
}

test "a clear voice that crosses the ceiling has its own pitch below it, and none above" {
  var (rng, tape) = drawn_case(each(0..60), [8000, 11_025, 16_000])
  tape.pause(40ms)
  ceiling_hz = rng.between(200, 600)
  melody = List.filled_by(3, _ => F64(ceiling_hz) * (0.4 * (2.0 * rng.float() - 0.7)).exp2())
  tape.say(each(Vowel.all), 300ms, melody)
  tape.pause(40ms)

  for frame in analyzed(tape, Settings { ceiling_hz }).frames[6..33] {
    // A window rounds off the melody's corner. Elsewhere, this is the pitch at the frame's center.
    truth = [-1, 0, 1].sum(n => cents.from_hz(tape.truth[frame.position + n * tape.rate / 100])) / 3
    if frame.pitch is some(found) {
      expect (cents.from_hz(found.hz) - truth).abs() <= 40
    } else {
      expect truth >= cents.from_hz(F64(ceiling_hz)) - 40
    }
  }
}

test "a whistle between two vowels gets no pitch, and they keep theirs" {
  var tape = quiet_start()
  (hz, length) = (each(640.0, 900.0, 1234.0), each(60ms, 200ms))
  tape.say(:a, 150ms, [110.0])
  tape.pause(length)
  tape.say(:u, 150ms, [220.0])
  tape.pause(40ms)
  tape.mix(time => if 0.19 <= time < 0.19 + length.float_seconds() {
    6000.0 * (tau * hz * time).sin()
  } else {
    0.0
  })

  expect_traced(tape)
}

test "a question that rises past the ceiling isn't called falling" {
  var tape = Tape.new(8000)
  speak(edit tape, :i, 300ms, [400.0, 800.0, 800.0])
  tape.pause(50ms)
  expect shape_of(analyzed(tape)) == :rising
}

test "a voice has no pitch while it's just under the floor" {
  (tape, settings) = (Tape.new(16_000, each(1..=10)), Settings { floor_hz: 120 })
  under = said_alone(tape, :i, 250ms, [116.0], settings)
  expect voiced_count(under) == 0 and shape_of(under) is none

  through = said_alone(tape, :i, 250ms, [140.0, 116.0, 116.0], settings)
  expect shape_of(through) == :falling
  expect_pitches_within(through, [120.0, 140.0])
}

test "no clear voice that's up to an octave under the floor gets a label" {
  var (rng, tape) = drawn_case(each(0..200), [8000, 16_000, 22_050])
  floor_hz = rng.between(60, 250)
  lowest = max(F64(floor_hz) / 2.0, 50.0) * 1.03
  hz = lowest + (0.97 * F64(floor_hz) - lowest) * rng.float()
  contour = said_alone(tape, any_vowel(edit rng), 250ms, [hz], Settings { floor_hz })
  expect shape_of(contour) is none
}

test "a clear voice that falls through any floor is falling, at its own pitches" {
  var (rng, tape) = drawn_case(each(0..100), [8000, 16_000, 22_050])
  floor_hz = rng.between(70, 250)
  (from, to) = (1.25 * F64(floor_hz), (0.85 + 0.12 * rng.float()) * F64(floor_hz))
  contour = said_alone(tape, any_vowel(edit rng), 300ms, [from, to, to], Settings { floor_hz })
  expect shape_of(contour) == :falling
  for point in contour.summaries[0].points {
    expect contour.frames.first_where(frame => frame.position == point.position)?.pitch
        is some(found)
      and found.hz < 1.03 * from
  }
}

test "a clear, high i keeps its pitch at 8,000 Hz" {
  tape = Tape.new(8000, each(1..=10))
  contour = said_alone(tape, :i, 250ms, [760.0], Settings { ceiling_hz: 900 })
  expect shape_of(contour) == :level
  expect_pitches_within(contour, [760.0])
}

test "any clear, high vowel keeps its pitch at a low sample rate" {
  var (rng, tape) = drawn_case(each(0..200), [8000])
  ceiling_hz = rng.between(700, 1000)
  hz = 620.0 + (0.97 * F64(ceiling_hz) - 620.0) * rng.float()
  vowel = if rng.chance(0.5) { Vowel.i } else { any_vowel(edit rng) }
  contour = said_alone(tape, vowel, 200ms, [hz], Settings { ceiling_hz })
  expect shape_of(contour) == :level
  expect_pitches_within(contour, [hz])
}

test "a raised ceiling doesn't lift an ordinary voice at a low sample rate" {
  var (rng, tape) = drawn_case(each(0..100), [8000])
  tape.roughness = 1.0 + 2.0 * rng.float()
  glide = any_glide(edit rng, 90.0, 420.0)
  contour = said_alone(tape, any_vowel(edit rng), 200ms, glide.hz, Settings { ceiling_hz: 900 })
  expect shape_of(contour) == glide.shape
  expect contour.usual_hz is some(hz) and hz.is_near(glide.hz[0], 0.2 * glide.hz[0])
}

// The frame in the middle of a tone, or none if the sample rate is refused.
fn frame_of_tone(hz: F64, rate: Int, settings: Settings) -> Frame? {
  samples = List.filled_by(rate / 5, at => {
    i16((9000.0 * (tau * hz * F64(at) / F64(rate)).sin()).to_int_clamped())
  })

  contour = pitch.analyze(samples, rate, [], settings) catch :bad_sample_rate(_) { return none }
  contour.frames[10]
}

test "a tone near the ceiling isn't traced an octave down at a low sample rate" {
  settings = Settings { floor_hz: 200, ceiling_hz: 2000 }
  expect frame_of_tone(1770.0, 8000, settings) is none
  expect frame_of_tone(1770.0, 10_000, settings)?.pitch is some(found)
    and found.hz.is_near(1770.0, 9.0)
}

test "a tone in the range is found at any sample rate that's accepted" (seed: u32) {
  var rng = random.new(seed)
  ceiling_hz = rng.between(50, 50 << rng.between(1, 6))
  floor_hz = max(ceiling_hz / rng.between(2, 8), 20)
  rate = rng.between(3 * ceiling_hz, 7 * ceiling_hz)
  for percent in 60..=98 by 2 {
    hz = F64(ceiling_hz * percent) / 100.0
    frame = frame_of_tone(hz, rate, Settings { floor_hz, ceiling_hz }) else return
    expect frame.pitch is some(found) and found.hz.is_near(hz, hz * 0.01)
  }
}
