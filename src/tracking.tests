import math { tau }
import ../tests/speech { expect_traced, quiet_start }

data Frame { position: Size, pitch: Cents? }

fn traced(samples: [i16], rate: SampleRate, settings: Settings) -> List<Frame> {
  pitches = track(samples, rate, settings).pitches
  List.filled_by(pitches.size, n => Frame {
    position: n * rate / 100,
    pitch: pitches[n].map(pitch => Int(pitch)),
  })
}

fn voiced_count(samples: [i16], settings: Settings = Settings {}) -> Int {
  traced(samples, 16_000, settings).count(frame => frame.pitch is not none)
}

// At any of these rates, 40 ms is a whole number of the band's samples.
test "the same sound gets the same pitches, however late it comes" {
  var tape = quiet_start(each(8000, 11_025, 16_000, 22_050, 44_100, 48_000))
  tape.edge_formants = (280.0, none)
  tape.say(:a, 150ms, [120.0, 150.0])
  tape.pause(40ms)
  late_frames = 4 * each(1..=3)
  later = List<i16>.filled(late_frames * tape.rate / 100, 0) + tape.samples
  expect track(later, tape.rate, Settings {}).pitches[late_frames..]
    == track(tape.samples, tape.rate, Settings {}).pitches
}

test "silence has no pitch, even with an offset or a faint tone in it" {
  offset = each(0.0, -32_000.0, 500.0)
  amplitude = each(0.0, 1.0, 32.0)
  var tape = quiet_start()
  tape.pause(200ms)
  tape.mix(time => offset + amplitude * (tau * 200.0 * time).sin())
  expect voiced_count(tape.samples) == 0
}

test "no frame of a pause borrows a pitch from the sound beside it" {
  (from, to) = (1600 + each(0, 1, 80, 159), 2400 + each(1, 80, 160))
  samples = List.filled_by(4000, at => if from <= at < to { 0 } else { i16(at % 40 * 500) })
  all = traced(samples, 16_000, Settings {})
  expect all[7].pitch is not none and all[20].pitch is not none
  for frame in all {
    if from <= frame.position < to { expect frame.pitch is none }
  }
}

test "a short pause has no pitch, if it's too long to be the lull between two pulses" {
  (floor_hz, pause_ms) = each((60, 18), (40, 30), (20, 60))
  var tape = quiet_start()
  tape.say(:u, 520ms, [300.0])
  var samples = copy tape.samples
  samples[4800 - 8 * pause_ms..4800 + 8 * pause_ms].fill(0)

  all = traced(samples, 16_000, Settings { floor_hz })
  expect all[24].pitch is not none and all[36].pitch is not none
  expect all[30] == Frame { position: 4800, pitch: none }
}

test "a track tells a pause from a consonant, though neither has a pitch" {
  var tape = quiet_start(each(8000, 44_100))
  tape.say(:a, 255ms, [150.0])
  tape.pause(30ms)
  tape.say(:a, 270ms, [150.0])
  tape.hiss(60ms)
  tape.say(:a, 100ms, [150.0])

  found = track(tape.samples, tape.rate, Settings {})
  expect found.pitches[31] is none and found.pitches[62] is none
  for n in 5..70 { expect found.has_sound[n] == not 30 <= n <= 32 }
}

test "the settings say how quiet a voice may be" {
  var tape = quiet_start()
  tape.loudness = 25.0
  tape.say(:u, 200ms, [150.0])
  tape.pause(40ms)
  expect voiced_count(tape.samples) == 0
  expect_traced(tape, Settings { silence_swing: 8 })

  tape.loudness = 12_000.0
  tape.say(:u, 200ms, [150.0])
  tape.pause(40ms)
  expect voiced_count(tape.samples, Settings { silence_swing: 8 }) <= 21
  expect_traced(tape, Settings { silence_swing: 8, silence_below_db: 70 })
}
