import ../tests/speech { quiet_start }

// At any of these rates, 40 ms is a whole number of the band's samples.
test "the same sound gets the same pitches, however late it comes" {
  var tape = quiet_start(each(8000, 11_025, 16_000, 22_050, 44_100, 48_000))
  tape.edge_formants = (280.0, none)
  tape.say(:a, 150ms, [120.0, 150.0])
  tape.pause(40ms)
  late_frames = 4 * each(1..=3)
  later = List<i16>.filled(late_frames * tape.rate / 100, 0) + tape.samples
  expect track(later, tape.rate, Settings {}).pitches[late_frames..]
    == track(tape.samples, tape.rate, Settings {}).pitches
}

test "a track tells a pause from a consonant, though neither has a pitch" {
  var tape = quiet_start(each(8000, 44_100))
  tape.say(:a, 255ms, [150.0])
  tape.pause(30ms)
  tape.say(:a, 270ms, [150.0])
  tape.hiss(60ms)
  tape.say(:a, 100ms, [150.0])

  found = track(tape.samples, tape.rate, Settings {})
  expect found.pitches[31] is none and found.pitches[62] is none
  for n in 5..70 { expect found.searched[n] == not 30 <= n <= 32 }
}
