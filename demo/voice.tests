test "a steady vowel repeats at its pitch, and the tape says where it is" {
  var tape = Tape.new(8000)
  tape.roughness = 0.0
  tape.pause(10ms)
  tape.say(:a, 200ms, [125.0])
  tape.hiss(10ms)
  expect tape.samples.size == 1760 and tape.truth.size == 1760
  expect [79, 80, 1679, 1680].map(at => tape.truth[at]) == [0.0, 125.0, 125.0, 0.0]
  expect tape.samples[800..864].any(sample => sample.abs() > 8000)
  for at in 800..1400 {
    expect (Int(tape.samples[at]) - tape.samples[at + 64]).abs() <= 1
  }
}

expect glide([100.0], 0.7) == 100.0
expect glide([100.0, 400.0], 0.5) == 200.0
expect glide([100.0, 400.0, 100.0], 0.5) == 400.0
