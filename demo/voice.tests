test "a steady vowel repeats at its pitch, and the tape says where it is" {
  var tape = Tape.new(8000)
  tape.roughness = 0.0
  tape.pause(10ms)
  tape.say(:a, 200ms, [125.0])
  tape.hiss(10ms)
  expect tape.samples.size == 1760 and tape.truth.size == 1760
  expect [79, 80, 1679, 1680].map(at => tape.truth[at]) == [0.0, 125.0, 125.0, 0.0]
  expect tape.samples[800..864].any(sample => sample.abs() > 8000)
  for at in 800..1400 {
    expect (Int(tape.samples[at]) - tape.samples[at + 64]).abs() <= 1
  }
}

test "a mark covers just what was added for it" {
  var tape = Tape.new(8000)
  tape.say_alone(:a, 50ms, [125.0])
  tape.mark((edit part) => part.hiss(10ms))
  expect tape.marks == [(800, 1200), (2000, 2080)] and tape.samples.size == 2080
}

test "a telephone at 16,000 Hz is two passes through this filter" {
  var tape = Tape.new(16_000)
  tape.say(:i, 50ms, [150.0])
  var y = [0.0, 0.0].list() + tape.samples.map(sample => F64(sample))
  for _ in 0..2 {
    x = copy y
    for n in 2..y.size {
      y[n] = 0.92007 * (x[n] - 2.0 * x[n - 1] + x[n - 2]) + 1.83373 * y[n - 1] - 0.84653 * y[n - 2]
    }
  }

  tape.telephone()
  for n, sample in tape.samples { expect F64(sample).is_near(y[n + 2], 8.0) }
}

expect glide([100.0], 0.7) == 100.0
expect glide([100.0, 400.0], 0.5) == 200.0
expect glide([100.0, 400.0, 100.0], 0.5) == 400.0
