import ../demo/voice { Tape }
import ./plain

fn pulses_of(samples: [i16], rate: Int, ceiling: Int = 600, from: Size = 0) -> List<i16> {
  kept = Band.new(rate, 60, ceiling)
  var out = List<i16>.filled(kept.size(samples) - from, 0), scratch = Scratch {}
  Flattener.new(kept, rate).fill(samples, from, edit out, edit scratch)
  out
}

// How much of the energy is in the loudest fifth of the samples.
fn share_in_peaks(samples: [i16]) -> F64 {
  squares = samples.map(sample => Int(sample) * sample).sorted()
  F64(squares.last_items(squares.size / 5).sum()) / F64(squares.sum())
}

test "a formant that rings from one click to the next is left with just the clicks" {
  var tape = Tape.new(each(8000, 16_000, 44_100))
  hz = each(330.0, 540.0, 750.0)
  tape.pause(200ms)
  tape.mix(time => {
    since = time - (100.0 * time).floor() / 100.0
    9000.0 * (-200.0 * since).exp() * (tau * hz * since).sin()
  })

  (kept, _) = plain.band(tape.samples, tape.rate, 60, 600)
  expect share_in_peaks(kept) < 0.75 and share_in_peaks(pulses_of(tape.samples, tape.rate)) > 0.85
}

test "zeros stay zeros" { expect pulses_of([0; 500], 16_000) == List.filled(500, 0) }

test "the pulses are the plain version's, wherever they're begun" {
  (rate, ceiling) = each((170, 30), (8000, 600), (16_000, 600), (16_000, 1100), (44_100, 600))
  var tape = Tape.new(rate)
  tape.loudness = each(40.0, 90_000.0)
  tape.say(:a, Duration.from_ms(max(60, 1_000_000 / rate)), [130.0])
  expected = plain.pulses(tape.samples, rate, 60, ceiling)
  from = each(0, 109, 110, 160)
  expect pulses_of(tape.samples, rate, ceiling, from) == expected[from..]
}
