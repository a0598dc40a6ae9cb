import math { tau }
import ../demo/voice { Tape, Vowel }
import ./band

fn candidates_in_middle(tape: Tape) -> List<Candidate> {
  kept = band.of(tape.samples, tape.rate, 60, 600)
  search = Search.new(tape.rate, kept.stride, 60, 600)
  search.candidates(search.span(kept, tape.samples.size / 2) else panic("the tape is too short"))
}

fn tone(hz: F64, rate: Int) -> Tape {
  var tape = Tape.new(rate)
  tape.pause(100ms)
  tape.mix(time => 9000.0 * (tau * hz * time).sin())
  tape
}

test "a tone is found to within 3 cents, ahead of the octaves below it" {
  hz = each(61.0, 123.4, 311.0, 590.0)
  found = candidates_in_middle(tone(hz, each(8000, 22_050, 48_000)))
  expect (found[0].pitch - cents.from_hz(hz)).abs() <= 3 and found[0].cost <= 5
  if hz > 120.0 { expect (found[0].pitch - found[1].pitch - 1200).abs() <= 3 }
}

fn charged(costs: [u16]) -> List<u16> {
  var dips = costs.map(cost => Candidate { pitch: 9000, cost })
  charge_echoes(edit dips)
  dips.map(dip => dip.cost)
}

test charged {
  []            => []
  [20, 20, 30]  => [20, 180, 190]
  [60, 20]      => [60, 100]
  [200, 20, 20] => [200, 20, 180]
}

test "a vowel's likeliest candidate is its pitch" {
  hz = each(70.0, 120.0, 230.0, 420.0)
  var tape = Tape.new(16_000)
  tape.say(each(Vowel.all), 100ms, [hz])
  expect (candidates_in_middle(tape)[0].pitch - cents.from_hz(hz)).abs() <= 20
}

test "a tone outside the range has no candidates" {
  expect candidates_in_middle(tone(each(0.0, 50.0, 640.0, 900.0, 1234.0), 48_000)).is_empty()
}

test "a span is centered on its frame, and has to fit" {
  kept = Kept { samples: List.filled_by(1000, at => i16(at)), stride: 5 }
  search = Search.new(48_000, 5, 60, 600)
  span = search.span(kept, 2500) else panic("it fits")
  expect span.size == 401 and span[200] == 500
  expect search.span(kept, 999) is none and search.span(kept, 1000) is not none
  expect search.span(kept, 4000) is none and search.span(kept, 3999) is not none
}
