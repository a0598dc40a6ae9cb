import math { tau }
import random
import ../demo/voice { Tape, Vowel }
import ./plain { Candidate }
import ./search { Search }
import ./settings { Settings }

fn candidates_in_middle(tape: Tape) -> List<Candidate> {
  var found = [no_options], searched = [false]
  Search.of_band(tape.rate, Settings {})
    .find(tape.samples, 0, tape.samples.size * 50 / tape.rate, edit found, edit searched)
  found[0]
    .filter(key => key != no_key)
    .map(key => Candidate { pitch: pitch_of(key), cost: cost_of(key) })
}

fn tone(hz: F64, rate: Int) -> Tape {
  var tape = Tape.new(rate)
  tape.pause(100ms)
  tape.mix(time => 9000.0 * (tau * hz * time).sin())
  tape
}

test "a tone is found to within 3 cents, ahead of the octaves below it" {
  hz = each(61.0, 123.4, 311.0, 590.0)
  found = candidates_in_middle(tone(hz, each(8000, 22_050, 48_000)))
  expect (found[0].pitch - cents.from_hz(hz)).abs() <= 3 and found[0].cost <= 5
  if hz > 120.0 { expect (found[0].pitch - found[1].pitch - 1200).abs() <= 3 }
}

fn charged_in_turn(costs: [Cost]) -> List<i32> {
  List.filled_by(costs.size, n => charged(costs[n], costs[..n].min() else worst_cost + echo_margin))
}

test charged_in_turn {
  []            => []
  [20, 20, 30]  => [20, 180, 190]
  [60, 20]      => [60, 100]
  [200, 20, 20] => [200, 20, 180]
}

test "a vowel's likeliest candidate is its pitch" {
  hz = each(70.0, 120.0, 230.0, 420.0)
  var tape = Tape.new(16_000)
  tape.say(each(Vowel.all), 100ms, [hz])
  expect (candidates_in_middle(tape)[0].pitch - cents.from_hz(hz)).abs() <= 20
}

test "a tone below the range, or over an octave above it, has no candidates" {
  expect candidates_in_middle(tone(each(0.0, 50.0, 1234.0), 48_000)).is_empty()
}

test "a tone that's less far above the range has just its own pitch" {
  hz = each(640.0, 900.0)
  expect candidates_in_middle(tone(hz, 48_000)) is [only]
    and (only.pitch - cents.from_hz(hz)).abs() <= 3
}

// Jagged scores have sharp dips, ties and costs near the worst, which a filtered sound seldom does.
test "any scores give the plain version's candidates" (seed: u32) {
  var rng = random.new(seed), finder = Finder.new(Range.new(1000.0, 40, 250))
  (size, top) = (rng.between(2, 40), 1 << rng.between(2, 40))
  all = List.filled_by(lanes, _ => List.filled_by(size, lag => if lag == 0 {
    0
  } else {
    rng.between(top / 3, top)
  }))

  for first_lag in size - size.round_up(tile_lags)..size by tile_lags {
    var tile: Tile = [zeros; tile_lags]
    for n in max(-first_lag, 0)..tile_lags {
      for k in 0..lanes { tile[n][k] = F64(all[k][first_lag + n]) }
    }

    finder.scan(first_lag, tile, 0xffff, proof_only(all))
  }

  found = finder.finish(proof_only(all), proof_only(size))
  for k, scores_of_lane in all {
    expected = plain.candidates(scores_of_lane, 1000.0, 40, 250)
    expect found.map(row => row[k]).filter(key => key != no_key)
      == expected.map(each => key_of(u16(each.pitch), u16(each.cost)))
  }
}
