import random
import ./plain { Candidate }
import ./weighing { listed, options_of, range }

fn combining(heard: [(u16, u16)], pulses: [(u16, u16)], band_rate: F64) -> List<(u16, u16)> {
  listed(combined(options_of(heard), options_of(pulses), Range { ..range, band_rate }))
}

// At 7,000 Hz, a period is short from about 10,420 cents up.
test "a short period gets an allowance, where the sample rate is low for the ceiling" {
  expect combining([(9700, 30), (10_900, 169)], [], 7000.0) == [(10_900, 169), (9700, 170)]
  expect combining([(9700, 30), (10_900, 170)], [], 7000.0) == [(9700, 30), (10_900, 170)]
  expect combining([(9700, 30), (10_900, 169)], [], 8000.0) == [(9700, 30), (10_900, 169)]
}

fn any_candidates(edit rng: random.Rng, lowest: Int) -> List<Candidate> {
  found = List.filled_by(rng.below(7), _ => Candidate {
    pitch: lowest + 50 * rng.below(100) + 10 * rng.below(3),
    cost: 10 * rng.below(10 << rng.below(4)),
  })

  found.sorted_by(each => (each.cost, -each.pitch))
}

fn pairs(found: [Candidate]) -> List<(u16, u16)> {
  found.map(each => (u16(each.pitch), u16(each.cost)))
}

test "any candidates are weighed as the plain version weighs them" (seed: u32) {
  var rng = random.new(seed)
  for _ in 0..20 {
    (heard, pulses) = (any_candidates(edit rng, 7088), any_candidates(edit rng, 6788))
    band_rate = [4000.0, 7000.0, 16_000.0][rng.below(3)]
    allowed = plain.allowing_for_short_periods(heard, band_rate, 600)
    expect combining(pairs(heard), pairs(pulses), band_rate)
      == pairs(plain.weighed(allowed, pulses, 60))
  }
}
