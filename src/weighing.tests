import ./candidates { key_of }

pub const range = Range { band_rate: 16_000.0, lowest: 7088, highest: 11_075 }

// Each candidate is a pitch in cents and a cost, and they're in order.
pub fn options_of(found: [(u16, u16)]) -> Options {
  var options = candidates.no_options
  for n, (pitch, cost) in found { options[n] = key_of(pitch, cost) }
  options
}

pub fn listed(options: Options) -> List<(u16, u16)> {
  options.filter(key => key != no_key).map(key => (pitch_of(key), cost_of(key)))
}

fn weighing(heard: [(u16, u16)], pulses: [(u16, u16)]) -> List<(u16, u16)> {
  listed(weighed(options_of(heard), options_of(pulses), range))
}

test "clear pulses give a candidate its pitch, and noisy ones don't" {
  expect weighing([(9000, 200)], [(9060, 20)]) == [(9060, 60)]
  expect weighing([(9000, 10)], [(9060, 109)]) == [(9060, 10)]
  expect weighing([(9000, 10)], [(9060, 110)]) == [(9000, 10)]
  expect weighing([(9900, 50)], [(9960, 299)]) == [(9960, 50)]
  expect weighing([(9900, 50)], [(9960, 300)]) == [(9900, 50)]
  expect weighing([(9000, 390)], [(9060, 400)]) == [(9000, 390)]
}

test "the band's pitch stands if the pulses agree with it" {
  expect weighing([(9000, 10)], [(9010, 10)]) == [(9000, 10)]
  expect weighing([(9000, 10)], [(9011, 10)]) == [(9011, 10)]
}

test "the pulses add a pitch that the band missed, unless it found none at all" {
  expect weighing([(9000, 500)], [(9151, 200)]) == [(9151, 240), (9000, 500)]
  expect weighing([], [(9151, 200)]) == []
}

test "the pulses can favor a higher octave, but not a lower one" {
  expect weighing([(8000, 50), (9200, 90)], [(9200, 30), (8000, 190)]) == [(9200, 30), (8000, 50)]
  expect weighing([(9200, 50), (8000, 90)], [(8000, 5), (9200, 300)]) == [(9200, 50), (8000, 90)]
}

test "a higher pitch that clear pulses don't have is an overtone" {
  heard = [(u16(10_400), u16(40)), (9200, 80)]
  expect weighing(heard, [(9200, 5)]) == [(9200, 45), (10_400, 105)]
  expect weighing(heard, [(9200, 150)]) == heard
  expect weighing(heard, [(9200, 5), (10_400, 599)]) == heard
  expect weighing(heard, [(9200, 5), (10_400, 600)]) == [(9200, 45), (10_400, 105)]
}

test "a voice under the floor has no candidates" {
  expect weighing([(8200, 250)], [(7000, 5)]) == []
  expect weighing([(7100, 20)], [(7000, 5)]) == []
}

test "a pitch that the band hears far more clearly isn't an overtone" {
  expect weighing([(10_900, 10)], [(6900, 80)]) == [(10_900, 10)]
}
