import math { tau }

fn plain_average(samples: [i16], center: Int, reach: Int) -> Int {
  var total = 0, weights = 0
  for offset in -reach..=reach {
    weight = reach - offset.abs()
    total += weight * samples[(center + offset).clamp(0, samples.size - 1)]
    weights += weight
  }

  total / weights
}

test "running averages match plain ones" (samples: List<i16>, reach_pick: u8, stride_pick: u8) {
  reach = Int(reach_pick) % 40 + 1
  stride = Int(stride_pick) % 5 + 1
  averages = averaged(samples, reach, stride)
  expect averages.size == samples.size.ceil_div(stride)
  for n, average in averages { expect average == plain_average(samples, n * stride, reach) }
}

// How much of a tone is left in the band, apart from the halving.
fn gain(hz: F64, rate: SampleRate) -> F64 {
  tone = List.filled_by(rate / 4, at => {
    i16((10_000.0 * (tau * hz * F64(at) / F64(rate)).sin()).to_int_clamped())
  })

  kept = of(tone, rate, 60, 600).samples
  F64(kept[kept.size / 4..kept.size * 3 / 4].max() else panic("the band is empty")) / 5000.0
}

test "a voice's pitch is kept, and wind and hiss are turned down" {
  rate = each(8000, 22_050, 48_000)
  expect gain(60.0, rate) > 0.5 and gain(200.0, rate) > 0.9 and gain(600.0, rate) > 0.8
  expect gain(15.0, rate) < 0.1 and gain(3500.0, rate) < 0.1
}

test "a full-scale click on a full-scale offset isn't clipped" {
  var recording = List.filled(1000, i16.min_value())
  recording[500..520].fill(i16.max_value())
  kept = of(recording, 8000, 60, 600).samples
  expect kept[0] == 0 and kept[510] > 20_000
}
