import math { tau }
import random
import ./plain

fn plain_average(samples: [i16], center: Int, reach: Int) -> Int {
  var total = 0, weights = 0
  for offset in -reach..=reach {
    weight = reach - offset.abs()
    total += weight * samples[(center + offset).clamp(0, samples.size - 1)]
    weights += weight
  }

  total / weights
}

fn expect_plain_averages(samples: [i16], reach: Size, stride: Size, from: Size) {
  var means = List.filled(samples.size.ceil_div(stride) - from, i16(0))
  average(samples, reach, stride, from, edit means)
  for n, mean in means {
    expect mean == plain_average(samples, (from + n) * stride, reach)
  }
}

// Some of these stay at one end of the range, where the totals are largest.
fn loud_noise(edit rng: random.Rng, size: Size) -> List<i16> {
  (share, extreme) = (rng.float() * 1.2, if rng.chance(0.5) { i16(-32_768) } else { 32_767 })
  List.filled_by(size, _ => if rng.chance(share) { extreme } else { i16.wrap(rng.next()) })
}

test "running averages match plain ones" (samples: List<i16>, reach_pick: u8, stride_pick: u8) {
  reach = Int(reach_pick) % 40 + 1
  expect_plain_averages(samples, reach, Int(stride_pick) % 5 + 1, 0)
}

test "averages in vectors match plain ones, at every stride" (seed: u32) {
  var rng = random.new(seed)
  stride = rng.between(1, 11)
  samples = loud_noise(edit rng, stride * rng.between(30, 90) + rng.below(stride))
  expect_plain_averages(samples, rng.between(1, 4 * stride + 4), stride, rng.below(30))
}

test "any part of the band matches the plain version" (seed: u32) {
  var rng = random.new(seed), scratch = Scratch {}
  rate = rng.between(2400, 60_000)
  floor = rng.between(20, 300)
  recording = loud_noise(edit rng, rng.between(1, 1500))
  (whole, _) = plain.band(recording, rate, floor, 600)
  for _ in 0..3 {
    from = rng.below(whole.size)
    var part = List.filled(rng.below(200), i16(0))
    Band.new(rate, floor, 600).fill(recording, from, edit part, edit scratch)
    expect part.first_items(whole.size - from) == whole[from..].first_items(part.size)
  }
}

test "a divisor is exact on both sides of the smallest and the largest quotients" {
  reach = each(2..=181)
  divisor = Divisor.for_triangle(reach) else panic("the reach is in range")
  weight = reach * reach
  for quotient in [-32_767, -1, 0, 1, 32_766] {
    for offset in [-weight, -1, 0, 1, weight - 1, weight] {
      total = quotient * weight + offset
      expect divisor.divide(i32(total)) == total / weight
    }
  }
}

fn whole_band(recording: [i16], rate: SampleRate) -> List<i16> {
  band = Band.new(rate, 60, 600)
  var kept = List.filled(band.size(recording), i16(0)), scratch = Scratch {}
  band.fill(recording, 0, edit kept, edit scratch)
  kept
}

// How much of a tone is left in the band, apart from the halving.
fn gain(hz: F64, rate: SampleRate) -> F64 {
  tone = List.filled_by(rate / 4, at => {
    i16((10_000.0 * (tau * hz * F64(at) / F64(rate)).sin()).to_int_clamped())
  })

  kept = whole_band(tone, rate)
  F64(kept[kept.size / 4..kept.size * 3 / 4].max() else panic("the band is empty")) / 5000.0
}

test "a voice's pitch is kept, and wind and hiss are turned down" {
  rate = each(8000, 22_050, 48_000)
  expect gain(60.0, rate) > 0.5 and gain(200.0, rate) > 0.9 and gain(600.0, rate) > 0.8
  expect gain(15.0, rate) < 0.1 and gain(3500.0, rate) < 0.1
}

test "a full-scale click on a full-scale offset isn't clipped" {
  var recording = List.filled(1000, i16.min_value())
  recording[500..520].fill(i16.max_value())
  kept = whole_band(recording, 8000)
  expect kept[0] == 0 and kept[510] > 20_000
}
