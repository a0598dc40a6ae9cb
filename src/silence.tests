import random
import ./plain

test swing {
  [900]                => 0
  [900, 903, 898]      => 5
  [32_767, 0, -32_768] => 65_535
}

fn level(samples: [i16], position: Size, reach: Size) -> u16 {
  level_at(samples, position, reach, 0)
}

test level {
  [0, 0, 0, 50, -50, 50, -50], 2, 2 => 0
  [0, 0, 0, 50, -50, 50, -50], 3, 2 => 50
  [0, 0, 0, 50, -50, 50, -50], 4, 2 => 100
  [0, 0, 0, 50, -50, 50, -50], 6, 2 => 0
  [7], 0, 100                       => 0
}

// At 200 samples a second, with a reach of 1, this has a frame at each of these levels.
fn with_levels(levels: [u16]) -> List<i16> {
  List.filled_by(2 * levels.size, at => {
    if at % 2 == 1 { -32_768 } else { i16(Int(levels[at / 2]) - 32_768) }
  })
}

fn below_loudest(samples: [i16], rate: SampleRate, reach: Size, decibels: u8) -> u16 {
  lowered(loudest(samples, rate, reach), decibels)
}

test lowered {
  65_535, 0   => 65_535
  20_000, 6   => 10_023
  20_000, 20  => 2000
  20_000, 35  => 355
  65_535, 96  => 1
  65_535, 255 => 0
  0, 35       => 0
}

test "a level is lowered as the plain version lowers it" (level: u16) {
  for decibels in 0..256 {
    expect lowered(level, u8(decibels)) == plain.below_loudest([level; 8], u8(decibels))
  }
}

test "a knock doesn't raise the level of silence" {
  var levels = List.filled(40, u16(10))
  levels[5..13].fill(2000)
  levels[20..27].fill(60_000)
  expect below_loudest(with_levels(levels), 200, 1, 20) == 200
  expect below_loudest(with_levels(levels), 200, 1, 0) == 2000
  expect below_loudest(with_levels(levels[..7]), 200, 1, 20) == 0
}

test "the loudest level is the plain version's" (seed: u32) {
  var rng = random.new(seed), walk = 20
  levels = List.filled_by(rng.below(if rng.chance(0.9) { 60 } else { 900 }), _ => {
    walk = (walk + rng.between(-4, 5)).abs()
    u16(walk)
  })

  samples = with_levels(levels)
  found = List.filled_by(levels.size, n => plain.level_at(samples, 2 * n, 1))
  expect below_loudest(samples, 200, 1, 0) == plain.below_loudest(found, 0)
}

test "a frame's level, and whether it's sound, are the plain version's" (seed: u32) {
  var rng = random.new(seed)
  (offset, spread) = (rng.between(-33_000, 33_000), 1 << rng.below(17))
  samples = List.filled_by(rng.between(1, 200), _ => {
    i16((offset + rng.between(-spread, spread)).clamp(-32_768, 32_767))
  })

  (position, reach) = (rng.below(samples.size), rng.below(100))
  found = plain.level_at(samples, position, reach)
  expect level(samples, position, reach) == found and not is_sound(samples, position, reach, found)
  if reach == 0 { return }
  for limit in [u16(max(Int(found) - 1, 0)), found - found / 16, found / 4] {
    expect is_sound(samples, position, reach, limit)
      == plain.is_sound(samples, position, reach, limit)
  }
}

test "a pause is silence from a whole period on, and a voice's lull isn't" {
  size = each(9, 10, 11)
  samples =
    List.filled_by(60, at => if 20 <= at < 20 + size { i16(0) } else { i16(at % 2 * 2000 - 1000) })
  for at in 1..59 {
    expect is_sound(samples, at, 10, 64) == (size < 10 or not 20 <= at < 20 + size)
  }
}
