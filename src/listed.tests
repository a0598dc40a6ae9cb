import random

test differences {
  [], 0                    => [0]
  [5, 7], 2                => [0]
  [1, 2, 4, 8], 2          => [0, 5, 45]
  [3, -3, 3, -3, 3, -3], 2 => [0, 72, 0, 72, 0]
  [32_767, -32_768], 1     => [0, 65_535 * 65_535]
}

test "scores match the plain version on any samples" (span: List<i16>, pick: u8) {
  window = Int(pick) % (span.size + 1)
  expect differences(span, window) == plain.differences(span, window)
}

test "scores match the plain version on loud noise" (seed: u32, window: u8, longest: u8) {
  var rng = random.new(seed)
  size = 3 * Int(window)
  span = List.filled_by(size + longest % 40, _ => i16.wrap(rng.next()))
  expect differences(span, size) == plain.differences(span, size)
}

// These have the largest products of each byte, at the edges of a vector and of a block.
test "scores match the plain version on clipped sound" {
  extremes: [i16; 4] = [-32_768, 32_767, -32_513, -1]
  even = extremes[each(0..4)]
  odd = extremes[each(0..4)]
  window = each(15, 16, 17, 255, 256, 257, 258, 512, 1025)
  span = List.filled_by(window + 3, at => if at % 2 == 0 { even } else { odd })
  expect differences(span, window) == plain.differences(span, window)
}
