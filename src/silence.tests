test swing {
  [900]                => 0
  [900, 903, 898]      => 5
  [32_767, 0, -32_768] => 65_535
}

test level_at {
  [0, 0, 0, 50, -50, 50, -50], 2, 2 => 0
  [0, 0, 0, 50, -50, 50, -50], 3, 2 => 50
  [0, 0, 0, 50, -50, 50, -50], 4, 2 => 100
  [0, 0, 0, 50, -50, 50, -50], 6, 2 => 0
  [7], 0, 100                       => 0
}

test "a knock doesn't raise the level of silence" {
  var levels = List.filled(40, u16(10))
  levels[5..13].fill(2000)
  levels[20..27].fill(60_000)
  expect below_loudest(levels, 20) == 200
  expect below_loudest(levels, 0) == 2000
  expect below_loudest(levels[..7], 20) == 0
}
