import ./candidates { key_of }

test "the noisier a window is, the further it has to be above silence" {
  (cost, needed) = each((0, 200), (100, 260), (300, 380))
  var options = candidates.no_options
  (options[0], options[1]) = (key_of(8000, u16(cost)), key_of(6800, 500))
  expect doubted(options, [0, i16(needed + 1)], 400) == options
  expect doubted(options, [0, i16(needed)], 400)
    == [key_of(8000, u16(cost + 400)), key_of(6800, 900), no_key, no_key, no_key, no_key]
}
