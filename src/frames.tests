fn positions(size: Size, rate: SampleRate) -> List<Int> {
  List.filled_by(count_before(size, rate), n => position(n, rate))
}

test positions {
  0, 16_000   => []
  1, 16_000   => [0]
  320, 16_000 => [0, 160]
  321, 16_000 => [0, 160, 320]
  900, 22_050 => [0, 220, 441, 661, 882]
}

test "every hundredth frame of an hour is on a whole second" {
  rate = each(8000, 11_025, 22_050, 44_100, 48_000, 44_101)
  all = positions(3600 * rate, rate)
  expect all.size == 360_000
  for second in 0..3600 { expect all[second * 100] == second * rate }
}
