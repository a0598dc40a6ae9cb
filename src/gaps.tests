fn joined(pitches: List<u16?>) -> List<Int?> {
  List.filled_by(pitches.size, n => join(pitches, n)?.pitch)
}

test "a gap's frames are on the line between its neighbors, rounded down either way" {
  expect joined([0, none, none, 100]) == [none, 33, 66, none]
  expect joined([100, none, none, 0]) == [none, 66, 33, none]
  expect join([7, 0, none, 100, 7], 2) == Join { before: 1, after: 3, pitch: 50 }
}

test "a gap of up to four frames is joined, and no frame of a longer one" {
  size = each(1..=9)
  found = joined([some(u16(900))] + List.filled(size, none) + [some(u16(900))])
  expect found[1..=size] == List.filled(size, if size <= 4 { some(900) } else { none })
}

test "a gap isn't joined across 600 cents, up or down" {
  expect joined([0, none, 599, none, 0]) == [none, 299, none, 299, none]
  expect joined([0, none, 600, none, 0]) == List.filled(5, none)
}

test "the frames before the first voiced one, and after the last, are in no gap" {
  expect joined([none, none, 0, none, none]) == List.filled(5, none)
  expect joined([none]) == List.filled(1, none)
}
