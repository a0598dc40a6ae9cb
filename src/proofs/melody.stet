// Lemmas about medians. The code finds a rank by counting, so they relate sorting to counts.
part of melody

spec fn count_up_to(values: [Int], limit: Int) -> Int { values.count(value => value <= limit) }

proof fn ranks_count(values: [Int], rank: Int, limit: Int) {
  require 0 <= rank < values.size
  claim (ranked(values, rank) <= limit) == (count_up_to(values, limit) > rank)

  sorted = values.sorted()
  sorted_counts(sorted, rank, limit)
}

proof fn sorted_counts(sorted: [Int], rank: Int, limit: Int) {
  require 0 <= rank < sorted.size
  require every j in 0..sorted.size {
    every i in 0..j { sorted[i] <= sorted[j] }
  }

  claim (sorted[rank] <= limit) == (count_up_to(sorted, limit) > rank)
}

pub proof fn median_is_between(values: [Int]) {
  require values.size > 0
  claim any value in values { value <= median_of(values) }
  claim any value in values { value >= median_of(values) }
}

// The row has the lowest of the values in order, and then `i32.max_value()` in any lanes left.
spec fn holds_lowest(row: [i32; lanes], values: [Int]) -> Bool {
  every k in 0..lanes {
    every limit in -32_769..32_768 { (row[k] <= limit) == (count_up_to(values, limit) > k) }
  }
}

proof fn lowest_are_ranked(row: [i32; lanes], values: [Int], rank: Int) {
  require 0 <= rank < min(values.size, lanes), holds_lowest(row, values)
  require every value in values { -32_768 <= value < 32_768 }
  claim row[rank] == ranked(values, rank)

  ranks_count(values, rank, ranked(values, rank))
  ranks_count(values, rank, ranked(values, rank) - 1)
}

// The same pitches in a low voice and in a high one have the same melody.
pub proof fn moves_with_points(
  was: Melody,
  now: Melody,
  before: [Point],
  after: [Point],
  min_change: Int,
  interval: Int,
) {
  require before.size <= 1 << 48, are_moved(before, after, interval)
  require is_melody_of(was, before, min_change), is_melody_of(now, after, min_change)
  claim is_moved_melody(was, now, interval)

  (size, third) = (before.size, (before.size + 1) / 3)
  median_moves(pitches_of(before[..third]), pitches_of(after[..third]), interval)
  median_moves(
    pitches_of(before[third..size - third]),
    pitches_of(after[third..size - third]),
    interval,
  )
  median_moves(pitches_of(before[size - third..]), pitches_of(after[size - third..]), interval)

  // The peak and the trough stay on the same frames.
  extreme_moves(was.peak, now.peak, before, after, 1, interval)
  extreme_moves(was.trough, now.trough, before, after, -1, interval)
}

proof fn extreme_moves(
  was: Point,
  now: Point,
  before: [Point],
  after: [Point],
  sign: Int,
  interval: Int,
) {
  require are_moved(before, after, interval), sign == 1 or sign == -1
  require is_extreme(was, before, sign), is_extreme(now, after, sign)
  claim is_moved(was, now, interval)
}

proof fn median_moves(before: [Int], after: [Int], interval: Int) {
  require after.size == before.size > 0, every n, value in after { value == before[n] + interval }
  claim median_of(after) == median_of(before) + interval

  rank_moves(before, after, interval, (before.size - 1) / 2)
  rank_moves(before, after, interval, before.size / 2)
}

proof fn rank_moves(before: [Int], after: [Int], interval: Int, rank: Int) {
  require 0 <= rank < before.size, after == before.map(value => value + interval)
  claim ranked(after, rank) == ranked(before, rank) + interval

  found = ranked(before, rank)
  prove every limit in found - 1..=found {
    (ranked(after, rank) <= limit + interval) == (found <= limit)
  } by {
    ranks_count(before, rank, limit)
    ranks_count(after, rank, limit + interval)
  }
}

// Saying everything twice, in any order, leaves a median where it was.
pub proof fn median_ignores_a_second_copy(once: [Int], twice: [Int]) {
  require once.size > 0, is_permutation(twice, once + once)
  claim median_of(twice) == median_of(once)

  rank_doubles(once, twice, once.size - 1)
}

proof fn rank_doubles(once: [Int], twice: [Int], rank: Int) {
  require 0 <= rank < twice.size, is_permutation(twice, once + once)
  claim ranked(twice, rank) == ranked(once, rank / 2)

  found = ranked(once, rank / 2)
  prove every limit in found - 1..=found { (ranked(twice, rank) <= limit) == (found <= limit) } by {
    ranks_count(once, rank / 2, limit)
    ranks_count(twice, rank, limit)
  }
}
