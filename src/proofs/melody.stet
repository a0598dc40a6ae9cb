// Lemmas about medians. The code finds a rank by counting, so they relate sorting to counts.
part of melody

spec fn count_up_to(values: [Int], limit: Int) -> Int { values.count(value => value <= limit) }

proof fn ranks_count(values: [Int], rank: Int, limit: Int) {
  require 0 <= rank < values.size
  claim (ranked(values, rank) <= limit) == (count_up_to(values, limit) > rank)

  sorted = values.sorted()
  prove count_up_to(values, limit) == count_up_to(sorted, limit)
  sorted_counts(sorted, rank, limit)
  unfold ranked(values, rank)
}

proof fn sorted_counts(sorted: [Int], rank: Int, limit: Int) {
  require 0 <= rank < sorted.size
  require every j in 0..sorted.size {
    every i in 0..j { sorted[i] <= sorted[j] }
  }

  claim (sorted[rank] <= limit) == (count_up_to(sorted, limit) > rank)

  if sorted[rank] <= limit {
    prove count_up_to(sorted[..rank + 1], limit) == rank + 1
  } else {
    prove count_up_to(sorted[rank..], limit) == 0
  }
}

proof fn ranked_is_a_value(values: [Int], rank: Int) {
  require 0 <= rank < values.size
  claim values.has(ranked(values, rank))

  unfold ranked(values, rank)
}

pub proof fn median_is_between(values: [Int]) {
  require values.size > 0
  claim any value in values { value <= median_of(values) }
  claim any value in values { value >= median_of(values) }

  ranked_is_a_value(values, (values.size - 1) / 2)
  ranked_is_a_value(values, values.size / 2)
  unfold median_of(values)
}

// The row has the lowest of the values in order, and then `i32.max_value()` in any lanes left.
spec fn holds_lowest(row: [i32; lanes], values: [Int]) -> Bool {
  every k in 0..lanes {
    every limit in -32_769..32_768 { (row[k] <= limit) == (count_up_to(values, limit) > k) }
  }
}

proof fn inserting_keeps_lowest(before: [i32; lanes], after: [i32; lanes], values: [Int], at: Int) {
  require 0 <= at < values.size, values[at] >= -32_768, holds_lowest(before, values[..at])
  require after[0] == min(before[0], values[at])
  require every k in 1..lanes { after[k] == min(before[k], max(before[k - 1], values[at])) }
  claim holds_lowest(after, values[..at + 1])

  prove every limit in -32_769..32_768 {
    count_up_to(values[..at + 1], limit)
      == count_up_to(values[..at], limit) + Int(values[at] <= limit)
  }
}

proof fn lowest_are_ranked(row: [i32; lanes], values: [Int], rank: Int) {
  require 0 <= rank < min(values.size, lanes), holds_lowest(row, values)
  require every value in values { -32_768 <= value < 32_768 }
  claim row[rank] == ranked(values, rank)

  ranked_is_a_value(values, rank)
  ranks_count(values, rank, ranked(values, rank))
  ranks_count(values, rank, ranked(values, rank) - 1)
}
