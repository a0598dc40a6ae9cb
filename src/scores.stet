// Compares a window of samples with delayed copies of itself. This is the package's hot loop.

// A sample times a byte is under 2^23 in size, so this many products can be added in 32 bits.
const block_size = 256

// Returns a score for each lag from 0 to `span.size - window`: the sum of the squared differences
// between a window and the one that's `lag` samples later. A score near 0 means that the sound
// repeats after that lag. Each pair of windows is centered in the span, so that every lag measures
// the same moment.
//
// The sum of (a - b)^2 is that of a^2 + b^2 - 2ab. The squares come from running totals, which
// leaves a dot product. That would overflow 32-bit lanes, so one side is split into its two bytes.
pub simd fn differences(span: [i16], window: Size) -> List<Int> {
  require window <= span.size < 1 << 29
  tested claim same as plain_differences

  high_bytes = span.map(sample => sample >> 8)
  low_bytes = span.map(sample => sample & 255)
  energy = running_energy(span)
  longest = span.size - window

  var scores = List.filled(longest + 1, 0)
  for lag in 0..=longest {
    early = (longest - lag) / 2
    late = early + lag
    product = dot(
      high_bytes[early..early + window],
      low_bytes[early..early + window],
      span[late..late + window],
    )

    squares = energy[early + window] - energy[early] + energy[late + window] - energy[late]
    scores[lag] = squares - 2 * product
  }

  scores
}

// What `differences` has to return. Only tests call it.
pub fn plain_differences(span: [i16], window: Size) -> List<Int> {
  require window <= span.size < 1 << 29

  longest = span.size - window
  List.filled_by(longest + 1, lag => {
    start = (longest - lag) / 2
    var score = 0
    for at in start..start + window {
      difference = Int(span[at]) - Int(span[at + lag])
      score += difference * difference
    }

    score
  })
}

// Item n of the result is the sum of the squares of the first n samples.
fn running_energy(span: [i16]) -> List<Int> {
  var energy = List.filled(span.size + 1, 0), total = 0
  for at, sample in span {
    total += Int(sample) * Int(sample)
    energy[at + 1] = total
  }

  energy
}

// The dot product of `others` with the samples that have these bytes.
inline fn dot(high_bytes: [i16], low_bytes: [i16], others: [i16]) -> Int {
  require high_bytes.size == others.size, low_bytes.size == others.size

  var total = 0
  for start in 0..others.size by block_size {
    // These sums never wrap (see block_size). `+%` only leaves out the overflow test, which would
    // keep the loop from becoming multiply-add instructions.
    var high: i32 = 0, low: i32 = 0
    for at in start..min(start + block_size, others.size) {
      high +%= i32(high_bytes[at]) * i32(others[at])
      low +%= i32(low_bytes[at]) * i32(others[at])
    }

    total += Int(high) * 256 + Int(low)
  }

  total
}
