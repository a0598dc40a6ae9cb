// Brings a recording into the cache while the processor is busy with earlier samples. It changes no
// answer.

// This many samples fill a line of the cache.
pub const line_size = 32

// A sample's number, which may be some way outside the recording.
type Position = Int where -(1 << 60) <= it <= 1 << 60

// The samples from `at` up to `end` are still to be fetched.
pub data Lookahead { samples: [i16], at: Position = 0, end: Position = 0 }

// Fetches just two lines, since a burst of them would stall the processor.
pub inline fn Lookahead.advance(edit self) {
  @samples.prefetch(@at)
  @samples.prefetch(@at + line_size)
  @at = min(@at + 2 * line_size, @end)
}

// Fetches all that's left before `position`, for a caller that would have to wait for it anyway.
pub inline fn Lookahead.catch_up(edit self, position: Position) {
  while @at < min(position + line_size, @samples.size) {
    @samples.prefetch(@at)
    @at += line_size
  }
}
