// Brings a recording into the cache while the processor is busy with earlier samples. It changes no
// answer.

// This many samples fill a line of the cache.
pub const line_size = 32

// The samples from `at` up to `end` are still to be fetched.
pub data Lookahead { samples: [i16], at: Int = 0, end: Int = 0 }

// Fetches just two lines, since a burst of them would stall the processor.
pub inline fn Lookahead.advance(edit self) {
  @samples.prefetch(@at)
  @samples.prefetch(@at + line_size)
  @at = min(@at + 2 * line_size, @end)
}

// Fetches all that's left before `position`, for a caller that would have to wait for it anyway.
pub inline fn Lookahead.catch_up(edit self, position: Int) {
  while @at < min(position + line_size, @samples.size) {
    @samples.prefetch(@at)
    @at += line_size
  }
}
