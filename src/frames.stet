// Says where each frame is. A position is worked out from the frame's number alone, and never by
// adding up steps, so that a step of 220.5 samples (at 22,050 Hz) builds up no error.

pub const per_second = 100

// Samples per second, from one for each frame up to the most that a WAV header can hold.
pub type SampleRate = Int where per_second <= it < 1 << 32

// Whether `position` is the last sample that isn't after n hundredths of a second.
pub spec fn is_exact(position: Int, n: Int, rate: Int) -> Bool {
  position * 100 <= n * rate < (position + 1) * 100
}

// A frame before the first has a negative number.
pub fn position(n: Int, rate: SampleRate) -> Int {
  proved require (n * rate).abs() < 1 << 62
  claim is_exact(result, n, rate)

  (n * rate).floor_div(per_second)
}

// The number of frames whose positions are below `end`. For a recording's size, that's all of them.
pub fn count_before(end: Size, rate: SampleRate) -> Size {
  claim result * rate >= end * 100 > (result - 1) * rate

  (end * per_second).ceil_div(rate)
}
