// Takes the mouth's resonances out of the band, which leaves the pulses of the voice. A formant
// that moves shifts the band's waveform, and one that's on a harmonic drowns the others, but
// neither moves the pulses.
//
// The band is thinned out and cut into pieces of about 10 ms. Each piece is filtered by the inverse
// of the resonances around it, which linear prediction finds (Markel, 1972). The pieces are counted
// from the start of the recording, so a sample doesn't depend on which others are asked for.
import math { tau }
import ./band { Band, Hertz }
import ./frames { SampleRate }
import ./rows { lanes }

// How many samples each one is predicted from. That's enough for three formants and a slope.
const order = 8

// These keep the prediction from following single harmonics, and from raising what's very faint.
// Either would make mild creak seem to be a voice an octave down.
const blur_hz = 40.0
const noise_share = 0.003

// What's left is smoothed by a triangle, so that pulses which are a little uneven still match.
const widest_reach = 5
const tap_count = order + 2 * widest_reach - 1

// Item n is for a delay of n samples.
type Delays = [F64; order + 1]

// Sample n of the pulses is at sample `n * step` of the band.
pub type Flattener { pub readonly step: Size, piece_rows: Size, reach: Size, blur: Delays }
  where 1 <= step <= 3, 1 <= piece_rows < 1 << 22, 1 <= reach <= widest_reach

pub fn Flattener.new(band_rate: SampleRate, ceiling: Hertz) -> Flattener {
  top = max(ceiling, 600)
  step = (band_rate / (8 * top)).clamp(1, 3)
  rate = band_rate / step
  var blur = [0.0; order + 1]
  for delay in 0..order + 1 {
    angle = tau * blur_hz * F64(delay) / F64(rate)
    blur[delay] = (-0.5 * angle * angle).exp()
  }

  Flattener {
    step,
    piece_rows: max((rate / 100 + lanes / 2) / lanes, 1),
    reach: (5 * rate).ceil_div(16 * top).clamp(2, widest_reach),
    blur,
  }
}

fn Flattener.piece_size(self) -> Size { @piece_rows * lanes }

// A piece is made from the samples under it, and this many more on each side.
fn Flattener.margin(self) -> Size { @piece_size() / 2 + lanes }

// The band at every `step`th sample, and 0 beyond its ends.
spec fn Flattener.thinned(self, band: Band, recording: [i16], n: Int) -> Int {
  if 0 <= n * @step < recording.size.ceil_div(band.stride) {
    band.sample(recording, n * @step)
  } else {
    0
  }
}

spec fn Flattener.around(self, band: Band, recording: [i16], piece: Int) -> [i16] {
  opaque

  spec first = piece * @piece_size() - @margin()

  claim result.size == @piece_size() + 2 * @margin()
  claim every at, sample in result { sample == @thinned(band, recording, first + at) }

  range_list(0, @piece_size() + 2 * @margin())
    .map(at => i16(@thinned(band, recording, piece * @piece_size() - @margin() + at)))
}

// Sample n of the pulses.
pub spec fn Flattener.sample(self, band: Band, recording: [i16], n: Int) -> Int {
  opaque

  claim -32_768 <= result <= 32_767

  piece = n.floor_div(@piece_size())
  @flattened(@around(band, recording, piece))[n.floor_mod(@piece_size())]
}

// Buffers that one call of `fill` leaves for the next to use again.
pub data Scratch {
  band: band.Scratch = band.Scratch {},
  whole: List<i16> = [],
  thin: List<i16> = [],
}

// Fills `out` with the samples of the pulses, starting at number `from`.
pub fn Flattener.fill(
  self,
  band: Band,
  recording: [i16],
  from: Size,
  edit out: [i16],
  edit scratch: Scratch,
) {
  require from * @step < band.size(recording)
  claim every n, sample in out { sample == @sample(band, recording, from + n) }

  (size, margin) = (@piece_size(), @margin())
  (first, end) = (from / size, (from + out.size).ceil_div(size))
  @thin_out(band, recording, first * size - margin, (end - first) * size + 2 * margin, edit scratch)
  for piece in first..end {
    found = @flattened(scratch.thin[(piece - first) * size..][..size + 2 * margin])
    start = piece * size - from
    (low, high) = (max(start, 0), min(start + size, out.size))
    out[low..high].copy_from(found[low - start..high - start])
  }
}

// Leaves `count` samples of the thinned band in `scratch.thin`, starting at number `first`.
simd fn Flattener.thin_out(
  self,
  band: Band,
  recording: [i16],
  first: Int,
  count: Size,
  edit scratch: Scratch,
) {
  proved require -count <= first and max(first, 0) * @step < band.size(recording)
  claim scratch.thin.size == count
  claim every n, sample in scratch.thin { sample == @thinned(band, recording, first + n) }

  (start, end) = (max(first, 0), min(first + count, band.size(recording).ceil_div(@step)))
  scratch.whole.grow_to((end - start) * @step, 0)
  edit whole = scratch.whole[..(end - start) * @step]
  band.fill(recording, start * @step, edit whole, edit scratch.band)

  scratch.thin.clear()
  scratch.thin.grow_to(count, 0)
  for n, edit sample in scratch.thin[start - first..end - first] { sample = whole[n * @step] }
}

// Returns the pulses of the piece that's in the middle of `around`.
simd fn Flattener.flattened(self, around: [i16]) -> List<i16> {
  require around.size == @piece_size() + 2 * @margin()
  claim result.size == @piece_size()

  var wave = List<F32>.filled(around.size, 0.0)
  for at, edit value in wave { value = F32(around[at]) }
  taps = @smoothed(inverse_filter(correlations(wave[lanes..wave.size - lanes]), @blur))

  var out = List<i16>.filled(@piece_size(), 0)
  for row in 0..@piece_rows {
    part = wave[@margin() + row * lanes + widest_reach - tap_count..][..tap_count + lanes - 1]
    var sums = [F32(0.0); lanes]
    for delay in 0..tap_count {
      for k in 0..lanes { sums[k] += taps[delay] * part[tap_count - 1 - delay + k] }
    }

    edit pulses = out[row * lanes..][..lanes]
    for k in 0..lanes { pulses[k] = i16(sums[k].to_int_clamped(-32_768, 32_767)) }
  }

  out
}

// How well the wave matches itself at each delay, once it's tapered at both ends. The sums are of
// whole numbers, and so are exact in any order.
inline fn correlations(wave: [F32]) -> Delays {
  size = wave.size / lanes * lanes
  var tapered = List<F64>.filled(size + order, 0.0)
  scale = F32(2.0) / F32(size)
  for at, edit value in tapered[..size] {
    from_middle = (F32(i32.wrap(at)) + 0.5) * scale - 1.0
    height = 1.0 - from_middle * from_middle
    value = F64((wave[at] * height * height).round())
  }

  var sums = [[0.0; lanes / 2]; order + 1]
  for row in 0..size / (lanes / 2) {
    part = tapered[row * (lanes / 2)..][..lanes / 2 + order]
    for delay in 0..order + 1 {
      for k in 0..lanes / 2 { sums[delay][k] += part[k] * part[k + delay] }
    }
  }

  var totals = [0.0; order + 1]
  for delay in 0..order + 1 {
    for k in 0..lanes / 2 { totals[delay] += sums[delay][k] }
  }

  totals
}

// The filter that leaves what can't be predicted, as loud as the sound was. It's found by
// Levinson's recursion.
inline fn inverse_filter(exact: Delays, blur: Delays) -> Delays {
  var blurred = [0.0; order + 1], filter = [0.0; order + 1]
  for delay in 0..order + 1 { blurred[delay] = exact[delay] * blur[delay] }

  // The 1 keeps a piece of zeros from dividing by 0.
  var error = exact[0] * (1.0 + noise_share) + 1.0
  filter[0] = 1.0
  for size in 1..order + 1 {
    var missed = 0.0
    for delay in 0..size { missed += filter[delay] * blurred[size - delay] }
    (reflection, shorter) = (-missed / error, copy filter)
    for delay in 1..size + 1 { filter[delay] += reflection * shorter[size - delay] }
    error *= 1.0 - reflection * reflection
  }

  gain = (exact[0] / error).sqrt()
  for edit weight in filter { weight *= gain }
  filter
}

// The filter and the triangle in one. Tap `widest_reach - 1` is for a delay of 0.
inline fn Flattener.smoothed(self, filter: Delays) -> [F32; tap_count] {
  var sums = [0.0; tap_count], taps = [F32(0.0); tap_count]
  for at in 0..2 * widest_reach - 1 {
    height = F64(max(@reach - (at + 1 - widest_reach).abs(), 0))
    for delay in 0..order + 1 { sums[at + delay] += height * filter[delay] }
  }

  for at in 0..tap_count { taps[at] = F32(sums[at] / F64(@reach * @reach)) }
  taps
}
