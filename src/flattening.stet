// Takes the mouth's resonances out of the band, which leaves the pulses of the voice. A formant
// that moves shifts the band's waveform, and one that's on a harmonic drowns the others, but
// neither moves the pulses.
//
// The band is cut into a piece for each frame. Each is filtered by the inverse of the resonances
// around it, which linear prediction finds (Markel, 1972). So a sample doesn't depend on which
// others are asked for, or on how many frames came before.
import math { tau }
import ./band { Band }
import ./frames { SampleRate }
import ./rows { lanes }

// How many samples each one is predicted from. That's enough for three formants and a slope.
const order = 8

// These keep the prediction from following single harmonics, and from raising what's very faint.
// Either would make mild creak seem to be a voice an octave down.
const blur_hz = 40.0
const noise_share = 0.003

// The band has little above four times its top pitch, so this many steps to that pitch's period are
// enough to hold its formants. With many more, the prediction would spend part of its order on the
// empty frequencies above them.
const steps_per_period = 8

// What's left is smoothed by a triangle, so that pulses which are a little uneven still match. It
// reaches this many sixteenths of the top pitch's period to each side, which is usually half a
// millisecond. So its response falls to 0 at about three times that pitch, which leaves even the
// highest voice some of its second harmonic.
const reach_sixteenths = 5
const widest_reach = 5
const tap_count = order + 2 * widest_reach - 1

// Item n is for a delay of n steps.
type Delays = [F64; order + 1]

// The band has more samples than its formants need, so the filter only takes every `step`th one.
// The formants are measured in `window_rows` rows of those.
pub type Flattener {
  pub readonly band: Band,
  rate: SampleRate,
  step: Size,
  piece_rows: Size,
  window_rows: Size,
  reach: Size,
  blur: Delays,
}
  where 1 <= step <= 3,
    1 <= piece_rows < 1 << 22,
    2 <= window_rows < 1 << 23,
    1 <= reach <= widest_reach
  claim @rate_divisor() <= @rate <= @piece_size() * @rate_divisor()

pub fn Flattener.new(band: Band, rate: SampleRate) -> Flattener {
  proved require frames.per_second * band.stride <= rate
  claim result.band == band

  step = (rate / (steps_per_period * band.top * band.stride)).clamp(1, 3)
  step_rate = rate / (step * band.stride)
  var blur = [0.0; order + 1]
  for delay in 0..order + 1 {
    angle = tau * blur_hz * F64(delay) / F64(step_rate)
    blur[delay] = (-0.5 * angle * angle).exp()
  }

  Flattener {
    band,
    rate,
    step,
    piece_rows: rate.ceil_div(lanes * frames.per_second * band.stride),
    // That's about two frames.
    window_rows: 2 * max((step_rate / frames.per_second + lanes / 2) / lanes, 1),
    reach: (reach_sixteenths * step_rate).ceil_div(16 * band.top).clamp(2, widest_reach),
    blur,
  }
}

// A piece lasts one frame, which is `rate` divided by this many of the band's samples. That's
// seldom a whole number, so a position is multiplied by `rate` first, and never drifts.
fn Flattener.rate_divisor(self) -> Size { frames.per_second * @band.stride }

// There's room for the longest piece.
fn Flattener.piece_size(self) -> Size { @piece_rows * lanes }

// A piece is made from the samples under it, and this many more on each side.
fn Flattener.margin(self) -> Size { @window_rows * (lanes / 2) * @step }

// A piece starts at its frame's sample of the band.
spec fn Flattener.start_of(self, piece: Int) -> Int { (piece * @rate).floor_div(@rate_divisor()) }
spec fn Flattener.piece_at(self, n: Int) -> Int { ((n + 1) * @rate_divisor() - 1).floor_div(@rate) }

// The band, and 0 beyond its ends.
spec fn Flattener.padded(self, recording: [i16], n: Int) -> Int {
  if 0 <= n < recording.size.ceil_div(@band.stride) { @band.sample(recording, n) } else { 0 }
}

spec fn Flattener.around(self, recording: [i16], piece: Int) -> [i16] {
  opaque

  spec first = @start_of(piece) - @margin()

  claim result.size == @piece_size() + 2 * @margin()
  claim every at, sample in result { sample == @padded(recording, first + at) }

  range_list(0, @piece_size() + 2 * @margin())
    .map(at => i16(@padded(recording, @start_of(piece) - @margin() + at)))
}

// Sample n of the pulses.
pub spec fn Flattener.sample(self, recording: [i16], n: Int) -> Int {
  opaque

  claim -32_768 <= result <= 32_767

  @flattened(@around(recording, @piece_at(n)))[n - @start_of(@piece_at(n))]
}

// Buffers that one call of `fill` leaves for the next to use again.
pub data Scratch { band: band.Scratch = band.Scratch {}, padded: List<i16> = [] }

// Fills `out` with the samples of the pulses, starting at number `from`.
pub fn Flattener.fill(self, recording: [i16], from: Size, edit out: [i16], edit scratch: Scratch) {
  require from < @band.size(recording) and from + out.size <= @band.size(recording)
  claim every n, sample in out { sample == @sample(recording, from + n) }

  // No piece that's needed starts further back than its own size.
  (size, margin) = (@piece_size(), @margin())
  first = from - size - margin
  @pad(recording, first, out.size + 2 * (size + margin), edit scratch)

  var done = 0
  while done < out.size {
    invariant 0 <= done <= out.size
      and every n in 0..done { out[n] == @sample(recording, from + n) }
    decreases out.size - done

    piece = ((from + done + 1) * @rate_divisor() - 1) / @rate
    start = piece * @rate / @rate_divisor()
    end = min((piece + 1) * @rate / @rate_divisor() - from, out.size)
    around = scratch.padded[start - margin - first..][..size + 2 * margin]
    found = @flattened(around)

    // Every sample up to `end` is in this piece, whose surroundings are the ones that `sample`
    // uses.
    prove around == @around(recording, piece)
    prove every n in done..end { @piece_at(from + n) == piece }
    out[done..end].copy_from(found[from + done - start..from + end - start])
    done = end
  }
}

// Leaves `count` samples of the padded band in `scratch`, starting at number `first`.
fn Flattener.pad(self, recording: [i16], first: Int, count: Size, edit scratch: Scratch) {
  proved require -count <= first and max(first, 0) < @band.size(recording)
  claim scratch.padded.size == count
  claim every n, sample in scratch.padded { sample == @padded(recording, first + n) }

  (start, end) = (max(first, 0), min(first + count, @band.size(recording)))
  scratch.padded.clear()
  scratch.padded.grow_to(count, 0)
  @band.fill(recording, start, edit scratch.padded[start - first..end - first], edit scratch.band)
}

// Returns the pulses of the piece that's in the middle of `around`.
simd fn Flattener.flattened(self, around: [i16]) -> List<i16> {
  require around.size == @piece_size() + 2 * @margin()
  claim result.size == @piece_size()

  var wave = List<F32>.filled(around.size, 0.0)
  var window = List<F32>.filled(@window_rows * lanes, 0.0)
  for at, edit value in wave { value = F32(around[at]) }
  for at, edit value in window { value = wave[@piece_size() / 2 + at * @step] }
  taps = @smoothed(inverse_filter(correlations(window), @blur))

  var out = List<i16>.filled(@piece_size(), 0)
  for row in 0..@piece_rows {
    latest = @margin() + row * lanes + (widest_reach - 1) * @step
    var sums = [F32(0.0); lanes]
    for delay in 0..tap_count {
      part = wave[latest - delay * @step..][..lanes]
      for k in 0..lanes { sums[k] += taps[delay] * part[k] }
    }

    edit pulses = out[row * lanes..][..lanes]
    for k in 0..lanes { pulses[k] = i16(sums[k].to_int_clamped(-32_768, 32_767)) }
  }

  out
}

// How well the wave matches itself at each delay, once it's tapered at both ends. The sums are of
// whole numbers, and so are exact in any order.
inline fn correlations(wave: [F32]) -> Delays {
  size = wave.size
  var tapered = List<F64>.filled(size + order, 0.0)
  scale = F32(2.0) / F32(size)
  for at, edit value in tapered[..size] {
    from_middle = (F32(i32.wrap(at)) + 0.5) * scale - 1.0
    height = 1.0 - from_middle * from_middle
    value = F64((wave[at] * height * height).round())
  }

  var sums = [[0.0; lanes / 2]; order + 1]
  for row in 0..size / (lanes / 2) {
    part = tapered[row * (lanes / 2)..][..lanes / 2 + order]
    for delay in 0..order + 1 {
      for k in 0..lanes / 2 { sums[delay][k] += part[k] * part[k + delay] }
    }
  }

  var totals = [0.0; order + 1]
  for delay in 0..order + 1 {
    for k in 0..lanes / 2 { totals[delay] += sums[delay][k] }
  }

  totals
}

// The filter that leaves what can't be predicted, as loud as the sound was. It's found by
// Levinson's recursion.
inline fn inverse_filter(exact: Delays, blur: Delays) -> Delays {
  var blurred = [0.0; order + 1], filter = [0.0; order + 1]
  for delay in 0..order + 1 { blurred[delay] = exact[delay] * blur[delay] }

  // The 1 keeps a piece of zeros from dividing by 0.
  var error = exact[0] * (1.0 + noise_share) + 1.0
  filter[0] = 1.0
  for size in 1..order + 1 {
    var missed = 0.0
    for delay in 0..size { missed += filter[delay] * blurred[size - delay] }
    (reflection, shorter) = (-missed / error, copy filter)
    for delay in 1..size + 1 { filter[delay] += reflection * shorter[size - delay] }
    error *= 1.0 - reflection * reflection
  }

  gain = (exact[0] / error).sqrt()
  for edit weight in filter { weight *= gain }
  filter
}

// The filter and the triangle in one. Tap `widest_reach - 1` is for a delay of 0.
inline fn Flattener.smoothed(self, filter: Delays) -> [F32; tap_count] {
  var sums = [0.0; tap_count], taps = [F32(0.0); tap_count]
  for at in 0..2 * widest_reach - 1 {
    height = F64(max(@reach - (at + 1 - widest_reach).abs(), 0))
    for delay in 0..order + 1 { sums[at + delay] += height * filter[delay] }
  }

  for at in 0..tap_count { taps[at] = F32(sums[at] / F64(@reach * @reach)) }
  taps
}
