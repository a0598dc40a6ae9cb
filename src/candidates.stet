// Finds the pitches that one frame might have. Each is a dip in the difference scores, measured
// against the average score of the shorter lags, as in YIN (de Cheveigné and Kawahara, 2002).
import ./band { Kept, Hertz }
import ./cents { Cents }
import ./frames { SampleRate }
import ./scores

// Costs are in thousandths. A dip's is about 0 if the sound repeats exactly, and 1000 for noise.
pub data Candidate { pitch: Cents, cost: u16 }

const most_candidates = 6
const worst_cost = 700

// What repeats after one period also repeats after two or three. So a dip that's no deeper than one
// at a higher pitch is probably its echo, and costs `echo_cost` more. That charge fades as the dip
// gets deeper than the other, and is gone when it leads by `echo_margin`.
const echo_cost = 160
const echo_margin = 80

// Where to look in a band. The window and the lags count the band's samples.
pub type Search { band_rate: F64, lowest: Cents, highest: Cents, window: Size, longest_lag: Size }

pub fn Search.new(rate: SampleRate, stride: Size, floor: Hertz, ceiling: Hertz) -> Search {
  require stride >= 1

  longest_period = rate.ceil_div(floor * stride)
  Search {
    band_rate: F64(rate) / F64(stride),
    lowest: cents.from_hz(F64(floor)),
    highest: cents.from_hz(F64(ceiling)),
    // A period and a half always holds a whole pulse. Sixteen samples fill a vector.
    window: (longest_period * 3 / 2).round_up(16),
    // A dip needs a score on each side of it.
    longest_lag: longest_period + 1,
  }
}

// The samples to compare for a frame, or none if it's too near an end of the recording.
pub fn Search.span(self, band: Kept, position: Size) -> [i16]? {
  size = @window + @longest_lag
  start = position / band.stride - size / 2
  if start >= 0 and start + size <= band.samples.size {
    band.samples[start..start + size]
  } else {
    none
  }
}

// Returns the span's candidates, with the likeliest first.
pub fn Search.candidates(self, span: [i16]) -> List<Candidate> {
  var found = @dips(scores.differences(span, @window))
  charge_echoes(edit found)
  found.sort_by(dip => dip.cost)

  // A whistle, or a voice above the ceiling, would otherwise be traced an octave or more too low.
  if found.first() is some(best) and best.pitch > @highest { return [] }
  found.retain(dip => @lowest <= dip.pitch <= @highest)
  found.truncate(most_candidates)
  found
}

// Returns the dips in order from the highest pitch down.
fn Search.dips(self, differences: [Int]) -> List<Candidate> {
  var found = List<Candidate>(), total = 0.0
  for lag in 1..differences.size - 1 {
    (before, here, after) = (differences[lag - 1], differences[lag], differences[lag + 1])
    total += F64(here)
    if here >= before or here > after { continue }

    // A period is seldom a whole number of samples, so take the bottom of a parabola through the
    // three scores. That's within half a sample of the lag, and may come out a little below 0.
    shift = F64(before - after) / F64(2 * (before - 2 * here + after))
    bottom = max(F64(here) - F64(before - after) * shift / 4.0, 0.0)
    cost = (1000.0 * bottom * F64(lag) / total).to_int() else panic("a dip follows a higher score")
    hz = @band_rate / (F64(lag) + shift)
    if cost <= worst_cost {
      found.push(Candidate { pitch: cents.from_hz(hz), cost: u16(cost) })
    }
  }

  found
}

fn charge_echoes(edit dips: [Candidate]) {
  var deepest: Int = (dips.first() else return).cost
  for edit dip in dips[1..] {
    lead = max(deepest - dip.cost, 0)
    deepest = min(deepest, Int(dip.cost))
    dip.cost += u16(echo_cost * max(echo_margin - lead, 0) / echo_margin)
  }
}
