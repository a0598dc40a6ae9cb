// Keeps the band of a recording that carries its pitch. Hiss above the band and wind below it both
// hide the repetition, and without the hiss far fewer samples are needed.
import ./frames { SampleRate }

// A limit for the search, within the range of human hearing.
pub type Hertz = Int where 20 <= it <= 20_000

// Sample n of a band is centered on sample `n * stride` of the recording. The band has half of the
// recording's amplitude, which leaves room for the filter to overshoot without clipping.
pub data Band { samples: List<i16>, stride: Size } where stride >= 1

pub fn of(recording: [i16], rate: SampleRate, floor: Hertz, ceiling: Hertz) -> Band {
  // A low ceiling doesn't narrow the band, since a telephone leaves only the higher harmonics.
  top = max(ceiling, 600)
  stride = max(rate / (16 * top), 1)

  // A triangle's response falls from 1, at 0 Hz, to 0 at the sample rate divided by its reach.
  var samples = averaged(recording, rate.ceil_div(5 * top), stride)
  rumble = averaged(samples, rate.ceil_div(2 * floor * stride), 1)
  for at, edit sample in samples { sample = i16((Int(sample) - Int(rumble[at])) / 2) }

  Band { samples, stride }
}

// Returns a weighted average around every `stride`th sample. The weights are a triangle that falls
// to 0 at `reach` samples to each side, so nothing is delayed. The first and last samples stand in
// for those beyond the ends.
fn averaged(samples: [i16], reach: Size, stride: Size) -> List<i16> {
  require 1 <= reach < 1 << 23, stride >= 1

  var averages = List<i16>()
  first = samples.first() else return averages
  last = samples.size - 1
  weight = reach * reach
  averages.reserve(samples.size.ceil_div(stride))

  // A triangle bends in only three places, so moving it one sample along takes only three samples.
  var total = weight * first, slope = 0, next_kept = 0
  for center in -reach..samples.size {
    if center == next_kept {
      averages.push(i16(total / weight))
      next_kept += stride
    }

    behind = Int(samples[max(center - reach, 0)])
    ahead = Int(samples[min(center + reach, last)])
    slope += behind - 2 * Int(samples[max(center, 0)]) + ahead
    total += slope
  }

  averages
}
