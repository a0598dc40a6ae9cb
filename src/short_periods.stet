// Allows for a period that has few samples, where the sample rate is low for the ceiling. It's too
// coarsely sampled to match as well as its echoes do, and would be traced an octave down.
import ./candidates { Options, Range, cost_of, no_key, offer, pitch_of }
import ./cents
import ./dips { is_from }

// The allowance is only made if the ceiling's period has fewer samples than this.
const ample_period = 13.0

// A period of fewer samples than this is short, and may cost this much more than a longer one.
const short_period = 17.0
const allowance = 140

// If a short period is within the allowance of the likeliest, the longer ones cost that much more.
pub inline fn allowed_for(heard: Options, range: Range) -> Options {
  claim every key in result { key == no_key or is_from(heard, key) }

  if heard[0] == no_key or range.band_rate >= ample_period * cents.to_hz(range.highest) {
    return heard
  }

  var highest: u16 = 0
  for key in heard {
    if cost_of(key) < Int(cost_of(heard[0])) + allowance { highest = max(highest, pitch_of(key)) }
  }

  if highest <= cents.nearest(range.band_rate / short_period) { return heard }
  var options = candidates.no_options
  for key in heard {
    charged = if pitch_of(key) < highest { candidates.dearer(key, allowance) } else { key }
    if charged != no_key {
      offer(edit options, pitch_of(charged), cost_of(charged), range)
    }
  }

  options
}
