// Keeps hum that's below the level of silence from passing for a voice. An "s" is loud, but may
// leave nothing in the band except the room's hum, and enough hiss to lift that over the level.
//
// This goes by loudness, so it's only for the band. How loud the pulses are says little about the
// sound.
import ./candidates { Options, Range, cost_of, most_candidates, no_key }
import ./dips { are_valid }
import ./path
import ./silence

// Hiss that gives hum a cost of 100 adds up to about 300 thousandths to its swing.
const swing_per_cost = 3

// A faint frame costs no less than it would with no pitch. So it needs its pulses to speak for it,
// and those of hum are lost in the hiss.
const doubt_cost = path.unvoiced_cost

// The band has half of the recording's amplitude.
inline fn level_in_band(silence_swing: u16) -> u16 { silence_swing / 2 }

// Whether a span of the band is louder than silence. If it isn't, its frame has no candidates.
pub inline fn is_audible(span: [i16], silence_swing: u16) -> Bool {
  require not span.is_empty()

  silence.is_above(span, level_in_band(silence_swing))
}

// Returns a window's candidates, which cost more if what repeats in it may be no louder than
// silence.
pub fn doubted(options: Options, window: [i16], silence_swing: u16) -> Options {
  require not window.is_empty()
  claim every range: Range {
    if are_valid(options, range) { are_valid(result, range) }
  }

  claim if options == candidates.no_options { result == options }

  if options[0] == no_key { return options }
  thousandths = 1000 + swing_per_cost * Int(cost_of(options[0]))
  needed = Int(level_in_band(silence_swing)) * thousandths / 1000
  if u16.of(needed) is some(level) and silence.is_above(window, level) { return options }

  var dearer = candidates.no_options
  for rank in 0..most_candidates { dearer[rank] = candidates.dearer(options[rank], doubt_cost) }
  dearer
}
