// Keeps hum that's below the level of silence from passing for a voice. An "s" is loud, but may
// leave nothing in the band except the room's hum, and enough hiss to lift that over the level.
import ./candidates { Options, Range, cost_of, most_candidates, no_key }
import ./dips { are_valid }
import ./silence

// Hiss that gives hum a cost of 100 adds up to about 300 thousandths to its swing.
const swing_per_cost = 3

// That's what a frame costs with no pitch. So a faint frame needs its pulses to speak for it, and
// those of hum are lost in the hiss.
const doubt_cost = 400

// Returns a window's candidates, which cost more if what repeats in it may be no louder than
// silence.
pub fn doubted(options: Options, window: [i16], silent_swing: u16) -> Options {
  require not window.is_empty()
  claim every range: Range {
    if are_valid(options, range) { are_valid(result, range) }
  }

  claim if options == candidates.no_options { result == options }

  if options[0] == no_key { return options }
  needed = Int(silent_swing) * (1000 + swing_per_cost * Int(cost_of(options[0]))) / 1000
  if u16.of(needed) is some(level) and silence.is_above(window, level) { return options }

  var dearer = candidates.no_options
  for rank in 0..most_candidates { dearer[rank] = candidates.dearer(options[rank], doubt_cost) }
  dearer
}
