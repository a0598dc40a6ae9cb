// Weighs the candidates that were found in the band against those that were found in its pulses.
// The band holds up better in noise and in a hoarse voice. The pulses aren't misled by the
// formants.
//
// A candidate with no match in the other search is matched with `no_key`, whose cost is above every
// limit here.
import ./candidates { Key, Options, Range, cost_of, no_key, offer, pitch_of }
import ./dips { is_from }

// Two candidates are the same one if they're within this many cents. A formant that moves fast can
// shift the band's about this far.
const same_cents = 150

// The pulses give a candidate its pitch if they cost less than `fair_cost`, and less than
// `noise_margin` more than the band does. Otherwise they're mostly noise.
const fair_cost = 400
const noise_margin = 100

// From 300 Hz up, a formant may be on the first harmonic. The band then repeats well however it's
// shifted, so its cost counts this many times over.
const high_pitch = 9875
const high_factor = 4

// The band's pitch stands if the pulses' is within this many cents, since it evens out their
// jitter.
const jitter_cents = 10

// The likeliest pitch pays this on its cost in the pulses, so that it doesn't outbid a higher one.
const surcharge = 40

// Pulses that cost less than `clear_cost` show that a higher pitch is an overtone, if it costs at
// least `unheard_cost` in them. They can't overrule one that's `clear_factor` times clearer.
const clear_cost = 150
const unheard_cost = 600
const clear_factor = 8

// An overtone costs at least this much more than the pulses' likeliest pitch. It isn't ruled out,
// since creak can look the same for a while, and the path should be able to hold its pitch there.
const overtone_cost = 100

// Returns a frame's candidates, given the band's as `heard`. The overtones of a voice that's under
// the floor are left out, since the path would have nothing better to choose.
pub inline fn weighed(heard: Options, pulses: Options, range: Range) -> Options {
  claim every key in result { key == no_key or is_from(heard, key) or is_from(pulses, key) }

  if heard[0] == no_key or pulses[0] == no_key { return heard }

  var options = candidates.no_options
  best = pulses[0]
  if match_in(heard, best) == no_key and cost_of(best) < fair_cost {
    offer(edit options, pitch_of(best), cost_of(best) + surcharge, range)
  }

  // If every candidate is an overtone, this is the pitch of `no_key`, and nothing uses it.
  lead = pitch_of(heard.first_where(key => not is_overtone(key, pulses)) else no_key)
  for key in heard {
    if key == no_key { break }
    (pitch, cost, pulse) = (pitch_of(key), cost_of(key), match_in(pulses, key))
    if not is_overtone(key, pulses) {
      offer(edit options, better_pitch(key, pulse), better_cost(key, pulse, lead), range)
    } else if pitch_of(best) >= range.lowest {
      offer(edit options, pitch, max(cost, cost_of(best) + overtone_cost), range)
    }
  }

  options
}

// A formant can make one harmonic so loud that the band nearly repeats at that harmonic's period.
// The pulses don't. In creak they do, since every second pulse is only weaker. A pitch with no
// match in the pulses counts as unheard, by the cost of `no_key`.
inline fn is_overtone(key: Key, pulses: Options) -> Bool {
  cost_of(pulses[0]) < min(clear_cost, clear_factor * Int(cost_of(key)))
    and pitch_of(key) > pitch_of(pulses[0])
    and cost_of(match_in(pulses, key)) >= unheard_cost
}

// `pulse` is the pulses' match for a key of the band's. If it's `no_key`, it's too dear to be fair.
inline fn better_pitch(key: Key, pulse: Key) -> u16 {
  factor = if pitch_of(key) >= high_pitch { high_factor } else { 1 }
  is_fair = cost_of(pulse) < min(factor * Int(cost_of(key)) + noise_margin, fair_cost)
  pitch_of(if is_fair and interval(pulse, key) > jitter_cents { pulse } else { key })
}

// `lead` is the band's likeliest pitch that isn't an overtone. The pulses never speak for a lower
// one, since they make more of creak than the band does. If `pulse` is `no_key`, its price is too
// high to matter, and the band's cost stands.
inline fn better_cost(key: Key, pulse: Key, lead: u16) -> u16 {
  if pitch_of(key) < lead { return cost_of(key) }
  price = Int(cost_of(pulse)) + if pitch_of(key) == lead { surcharge } else { 0 }
  u16(min(price, Int(cost_of(key))))
}

inline fn interval(a: Key, b: Key) -> u32 { (i32(pitch_of(a)) - i32(pitch_of(b))).abs() }

// The likeliest of the options that's the same candidate as `key`, or else `no_key`.
inline fn match_in(options: Options, key: Key) -> Key {
  claim result == no_key or options.has(result)

  var found = no_key
  for other in options {
    found = max(found, if interval(other, key) <= same_cents { other } else { no_key })
  }

  found
}
