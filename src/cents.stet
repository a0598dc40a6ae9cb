// The package holds a pitch as a whole number of cents, which are hundredths of a semitone. An
// interval is then a subtraction, and it's the same size in a low voice and a high one.

pub const per_octave = 1200

// Cents above 1 Hz. The range ends at about 1 MHz, above any dip that a search can find.
pub type Cents = Int where 0 <= it <= 20 * per_octave

pub fn from_hz(hz: F64) -> Cents {
  whole = (hz.log2() * F64(per_octave)).round().to_int() else panic("a pitch is a positive number")
  Cents.of(whole) else panic("a pitch is from 1 Hz to about 1 MHz")
}

const all_hz = List.filled_by(20 * per_octave + 1, pitch => (F64(pitch) / F64(per_octave)).exp2())

pub fn to_hz(pitch: Cents) -> F64 { all_hz[pitch] }

// The same as `from_hz` wherever that returns. It's for vector code, whose unused lanes hold
// anything.
pub inline fn nearest(hz: F64) -> Cents {
  (hz.log2() * F64(per_octave)).round().to_int_clamped(0, 20 * per_octave)
}
