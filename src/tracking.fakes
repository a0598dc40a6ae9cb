// A track with just these pitches, in cents above 128 Hz.
pub fn made_up(pitches: [Int?], rate: SampleRate) -> Track {
  Track {
    rate,
    pitches: pitches.map(found => found.map(pitch => u16(7 * cents.per_octave + pitch))),
    silence_swing: 0,
  }
}
