// A track with just these pitches, in cents above 128 Hz. Every frame was searched, apart from
// those whose numbers are in `silent`.
pub fn made_up(pitches: [Int?], rate: SampleRate, silent: [Int] = []) -> Track {
  Track {
    rate,
    pitches: pitches.map(found => found.map(pitch => u16(7 * cents.per_octave + pitch))),
    searched: List.filled_by(pitches.size, n => not silent.has(n)),
    silence_swing: 0,
  }
}
