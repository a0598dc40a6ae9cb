// Helpers for the tests that trace made-up speech.
import pitch { Contour, Melody, Settings, Syllable }
import ../demo/voice { Tape }

pub fn syllables_of(tape: Tape) -> List<Syllable> {
  tape.marks.map(((start, end)) => Syllable { start, end })
}

pub fn analyzed(tape: Tape, settings: Settings = Settings {}) -> Contour {
  pitch.analyze(tape.samples, tape.rate, syllables_of(tape), settings)
}

pub fn melodies(contour: Contour) -> List<Melody> {
  contour.summaries.map(summary => summary.melody else panic("a syllable has no melody"))
}
