// Helpers for the tests that trace made-up speech.
import pitch { Contour, Melody, Settings, Shape, Syllable }
import random { Rng }
import ../demo/voice { Tape, Vowel }
import ../src/cents

// Begins a test's drawn case of this number, with an empty tape at one of these sample rates. The
// generator is for whatever else the test draws.
pub fn drawn_case(number: Int, rates: [Int]) -> (Rng, Tape) {
  var rng = random.new(number)
  rate = if rates is [only] { only } else { rates[rng.below(rates.size)] }
  tape = Tape.new(rate, rng.below(1000))
  (rng, tape)
}

pub fn any_vowel(edit rng: Rng) -> Vowel { Vowel.all[rng.below(Vowel.all.size)] }

// A vowel that's steady, or that rises or falls evenly by 300 cents.
pub data Glide { shape: Shape, hz: [F64; 2] }

pub fn any_glide(edit rng: Rng, lowest: F64, highest: F64) -> Glide {
  from = lowest * (highest / lowest).pow(rng.float())
  (shape, octaves) =
    [(Shape.level, 0.0), (Shape.rising, 0.25), (Shape.falling, -0.25)][rng.below(3)]
  Glide { shape, hz: [from, from * octaves.exp2()] }
}

pub fn quiet_start(rate: Int = 16_000, seed: Int = 1) -> Tape {
  var tape = Tape.new(rate, seed)
  tape.pause(40ms)
  tape
}

// Adds a consonant and a vowel, as one syllable.
pub fn speak(edit tape: Tape, vowel: Vowel, length: Duration, melody_hz: [F64]) {
  tape.mark((edit part) => {
    part.hiss(60ms)
    part.say(vowel, length, melody_hz)
  })
}

pub fn syllables_of(tape: Tape) -> List<Syllable> {
  tape.marks.map(((start, end)) => Syllable { start, end })
}

pub fn analyzed(tape: Tape, settings: Settings = Settings {}) -> Contour {
  pitch.analyze(tape.samples, tape.rate, syllables_of(tape), settings)
}

// The contour of the tape, once a vowel is added to it between two pauses.
pub fn said_alone(
  take tape: Tape,
  vowel: Vowel,
  length: Duration,
  melody_hz: [F64],
  settings: Settings = Settings {},
) -> Contour {
  tape.say_alone(vowel, length, melody_hz)
  analyzed(tape, settings)
}

// The first syllable's label.
pub fn shape_of(contour: Contour) -> Shape? { contour.summaries[0].melody?.shape }

pub fn voiced_count(contour: Contour) -> Size {
  contour.frames.count(frame => frame.pitch is not none)
}

pub fn melodies(contour: Contour) -> List<Melody> {
  contour.summaries.map(summary => summary.melody else panic("a syllable has no melody"))
}

// No frame has a pitch unless it's within 20 ms of a vowel.
pub fn expect_pitch_only_near_voice(contour: Contour, tape: Tape) {
  for frame in contour.frames {
    if truth_around(tape, frame.position).all(hz => hz == 0.0) { expect frame.pitch is none }
  }
}

// Checks each frame that's at least 20 ms from the edge of a vowel against the tape's true pitch.
pub fn expect_traced(tape: Tape, settings: Settings = Settings {}) {
  contour = analyzed(tape, settings)
  expect_pitch_only_near_voice(contour, tape)
  for frame in contour.frames {
    if truth_around(tape, frame.position).all(hz => hz > 0.0) {
      truth = cents.from_hz(tape.truth[frame.position])
      expect frame.pitch is some(found) and (cents.from_hz(found.hz) - truth).abs() <= 40
    }
  }
}

fn truth_around(tape: Tape, position: Size) -> [F64] {
  margin = tape.rate / 50
  tape.truth[max(position - margin, 0)..min(position + margin, tape.truth.size)]
}

// Every voiced frame is within 40 cents of the range of these pitches.
pub fn expect_pitches_within(contour: Contour, melody_hz: [F64]) {
  truth = melody_hz.map(hz => cents.from_hz(hz)).sorted()
  for found in contour.frames.filter_map(frame => frame.pitch) {
    expect truth[0] - 40 <= cents.from_hz(found.hz) <= truth[truth.size - 1] + 40
  }
}
