// Compares the package with the plain tracker on generated recordings and settings, using the
// processor's real vector instructions. Its argument is the number of recordings to try.
import math { tau }
import pitch { Settings }
import random { Rng }
import ../demo/voice { Tape, Vowel }
import ../src/cents
import ../src/listed
import ../src/lookahead { Lookahead }
import ../src/plain
import ../src/rows { lanes }
import ../src/scores { Hop, Scorer }

const usual_rates = [8000, 11_025, 16_000, 22_050, 32_000, 44_100, 48_000, 88_200, 96_000]

fn any_settings(edit rng: Rng) -> Settings {
  if rng.chance(0.4) { return Settings {} }
  floor_hz = 20 + rng.below(1 << rng.below(10))
  Settings {
    floor_hz,
    ceiling_hz: floor_hz + 1 + rng.below(1 << rng.between(3, 12)),
    silence_swing: u16(rng.below(1 << rng.below(12))),
    silence_below_db: u8(rng.below(90)),
  }
}

fn any_rate(edit rng: Rng, settings: Settings) -> Int {
  rate = if rng.chance(0.6) {
    usual_rates[rng.below(usual_rates.size)]
  } else {
    rng.below(1 << rng.between(8, 18))
  }

  max(rate, max(100, 5 * settings.ceiling_hz))
}

// Adds speech, or a sound that speech seldom has: ties, full-scale samples or sudden changes.
fn add_any_sound(edit rng: Rng, edit samples: List<i16>, rate: Int, ms: Int) {
  size = ms * rate / 1000
  hz = 30.0 * (5.0 * rng.float()).exp2()
  amplitude = (17.0 * rng.float().sqrt()).exp2()
  period = max((F64(rate) / hz).to_int_clamped(), 2)
  samples.append(match rng.below(9) {
    0 => List.filled(size, i16.wrap(rng.next()))
    1 => List.filled_by(size, _ => clipped(9.0 * rng.normal()))
    2 => List.filled_by(size, _ => clipped(amplitude * rng.normal()))
    3 => List.filled_by(size, at => clipped(amplitude * (tau * hz * F64(at) / F64(rate)).sin()))
    4 => List.filled_by(size, at => if at % period < period / 2 { -32_768 } else { 32_767 })
    5 => List.filled_by(size, at => if at % period == 0 { clipped(amplitude) } else { 0 })
    else => any_vowel(edit rng, rate, ms, hz, amplitude)
  })
}

fn any_vowel(edit rng: Rng, rate: Int, ms: Int, hz: F64, amplitude: F64) -> List<i16> {
  var tape = Tape.new(rate, rng.below(1000))
  (tape.loudness, tape.roughness, tape.creak) = (amplitude, 4.0 * rng.float(), rng.float().powi(4))
  tape.say(Vowel.all[rng.below(4)], Duration.from_ms(ms), [hz, hz * (0.5 + rng.float())])
  tape.samples
}

fn clipped(value: F64) -> i16 { i16(value.to_int_clamped(-32_768, 32_767)) }

// Tries a recording of this many sounds, each of which lasts up to `longest_ms`.
fn agrees(seed: Int, sounds: Size, longest_ms: Size) -> Bool {
  var rng = random.new(seed), samples = List<i16>()
  settings = any_settings(edit rng)
  rate = any_rate(edit rng, settings)
  for _ in 0..sounds {
    add_any_sound(edit rng, edit samples, rate, rng.below(longest_ms))
  }

  contour = pitch.analyze(samples, rate, [], settings)
  (pitches, silence_swing) = plain.track(samples, rate, settings)
  contour.silence_swing == silence_swing
    and contour.frames.map(frame => frame.pitch?.hz)
      == pitches.map(found => found.map(each => cents.to_hz(each)))
}

// Scores two batches of overlapping windows, whose hops needn't be a whole number of samples.
fn scores_agree(seed: Int, longest_window: Size) -> Bool {
  var rng = random.new(seed), band = List<i16>()
  (window, longest_lag) = (rng.between(8, longest_window), rng.below(40))
  quarters = rng.between(window / 2 + 1, 4 * window)
  whole_hops = 4 * window / quarters
  start_of = List.filled_by(2 * lanes + whole_hops + 1, n => n * quarters / 4)
  while band.size < 45 * window + 100 {
    add_any_sound(edit rng, edit band, 8000, rng.between(1, 50))
  }

  var scorer = Scorer.new(window, longest_lag, whole_hops)
  var found = List.filled(2 * lanes, List<F64>())
  for batch in [0, lanes] {
    var hops = [Hop { start: 0, head: 0, size: 0 }; lanes]
    for k, edit hop in hops {
      (span_start, n) = (start_of[batch + k], batch + k + whole_hops)
      hop = Hop {
        start: start_of[n],
        head: span_start + window - start_of[n],
        size: start_of[n + 1] - start_of[n],
      }
    }

    if not scorer.can_load(band, hops) { panic("these hops don't suit the scorer") }
    scorer.load(band, hops)
    var ahead = Lookahead { samples: band, end: band.size }
    for row in listed.all_scores(edit scorer, edit ahead) {
      for k, score in row { found[batch + k].push(score) }
    }
  }

  for n in whole_hops..2 * lanes {
    span = band[start_of[n]..][..window + longest_lag]
    if found[n] != plain.differences(span, window).map(score => F64(score)) { return false }
  }

  true
}

// Scores one window of each size, of full-scale noise and of the extreme samples.
fn loud_scores_agree() -> Bool {
  var rng = random.new(1)
  for window in 0..1100 {
    noise = List.filled_by(window + 40, _ => i16.wrap(rng.next()))
    extremes = noise.map(sample => if sample < 30_000 { i16(-32_513) } else { i16.max_value() })
    for span in [noise, extremes] {
      if listed.differences(span, window) != plain.differences(span, window) { return false }
    }
  }

  true
}

fn main() {
  count = Env.args().first()?.to_int() else panic("say how many recordings to try")
  if not loud_scores_agree() { panic("loud scores differ from the plain version") }
  for seed in 0..count {
    sounds = if seed % 100 == 99 { 300 } else { seed % 12 }
    if not agrees(seed, sounds, 500) { panic("recording {seed} differs from the plain version") }
    if not scores_agree(seed, 700) { panic("scores {seed} differ from the plain version") }
  }

  Console.print("{count} recordings match the plain version")
}
