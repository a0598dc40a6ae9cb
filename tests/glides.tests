// A clear voice's pitch is followed as it rises and falls, and its label says which it did.
import math { tau }
import pitch { Melody, Syllable }
import ../demo/voice { Tape, Vowel }
import ./speech {
  any_glide, any_vowel, drawn_case, expect_traced, melodies, quiet_start, said_alone, shape_of,
}

test "glides are traced in low and high voices, at the usual sample rates" {
  var tape = quiet_start(each(8000, 11_025, 44_100, 96_000))
  base = each(70.0, 190.0, 400.0)
  tape.say(:a, 150ms, [base, base * 1.3])
  tape.hiss(60ms)
  tape.say(:i, 150ms, [base * 1.4, base])
  tape.pause(40ms)
  expect_traced(tape)
}

test "a question may really rise by an octave, in a vowel or across a consonant" {
  var tape = quiet_start()
  vowel = each(Vowel.all)
  tape.say(vowel, 150ms, [110.0])
  tape.hiss(50ms)
  tape.say(vowel, 120ms, [220.0])
  tape.hiss(50ms)
  tape.say(vowel, 250ms, [110.0, 220.0])
  tape.pause(40ms)
  expect_traced(tape)
}

test "a clear glide of an octave in 100 ms has nothing set aside" {
  contour = said_alone(Tape.new(16_000), each(Vowel.all), 300ms, [150.0, 150.0, 300.0, 300.0])
  expect shape_of(contour) == :rising and contour.summaries[0].set_aside.is_empty()
}

test "no clear glide of up to an octave in 100 ms has anything set aside, up or down, in any voice" {
  var (rng, tape) = drawn_case(each(0..100), [8000, 11_025, 16_000])
  ratio = min(2.0 * rng.float(), 1.0).exp2()
  low = 60.0 * (10.0 / ratio).pow(rng.float())
  (from, to) = if rng.chance(0.5) { (low, low * ratio) } else { (low * ratio, low) }
  vowel = any_vowel(edit rng)
  expect said_alone(tape, vowel, 100ms, [from, to]).summaries[0].set_aside.is_empty()
  expect said_alone(tape, vowel, 300ms, [from, from, to, to]).summaries[0].set_aside.is_empty()
}

test "a steep fall is falling in a high voice, and in a low one it gets no other label" {
  var tape = Tape.new(16_000)
  tape.pause(Duration.from_ms(each(0..10)))
  (length, from) = each((120ms, 140.0), (100ms, 120.0))
  expect shape_of(said_alone(tape, :a, length, [2.0 * from, 160.0])) == :falling

  // README.md lists the missing label as a limit.
  if said_alone(tape, :a, length, [from, 80.0]).summaries[0].melody is some(found) {
    expect found.shape == :falling
  }
}

// Pulses whose pitch glides between two frequencies for 120 ms, through one formant. That moves
// from `edge` to `middle` in the first 40 ms, and back in the last 40 ms.
fn melody_of_pulses(from_hz: F64, to_hz: F64, edge: F64, middle: F64) -> Melody {
  var samples = List<i16>.filled(1600, 0), last = 0.0, before_last = 0.0, due = 0.0
  for n in 0..1920 {
    var value = 0.0
    if F64(n) >= due {
      value = 1000.0
      due += 16_000.0 / (from_hz * (to_hz / from_hz).pow(F64(n) / 1920.0))
    }

    formant = edge + (middle - edge) * F64(min(min(n, 1920 - n), 640)) / 640.0
    value += 1.96 * (tau * formant / 16_000.0).cos() * last - 0.9604 * before_last
    (last, before_last) = (value, last)
    samples.push(i16(value.round().to_int_clamped()))
  }

  samples.grow_by(1600, 0)
  melodies(pitch.analyze(samples, 16_000, [Syllable { start: 1600, end: 3520 }]))[0]
}

test "evenly spaced pulses are level, however the first formant moves" {
  (edge, middle) = each((300.0, 700.0), (700.0, 300.0), (700.0, 700.0))
  found = melody_of_pulses(200.0, 200.0, edge, middle)
  expect found.shape == :level and (found.end - found.start).abs() <= 30
}

test "a moving first formant doesn't hide a rise" {
  expect melody_of_pulses(200.0, 235.0, 300.0, 700.0).shape == :rising
}

test "a clear voice's label follows its pitch, as its mouth opens and closes" {
  var (rng, tape) = drawn_case(each(0..300), [16_000])
  tape.edge_formants = (280.0, none)
  glide = any_glide(edit rng, 90.0, 250.0)
  (vowel, length) = ([Vowel.a, Vowel.schwa][rng.below(2)], rng.between(100, 200))
  expect shape_of(said_alone(tape, vowel, Duration.from_ms(length), glide.hz)) == glide.shape
}

test "a clear voice's label follows its pitch wherever its formants move from, at any rate" {
  var (rng, tape) = drawn_case(each(0..100), [8000, 11_025, 22_050, 44_100])
  tape.edge_formants = (250.0 + 450.0 * rng.float(), 850.0 + 1000.0 * rng.float())
  glide = any_glide(edit rng, 90.0, 300.0)
  (vowel, length) = (any_vowel(edit rng), rng.between(120, 200))
  expect shape_of(said_alone(tape, vowel, Duration.from_ms(length), glide.hz)) == glide.shape
}

test "a high voice's label follows its pitch, though a formant crosses its first harmonic" {
  var (rng, tape) = drawn_case(each(0..100), [16_000])
  tape.edge_formants = (280.0, none)
  glide = any_glide(edit rng, 250.0, 420.0)
  (vowel, length) = ([Vowel.a, Vowel.schwa][rng.below(2)], rng.between(100, 200))
  expect shape_of(said_alone(tape, vowel, Duration.from_ms(length), glide.hz)) == glide.shape
}
