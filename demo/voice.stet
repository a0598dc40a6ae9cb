// Makes speech-like sound whose pitch is known, for the demo, the benchmark and the tests. A vowel
// is a train of pulses from the glottis, passed through the resonances of the mouth.
import math { pi, tau }
import random

pub table Vowel | first_formant: F64 | second_formant: F64 {
  a             | 730.0              | 1200.0
  i             | 280.0              | 2250.0
  u             | 310.0              | 870.0
  schwa         | 500.0              | 1500.0
}

pub type Tape {
  pub readonly rate: Int,
  pub readonly samples: List<i16>,
  // The pitch in Hz at each sample, or 0 where there's no voice.
  pub readonly truth: List<F64>,
  // Each syllable's first sample, and the one after its last.
  pub readonly marks: List<(Size, Size)> = [],
  rng: random.Rng,
  // The peak amplitude of what's added next.
  pub loudness: F64 = 12_000.0,
  // How much one pulse differs from the next. 0 is a machine, 1 a clear voice and 3 a hoarse one.
  pub roughness: F64 = 1.0,
  // How much weaker every second pulse is, from 0 to 1. A creaky voice does this, and it makes the
  // sound repeat an octave below its pitch.
  pub creak: F64 = 0.0,
  // Where the creak begins and ends, as fractions of the vowel's length.
  pub creaky_part: (F64, F64) = (0.0, 1.0),
  // Beside a consonant such as "b", the mouth is nearly closed. If these are given, the first two
  // formants move from them in a vowel's first 40 ms, and back to them in its last 40 ms.
  pub edge_formants: (F64?, F64?) = (none, none),
}

pub fn Tape.new(rate: Int, seed: Int = 1) -> Tape {
  Tape { rate, samples: [], truth: [], rng: random.new(seed) }
}

pub fn Tape.pause(edit self, length: Duration) {
  @samples.grow_by(@size_of(length), 0)
  @truth.grow_to(@samples.size, 0.0)
}

// Adds a voiceless consonant, which is noise around a frequency.
pub fn Tape.hiss(edit self, length: Duration, around: F64 = 3000.0) {
  var wave = List.filled_by(@size_of(length), _ => @rng.normal())
  resonate(edit wave, around / 2.0 / F64(@rate), _ => around / F64(@rate))
  @record(wave, @loudness / 4.0)
  @truth.grow_to(@samples.size, 0.0)
}

// Adds a vowel whose pitch glides through `melody`, which is in Hz and evenly spaced in time.
pub fn Tape.say(edit self, vowel: Vowel, length: Duration, melody: [F64]) {
  require not melody.is_empty()

  size = @size_of(length)
  var wave = List<F64>(), phase = 0.0, pulses = 0, speed = 1.0, strength = 1.0, last_flow = 0.0
  for at in 0..size {
    progress = F64(at) / F64(size)
    hz = glide(melody, progress)
    @truth.push(hz)
    phase += hz * speed / F64(@rate)
    if phase >= 1.0 {
      phase -= 1.0
      pulses += 1
      speed = 1.0 + 0.005 * @roughness * @rng.normal()
      creak = if @creaky_part.0 <= progress < @creaky_part.1 { @creak } else { 0.0 }
      strength = 1.0 + 0.03 * @roughness * @rng.normal() - creak * F64(pulses % 2)
    }

    // The glottis is open for the first 60% of each period.
    open = min(phase / 0.6, 1.0)
    flow = strength * open * open * (1.0 - open)
    wave.push((flow - last_flow) * F64(@rate) / hz + 0.02 * @roughness * @rng.normal())
    last_flow = flow
  }

  edges = [@edge_formants.0, @edge_formants.1, none]
  for n, formant in [vowel.first_formant, vowel.second_formant, 2900.0] {
    edge = edges[n] else formant
    resonate(edit wave, (60.0 + formant / 25.0) / F64(@rate), at => {
      opening = min(F64(min(at, size - at)) * 25.0 / F64(@rate), 1.0)
      (edge + (formant - edge) * opening) / F64(@rate)
    })
  }

  @record(wave, @loudness)
}

// Marks whatever `add` adds as one syllable.
pub fn Tape.mark(edit self, add: fn(edit Tape)) {
  start = @samples.size
  add(edit self)
  @marks.push((start, @samples.size))
}

// Adds a vowel between two pauses, and marks it.
pub fn Tape.say_alone(edit self, vowel: Vowel, length: Duration, melody: [F64]) {
  @pause(100ms)
  @mark((edit tape) => tape.say(vowel, length, melody))
  @pause(100ms)
}

// Mixes a sound into all of the tape so far. `sound` is given the time in seconds.
pub fn Tape.mix(edit self, sound: fn(F64) -> F64) {
  for at, edit sample in @samples { sample = clipped(F64(sample) + sound(F64(at) / F64(@rate))) }
}

// Cuts what's below 300 Hz from all of the tape so far, by two passes of a Butterworth filter.
pub fn Tape.telephone(edit self) {
  slope = (pi * 300.0 / F64(@rate)).tan()
  (square, damping) = (slope * slope, F64(2).sqrt() * slope)
  var wave = @samples.map(sample => F64(sample))
  for _ in 0..2 {
    var ins = (0.0, 0.0), outs = (0.0, 0.0)
    for edit value in wave {
      feedback = 2.0 * (1.0 - square) * outs.0 - (1.0 - damping + square) * outs.1
      next = (value - 2.0 * ins.0 + ins.1 + feedback) / (1.0 + damping + square)
      (ins, outs) = ((value, ins.0), (next, outs.0))
      value = next
    }
  }

  @samples = wave.map(clipped)
}

fn Tape.size_of(self, length: Duration) -> Size { length.ms() * @rate / 1000 }

// Adds a wave at this peak amplitude, with 5 ms of fading at each end.
fn Tape.record(edit self, wave: [F64], amplitude: F64) {
  peak = wave.map(value => value.abs()).max() else return
  for at, value in wave {
    fade = min(F64(min(at, wave.size - at)) * 200.0 / F64(@rate), 1.0)
    @samples.push(clipped(value / peak * amplitude * fade))
  }
}

// The pitch at `progress`, from 0 up to 1, on a path that's straight in semitones.
fn glide(melody: [F64], progress: F64) -> F64 {
  place = progress * F64(melody.size - 1)
  at = place.floor().to_int() else panic("progress is finite")
  melody[at] * (melody[min(at + 1, melody.size - 1)] / melody[at]).pow(place - F64(at))
}

// The bandwidth, and the frequency at each sample, are in cycles per sample.
fn resonate(edit wave: [F64], bandwidth: F64, frequency: fn(Int) -> F64) {
  decay = (-pi * bandwidth).exp()
  var last = 0.0, before_last = 0.0
  for at, edit value in wave {
    feedback = 2.0 * decay * (tau * frequency(at)).cos()
    value += feedback * last - decay * decay * before_last
    (last, before_last) = (value, last)
  }
}

// A recorder clips what's too loud for it.
fn clipped(value: F64) -> i16 { i16(value.round().to_int_clamped(-32_768, 32_767)) }
