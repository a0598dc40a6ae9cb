// Checks an hour of speech for drift, and prints how long it took to analyze. The hour is one
// phrase over and over, so any drift shows as a difference between repeats.
import pitch { Syllable }
import ../demo/voice { Tape }

const rate = 44_100
const seconds = 3600

// One second, with a rise and a fall.
fn phrase() -> List<i16> {
  var tape = Tape.new(rate)
  tape.hiss(100ms)
  tape.say(:a, 400ms, [110.0, 165.0])
  tape.hiss(100ms)
  tape.say(:i, 300ms, [165.0, 100.0])
  tape.pause(100ms)
  tape.samples
}

fn check(holds: Bool, rule: Str) {
  if not holds { panic("broken: {rule}") }
}

fn main() {
  one_second = phrase()
  var samples = List<i16>(), syllables = List<Syllable>()
  samples.reserve(seconds * rate)
  for _ in 0..seconds {
    start = samples.size
    samples.extend(one_second)
    syllables.push(Syllable { start, end: start + rate / 2 })
    syllables.push(Syllable { start: start + rate / 2, end: samples.size })
  }

  began = Clock.monotonic()
  contour = pitch.analyze(samples, rate, syllables)
  Console.print("{seconds} s of speech at {rate} Hz took {Clock.monotonic() - began}")

  check(contour.frames.size == seconds * 100, "there's a frame for every 10 ms")
  for n, frame in contour.frames {
    check(frame.position == n * 441, "positions don't drift")
    check(frame.pitch == contour.frames[n % 100].pitch, "each repeat has the same pitches")
  }

  for n, summary in contour.summaries {
    check(summary.melody?.shape == if n % 2 == 0 { :rising } else { :falling }, "labels are right")
  }
}
