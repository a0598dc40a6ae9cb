// One speaker says "mshiti l-Fas" ("you went to Fes") as a statement and as a question. The speech
// is synthetic, so that the demo needs no files.
import pitch { Contour, Syllable }
import ./voice { Tape, Vowel }

const rate = 22_050

data Part { text: Str, vowel: Vowel, length: Duration }

const parts = [
  Part { text: "mshi", vowel: :i, length: 140ms },
  Part { text: "ti", vowel: :i, length: 120ms },
  Part { text: "l", vowel: :schwa, length: 25ms },
  Part { text: "fas", vowel: :a, length: 240ms },
]

// A real program would read the samples from a recording, and the marks from its annotation.
fn record_and_analyze(melodies_hz: [List<F64>]) -> Contour {
  var tape = Tape.new(rate), syllables = List<Syllable>()
  for n, part in parts {
    start = tape.samples.size
    tape.hiss(50ms)
    tape.say(part.vowel, part.length, melodies_hz[n])
    tape.pause(10ms)
    syllables.push(Syllable { start, end: tape.samples.size })
  }

  tape.hiss(40ms)
  pitch.analyze(tape.samples, rate, syllables)
}

fn print_summaries(contour: Contour) {
  for n, summary in contour.summaries {
    name = parts[n].text.pad_end(5)
    melody = summary.melody else {
      Console.print("  {name} no label, with {summary.points.size} voiced frames")
      continue
    }

    thirds = [melody.start, melody.middle, melody.end].map(cents => semitones(cents).pad_start(5))
    Console.print("  {name} {melody.shape.name.pad_end(8)}{thirds.join(" ")} semitones")
  }
}

fn semitones(cents: Int) -> Text { (F64(cents) / 100.0).to_fixed(1) }

// Draws a column for each frame, and a row for each semitone.
fn print_chart(contour: Contour) {
  heights = contour.frames.map(frame => frame.pitch.map(each => (each.cents + 50).floor_div(100)))
  voiced = heights.filter_map(height => height)
  for row in reverse (voiced.min() else 0)..=(voiced.max() else 0) {
    var line = "{row}".pad_start(4) + " |"
    for height in heights {
      line.push(if height == row { '*' } else { ' ' })
    }

    Console.print(line.trim_end())
  }
}

fn main() {
  statement = record_and_analyze([[120.0, 136.0], [124.0], [118.0], [120.0, 96.0]])
  question = record_and_analyze([[120.0], [122.0, 120.0], [124.0], [128.0, 190.0, 180.0]])

  // Measuring both from one usual pitch lets their heights be compared.
  usual = pitch.usual_hz([statement, question]) else panic("the demo's speech is voiced")
  Console.print("Usual pitch: {usual.to_fixed(0)} Hz")
  for (title, own) in [("Statement", statement), ("Question", question)] {
    contour = own.relative_to(usual)
    Console.print("\n{title}")
    print_chart(contour)
    print_summaries(contour)
  }
}
