// Compares a hundred hour-long interviews with 12,000 tags each, and prints how long that took. It
// does so with one speaker, with 200, and with a new one for every tag.
import pitch { Contour, Counts, Syllable, Tag }
import random
import ../demo/voice { Tape }

const rate = 8000
const interviews = 100
const syllables_each = 12_000
const towns = 10

// Its syllables take turns to rise, across a rasp, and to rise and fall.
fn interview() -> Contour {
  var tape = Tape.new(rate)
  tape.pause(50ms)
  tape.say(:a, 100ms, [110.0, 130.0])
  tape.hiss(20ms, 1200.0)
  tape.say(:a, 130ms, [135.0, 165.0])
  tape.pause(50ms)
  tape.say(:a, 250ms, [110.0, 165.0, 110.0])

  size = tape.samples.size / 2
  samples = List.filled_by(syllables_each * size, at => tape.samples[at % (2 * size)])
  marks = List.filled_by(syllables_each, n => Syllable { start: n * size, end: (n + 1) * size })
  pitch.analyze(samples, rate, marks)
}

fn shuffled_tags(speakers: Int) -> List<Tag> {
  total = interviews * syllables_each
  var tags = List.filled_by(total, n => Tag {
    recording: n / syllables_each,
    syllable: n % syllables_each,
    speaker: "Speaker {n * speakers / total}",
    group: "Questions of town {n * towns / total}",
  })

  var rng = random.new(1)
  rng.shuffle(edit tags)
  tags
}

fn check(holds: Bool, rule: Str) {
  if not holds { panic("broken: {rule}") }
}

fn main() {
  recordings = List.filled(interviews, interview())
  for speakers in [1, 200, interviews * syllables_each] {
    tags = shuffled_tags(speakers)
    began = Clock.monotonic()
    found = pitch.compare(recordings, tags)
    compared = Clock.monotonic()
    text = found.csv()
    Console.print(
      "{speakers} speakers took {compared - began}, and the CSV {Clock.monotonic() - compared}"
    )

    check(found.speakers.size == speakers and found.groups.size == towns, "every name is listed")
    check(text.count("\n") == tags.size + 1, "every tag has a line")
    check(found.rows.all(row => row.outline[5] is not none), "every rasp is joined up")
    half = tags.size / towns / 2
    for group in found.groups {
      check(group.counts == Counts { rising: half, rise_fall: half }, "every label is counted")
      check(group.rests_on[5] == group.members.size, "every speaker is in the mean")
    }
  }
}
