// Times one town's survey: six hour-long interviews, and 3,000 questions from 30 speakers. It
// prints a digest of all that the package returned, so that two builds can be compared, and logs
// the time that was spent in the package.
//
// The argument `interviews` or `questions` runs just that part. `odd` runs tiny and unusual inputs.
import pitch { Contour, Settings, Syllable }
import random
import ../demo/voice { Tape, Vowel }

// Making speech takes far longer than analyzing it, so a speaker draws on a stock of syllables.
type Speaker { rate: Int, stock: List<List<i16>>, room_noise: List<i16>, rng: random.Rng }

data Recording { rate: Int, samples: List<i16> = [], syllables: List<Syllable> = [] }

fn Speaker.new(rate: Int, usual_hz: F64, stock_size: Size, seed: Int) -> Speaker {
  var rng = random.new(seed)
  stock = List.filled_by(stock_size, n => {
    var tape = Tape.new(rate, seed * 1000 + n)
    (length, consonant) = (rng.between(100, 300), rng.below(3) * 20)
    tape.hiss(Duration.from_ms(consonant))
    tape.say(
      Vowel.all[rng.below(Vowel.all.size)],
      Duration.from_ms(length - consonant),
      List.filled_by(2, _ => usual_hz * (0.2 * rng.normal()).exp2()),
    )

    tape.samples
  })

  room_noise = List.filled_by(2 * rate, _ => i16((12.0 * rng.normal()).to_int_clamped(-99, 99)))
  Speaker { rate, stock, room_noise, rng }
}

fn Speaker.pause(edit self, edit recording: Recording, ms: Int) {
  from = @rng.below(@rate)
  recording.samples.extend(@room_noise[from..from + ms * @rate / 1000])
}

fn Speaker.say(edit self, edit recording: Recording) {
  (start, from, sixteenths) = (recording.samples.size, @rng.below(@rate), @rng.between(6, 24))
  for at, sample in @stock[@rng.below(@stock.size)] {
    recording.samples.push(i16(Int(sample) * sixteenths / 16 + @room_noise[from + at]))
  }

  recording.syllables.push(Syllable { start, end: recording.samples.size })
}

fn Speaker.interview(edit self, seconds: Int) -> Recording {
  var recording = Recording { rate: @rate }
  recording.samples.reserve((seconds + 4) * @rate)
  while recording.samples.size < seconds * @rate {
    @pause(edit recording, @rng.between(200, 1000))
    for _ in 0..@rng.between(2, 10) { @say(edit recording) }
  }

  recording
}

fn Speaker.question(edit self) -> Recording {
  var recording = Recording { rate: @rate }
  @pause(edit recording, @rng.between(300, 600))
  for _ in 0..@rng.between(7, 9) { @say(edit recording) }
  @pause(edit recording, @rng.between(300, 600))
  recording
}

type Report { digest: u64 = 0, spent: Duration = 0s }

fn Report.time<R: Owned, E>(edit self, work: fn() -> R fails E) -> R fails E {
  began = Clock.monotonic()
  answer = work()
  @spent += Clock.monotonic() - began
  answer
}

fn Report.mix(edit self, numbers: [Int]) {
  for number in numbers {
    @digest = (@digest.rotate_left(5) ^ u64.wrap(number)) *% 0x9e37_79b9
  }
}

fn Report.add(edit self, contour: Contour) {
  @mix([Int(contour.silence_swing), Int.wrap((contour.usual_hz else 0.0).bits())])
  for frame in contour.frames {
    @mix([frame.position])
    if frame.pitch is some(found) { @mix([Int.wrap(found.hz.bits()), found.cents]) }
  }

  for summary in contour.summaries {
    for point in summary.points { @mix([point.position, point.cents]) }
    for point in summary.set_aside { @mix([point.position, point.cents]) }
    if summary.melody is some(found) {
      @mix([Int(found.shape), found.start, found.middle, found.end])
      @mix([found.peak.position, found.peak.cents, found.trough.position, found.trough.cents])
    }
  }
}

fn Report.print(self, title: Str) {
  Console.print("{title}: {@digest.hex(16)}")
  Log.line("{title} took {@spent.micros()} us")
}

fn interviews() {
  for rate in [16_000, 44_100, 48_000] {
    for usual_hz in [110.0, 220.0] {
      var speaker = Speaker.new(rate, usual_hz, 200, rate), report = Report {}
      recording = speaker.interview(3600)
      report.add(report.time(() => pitch.analyze(recording.samples, rate, recording.syllables)))
      report.print("an hour at {rate} Hz, in a voice at {usual_hz} Hz")
    }
  }
}

fn questions() {
  var report = Report {}
  for seed in 0..30 {
    var speaker = Speaker.new(44_100, 100.0 + 5.0 * F64(seed), 30, seed)
    recordings = List.filled_by(100, _ => speaker.question())
    contours = report.time(() => {
      own = recordings.map(each => pitch.analyze(each.samples, each.rate, each.syllables))
      usual_hz = pitch.usual_hz(own) else panic("the questions are voiced")
      own.map(contour => contour.relative_to(usual_hz))
    })

    for contour in contours { report.add(contour) }
  }

  report.print("3000 questions")
}

fn repeat(title: Str, times: Int, recording: Recording, settings: Settings = Settings {}) {
  var report = Report {}
  for _ in 0..times {
    report.add(report.time(() => {
      pitch.analyze(recording.samples, recording.rate, recording.syllables, settings)
    }))
  }

  report.print(title)
}

fn odd_inputs() {
  minute = Speaker.new(44_100, 150.0, 50, 1).interview(60)
  vowel = minute.samples[minute.syllables[0].start..]
  var rng = random.new(1)

  repeat("10000 empty recordings", 10_000, Recording { rate: 44_100 })
  repeat("10000 of 60 ms", 10_000, Recording { rate: 44_100, samples: vowel[..2646] })
  repeat("10 minutes of zeros", 1, Recording { rate: 44_100, samples: List.filled(26_460_000, 0) })
  repeat("a minute of full-scale noise", 1, Recording {
    rate: 16_000,
    samples: List.filled_by(960_000, _ => i16.wrap(rng.next())),
  })

  repeat("a clipped minute", 1, Recording {
    ..minute,
    samples: minute.samples.map(sample => i16((Int(sample) * 20).clamp(-32_768, 32_767))),
  })

  repeat("a minute from 20 to 5000 Hz", 1, minute, Settings { floor_hz: 20, ceiling_hz: 5000 })
  repeat("a minute from 400 to 500 Hz", 1, minute, Settings { floor_hz: 400, ceiling_hz: 500 })
  for rate in [8000, 11_025, 22_050, 96_000, 384_000] {
    repeat("a minute at {rate} Hz", 1, Speaker.new(rate, 150.0, 50, 1).interview(60))
  }
}

fn main() {
  parts = Env.args()
  if parts.is_empty() or parts.has("interviews") { interviews() }
  if parts.is_empty() or parts.has("questions") { questions() }
  if parts.has("odd") { odd_inputs() }
}
