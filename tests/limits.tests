// Pins down what happens at the limits that README.md lists, and that their remedies work.
import math { tau }
import pitch { Contour, Settings, Shape, Syllable }

const pause = List<i16>.filled(1600, 0)
const after_pause = Syllable { start: 1600, end: 5600 }

fn saw(size: Size, period: Size, height: Int) -> List<i16> {
  List.filled_by(size, at => i16(at % period * height))
}

// A quiet voice at 200 Hz, and then this many samples of a very loud noise.
fn quiet_voice_and_bump(size: Size) -> List<i16> {
  bump = List.filled_by(size, at => i16(if at / 40 % 2 == 0 { -30_000 } else { 30_000 }))
  pause + saw(4000, 80, 2) + pause + bump + pause
}

fn analyzed(samples: [i16], settings: Settings = Settings {}) -> Contour {
  pitch.analyze(samples, 16_000, [after_pause], settings)
}

// The syllable's label, and how many of its frames are kept and set aside.
fn verdict(contour: Contour) -> (Shape?, Size, Size) {
  summary = contour.summaries[0]
  (summary.melody?.shape, summary.points.size, summary.set_aside.size)
}

fn are_kept_near(contour: Contour, hz: F64) -> Bool {
  contour.relative_to(hz).summaries[0].points.all(point => point.cents.abs() <= 40)
}

test "a recording that's cut at its marks loses the frames at its ends" {
  cut = pitch.analyze(saw(4000, 80, 100), 16_000, [Syllable { start: 0, end: 4000 }])
  expect cut.frames.size == 25 and verdict(cut) == (some(Shape.level), 20, 0)
  for n, frame in cut.frames { expect (frame.pitch is not none) == (3 <= n <= 22) }
  expect verdict(analyzed(pause + saw(4000, 80, 100) + pause)) == (some(Shape.level), 24, 0)
}

test "a loud bump silences a quiet recording" {
  alone = analyzed(pause + saw(4000, 80, 2) + pause)
  expect alone.silence_swing == 64 and verdict(alone) == (some(Shape.level), 24, 0)
  bumped = analyzed(quiet_voice_and_bump(1920))
  expect bumped.silence_swing == 1066 and verdict(bumped) == (none, 0, 0)
}

test "a bump silences nothing if it's brief, or if silence_below_db is raised" {
  (size, settings) = each((1920, Settings { silence_below_db: 60 }), (800, Settings {}))
  contour = analyzed(quiet_voice_and_bump(size), settings)
  expect contour.silence_swing == 64 and verdict(contour) == (some(Shape.level), 24, 0)
}

test "a syllable that leaves the range is labeled from the part inside it" {
  samples = pause + saw(1600, 32, 250) + saw(2400, 20, 400) + pause
  part = analyzed(samples)
  expect verdict(part) == (some(Shape.level), 9, 0) and are_kept_near(part, 500.0)
  whole = analyzed(samples, Settings { ceiling_hz: 900 })
  expect verdict(whole) == (some(Shape.level), 14, 10) and are_kept_near(whole, 800.0)
}

test "hum gets a pitch, until silence_swing is twice its swing" {
  hum = List.filled_by(8000, at => {
    i16((300.0 * (tau * F64(at) / 160.0).sin()).round().to_int_clamped())
  })

  heard = analyzed(hum)
  expect verdict(heard) == (some(Shape.level), 25, 0) and are_kept_near(heard, 100.0)
  silenced = analyzed(hum, Settings { silence_swing: 1200 })
  expect silenced.frames.all(frame => frame.pitch is none) and silenced.usual_hz is none
}

test "a mark that's rounded past the end refuses the recording" {
  samples = List<i16>.filled(44_090, 0)
  rounded = Syllable.from_seconds(0.0, 1.0, 44_100) else panic("the marks are finite")
  expect rounded.end == 44_100
  expect pitch.analyze(samples, 44_100, [rounded]) fails :bad_syllable(0)
  expect pitch.analyze(samples, 44_100, [Syllable { start: 0, end: 44_090 }]).frames.size == 100
}
