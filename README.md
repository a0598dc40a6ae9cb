# pitch
This is a Stet package for linguists who want to compare the melody of speech, such as how questions
rise and fall in different towns. You give it a recording and the boundaries of its syllables. It
returns a pitch for every voiced 10 ms, relative to the speaker's usual pitch, and labels each
syllable as `rising`, `falling`, `level`, `rise_fall` or `fall_rise`. It can then compare the
melodies of towns, speaker by speaker.

It's proved that silence never receives a pitch, that positions never drift, and that each label
follows from the pitches that were traced. Whether those pitches are the voice's true ones is only
tested, and only on synthetic speech. So read [Limits](#limits) before you rely on a result.

## Tracing a recording
Make a project, and add this package to it:

    stet new melodies tool empty
    cd melodies
    stet add PATH/TO/THIS/FOLDER survey/pitch

Put this program in src/main.stet, and run it with `stet run`. It makes up its own sound, so it
needs no files.

```stet
import math { tau }
import survey/pitch { Syllable }

const rate = 16_000

// Makes 250 ms of a tone that glides between two pitches, with a pause of 50 ms on each side.
fn tone(from_hz: F64, to_hz: F64) -> List<i16> {
  glide = List.filled_by(4000, at => {
    mean_hz = from_hz + (to_hz - from_hz) * F64(at) / 8000.0
    i16((8000.0 * (tau * mean_hz * F64(at) / F64(rate)).sin()).to_int_clamped())
  })

  pause = List<i16>.filled(800, 0)
  pause + glide + pause
}

fn main() {
  samples = tone(120.0, 120.0) + tone(120.0, 180.0) + tone(150.0, 100.0)
  syllables = [
    Syllable { start: 800, end: 4800 },
    Syllable { start: 6400, end: 10_400 },
    Syllable { start: 12_000, end: 16_000 },
  ]

  contour = pitch.analyze(samples, rate, syllables)
  for summary in contour.summaries {
    if summary.melody is some(melody) {
      Console.print("{melody.shape.name}, from {melody.start} to {melody.end} cents")
    } else {
      Console.print("too little voice to label")
    }

    if not summary.set_aside.is_empty() { Console.print("  listen to it: the octave may slip") }
  }
}
```

It prints:

```text
level, from -43 to -43 cents
rising, from 106 to 552 cents
falling, from 236 to -209 cents
```

Positions are sample numbers, and a syllable doesn't include its `end`. Pitches are in cents above
the usual pitch: 100 cents are a semitone, and 1200 are an octave.

To trace a recording of your own, save one channel of it as raw 16-bit samples, which Audacity
exports as "RAW (header-less)". Set `rate` to its sample rate, add `import io`, and read it with
`samples = io.read("question.raw").load_le16s(word => i16.wrap(word))`. Your package.stet then needs
the line `may read question.raw` among its limits. For long recordings, use `stet build`, which
makes a much faster program. Its first build can take a minute or more, and later ones are quick.

| Name | What it is |
|-|-|
| `analyze(samples, sample_rate, syllables, settings)` | Returns a `Contour`, or fails with a `Problem`. The settings can be left out. |
| `contour.frames` | Each frame's `position`, and if it's voiced, its `pitch` in `hz` and `cents` |
| `contour.summaries` | Each syllable's kept frames, as `points`, and its `melody` if they are enough |
| `summary.set_aside` | The syllable's other voiced frames, in order and in the same form |
| `melody.start`, `middle`, `end` | The median pitch of each third of the kept frames. |
| `melody.shape` | `rise_fall` if the middle is at least `min_change_cents` above both the start and the end, and `fall_rise` if it's that far below both. Otherwise `rising` or `falling` if the end is that far from the start, or else `level`. |
| `melody.peak`, `trough` | The highest and the lowest kept frame, with their positions |
| `contour.usual_hz` | The median pitch in the marked syllables |
| `usual_hz(contours)` | The same, over several recordings of one speaker |
| `contour.relative_to(hz)` | The contour, measured from another usual pitch |
| `Syllable.from_seconds(start, end, sample_rate)` | Converts marks from Praat or ELAN |

| Setting | Default | Meaning |
|-|-|-|
| `floor_hz`, `ceiling_hz` | 60, 600 | The range to search |
| `silence_swing` | 64 | Sound is silence if its lowest and highest samples are no further apart than this |
| `silence_below_db` | 35 | It's also silence if it's this far below the recording's loudest sustained sound |
| `min_voiced_frames` | 5 | A syllable with fewer kept frames gets no label |
| `min_change_cents` | 100 | How far the pitch has to move, for a rise or a fall |

Pass them as in `pitch.Settings { ceiling_hz: 900 }`.

To see a whole contour, run `stet run demo/main.stet` in this folder. It makes up a statement and a
question, and charts them. The question comes out as:

       8 |                                                                ***
       7 |                                                              **   *********
       6 |                                                            **
       5 |                                                          **
       4 |                                                        **
       3 |                                                       *
       2 |                                                     **
       1 |                                                    *
       0 |     ***************     *************     ***
      mshi  level    -0.3  -0.3  -0.2 semitones
      ti    level     0.0  -0.2  -0.3 semitones
      l     no label, with 3 voiced frames
      fas   rising    3.2   7.4   7.1 semitones

## Comparing towns
Tag each syllable with its speaker, and give a group to those that you want to compare. A tag with
no group only counts toward its speaker's usual pitch. Leave the interviewer's syllables untagged,
and they play no part. This program runs in the same way as the first.

```stet
import math { tau }
import survey/pitch { Contour, Syllable, Tag }

const rate = 16_000

// Makes 250 ms of a tone that glides between two pitches, with a pause of 50 ms on each side.
fn tone(from_hz: F64, to_hz: F64) -> List<i16> {
  glide = List.filled_by(4000, at => {
    mean_hz = from_hz + (to_hz - from_hz) * F64(at) / 8000.0
    i16((8000.0 * (tau * mean_hz * F64(at) / F64(rate)).sin()).to_int_clamped())
  })

  pause = List<i16>.filled(800, 0)
  pause + glide + pause
}

// A plain syllable, and then the last one of a question.
fn question(usual_hz: F64, last_hz: F64) -> Contour {
  samples = tone(usual_hz, usual_hz) + tone(usual_hz, last_hz)
  syllables = [Syllable { start: 800, end: 4800 }, Syllable { start: 6400, end: 10_400 }]
  pitch.analyze(samples, rate, syllables)
}

fn main() {
  comparison = pitch.compare([question(220.0, 165.0), question(110.0, 165.0)], [
    Tag { recording: 0, syllable: 0, speaker: "Amina" },
    Tag { recording: 0, syllable: 1, speaker: "Amina", group: "Fes" },
    Tag { recording: 1, syllable: 0, speaker: "Driss" },
    Tag { recording: 1, syllable: 1, speaker: "Driss", group: "Oujda" },
  ])

  for town in comparison.groups {
    outline = town.outline.map(point => if point is some(cents) { "{cents}" } else { "_" })
    Console.print("{town.name}: {town.counts.rising} rising, {town.counts.falling} falling")
    Console.print("  {outline.join(" ")}")
  }
}
```

It prints each town's counts, and the outline of its melody in cents:

```text
Fes: 0 rising, 1 falling
  -10 -42 -96 -133 -190 -230 -292 -333 -398 -441
Oujda: 1 rising, 0 falling
  11 88 185 246 334 387 470 521 595 645
```

| Name | What it is |
|-|-|
| `compare(recordings, tags)` | Returns a `Comparison`, or fails with a `Problem`. Recordings and syllables are numbered from 0, and the tags may be in any order. |
| `comparison.speakers` | Each speaker's `name` and `usual_hz`. That's the median of the voiced frames in all their syllables, kept or set aside, each counted once. With no voiced frame, it's none. |
| `comparison.rows` | One for each syllable that has a group, in order of `group`, `speaker`, `recording` and `syllable`. It has the `shape`, the numbers of frames `kept` and `set_aside`, and an `outline`. |
| `row.outline` | Ten points, in cents from the speaker's usual pitch. Of a syllable's n frames, voiced or not and numbered from 0, point k (1 to 10) is frame `(2k - 1) * n / 20`, rounded down. It has that frame's pitch if the frame is kept, and is filled in if it's in a short gap (see below). Otherwise it's none, as all ten are if the syllable has no label. |
| `comparison.groups` | Each group, with its `name` |
| `group.members` | Each `speaker` in it, with their `counts`, and the median of their rows' outlines as their `outline` |
| `group.counts` | How many of its syllables are `rising`, `falling`, `level`, `rise_fall`, `fall_rise` and `unlabeled` |
| `group.outline`, `rests_on` | The mean of its members' outlines, rounded down, and how many speakers each point rests on |
| `comparison.csv()` | The rows as CSV text |

Names may be in any script, match exactly, and are listed in order of code points. Medians and means
go point by point, skip empty points, and are empty if all are.

The CSV has an empty field for whatever is missing, and its lines end with a line feed. A name is
quoted if it has a comma, a double quote, a carriage return or a line feed:

    group,speaker,recording,syllable,shape,kept,set_aside,p1,p2,p3,p4,p5,p6,p7,p8,p9,p10
    "Fes, ""old""",A,0,0,rising,6,2,-40,-20,0,20,40,60,,,120,140

`compare` fails with `:other_label_settings(n)` for the first recording whose `min_voiced_frames` or
`min_change_cents` differs from recording 0's. Sample rates and other settings may differ. Next, it
fails with `:bad_tag(n)` for the first tag that has an empty name, points to no syllable, or points
to one that's already tagged.

## Short gaps
A brief consonant, such as a rasped "r", costs the voice a few frames. Outlines are joined up across
it:
- A *short gap* is a run of one to four unvoiced frames between two kept frames of the same
  syllable, whose pitches differ by less than 600 cents.
- If those are frames a and b, at p and q cents, a point on frame n of the gap is at
  `p + (q - p) * (n - a) / (b - a)`, rounded down. It counts like any other point in the medians,
  the means, `rests_on` and the CSV.
- **A point on a silent frame stays empty,** even in a short gap, since silence never receives a
  pitch. So the closure of a "t" can still leave a hole. The gap's other frames are filled in.

Points also stay empty in a longer gap, before the first kept frame or after the last, on a frame
that's set aside, and in a gap beside one. Only outlines are joined: the frames of a gap have no
pitch in the contour, and play no part in a label, a usual pitch or the number `kept`.

## Octave slips
Creak really does repeat an octave down, so the sound can't always settle the octave. To keep a slip
from deciding a label, each syllable is judged by itself, even where marks overlap:
- Two successive voiced frames make a *break* if they're at most three frames apart, and their
  pitches differ by 600 cents or more.
- The first voiced frame is on tier 0. Each break upward goes one tier up, and each break downward
  one tier down, whatever its size.
- The tier with the most frames is *kept*, or the highest of those that tie. The other voiced frames
  are *set aside*, and play no part in the melody.

This changes neither `contour.frames` nor the usual pitch.

## Limits
**All the test speech is synthetic.** Compare some of your own recordings with a tracker that you
trust before you rely on the defaults. The things below are known to go wrong, and most of them give
no warning.

### Loudness and noise
- **A loud bump or laugh anywhere can silence a quiet recording,** since silence is measured from
  the loudest sound that lasts 70 to 80 ms. A click is too brief to count. If
  `contour.silence_swing` is surprisingly high, raise `silence_below_db`, to 60 for instance.
- Hum that's above the level of silence gets a pitch, and hum that's just below it may give one to a
  voiceless consonant. Raise `silence_swing` to **twice the hum's swing,** which is the distance
  from the lowest sample of a pause to the highest. One and a half times is nearly always enough.
- A quiet voice over hum that's nearly as loud may be traced at a pitch that they share, an octave
  or more down.
- Whether a closure, such as that of a "t", leaves a hole in an outline depends on the room's noise.
  It's silence in a quiet room, and may be joined up as a short gap in a noisy one. To treat rooms
  alike, raise `silence_swing` above the noise of each.
- A whispered vowel with a sharp first formant below `ceiling_hz` may get that as its pitch, and
  deep rumble may get one too.
- A vowel of under 100 ms that touches a whistle may lose its pitch, or get a wrong one.

### The range of pitches
- **A syllable that leaves the range is labeled from the part inside it,** and nothing is set aside.
  So a rise through the ceiling may be `level`. Set `floor_hz` and `ceiling_hz` to hold all of the
  speaker's voice.
- A voice that's under the floor may get an overtone or a formant's frequency as its pitch if it's
  noisy, below 50 Hz, or over an octave under. Lower `floor_hz` for such a voice.
- With fewer than 13 samples to the ceiling's period, a clear, high "i" is traced an octave down now
  and then. That's under one in a hundred at 8,000 or 11,025 Hz with a ceiling of 900, and more
  often above 1,000 Hz. A noisy voice is also a little likelier to be traced an octave up. Record at
  16,000 Hz or more, or keep the default ceiling.

### Octaves
- Creak that's more than brief really does repeat an octave down, and may be traced there. So may a
  hoarse voice above about 450 Hz, or one that's over an octave above `ceiling_hz`, and very rarely
  a clear "i" near 590 Hz. Those frames stay in the contour. Listen to any syllable that has frames
  set aside.
- The rule under "Octave slips" misses a slip across three or more unvoiced frames, as after a
  rasped "r". It also keeps the wrong octave where that has most of the frames. Either can change a
  label.
- A real jump counts as a break too. So one frame that's set aside at the edge of a syllable may
  just have its neighbor's pitch.
- Over a telephone, creak may be traced an octave down as well as up, and a noisy vowel may be
  traced an octave up. A sound of just two pure tones, the lower one faint, may get either's pitch.

### Short and fast syllables
- **A high syllable of about 100 ms between low ones can take their pitch,** even if its own is an
  octave higher, or three times theirs. To check one, analyze it again with `floor_hz` above its
  neighbors' pitch.
- A short, quiet syllable can take its label from a neighbor's frame. Move its marks in by 10 ms, or
  raise `min_voiced_frames` to 9, so that such a short one gets no label.
- A low voice that glides very fast on an open vowel, as from 140 to 80 Hz in 120 ms, usually gets
  no pitch and so no label. A higher voice keeps both at that speed, so men's steep falls are
  undercounted. A narrower band, a shorter window or a laxer test of voicing finds them, but gives
  noise a pitch.
- In noise, or in a voice above 250 Hz, a fast movement of the mouth can shift the two or three
  frames at a vowel's edge by about a semitone. That rarely changes a label.

### Marks and names
- **Cutting a recording at its marks can change a label.** A frame has no pitch within 1.25 periods
  of `floor_hz` of either end, which is about 21 ms. Analyze the whole recording, or leave 50 ms on
  each side of the marks.
- A mark that's rounded past the end refuses the whole recording, with `:bad_syllable`. Lower its
  `end` to the number of samples.
- "Fès" is two towns if its accent is typed once as part of the letter and once as a character of
  its own. Type each name in one way.

## What's proved
The proofs show that the code follows the rules below. **They don't show that a pitch is the voice's
true one, or in the right octave,** and every label and outline rests on those pitches.

*Silence* here is a stretch whose lowest and highest samples are no further apart than
`contour.silence_swing`. It has to last a period of `floor_hz` (about 17 ms), or reach an end of the
recording. A pause with louder hum, hiss or wind isn't silence, so it may get a pitch, or be filled
in as a short gap.

The *band* is the recording without its hiss and rumble, and its *pulses* are what's left once the
formants are taken out of that. Both are searched for *candidates*, which are the pitches that a
frame might have. "How it works" says more.

For every call of `analyze`:
- **Silence never receives a pitch.**
- `contour.silence_swing` is the higher of two levels: the `silence_swing` setting, and
  `silence_below_db` below the loudest level that lasts eight frames. The step from decibels to a
  level is only tested.
- **Positions never drift.** Frame n is at sample `n * sample_rate / 100`, rounded down, and the
  frames cover the recording.
- **The difference scores match the plain version** exactly, for every frame that's searched,
  however loud it is, in the band and in its pulses. So does the filter that makes the band. The one
  that leaves the pulses is only tested.
- **No sound is skipped.** Every frame is searched for candidate pitches, as src/dips.stet defines
  them, unless it's in silence, too near an end of the recording, or its band is no louder than
  half of `contour.silence_swing`.
- Weighing the two searches makes up no pitch, and gives none to a frame that had no candidate in
  the band. Which candidates it keeps, what they cost, the allowance for a short period and the
  charge for a faint frame are only tested.
- **The contour is the cheapest path** through the weighed candidates and the gaps, less its parts
  above `ceiling_hz`. No pitch is outside `floor_hz` and `ceiling_hz`, once those are rounded to
  whole cents. A voice that's outside them may still be given a wrong pitch inside.
- **Each voiced frame in a syllable is either kept or set aside,** never both, just as the rule
  under "Octave slips" says. A syllable with no break keeps them all.
- **A syllable has a label exactly when enough of its frames are kept.**
- **A melody is what the tables above say,** of the kept frames alone: the medians of the thirds,
  the first highest and lowest frames, and each of the five labels just when its rule holds.
- A syllable whose traced frames never go down isn't called falling, and one whose traced frames
  never go up isn't called rising. Neither is called `rise_fall` or `fall_rise`.
- The usual pitch is the median of the marked frames, or of all the voiced frames if no marked one
  is voiced. Each frame's `cents` is its distance from that.
- The call is refused only if `floor_hz` isn't below `ceiling_hz`, the sample rate is unusable, or a
  syllable is backward or outside the recording.

`usual_hz` gives the median of the marked frames of all its contours.

`relative_to` moves every frame, median, peak and trough by the same number of cents. It keeps the
syllables, the positions, each frame's `hz`, which frames are set aside and every label. It accepts
just the pitches from 1 Hz to 1 MHz.

For every call of `compare`:
- **Every syllable with a group is counted exactly once,** under its own summary's label.
- **The order of the tags changes nothing** in a comparison that's returned.
- The usual pitches, rows, members and groups are what the table under "Comparing towns" says, and
  outlines are joined just as "Short gaps" says.
- **Joining changes no point on a kept frame.** A point that's filled in is never outside the
  pitches of the nearest kept frames on its two sides.
- **Silence never receives a pitch in a row's outline.** Every other point in a labeled syllable's
  short gap is filled in.
- The call is refused just as "Comparing towns" says, with the number of the first recording or tag
  at fault.

**`analyze`, `usual_hz`, `relative_to`, `compare` and `csv` always finish, and don't panic.** That
leaves out running out of memory, and the step that turns `floor_hz`, `ceiling_hz` or a new usual
pitch into cents, which is only tested.

## What's only tested
Tests try each of these on many inputs, but no proof covers them.
- **A voice gets a pitch, and the right one.** Tests find the pitch to within 40 cents on
  glides from 70 to 560 Hz, and through noise, wind, hum and clipping. Brief octave mistakes are
  resolved, real leaps stay in the contour, and a melody that isn't steep has the same contour in a
  low voice and a high one. A clear voice gets no pitch while it's above `ceiling_hz`.
- **A clear voice's label follows its pitch,** whether its mouth moves or not, over a
  telephone, and over hum that's half the level of silence, where a voiceless consonant gets no
  pitch. Noisy, hoarse and quiet voices keep their labels too. All of those are drawn at random.
- A clear voice gets no label while it's under the floor, by up to an octave and down to 50 Hz.
  A high one keeps its pitch at 8,000 Hz, with a ceiling of up to 1,000.
- The same sound gets the same pitches when it comes 40, 80 or 120 ms later, or an hour later.
- The tiers suit speech. Creak in a third of a vowel leaves it its label, unless it leaves a
  longer gap. A clear glide of up to an octave in 100 ms has nothing set aside, apart from frames
  that were traced in the wrong octave.
- **A talkative speaker weighs no more than a quiet one.** It's proved that a group's mean
  takes each speaker once, and that giving every value twice doesn't move a median. That a second
  copy of a speaker's recordings changes no group's outline is tested, on generated surveys.
- Calling `relative_to` on a recording beforehand changes nothing in a comparison, on generated
  surveys.
- A 20 ms rasp in a clear vowel makes a gap that's short enough to be joined.
- The CSV has the text that's shown above, and a CSV reader gets any names back from it.
- Every frame's pitch is the plain tracker's, on generated recordings and settings. That covers
  what the proofs take from the code or leave open: the sizes of the windows and the filter, the
  pulses, the weighing, and which of two equally cheap paths is chosen.
- Hertz and cents are converted correctly, for every whole cent and every floor and ceiling. So are
  the decibels and the seconds that the tests try.
- The optimized build matches the plain version, with AVX-512 (on a machine that has it) and
  without, and the survey's answers are the same on one core as on several. The proofs are only
  about the source.

## Speed and memory
One call uses every core, so there's no need to run recordings side by side. `STET_CORES=1` keeps it
to one. bench/survey.stet times six hour-long interviews and 3,000 short questions:

| On a shared Xeon | The survey | An hour at 44,100 Hz | A question |
|-|-|-|-|
| Four cores, AVX-512 | 1.3 s | 130 ms | 0.15 ms |
| Four cores, AVX2 | 2.0 s | 220 ms | 0.22 ms |
| One core, AVX-512 | 3.7 s | 410 ms | 0.33 ms |

Those are the best of a few runs, and others took up to a third longer.

An hour takes about 19 MB besides the samples, most of which is the contour that's returned.
Sound that's heavily clipped takes several times as long, and so do sample rates above 96,000 Hz.

`compare` uses one core. In bench/towns.stet, a hundred hour-long interviews with 12,000 shuffled
tags each take about 2 s, or 3 s if every tag has its own speaker, and their CSV takes 0.2 s. That
was on another machine. The program peaks at 2.6 GB, most of it the contours.

## How it works
The recording is filtered to the band that carries the pitch (src/band.stet). Each frame that isn't
silent is compared with delayed copies of itself, by SIMD in exact integers (src/scores.stet), and
the dips in those scores are its candidates (src/candidates.stet). They cost more in a frame that
may be just faint hum (src/hum.stet).

Formants can mislead that search, so they're then taken out of the band (src/flattening.stet), and
the pulses that are left are searched in the same way. Where the pulses are clear, they correct the
band's pitches and show which are only overtones. In noise, the band's stand (src/weighing.stet).
At a low sample rate, a short period first gets an allowance (src/short_periods.stet), and
src/combining.stet takes each frame through both steps.

The cheapest path through the candidates and the gaps is the contour (src/path.stet). Each
syllable's slips are then set aside (src/tiers.stet), and the rest is its melody (src/melody.stet).
A comparison makes its rows from the tags (src/comparison.stet), joining their short gaps
(src/gaps.stet), and its groups from the rows (src/groups.stet).

For speed, only the sound between the pauses is filtered (src/search.stet), sixteen frames are
scored side by side, and overlapping windows share their products. src/plain.stet is the same
tracker a frame at a time. Read that first, and change it first if an answer has to change.

The claims have their own definitions of the band (src/triangles.stet), the scores (src/sums.stet),
the candidates (src/dips.stet), a path's cost (src/path.stet), the tiers (src/tiers.stet), a contour
(src/contour_terms.stet) and a comparison (src/comparison_terms.stet), which have to change with it.
The longer lemmas are in src/proofs/. `stet doc FILE --code` prints a file without its proofs.

The tests of the interface are in pitch.tests, and a module's own are beside it. Those that trace
made-up speech are in tests/, by subject, and share the helpers in tests/speech.tests. The scripts
in test/ run the programs in bench/, and the two on this page. Before you commit a change, run
`stet prove --thorough` and `stet test --thorough --scripts`.
