# Reviews

## 2027-01-07, at dc61505
Two bugs were found, both in which pitch a voice gets. All the speech was synthetic.

### What was tried
All of it went through an optimized build of a caller that isn't committed.
- About 19,000 vowels of known pitch from a second synthesizer, and more from demo/voice.stet: low
  and high voices, other floors and ceilings, and with the low frequencies cut. This found the bugs.
- 300 random surveys against a separate model of `compare`, with overlapping marks, mixed sample
  rates, `relative_to` beforehand and odd names. All 8,661 rows agreed, read back from the CSV, with
  2,763 points filled in across gaps. So did every group's outline.
- 400 odd rates and ranges against src/plain.stet, the extremes of each setting, empty input, and an
  unbroken hour each of voice, square wave and noise. Nothing differed, panicked or took over 2 s.
- Wind, hiss, hum, an echoing room, a thump, and the gaps that README.md and NOTES.md name.

### Bugs
A *vowel* below is `Tape.new(16_000, 1)` from demo/voice.stet, then `pause(100ms)`,
`say(vowel, 250ms, melody)` and `pause(100ms)`, marked as `Syllable { start: 1600, end: 5600 }`.

**1. A clear vowel is traced an octave too high, and its right frames are set aside.** Settings are
the defaults. To cut what's below 300 Hz, as a telephone does, pass the samples twice through
`y[n] = 0.92007 * (x[n] - 2 * x[n-1] + x[n-2]) + 1.83373 * y[n-1] - 0.84653 * y[n-2]`.

| Input, filtered | Right answer, which it gives unfiltered | What it gave |
|-|-|-|
| `:schwa` at `[250.0]`, by a speaker whose other two syllables are `:a` at `[250.0]` | 250 Hz, and an outline near 0 | 500 Hz in all 24 frames. The outline is 1202, 1198, 1202 and so on, and **nothing is set aside, so there's no warning.** |
| `:schwa` at `[220.0, 220.0, 250.0, 250.0]` | `rising`, 24 frames kept, and a usual pitch of 234 Hz | `level`, and a usual pitch of 468 Hz. The 11 right frames (220 to 228 Hz) are set aside, and 13 at 465 to 502 Hz are kept. Seeds 1 to 10 are all `level`. |

The fall `[250.0, 250.0, 200.0, 200.0]` is `level` too. A steady `:schwa` is doubled for all ten
seeds from 235 to 260 Hz, and an `:i` from 145 to 155 Hz, which are everyday pitches.

It doesn't need the filter. The second synthesizer made 2,400 clear vowels that start at 180 to
300 Hz, with a first formant from 430 to 560 Hz. In 66, over a third of the kept frames were too
high, and 11 rises or falls were `level`. With the filter, those numbers were 619 and 65. The
simplest input is `8000 * sin(2π * 400t) + 1000 * sin(2π * 200t)`, for 250 ms between pauses at
16,000 Hz. It repeats at 200 Hz, and gets 400.

Why it's wrong: SPEC.md asks for octave mistakes to be resolved, and unlike creak, this sound
doesn't repeat at the pitch that it's given. NOTES.md's rule 12 says that a clear glide has only its
wrongly traced frames set aside, and here it's the reverse. Rule 5 does allow an octave mistake in
the contour, but README.md's known limits have none upward at the default settings.

**2. A voice just under the floor gets a pitch an octave up, at floors that README.md doesn't warn
of.** These have `Settings { floor_hz: 120 }`, and no filter.

| Input | Right answer | What it gave |
|-|-|-|
| `:i` at `[116.0]` | No pitch and no label | `level`, with 24 frames kept at 219 to 245 Hz, and nothing set aside |
| `:i` at `[140.0, 116.0, 116.0]` | `falling`, from the ten frames above 120 Hz | `level`. Those ten are set aside, and 14 at 221 to 245 Hz are kept. Seven of seeds 1 to 10 are `level`. |

The second synthesizer shows it with `floor_hz: 100` too: a steady "u" at 96 Hz got 272 to 295 Hz.

Why it's wrong: README.md gives this limit only for a `floor_hz` of 150 or more, and
src/tracking.tests has the rule that "a voice outside the range gets no pitch, and not one in
another octave". A floor of 100 or 120 is an ordinary choice for a woman's voice.

### For the owner to decide
Each of these follows the written rules, and was seen.
1. **A silent gap isn't joined,** though the ticket makes no exception (NOTES.md's open question).
   So the room's noise decides whether a "t" leaves a hole. A 30 ms closure in a vowel that peaks at
   12,000 left two points empty. With hiss of standard deviation 60 it left one, and with 100, none.
   Statistics that drop rows with holes will drop more from a town that was recorded in quiet rooms.
2. **A label is given to whatever part of a syllable is in range,** with nothing set aside. An `:a`
   that rises from 570 to 750 Hz is `level`, from its first five frames. So was a hummed fall from
   66 to 52 Hz in 120 ms. Should such a syllable be marked, or have no label?
3. **One loud noise can silence a whole quiet recording.** A vowel that peaks at 300 is `rising`,
   with 24 frames. With 120 ms of full-scale 30 Hz rumble elsewhere in the recording, as from a bump
   of the microphone, it has none. Should the loudest sound be taken from the marked syllables?
4. **An octave slip after a rasp turns a rise into a fall.** A vowel from 200 to 220 Hz, 40 ms of
   noise, and one from 115 to 120 Hz, standing in for creak, are `falling`, with nothing set aside.
   README.md names this limit, but a rasped "r" can make a gap of just that length.
5. README.md's other limits are as it says. An "a" that falls from 140 to 80 Hz in 120 ms has no
   label, and hum above the level of silence made a marked pause `level`, with 25 frames kept.
