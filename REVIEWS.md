# Reviews

## 2027-01-07, at dc61505
Two bugs were found, both in which pitch a voice gets. All the speech was synthetic.

### What was tried
All of it went through an optimized build of a caller that isn't committed.
- About 19,000 vowels of known pitch from a second synthesizer, and more from demo/voice.stet: low
  and high voices, other floors and ceilings, and with the low frequencies cut. This found the bugs.
- 300 random surveys against a separate model of `compare`, with overlapping marks, mixed sample
  rates, `relative_to` beforehand and odd names. All 8,661 rows agreed, read back from the CSV, with
  2,763 points filled in across gaps. So did every group's outline.
- 400 odd rates and ranges against src/plain.stet, the extremes of each setting, empty input, and an
  unbroken hour each of voice, square wave and noise. Nothing differed, panicked or took over 2 s.
- Wind, hiss, hum, an echoing room, a thump, and the gaps that README.md and NOTES.md name.

### Bugs
A *vowel* below is `Tape.new(16_000, 1)` from demo/voice.stet, then `pause(100ms)`,
`say(vowel, 250ms, melody)` and `pause(100ms)`, marked as `Syllable { start: 1600, end: 5600 }`.

**1. A clear vowel is traced an octave too high, and its right frames are set aside.** Settings are
the defaults. To cut what's below 300 Hz, as a telephone does, pass the samples twice through
`y[n] = 0.92007 * (x[n] - 2 * x[n-1] + x[n-2]) + 1.83373 * y[n-1] - 0.84653 * y[n-2]`.

| Input, filtered | Right answer, which it gives unfiltered | What it gave |
|-|-|-|
| `:schwa` at `[250.0]`, by a speaker whose other two syllables are `:a` at `[250.0]` | 250 Hz, and an outline near 0 | 500 Hz in all 24 frames. The outline is 1202, 1198, 1202 and so on, and **nothing is set aside, so there's no warning.** |
| `:schwa` at `[220.0, 220.0, 250.0, 250.0]` | `rising`, 24 frames kept, and a usual pitch of 234 Hz | `level`, and a usual pitch of 468 Hz. The 11 right frames (220 to 228 Hz) are set aside, and 13 at 465 to 502 Hz are kept. Seeds 1 to 10 are all `level`. |

The fall `[250.0, 250.0, 200.0, 200.0]` is `level` too. A steady `:schwa` is doubled for all ten
seeds from 235 to 260 Hz, and an `:i` from 145 to 155 Hz, which are everyday pitches.

It doesn't need the filter. The second synthesizer made 2,400 clear vowels that start at 180 to
300 Hz, with a first formant from 430 to 560 Hz. In 66, over a third of the kept frames were too
high, and 11 rises or falls were `level`. With the filter, those numbers were 619 and 65. The
simplest input is `8000 * sin(2π * 400t) + 1000 * sin(2π * 200t)`, for 250 ms between pauses at
16,000 Hz. It repeats at 200 Hz, and gets 400.

Why it's wrong: SPEC.md asks for octave mistakes to be resolved, and unlike creak, this sound
doesn't repeat at the pitch that it's given. NOTES.md's rule 12 says that a clear glide has only its
wrongly traced frames set aside, and here it's the reverse. Rule 5 does allow an octave mistake in
the contour, but README.md's known limits have none upward at the default settings.

**2. A voice just under the floor gets a pitch an octave up, at floors that README.md doesn't warn
of.** These have `Settings { floor_hz: 120 }`, and no filter.

| Input | Right answer | What it gave |
|-|-|-|
| `:i` at `[116.0]` | No pitch and no label | `level`, with 24 frames kept at 219 to 245 Hz, and nothing set aside |
| `:i` at `[140.0, 116.0, 116.0]` | `falling`, from the ten frames above 120 Hz | `level`. Those ten are set aside, and 14 at 221 to 245 Hz are kept. Seven of seeds 1 to 10 are `level`. |

The second synthesizer shows it with `floor_hz: 100` too: a steady "u" at 96 Hz got 272 to 295 Hz.

Why it's wrong: README.md gives this limit only for a `floor_hz` of 150 or more, and
src/tracking.tests has the rule that "a voice outside the range gets no pitch, and not one in
another octave". A floor of 100 or 120 is an ordinary choice for a woman's voice.

### For the owner to decide
Each of these follows the written rules, and was seen.
1. **A silent gap isn't joined,** though the ticket makes no exception (NOTES.md's open question).
   So the room's noise decides whether a "t" leaves a hole. A 30 ms closure in a vowel that peaks at
   12,000 left two points empty. With hiss of standard deviation 60 it left one, and with 100, none.
   Statistics that drop rows with holes will drop more from a town that was recorded in quiet rooms.
2. **A label is given to whatever part of a syllable is in range,** with nothing set aside. An `:a`
   that rises from 570 to 750 Hz is `level`, from its first five frames. So was a hummed fall from
   66 to 52 Hz in 120 ms. Should such a syllable be marked, or have no label?
3. **One loud noise can silence a whole quiet recording.** A vowel that peaks at 300 is `rising`,
   with 24 frames. With 120 ms of full-scale 30 Hz rumble elsewhere in the recording, as from a bump
   of the microphone, it has none. Should the loudest sound be taken from the marked syllables?
4. **An octave slip after a rasp turns a rise into a fall.** A vowel from 200 to 220 Hz, 40 ms of
   noise, and one from 115 to 120 Hz, standing in for creak, are `falling`, with nothing set aside.
   README.md names this limit, but a rasped "r" can make a gap of just that length.
5. README.md's other limits are as it says. An "a" that falls from 140 to 80 Hz in 120 ms has no
   label, and hum above the level of silence made a marked pause `level`, with 25 frames kept.

## 2027-01-07, a second review, at 39d33c9
Three more bugs were found. The first two let a syllable's consonants change its label, at the
default settings and with no warning. All the speech was synthetic. The code hasn't changed since
the review above, so its bugs are still open.

### What was tried
All of it went through an optimized caller, made with `stet add`, that isn't committed.
- A consonant and faint hum together, 1,080 syllables whose formants move, and about 22,000 steady
  vowels at 19 combinations of sample rate and range. These found the bugs.
- 6,000 phrases of four syllables, with leaps between them. No syllable was in the wrong octave or
  had a plainly wrong label. 34 had no label, and those were all under 100 ms long.
- 48 vowels, each delayed, inverted, made quiet, rounded to 8 bits and faded out. No label changed.
  With a trill's flutter in their loudness, two did, which wasn't followed up.
- Both of README.md's programs, 200 calls of `analyze` shared among the cores, odd numbers for
  `from_seconds`, and 1,000 marks that each cover all of ten minutes (0.3 s). Nothing was wrong.
- The limits in README.md and NOTES.md that are listed for the owner below.

### Bugs
Calls such as `say` are on `Tape.new(16_000, 1)` from demo/voice.stet, unless another rate is given.

**1. Hum that's below the level of silence gives a soft "s" a pitch, and a level syllable then rises
or falls.** Make `pause(200ms)`, `hiss(120ms, 5000.0)` at a `loudness` of 4000,
`say(:a, 150ms, [130.0])` at 12,000, and `pause(200ms)`. Then add hum that's 40 dB below the vowel,
by `mix(time => 120.0 * (tau * 100.0 * time).sin())`. Mark `Syllable { start: 3200, end: 7520 }`.
The hum's swing is 240 and `contour.silence_swing` is 350, so the pauses rightly get no pitch.

| Input | Right answer, which it gives with no hum | What it gave |
|-|-|-|
| That "sa" | `level` | `rising`. Ten frames of the "s" are kept, at 96 to 107 Hz, and nothing is set aside. The outline is -449, -403, -472, -384, 1, -3, 3, 1, 6, 9. |
| "as", with the hiss after the vowel | `level` | `falling`, with nothing set aside. The outline ends -469, -406, -481, -426. |

Seeds 1 to 10 all give those labels. So did "sa" at 44,100 Hz, and from another synthesizer.

README.md's cure for louder hum, to "raise `silence_swing` to just above it", fails in the same way.
With the hiss at 12,000 and 300.0 in place of 120.0, the hum's swing is 600. A `silence_swing` of
610, 700 or 900 leaves "sa" `rising` for all ten seeds.

Why it's wrong: the voice is level, and the "s" has none. README.md warns only of hum that's above
the level of silence, and src/tracking.tests has the rule that a whisper over fainter hum gets no
pitch. A town recorded in a room that hums would seem to have other melodies.

**2. A steady pitch is called `falling` or `rising` when the mouth moves, as in "bab".** A vowel's
first formant rises out of a "b" or a "d", and falls into the next. demo/voice.stet holds its
formants still, so make 1,920 samples at 16,000 Hz as below, with 1,600 zeros on each side, and mark
`Syllable { start: 1600, end: 3520 }`.

    x[n] = 1000 if n is a multiple of 80, or else 0
    f[n] = edge + (middle - edge) * min(n, 1920 - n, 640) / 640
    y[n] = x[n] + 1.96 * cos(2π * f[n] / 16000) * y[n-1] - 0.9604 * y[n-2]

| `edge`, `middle` | Right answer | What it gave |
|-|-|-|
| 700, 700 | `level`, at 200 Hz | That, in all 12 frames |
| 300, 700 | The same | `falling`, from 208 to 192 Hz. The outline is 52, 65, 43, 31, 3, -3, -5, -49, -56, -72. |
| 700, 300 | The same | `rising`, from 192 to 207 Hz |

With pulses that speed up from 200 to 235 Hz, a rise of 280 cents, the first row is `rising` and the
second is `level`. Nothing is set aside in any of these.

A synthesizer with four formants made 1,080 syllables such as "bab", "dad", "lal" and "way", of 100
to 280 ms at 85 to 250 Hz. Of 360 with a steady pitch, 49 were `falling` and 11 `rising`. Of 720
that moved by 300 cents, 90 were `level`. None that lasted 280 ms was wrong.

Why it's wrong: the pulses are exactly 80 samples apart, so the voice doesn't rise or fall. A moving
formant does shift the waveform, so other trackers that match waveforms may share some of this
error. But the sound holds the answer: once linear prediction had taken the formant out, its period
measured 80 samples throughout. The error is past the 40 cents that README.md gives for its tests,
and isn't among its known limits. It follows the consonants, so more speakers won't average it out.

**3. At 8,000 Hz with `ceiling_hz: 900`, a clear, high "i" is traced an octave or more down.** This
is the least of the three, since it takes a very high voice that's held steady. At 8,000 Hz, make
`pause(100ms)`, `say(:i, 250ms, [760.0])` and `pause(100ms)`, and mark the vowel.

The right answer is 760 Hz, which it gives at 16,000 Hz. It gave about 380 Hz in all 24 frames, with
nothing set aside, and seeds 1 to 10 are all too low. So are 32 of the 141 even pitches from 600 to
880 Hz. Four glides through that range were right. A synthesizer with no aliasing shows it too, and
there an "i" at 484 or 550 Hz is right at the default ceiling, and halved with the ceiling at 900.
Where the rate is only five times the ceiling, it reaches everyday pitches: that synthesizer's "i"
at 208 Hz got 104 Hz with `ceiling_hz: 1600`, and so did its "a" at a rate of 3,000, with the
default settings.

Why it's wrong: 900 is README.md's own example of a ceiling, the sample rate is accepted, and the
only clear voice that README.md says may be traced too low is "very rarely" an "i" near 590 Hz.

### For the owner to decide
Each of these was seen, and follows a written rule or goes a little beyond a known limit.
1. **A short, high syllable between low ones takes their pitch.** An `:a` of 140 ms at 330 Hz,
   between two at 110 Hz, is traced at 110 Hz with nothing set aside. So is one of 100 ms at three
   times its neighbors' pitch, with 20 ms of hiss on each side. A woman's brief answer inside a
   man's speech could get his pitch. README.md names only "about an octave" and "within 100 ms".
2. **A lower floor loses ordinary falls.** An `:a` from 170 to 120 Hz in 100 ms is `falling` for ten
   seeds of ten, and has no label for any with `floor_hz: 40`. `compare` accepts recordings whose
   floors differ, so that could pass for a difference between towns. High voices can lose a very
   steep fall at the default floor too: an `:a` from 460 to 230 Hz in 100 ms has no label.
3. **Cutting a recording at its marks can change a label,** since the frames at its ends have no
   pitch. An `:a` from 150 to 168 Hz in 100 ms is `rising` between pauses, and `level` by itself.
4. **A short, quiet syllable can take its label from its neighbors.** A steady `:u` of 70 ms at
   160 Hz, between vowels at 200 and 130 Hz, is `level` if it's as loud as they are. At a quarter of
   their loudness it's `falling`, because its first frame has the pitch of the vowel before.
5. **A mark that's rounded past the end refuses the whole recording.** With 44,090 samples at
   44,100 Hz, an end that's rounded to the millisecond is 1.000 s, and gives `:bad_syllable`.
6. **"Fès" can be two towns,** if its accent is typed once as U+00E8 and once as U+0300. They print
   alike. Names "match exactly", as README.md says.
