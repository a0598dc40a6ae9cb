# Notes

## Open questions
- **What is a rise and then a fall within one syllable?** SPEC.md has three labels. The label
  compares the syllable's start with its end, so an even rise and fall is `level`. Its peak and its
  middle are reported too, which tell it from a flat one. Should it have a label of its own?
- **Where does "the speaker's usual pitch" come from?** It's taken to be the median pitch in the
  marked syllables, so that an interviewer's voice doesn't count. One short question is a poor
  sample of a voice, so several recordings can be pooled.
- **Is a late or a slight rise a rise?** Since the label compares the medians of thirds, a steady
  glide has to cover 150 cents to count, and a rise in the last sixth of the voiced frames is
  `level`. Comparing the two ends would catch those, but a consonant could then decide the label.
- **How long is a passing octave mistake?** Creak that lasts 80 ms at the start or end of a vowel,
  or 120 ms inside it, is traced an octave down, and so is 50 ms of strong creak. That can make a
  level syllable `falling`. But a real jump of an octave, up and back within about 100 ms, may be
  flattened. A higher cost for a leap would help the first and hurt the second. Which matters more?
- **Is a pause with mains hum in it silence?** Only if the hum is under the level of silence. Louder
  hum is traced as a voice at 100 Hz. Hum could be filtered out instead, but so would a voice there.

## Rules that must always hold
1. Silence never receives a pitch.
2. A syllable with too few voiced frames gets no shape label, and one with enough always gets one.
3. Frame positions are exact sample numbers that never drift, however long the recording is.
4. The integer difference scores match a plain version, however loud the recording is.
5. A passing octave mistake doesn't reach the contour, and a real rise of an octave does.
6. A syllable whose pitch never goes down isn't called falling, and one whose pitch never goes up
   isn't called rising.
7. The same melody gives the same contour in a low voice and in a high one.
8. The answers are those of the plain tracker, on any processor and any number of cores.
9. Another usual pitch moves every pitch by the same interval, and changes no label.
10. Every call returns an answer or a `Problem`, whatever it's given.

## Other rules
- A frame within about 21 ms of either end of the recording has no pitch, since its windows don't
  fit. That's 1.25 periods of `floor_hz`.
- A quiet stretch that's shorter than a period of `floor_hz` isn't silence, since a low voice has
  such lulls between its pulses.
- Syllables may be empty, overlap or come in any order. A frame belongs to each one that holds its
  center, and counts once toward the usual pitch.
- If the marked syllables have no voiced frame, `analyze` takes the usual pitch from the whole
  recording. `usual_hz` returns none instead.
- A pitch is rounded to a whole cent. The median of an even number of them is halfway between the
  middle two, rounded down.
- The first and last thirds have the same number of frames, which is a third of them, to the nearest
  whole number.
- With fewer than eight voiced frames, a third has at most two, so one frame can decide the label.
- Of frames that tie for the peak or the trough, the first is reported.
- A sound has to cover eight frames to count as the loudest, which takes 70 to 80 ms. So a click
  doesn't silence the speech around it.
- The pitch before a gap helps to choose the octave after it, for up to 240 ms.
- A frame whose likeliest pitch is above `ceiling_hz` gets none. The path follows a sound for an
  octave above the ceiling, and the frames where it's up there get none either.
- `floor_hz` and `ceiling_hz` are from 20 to 20,000. The sample rate is from 100 to 2^32 - 1, and at
  least five times `ceiling_hz`.
