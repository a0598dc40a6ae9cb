# Notes

## Open questions
None.

## Rules that must always hold
1. Silence never receives a pitch, in a contour or in an outline, even in a short gap.
2. A syllable has a label exactly when at least `min_voiced_frames` of its frames are kept. Frames
   that are set aside play no part in its melody's medians, peak or trough.
3. Frame positions are exact sample numbers that never drift, however long the recording is.
4. The integer difference scores match a plain version, however loud the recording is.
5. The contour is the cheapest path, up to the ceiling, and may still have an octave mistake. Of a
   syllable's voiced frames, just those on its fullest tier are kept, by the rule in README.md.
6. A syllable whose traced frames never go down isn't called falling, and one whose traced frames
   never go up isn't called rising. Neither is called `rise_fall` or `fall_rise`. The voice itself
   may have done otherwise.
7. The same traced melody gives the same summary in a low voice and in a high one. They may not be
   traced alike: a low voice's steep glide can get no pitch.
8. The answers are those of the plain tracker, on any processor and any number of cores.
9. Another usual pitch moves every pitch by the same interval, and changes no label.
10. Every call returns an answer or a `Problem`, whatever it's given.
11. Each voiced frame in a syllable is either kept or set aside, never both, and which it is doesn't
    depend on the usual pitch.
12. A clear voice that really glides, by up to an octave in 100 ms, has nothing set aside, apart
    from frames that were traced in the wrong octave.
13. A talkative speaker weighs no more than a quiet one: adding a second copy of all of one
    speaker's recordings, with just that speaker's tags, changes no group's outline.
14. Every syllable with a group is counted exactly once, under the label that its own summary gives.
15. The order of the tags changes nothing in a comparison.
16. An outline's point on a kept frame of a labeled syllable has that frame's pitch. One that's
    filled in across a short gap is never outside the pitches of the two frames around the gap.
17. Measuring a recording from another usual pitch beforehand changes no outline.
18. A clear voice's label follows its pitch, whether its mouth moves or not, over a telephone, and
    over hum that's well below the level of silence. A voiceless consonant gets no pitch from such
    hum.
19. Clean, noisy, hoarse and creaky speech is labeled at least as well as the band's search alone
    would label it, and a quiet syllable keeps its label.

## Other rules
- A frame within about 21 ms of either end of the recording has no pitch, since its windows don't
  fit. That's 1.25 periods of `floor_hz`.
- The pulses need wider windows, so a frame within about 23 ms of an end isn't corrected by them.
- A noisy frame has to be further above the level of silence than a clear one, up to about three
  times. Otherwise it only gets a pitch if its pulses are clear, or to join up its neighbors.
- A quiet stretch that's shorter than a period of `floor_hz` isn't silence, since a low voice has
  such lulls between its pulses.
- Syllables may be empty, overlap or come in any order. A frame belongs to each one that holds its
  center, and counts once toward the usual pitch.
- If the marked syllables have no voiced frame, `analyze` takes the usual pitch from the whole
  recording. `usual_hz` returns none instead.
- A pitch is rounded to a whole cent. The median of an even number of them is halfway between the
  middle two, rounded down.
- The first and last thirds have the same number of frames, which is a third of them, to the nearest
  whole number.
- With fewer than nine kept frames, a third has at most two, so one frame can decide the label.
- A rise in the last sixth of the kept frames is `level`. A steady glide has to cover about 150
  cents to count, and an even rise and fall about 200 each way.
- Of frames that tie for the peak or the trough, the first is reported.
- A sound has to cover eight frames to count as the loudest, which takes 70 to 80 ms. So a click
  doesn't silence the speech around it.
- The pitch before a gap helps to choose the octave after it, for up to 240 ms.
- A frame whose likeliest pitch is above `ceiling_hz` gets none. The path follows a sound for an
  octave above the ceiling, and the frames where it's up there get none either.
- `floor_hz` and `ceiling_hz` are from 20 to 20,000. The sample rate is from 100 to 2^32 - 1, and at
  least five times `ceiling_hz`.
- A recording whose labels can't be compared is refused even if no tag points to it, or there are no
  tags at all.
- A group's name that's empty is refused, like a speaker's. It doesn't mean "no group". A name of
  only spaces is accepted.
- Two marks of the same stretch are two syllables, and each may be tagged. A frame in the syllables
  of two speakers counts toward the usual pitch of both.
- If a short gap is only partly silent, the points on its other frames are still filled in, on the
  same straight line.
