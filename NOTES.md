# Notes

## Open questions
None.

## Rules that must always hold
1. Silence never receives a pitch, in a contour or in an outline, even in a short gap.
2. Frame positions are exact sample numbers that never drift, however long the recording is.
3. The integer difference scores match a plain version, however loud the recording is. The contour
   is the cheapest path up to the ceiling, and is the plain tracker's on any processor and any
   number of cores.
4. Each voiced frame in a syllable is kept if it's on the fullest tier, and is otherwise set aside.
   The syllable has a label exactly when at least `min_voiced_frames` are kept, and only those play
   a part in its melody.
5. A syllable whose traced frames never go down isn't called falling, and one whose traced frames
   never go up isn't called rising. Neither is called `rise_fall` or `fall_rise`.
6. Another usual pitch moves every pitch by the same interval. It changes no label, no outline, and
   no choice of which frames are kept. So the same traced melody gives the same summary in a low
   voice and in a high one.
7. A clear voice that really glides, by up to an octave in 100 ms, has nothing set aside, apart from
   frames that were traced in the wrong octave.
8. A clear voice's label follows its pitch, whether it's loud or quiet, whether its mouth moves or
   not, over a telephone, and over hum that's well below the level of silence. A voiceless consonant
   gets no pitch from such hum.
9. A comparison counts every syllable with a group exactly once, under the label that its own
   summary gives, and the order of the tags changes nothing in it.
10. A talkative speaker weighs no more than a quiet one: adding a second copy of all of one
    speaker's recordings, with just that speaker's tags, changes no group's outline.
11. An outline's point on a kept frame of a labeled syllable has that frame's pitch. One that's
    filled in across a short gap is never outside the pitches of the two frames around the gap.
12. Every call returns an answer or a `Problem`, whatever it's given.

## Other rules
- A frame within about 23 ms of either end of the recording isn't corrected by the pulses, whose
  search needs a longer stretch than the band's.
- A noisy frame has to be further above the level of silence than a clear one, up to about three
  times. Otherwise it only gets a pitch if its pulses are clear, or to join up its neighbors.
- Syllables may be empty, overlap or come in any order, and two marks of the same stretch are two
  syllables. A frame belongs to each one that holds its center. It counts once toward a usual pitch,
  and toward that of each speaker whose syllables it's in.
- If the marked syllables have no voiced frame, `usual_hz` returns none. Only `analyze` falls back
  on the whole recording.
- A pitch is rounded to a whole cent. The median of an even number of them is halfway between the
  middle two, rounded down.
- The first and last thirds have the same number of frames, which is a third of them, to the nearest
  whole number. With fewer than nine kept frames, one frame can decide the label.
- A rise in the last sixth of the kept frames is `level`. A steady glide has to cover about 150
  cents to count, and an even rise and fall about 200 each way.
- The pitch before a gap helps to choose the octave after it, for up to 240 ms.
- A frame whose likeliest pitch is above `ceiling_hz` gets none. The path follows a sound for an
  octave above the ceiling, and the frames where it's up there get none either.
- `floor_hz` and `ceiling_hz` are from 20 to 20,000. The sample rate is from 100 to 2^32 - 1, and at
  least five times `ceiling_hz`.
- A recording whose labels can't be compared is refused even if no tag points to it, or there are no
  tags at all.
- A group's name that's empty doesn't mean "no group". A name of only spaces is accepted.
