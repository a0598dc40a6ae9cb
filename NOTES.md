# Notes

## Open questions
- **What is a rise and then a fall within one syllable?** SPEC.md has three labels. The label
  compares the syllable's start with its end, so an even rise and fall is `level`. Its peak and its
  middle are reported too, which tell it from a flat one. Should it have a label of its own?
- **Where does "the speaker's usual pitch" come from?** It's taken to be the median pitch in the
  marked syllables, so that an interviewer's voice doesn't count. One short question is a poor
  sample of a voice, so several recordings can be pooled.

## Rules that must always hold
1. Silence never receives a pitch.
2. A syllable with too few voiced frames gets no shape label, and one with enough always gets one.
3. Frame positions are exact sample numbers that never drift, however long the recording is.
4. The integer difference scores match a plain version, however loud the recording is.
5. A passing octave mistake doesn't reach the contour, and a real rise of an octave does.
6. A syllable whose pitch never goes down isn't called falling, and one whose pitch never goes up
   isn't called rising.
7. The same melody gives the same contour in a low voice and in a high one.
