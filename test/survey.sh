#!/bin/sh
# Runs the whole survey and the odd inputs, on every core and on one. These digests change only if
# an answer or the made-up speech does.
set -e
stet build bench/survey.stet --quiet -o tmp/survey
cat > tmp/survey.expected <<'END'
an hour at 16000 Hz, in a voice at 110 Hz: 300a03fdff49ed49
an hour at 16000 Hz, in a voice at 220 Hz: 3bbacac6a12732cb
an hour at 44100 Hz, in a voice at 110 Hz: 7f4b408f7082524b
an hour at 44100 Hz, in a voice at 220 Hz: 7b9f92d72b7b6b8d
an hour at 48000 Hz, in a voice at 110 Hz: b0bb51d0a47f515b
an hour at 48000 Hz, in a voice at 220 Hz: 1e46239f136a8ea8
3000 questions: ddcc3af644b16146
10000 empty recordings: e8ac96d33376a7d1
10000 of 60 ms: 6854920a8d324d0b
10 minutes of zeros: bfb15ee49f66344b
a minute of full-scale noise: 8e4dc84036e0d57c
a clipped minute: 57cfc9a40d93a25d
a minute from 20 to 5000 Hz: 12bc95cadc14088e
a minute from 400 to 500 Hz: 607b8ca21e6549c5
a minute at 8000 Hz: fc735bca7f9a7047
a minute at 11025 Hz: 0fdf7e20cd352253
a minute at 22050 Hz: 9a73e897f37cdd77
a minute at 96000 Hz: 62f285c7382acede
a minute at 384000 Hz: 67b1285ac18c6414
END
tmp/survey interviews questions odd | diff tmp/survey.expected -
STET_CORES=1 tmp/survey interviews questions odd | diff tmp/survey.expected -
