#!/bin/sh
# Runs the whole survey and the odd inputs, on every core and on one. These digests change only if
# an answer or the made-up speech does.
set -e
stet build bench/survey.stet --quiet -o tmp/survey
cat > tmp/survey.expected <<'END'
an hour at 16000 Hz, in a voice at 110 Hz: 57accb6a6191f9f4
an hour at 16000 Hz, in a voice at 220 Hz: fd9c4716349c929a
an hour at 44100 Hz, in a voice at 110 Hz: fd8c36c2ae83619d
an hour at 44100 Hz, in a voice at 220 Hz: ce954f1a632073ec
an hour at 48000 Hz, in a voice at 110 Hz: bf03d23340585a77
an hour at 48000 Hz, in a voice at 220 Hz: 84970e2fe184438b
3000 questions: 857e7c5425eab38a
10000 empty recordings: e8ac96d33376a7d1
10000 of 60 ms: 6854920a8d324d0b
10 minutes of zeros: bfb15ee49f66344b
a minute of full-scale noise: 8e4dc84036e0d57c
a clipped minute: 821d6ef01745a024
a minute from 20 to 5000 Hz: 54eb98126b7e9dff
a minute from 400 to 500 Hz: 607b8ca21e6549c5
a minute at 8000 Hz: 3f86ed1412da614a
a minute at 11025 Hz: 4599c033b230c0fe
a minute at 22050 Hz: 2fba32a1f6404dc5
a minute at 96000 Hz: b34905e99c67daa4
a minute at 384000 Hz: dc37d5635a241d8b
END
tmp/survey interviews questions odd | diff tmp/survey.expected -
STET_CORES=1 tmp/survey interviews questions odd | diff tmp/survey.expected -
