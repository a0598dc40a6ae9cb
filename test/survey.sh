#!/bin/sh
# Runs the whole survey and the odd inputs, on every core and on one. These digests change only if
# an answer or the made-up speech does.
set -e
stet build bench/survey.stet --quiet -o tmp/survey
cat > tmp/survey.expected <<'END'
an hour at 16000 Hz, in a voice at 110 Hz: 2c2b9582ca597a16
an hour at 16000 Hz, in a voice at 220 Hz: aa2021527b8b2594
an hour at 44100 Hz, in a voice at 110 Hz: 0c6a1638e0323a95
an hour at 44100 Hz, in a voice at 220 Hz: f0f1440cbf6afd58
an hour at 48000 Hz, in a voice at 110 Hz: 1d14657f9090d75d
an hour at 48000 Hz, in a voice at 220 Hz: 11877b2fb1d693fa
3000 questions: 99f2dbf16f3837c5
10000 empty recordings: e8ac96d33376a7d1
10000 of 60 ms: 6854920a8d324d0b
10 minutes of zeros: bfb15ee49f66344b
a minute of full-scale noise: 8e4dc84036e0d57c
a clipped minute: a8b61c02e04cbe97
a minute from 20 to 5000 Hz: 41eda41d12d485b4
a minute from 400 to 500 Hz: 607b8ca21e6549c5
a minute at 8000 Hz: 3f86ed1412da614a
a minute at 11025 Hz: a99fcec4d92640a2
a minute at 22050 Hz: 0ad344c38298c460
a minute at 96000 Hz: d6100e342ee2ba43
a minute at 384000 Hz: 367d10307a9afc25
END
tmp/survey interviews questions odd | diff tmp/survey.expected -
STET_CORES=1 tmp/survey interviews questions odd | diff tmp/survey.expected -
