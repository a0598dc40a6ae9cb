#!/bin/sh
# Runs the whole survey and the odd inputs, on every core and on one. These digests change only if
# an answer or the made-up speech does.
set -e
stet build bench/survey.stet --quiet -o tmp/survey
cat > tmp/survey.expected <<'END'
an hour at 16000 Hz, in a voice at 110 Hz: 379e16d8371dfe8b
an hour at 16000 Hz, in a voice at 220 Hz: ff8d2eed95367c4e
an hour at 44100 Hz, in a voice at 110 Hz: 82d2919620713f39
an hour at 44100 Hz, in a voice at 220 Hz: 84f55d033734063e
an hour at 48000 Hz, in a voice at 110 Hz: 083c862b749bb0af
an hour at 48000 Hz, in a voice at 220 Hz: ac1a4038756dc3a4
3000 questions: 3424ac023bbabe15
10000 empty recordings: e8ac96d33376a7d1
10000 of 60 ms: 6854920a8d324d0b
10 minutes of zeros: bfb15ee49f66344b
a minute of full-scale noise: 8e4dc84036e0d57c
a clipped minute: 57cfc9a40d93a25d
a minute from 20 to 5000 Hz: 95c95aaa8043c3e9
a minute from 400 to 500 Hz: 607b8ca21e6549c5
a minute at 8000 Hz: 6ae4ca3e099cd968
a minute at 11025 Hz: ffc8ece8cf97d7df
a minute at 22050 Hz: 9a73e897f37cdd77
a minute at 96000 Hz: 62f285c7382acede
a minute at 384000 Hz: d846f2e4649c523b
END
tmp/survey interviews questions odd | diff tmp/survey.expected -
STET_CORES=1 tmp/survey interviews questions odd | diff tmp/survey.expected -
