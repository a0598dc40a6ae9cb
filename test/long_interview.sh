#!/bin/sh
# Only an optimized build uses vector instructions, or is quick enough for an hour of speech.
set -e
stet build bench/drift.stet --quiet -o tmp/drift
tmp/drift
