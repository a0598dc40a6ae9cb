#!/bin/sh
# Only an optimized build uses vector instructions, so this is where they meet the plain version.
set -e
stet build bench/main.stet --quiet -o tmp/bench
tmp/bench
