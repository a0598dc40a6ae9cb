#!/bin/sh
# Only an optimized build uses vector instructions and threads, so this is where they meet the plain
# version. The second build has the code that a processor without AVX-512 runs.
set -e
stet build bench/same_as_plain.stet --quiet -o tmp/same_as_plain
tmp/same_as_plain 600
stet build bench/same_as_plain.stet --quiet --no-avx512 -o tmp/same_as_plain-avx2
tmp/same_as_plain-avx2 300
