#!/bin/sh
# Only an optimized build uses vector instructions and threads, so this is where they meet the plain
# version. The second build has the code that a processor without AVX-512 runs.
set -e
stet build bench/compare.stet --quiet -o tmp/compare
tmp/compare 600
stet build bench/compare.stet --quiet --no-avx512 -o tmp/compare-avx2
tmp/compare-avx2 300
