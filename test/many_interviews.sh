#!/bin/sh
# Compares the largest survey that the package is meant for.
set -e
stet build bench/towns.stet --quiet -o tmp/towns
tmp/towns
