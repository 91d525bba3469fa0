#!/bin/sh
# Runs that are too long or too large for the other tests.
set -e

stet build tests/large.stet -o tmp/large
tmp/large shrinking joining losing reporting pausing alternating
