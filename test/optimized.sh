#!/bin/sh
# The other tests run vector code a lane at a time. This runs the processor's own instructions.
set -e

stet build tests/optimized.stet -o tmp/optimized
tmp/optimized

# A processor with AVX-512 would never run the AVX2 versions.
stet build tests/optimized.stet --no-avx512 -o tmp/optimized
tmp/optimized
