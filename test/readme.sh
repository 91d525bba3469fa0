#!/bin/sh
# Runs the examples in README.md.
set -e

run_example() {
  mkdir -p tmp
  awk -v wanted="$1" '/^```/ { inside = /stet/ && ++seen == wanted; next } inside' README.md \
    | sed 's|local/changedbytes|changedbytes|' > tmp/example.stet
  stet run tmp/example.stet | tr '\n' ';'
}

test "$(run_example 1)" = "sending 4106 bytes;sending 46 bytes;sending 46 bytes;byte 100 is 3;"
test "$(run_example 2)" = "sending 4;sending 1;sending 0;4096 bytes arrived;"
test "$(run_example 3)" = "4 of up to 1200;3 of up to 500;3 of up to 500;1 of up to 1200;"
