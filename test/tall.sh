#!/bin/sh
set -e
# Runs the slowest kind of picture, at the full width and far taller than any scarf.
#
# It has 20,000 stripes, which fall out of step halfway up. Whichever yarn starts, one half wants
# every stitch slipped, and has to change every second one.
awk 'BEGIN {
  for (row = 0; row < 20000; row++)
    print ((row + (row >= 10000)) % 2 ? "################" : "................")
}' > stripes.txt

"$PROGRAM" stripes.txt > out
test "$(head -n 1 out)" = '16 stitches by 20,000 chart rows, with 80,000 changes.'
test "$(grep -c '^Row ' out)" = 40000
