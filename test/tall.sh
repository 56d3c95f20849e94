#!/bin/sh
set -e
# Runs the slowest kind of picture, at the full width and taller than any scarf.
#
# Its stripes fall out of step halfway up. Whichever yarn starts, one half wants every stitch
# slipped, and has to change every second one.
awk -v height=500000 'BEGIN {
  for (row = 0; row < height; row++)
    print ((row + (row >= height / 2)) % 2 ? "################" : "................")
}' > stripes.txt

"$PROGRAM" stripes.txt > out
test "$(head -n 1 out)" = "16 stitches by 500,000 chart rows, with 2,000,000 changes."
test "$(grep -c '^Row ' out)" = 1000000
