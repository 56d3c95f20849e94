#!/bin/sh
set -e
# Runs the slowest kind of picture, at the full width and taller than any scarf.
#
# Its stripes fall out of step halfway up. Whichever yarn starts, one half wants every stitch
# slipped, and has to change every second one.
thousands=${1:-2}
awk -v height="${thousands}000" 'BEGIN {
  for (row = 0; row < height; row++)
    print ((row + (row >= height / 2)) % 2 ? "################" : "................")
}' > stripes.txt

"$PROGRAM" stripes.txt > out
changes=$(echo "$((4 * thousands)),000" | sed 's/\([0-9]\)\([0-9]\{3\}\),/\1,\2,/')
summary="16 stitches by $thousands,000 chart rows, with $changes changes."
test "$(head -n 1 out)" = "$summary"
test "$(grep -c '^Row ' out)" = "$((2000 * thousands))"
