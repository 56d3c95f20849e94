#!/bin/sh
set -e
# Runs pictures that are slow to search, at the full width and taller than any scarf.
#
# The stripes fall out of step halfway up. Whichever yarn starts, one half wants every stitch
# slipped, and has to change every second one.
awk -v height=500000 'BEGIN {
  for (row = 0; row < height; row++)
    print ((row + (row >= height / 2)) % 2 ? "################" : "................")
}' > stripes.txt

"$PROGRAM" stripes.txt > out
test "$(head -n 1 out)" = "16 stitches by 500,000 chart rows, with 2,000,000 changes."
test "$(grep -c '^Row ' out)" = 1000000

# The bottom row is dark and slips, so a dark edge takes a light ridge. Nothing else changes.
"$PROGRAM" --cast-on dark stripes.txt > named
test "$(grep '^With ' named | cut -d ' ' -f 2-4)" = "dark, cast on
light, knit two"
test "$(grep -v '^With ' named | cksum)" = "$(grep -v '^With ' out | cksum)"

# Dots in every third stripe make the slowest kind found. The count is from a search of every mask.
awk -v height=12000 'BEGIN {
  for (row = 0; row < height; row++) {
    is_dark = (row + (row >= height / 2)) % 2
    if (row % 3) print (is_dark ? "################" : "................")
    else print (is_dark ? "#####.####.####." : ".....#....#....#")
  }
}' > dotted.txt

"$PROGRAM" dotted.txt > out
test "$(head -n 1 out)" = "16 stitches by 12,000 chart rows, with 45,000 changes."

# Both of those repeat upward as they are, so it takes no more changes.
"$PROGRAM" --repeat-up stripes.txt > out
test "$(head -n 1 out)" = "16 stitches by 500,000 chart rows, with 2,000,000 changes."
test "$(tail -n 1 out)" = "Repeat rows 1 to 1000000 for the pattern."
"$PROGRAM" --repeat-up dotted.txt > out
test "$(head -n 1 out)" = "16 stitches by 12,000 chart rows, with 45,000 changes."

# This checkerboard is doubled. In each copy, eight columns want every stitch slipped, and have to
# change every second one.
awk -v height=250001 'BEGIN {
  for (row = 0; row < height; row++) print (row % 2 ? "#.#.#.#.#.#.#.#." : ".#.#.#.#.#.#.#.#")
}' > checks.txt

"$PROGRAM" --repeat-up checks.txt > out
test "$(head -n 1 out)" = "16 stitches by 500,002 chart rows, with 2,000,000 changes."
