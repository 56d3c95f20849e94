#!/bin/sh
set -e
# Runs locked stripes with --repeat-up. The locks force the stripes into the wrong yarns, so every
# row is in contest with the next, all around the ring.
#
# Each checksum is of what branch and bound printed by itself, in up to three minutes a picture.

# Two dots in each column put these stripes out of step around the ring. The count is the search's
# own. This picture has no time limit, so it's tried on any build.
awk -v height=300 'BEGIN {
  for (row = 0; row < height; row++) {
    line = row % 2 ? "................" : "################"
    from_end = row < height / 2 ? row : height - 3 - row
    if (from_end >= 0 && from_end % 9 == 0 && from_end < 16 * 9) {
      at = 15 - from_end / 3 % 16
      line = substr(line, 1, at) (row % 2 ? "#" : ".") substr(line, at + 2)
    }
    if (row >= height - 2) line = (row % 2 ? "X" : "O") substr(line, 2)
    print line
  }
}' > out-of-step.txt

"$PROGRAM" --repeat-up out-of-step.txt > out
test "$(head -n 1 out)" = "16 stitches by 300 chart rows, with 2,382 changes."

# A development build, which comes with no list of needs, has no vector code and is 30 times slower.
if [ ! -e "$PROGRAM.needs" ]; then
  echo "the time limits of its other pictures are for an optimized build, as with --thorough" > "$SKIP_FILE"
  exit 0
fi

# Usage: dashes HEIGHT SPACING SLANT. The dashes are two rows tall, and locked.
dashes() {
  awk -v height=$1 -v spacing=$2 -v slant=$3 'BEGIN {
    for (row = 0; row < height; row++) {
      line = row % 2 ? "################" : "................"
      at = int(row / spacing) * slant % 16
      if (row % spacing == 1 || row % spacing == 2)
        line = substr(line, 1, at) (row % 2 ? "O" : "X") substr(line, at + 2)
      print line
    }
  }'
}

# Usage: dots HEIGHT SPACING SLANT [ROW ROW]. The dots come in pairs, in those two rows of each
# spacing, and the top left has two locks.
dots() {
  awk -v height=$1 -v spacing=$2 -v slant=$3 \
      -v first=${4:-$(($2 - 7))} -v second=${5:-$(($2 - 2))} 'BEGIN {
    for (row = 0; row < height; row++) {
      line = row % 2 ? "################" : "................"
      at = int(row / spacing) * slant % 16
      if (row % spacing == first || row % spacing == second)
        line = substr(line, 1, at) (row % 2 ? "." : "#") substr(line, at + 2)
      if (row < 2) line = (row % 2 ? "O" : "X") substr(line, 2)
      print line
    }
  }'
}

# Usage: chart SECONDS LIMIT. The seconds are of processor time, so a busy machine doesn't matter,
# and they leave room for a slow one.
chart() {
  (ulimit -t $1; "$PROGRAM" --repeat-up --max-run $2) || {
    echo "no chart within $1 s, at a limit of $2" >&2
    exit 1
  }
}

# Usage: expect_sum CHECKSUM FILE
expect_sum() {
  test "$(cksum < $2 | cut -d ' ' -f 1)" = $1 || { echo "$2 has other charts" >&2; exit 1; }
}

dashes 128 6 1 | chart 3 3 > short-dashes
expect_sum 2703438579 short-dashes
dashes 290 6 1 | chart 3 3 > tall-dashes
expect_sum 2339582610 tall-dashes
dots 300 14 13 | chart 3 3 > short-dots
expect_sum 2700823831 short-dots
dots 1000 14 13 | chart 10 4 > tall-dots
expect_sum 1392289015 tall-dots

# The slowest kind found, whose dots cross the width about once. It keeps four cores busy.
dots 298 18 1 0 12 | chart 20 2 > slowest
expect_sum 197706988 slowest

# Usage: chart_each KIND HEIGHTS SPACINGS SLANTS
chart_each() {
  for height in $2; do
    for spacing in $3; do
      for slant in $4; do
        for limit in 2 3 5; do
          echo "$1 $height $spacing $slant" >&2
          $1 $height $spacing $slant | chart 3 $limit
        done
      done
    done
  done
}

# These heights end halfway through a dash, which is slowest.
chart_each dashes '122 242' '4 6 10' '1 5' > all-dashes
expect_sum 987289650 all-dashes
chart_each dots '150 300' '10 14 18' '1 13' > all-dots
expect_sum 2451686709 all-dots
