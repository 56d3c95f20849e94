#!/bin/sh
set -e
# Tries the built program's exit codes.

exit_code() {
  "$PROGRAM" "$@" > out 2> err && echo 0 || echo $?
}

printf '##..\n#...\n' > step.txt
test "$(exit_code step.txt)" = 0

test "$(exit_code missing.txt)" = 2
grep -q 'no such file' err

test "$(exit_code --help)" = 0
grep -q usage out

# Lost output is reported, whether it's a part of one page or many pages.
if [ -c /dev/full ]; then
  awk 'BEGIN { for (row = 0; row < 5000; row++) print "##..##..##..##.." }' > tall.txt
  for picture in step.txt tall.txt; do
    test "$("$PROGRAM" $picture > /dev/full 2> err || echo $?)" = 3
    grep -q 'the output is incomplete' err
  done
fi
