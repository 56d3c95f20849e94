#!/bin/sh
set -e
# Tries the built program's exit codes.

exit_code() {
  "$PROGRAM" "$@" > out 2> err && echo 0 || echo $?
}

printf '##..\n#...\n' > step.txt
test "$(exit_code step.txt)" = 0

test "$(exit_code missing.txt)" = 2
grep -q 'no such file' err

test "$(exit_code --help)" = 0
grep -q usage out

# Lost output is reported, whether it's the help, a part of one page, a few pages or hundreds.
if [ -c /dev/full ]; then
  awk 'BEGIN { for (row = 0; row < 500000; row++) print "##..##..##..##.." }' > tallest.txt
  head -n 5000 tallest.txt > tall.txt
  for argument in step.txt tall.txt tallest.txt --help; do
    test "$("$PROGRAM" $argument > /dev/full 2> err || echo $?)" = 3
    grep -q 'the output is incomplete.*the disk is full' err
  done
fi
