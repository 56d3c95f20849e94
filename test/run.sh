#!/bin/sh
set -e
# Tries the built program's exit codes.

exit_code() {
  "$PROGRAM" "$@" > out 2> err && echo 0 || echo $?
}

printf '##..\n#...\n' > step.txt
test "$(exit_code step.txt)" = 0

test "$(exit_code missing.txt)" = 2
grep -q 'no such file' err

test "$(exit_code --help)" = 0
grep -q usage out
