#!/bin/sh
# Tests the output and exit codes of the built program, $PROGRAM. It runs in an empty folder.
set -e

expect_exit() {
  expected=$1
  shift
  code=0
  "$@" > out 2> err || code=$?
  [ "$code" = "$expected" ] || { echo "$*: exited with $code, not $expected: $(cat err)"; exit 1; }
}

expect_text() {
  grep -qF -- "$2" "$1" || { echo "expected '$2' in $1, but got: $(cat "$1")"; exit 1; }
}

printf 'P1 3 1 101' > dots.pbm
expect_exit 0 "$PROGRAM" dots.pbm
expect_text out '2 marks'

printf 'P4 8 2 x' > short.pbm
expect_exit 1 "$PROGRAM" short.pbm
expect_text err 'ends before its last row'

expect_exit 2 "$PROGRAM" missing
expect_text err 'no such file or folder'

# A report that can't be written is never passed as a success.
if [ -w /dev/full ]; then
  expect_exit 3 sh -c '"$PROGRAM" dots.pbm > /dev/full'
  expect_text err 'the output is incomplete'
fi
