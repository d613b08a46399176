#!/bin/sh
# Tests the built program, $PROGRAM, with real files and streams. It runs in an empty folder.
set -eu

example="$(dirname "$0")/../examples/salt-road.json"

expect_exit() {
  expected=$1
  shift
  code=0
  "$@" 2> err || code=$?
  [ "$code" = "$expected" ] || { echo "$*: exited with $code, not $expected: $(cat err)" >&2; exit 1; }
}

expect_exit 0 "$PROGRAM" --json "$example" > from-file
grep -qF '"final_award": 320512.61' from-file
expect_exit 0 "$PROGRAM" --json - < "$example" > from-stdin
cmp from-file from-stdin

expect_exit 1 "$PROGRAM" - < /dev/null
expect_exit 2 "$PROGRAM" missing
if [ -w /dev/full ]; then expect_exit 3 "$PROGRAM" "$example" > /dev/full; fi
