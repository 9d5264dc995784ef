#!/bin/sh
# Tests the output and exit codes of the built program, $PROGRAM. It runs in an empty folder.
set -eu

# Runs a command, saves what it prints in the files out and err, and checks its exit code.
expect_exit() {
  expected_code=$1
  shift
  code=0
  "$@" > out 2> err || code=$?
  if [ "$code" != "$expected_code" ]; then
    echo "$*: expected exit code $expected_code, but got $code: $(cat err)"
    exit 1
  fi
}

expect_text() {
  grep -qF -- "$2" "$1" || { echo "expected '$2' in $1, but got: $(cat "$1")"; exit 1; }
}

printf 'tray P 96\nsample P A2 1001\ntray Q 384\ntransfer P into Q at A2\n' > plan
expect_exit 0 "$PROGRAM" layout plan --tray Q
expect_text out 'A     .    .    . 1001    .'

printf 'tray P 96\nsample P A2 10' | expect_exit 2 "$PROGRAM" layout /dev/stdin
expect_text err '/dev/stdin:2: the last line has no line ending'

example="$(dirname "$0")/../example"
grep -v 'transfer P[23]' "$example/plan.txt" > plan
expect_exit 4 "$PROGRAM" report plan "$example/readings.csv"
expect_text err 'plates: P2 was not read'
expect_text err 'plates: P3 was not read'

expect_exit 2 "$PROGRAM" layout missing
expect_text err 'no such file or folder'

expect_exit 0 "$PROGRAM" --help
expect_text out usage
