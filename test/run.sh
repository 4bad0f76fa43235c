#!/bin/sh
# Tests the output and exit codes of the built program, $PROGRAM. It runs in an empty folder.
set -eu

# Runs a command, saves what it prints in the files out and err, and checks its exit code.
expect_exit() {
  expected_code=$1
  shift
  code=0
  "$@" > out 2> err || code=$?
  if [ "$code" != "$expected_code" ]; then
    echo "$*: expected exit code $expected_code, but got $code: $(cat err)"
    exit 1
  fi
}

expect_text() {
  grep -qF -- "$2" "$1" || { echo "expected '$2' in $1, but got: $(cat "$1")"; exit 1; }
}

expect_exit 2 "$PROGRAM" missing missing --probe-radius 1
expect_text err 'no such file or folder'

expect_exit 0 "$PROGRAM" --help
expect_text out usage

# The example in README.md.
example=$(dirname "$0")/../example
expect_exit 1 "$PROGRAM" "$example/drawing.json" "$example/points.csv" --probe-radius 1.5
expect_text out 'its points leave a gap of 210°'
expect_text out 'FAIL        position 0.1376, tolerance 0.1000'
expect_text out 'Result: FAIL (3 passed, 1 failed, 1 without a verdict, 0 blocked)'
