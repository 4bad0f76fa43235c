#!/bin/sh
# Tests the output and exit codes of the built program, $PROGRAM. It runs in an empty folder.
set -eu

# Runs a command, saves what it prints in the files out and err, and checks its exit code.
expect_exit() {
  expected_code=$1
  shift
  code=0
  "$@" > out 2> err || code=$?
  if [ "$code" != "$expected_code" ]; then
    echo "$*: expected exit code $expected_code, but got $code: $(cat err)"
    exit 1
  fi
}

expect_text() {
  grep -qF -- "$2" "$1" || { echo "expected '$2' in $1, but got: $(cat "$1")"; exit 1; }
}

expect_exit 2 "$PROGRAM" missing missing --probe-radius 1
expect_text err 'no such file or folder'

expect_exit 0 "$PROGRAM" --help
expect_text out usage

# The example in README.md.
example=$(dirname "$0")/../example
expect_exit 1 "$PROGRAM" "$example/drawing.json" "$example/points.csv" --probe-radius 1.5
diff - out <<'REPORT'
Part: Pump housing
Probe radius: 1.5000
Lengths are in mm. Lines are those of the points file.

A: 8 points
  PASS        flatness 0.0061, tolerance 0.0200
              highest: lines 4, 8
              lowest: lines 2, 6

B: 6 points

C: 6 points

bore: 16 points, diameter 40.0093
  PASS        diameter 40.0044 to 40.0167, limits 40.0000 to 40.0250
              smallest: line 29
              largest: line 33
  PASS        cylindricity 0.0052, tolerance 0.0150
              farthest from the axis: lines 27, 33, 37
              nearest to the axis: lines 26, 29, 34
  PASS        position 0.0331, tolerance 0.0500
              the "to" end is off by x +0.0165, y -0.0005, z 0.0000
              fitted to: lines 22-37
              datum A set by: line 4
              datum B set by: line 10
              datum C set by: line 17

seal: 6 points
  NO VERDICT  roundness, tolerance 0.0100
              its points leave a gap of 210°, and 90° is the most allowed

dowel: 6 points, diameter 8.0069
  PASS        diameter 8.0040 to 8.0102, limits 8.0000 to 8.0150
              smallest: line 48
              largest: line 49
  FAIL        position 0.1377, tolerance 0.1000 at maximum material, 0.1040 with bonus
              the center is off by x +0.0630, y -0.0277, z 0.0000
              fitted to: lines 44-49
              datum A set by: line 4
              datum B set by: line 10
              datum C set by: line 17

Result: FAIL (5 passed, 1 failed, 1 without a verdict, 0 blocked)
REPORT

expect_exit 1 "$PROGRAM" "$example/drawing.json" "$example/points.csv" --probe-radius 1.5 --decimals 3
expect_text out 'PASS        diameter 40.004 to 40.017, limits 40.000 to 40.025'
expect_text out 'PASS        position 0.033, tolerance 0.050'
expect_text out 'the "to" end is off by x +0.017, y -0.001, z 0.000'
expect_text out 'FAIL        position 0.138, tolerance 0.100 at maximum material, 0.104 with bonus'

# A million points on a true face, and then one that's too high.
echo '{"part": "Plate", "features": {"top": {"shape": "plane", "flatness": 0.02}}}' > plate.json
awk 'BEGIN {
  print "feature,x,y,z,i,j,k"
  for (n = 0; n < 1000000; n++) print "top," n % 1000 "," int(n / 1000) ",0,0,0,1"
  print "top,500,500,0.03,0,0,1"
}' > plate.csv
expect_exit 1 "$PROGRAM" plate.json plate.csv --probe-radius 1.5
expect_text out 'top: 1,000,001 points'
expect_text out 'FAIL        flatness 0.0300'
expect_text out 'highest: line 1000002'

# The same face, scanned so densely that each touch is close to about 300 others.
awk -F, -v OFS=, 'NR > 1 { $2 /= 100; $3 /= 100 } { print }' plate.csv > dense.csv
expect_exit 1 "$PROGRAM" plate.json dense.csv --probe-radius 1.5
expect_text out 'FAIL        flatness 0.0300'
expect_text out 'highest: line 1000002'
