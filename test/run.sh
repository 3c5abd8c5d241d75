#!/bin/sh
# Tests the output and exit codes of the built program, $PROGRAM. It runs in an empty folder.
set -eu
examples=$(dirname "$0")/../examples

# Runs a command, saves what it prints in the files out and err, and checks its exit code.
expect_exit() {
  expected_code=$1
  shift
  code=0
  "$@" > out 2> err || code=$?
  if [ "$code" != "$expected_code" ]; then
    echo "$*: expected exit code $expected_code, but got $code: $(cat err)"
    exit 1
  fi
}

expect_text() {
  grep -qF -- "$2" "$1" || { echo "expected '$2' in $1, but got: $(cat "$1")"; exit 1; }
}

lens() {
  "$PROGRAM" --frame "$examples/rectangle.csv" --catalog "$examples/catalog.csv" "$@"
}

expect_exit 0 lens --pupil 3,2 --sphere -4.00 --cylinder -1.25 --axis 20
expect_text out 'Thinnest lens  1.74 high index, from blank UH-2'
mv out minus
expect_exit 0 lens --pupil 3,2 --sphere -5.25 --cylinder +1.25 --axis 110
diff minus out

expect_exit 0 lens --pupil 3,2 --sphere -4 --svg lens.svg
expect_text lens.svg '</svg>'

expect_exit 1 lens --pupil 15,0 --sphere -4
expect_text err 'no blank'

expect_exit 2 lens --pupil 3,2 --sphere -4.1
expect_text err 'steps of 0.25'

expect_exit 0 "$PROGRAM" --help
expect_text out usage
expect_text out '--min-edge MM'
