#!/bin/sh
# Runs the built program, $PROGRAM, on the example.
set -eu
example=$(dirname "$0")/../example

# Runs a command, saves what it prints in the files out and err, and checks its exit code.
expect_exit() {
  expected_code=$1
  shift
  code=0
  "$@" > out 2> err || code=$?
  if [ "$code" != "$expected_code" ]; then
    echo "$*: expected exit code $expected_code, but got $code: $(cat err)"
    exit 1
  fi
}

expect_text() {
  grep -qF -- "$2" "$1" || { echo "expected '$2' in $1, but got: $(cat "$1")"; exit 1; }
}

expect_exit 1 "$PROGRAM" "$example/map.json"
expect_text out 'Checked 23 pairs under 8 conditions'

expect_exit 1 "$PROGRAM" "$example/map.json" "$example/paints.csv" --preview map.svg --effort 2
expect_text out 'No other choice of paints within 12.00 does better.'
expect_text out '2 pairs are left unresolved'
expect_text map.svg 'becomes Sky 4, #258ed0'

expect_exit 2 "$PROGRAM" missing
expect_text err 'no such file or folder'

expect_exit 0 "$PROGRAM" --help
expect_text out usage
