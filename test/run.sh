#!/bin/sh
# Runs the built program, $PROGRAM, on the example and on a design that needs more effort.
set -eu
example=$(dirname "$0")/../example
inputs=$(dirname "$0")/inputs

# Runs a command, saves what it prints in the files out and err, and checks its exit code.
expect_exit() {
  expected_code=$1
  shift
  code=0
  "$@" > out 2> err || code=$?
  if [ "$code" != "$expected_code" ]; then
    echo "$*: expected exit code $expected_code, but got $code: $(cat err)"
    exit 1
  fi
}

expect_text() {
  grep -qF -- "$2" "$1" || { echo "expected '$2' in $1, but got: $(cat "$1")"; exit 1; }
}

expect_exit 1 "$PROGRAM" "$example/map.json"
expect_text out 'Checked 23 pairs under 8 conditions'

expect_exit 1 "$PROGRAM" "$example/map.json" "$example/paints.csv" --preview map.svg --effort 2
expect_text out 'No other choice of paints within 12.00 does better.'
expect_text out '2 pairs are left unresolved'
expect_text map.svg 'becomes Sky 4, #258ed0'

# The report is going to the file out.
expect_exit 2 "$PROGRAM" "$example/map.json" --preview out
expect_text err '--preview would overwrite out'
diff /dev/null out

# Ten levels can't all differ in nine grays, but it takes the search a long time to be sure of that.
expect_exit 1 "$PROGRAM" "$inputs/levels.json" "$inputs/grays.csv"
expect_text out 'The search stopped at its limit, so a higher --effort may do better.'

expect_exit 1 "$PROGRAM" "$inputs/levels.json" "$inputs/grays.csv" --effort 1000
diff - out <<'END'
Checked 45 pairs under 1 condition, at a threshold of 5.00.

1 pair fails as designed:
  Level 9 / Level 10  0.00 apart  under typical vision

Replace nothing.
No other choice of paints within 100.00 does better.

1 pair is left unresolved:
  Level 9 / Level 10  0.00 apart  under typical vision

Give each of these a pattern or a label of its own:
  Level 10
END

expect_exit 2 "$PROGRAM" missing
expect_text err 'no such file or folder'

expect_exit 0 "$PROGRAM" --help
expect_text out usage
