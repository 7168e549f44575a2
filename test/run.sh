#!/bin/sh
# Tests the output and exit codes of the built program, $PROGRAM. It runs in an empty folder.
set -eu

# Runs a command, saves what it prints in the files out and err, and checks its exit code.
expect_exit() {
  expected_code=$1
  shift
  code=0
  "$@" > out 2> err || code=$?
  if [ "$code" != "$expected_code" ]; then
    echo "$*: expected exit code $expected_code, but got $code: $(cat err)"
    exit 1
  fi
}

expect_text() {
  grep -qF -- "$2" "$1" || { echo "expected '$2' in $1, but got: $(cat "$1")"; exit 1; }
}

"$PROGRAM" invent --seed 7 > flight.csv
expect_exit 0 "$PROGRAM" report flight.csv
expect_text out 'Wasted circles 1'

# A browser shows nothing but an error for an SVG that isn't well-formed XML.
"$PROGRAM" invent --seed 7 | "$PROGRAM" replay - -o flight.svg
python3 -c 'import xml.dom.minidom; xml.dom.minidom.parse("flight.svg")'
expect_text flight.svg 'Strongest side'

expect_exit 0 "$PROGRAM" replay flight.csv
cmp out flight.svg

expect_exit 2 "$PROGRAM" replay flight.csv -o flight.csv
expect_text err 'would overwrite'

expect_exit 2 "$PROGRAM" report missing
expect_text err 'no such file or folder'

expect_exit 0 "$PROGRAM" --help
expect_text out usage
