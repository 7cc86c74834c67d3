#!/bin/sh
# Tests the output and exit codes of the built program, $PROGRAM. It runs in an empty folder.
set -eu

# Runs a command, saves what it prints in the files out and err, and checks its exit code.
expect_exit() {
  expected_code=$1
  shift
  code=0
  "$@" > out 2> err || code=$?
  if [ "$code" != "$expected_code" ]; then
    echo "$*: expected exit code $expected_code, but got $code: $(cat err)"
    exit 1
  fi
}

expect_text() {
  grep -qF -- "$2" "$1" || { echo "expected '$2' in $1, but got: $(cat "$1")"; exit 1; }
}

printf 'reach,flows_into,gauge\nweir,,existing\n' > reaches.csv
printf 'patch,reach,area,treatment\nridge,weir,9,burn\n' > patches.csv
expect_exit 0 "$PROGRAM" reaches.csv patches.csv --budget 1
expect_text out 'weir (area 9)  100.0%'

# A report that can't be written mustn't look like a finished one.
if [ -c /dev/full ]; then
  expect_exit 3 sh -c '"$PROGRAM" reaches.csv patches.csv --budget 1 > /dev/full'
  expect_text err 'the report is incomplete'
fi

expect_exit 2 "$PROGRAM" reaches.csv missing.csv --budget 1
expect_text err 'no such file or folder'

expect_exit 0 "$PROGRAM" --help
expect_text out usage
expect_text out '--reference NAME'
