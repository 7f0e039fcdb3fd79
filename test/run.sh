#!/bin/sh
# Tests the output and exit codes of the built program, $PROGRAM. It runs in an empty folder.
set -eu

# Runs a command, saves what it prints in the files out and err, and checks its exit code.
expect_exit() {
  expected_code=$1
  shift
  code=0
  "$@" > out 2> err || code=$?
  if [ "$code" != "$expected_code" ]; then
    echo "$*: expected exit code $expected_code, but got $code: $(cat err)"
    exit 1
  fi
}

expect_text() {
  grep -qF -- "$2" "$1" || { echo "expected '$2' in $1, but got: $(cat "$1")"; exit 1; }
}

example=$(dirname "$0")/../example

expect_exit 0 "$PROGRAM" "$example/tables.json" "$example/booking.json"
expect_text out '"total": 194692'

sed s/USD/EUR/ "$example/booking.json" > in_euros
expect_exit 1 "$PROGRAM" "$example/tables.json" - < in_euros
expect_text err "the currency EUR isn't in the tables"

expect_exit 2 "$PROGRAM" "$example/tables.json" missing
expect_text err 'no such file or folder'

# A price that can't be written isn't reported as a success. Not every system has /dev/full.
if [ -c /dev/full ]; then
  to_full_disk() { "$@" > /dev/full; }
  expect_exit 3 to_full_disk "$PROGRAM" "$example/tables.json" "$example/booking.json"
  expect_text err 'the output is incomplete'
fi

expect_exit 0 "$PROGRAM" --help
expect_text out usage
