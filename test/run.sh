#!/bin/sh
# Tests the output and exit codes of the built program, $PROGRAM. It runs in an empty folder.
set -eu

# Runs a command, saves what it prints in the files out and err, and checks its exit code.
expect_exit() {
  expected_code=$1
  shift
  code=0
  "$@" > out 2> err || code=$?
  if [ "$code" != "$expected_code" ]; then
    echo "$*: expected exit code $expected_code, but got $code: $(cat err)"
    exit 1
  fi
}

expect_text() {
  grep -qF -- "$2" "$1" || { echo "expected '$2' in $1, but got: $(cat "$1")"; exit 1; }
}

example=$(dirname "$0")/../example

outages() {
  "$PROGRAM" --equipment "$example/equipment.csv" --lines "$example/lines.csv" "$@"
}

expect_exit 0 outages "$example/reports.csv"
diff "$example/findings.txt" out

# The same reports, backward and through a pipe.
{ head -n 1 "$example/reports.csv"; tail -n +2 "$example/reports.csv" | sort -r; } | outages > out
diff "$example/findings.txt" out

expect_exit 1 outages "$example/lines.csv"
expect_text err 'no "report" column'

expect_exit 2 outages missing
expect_text err 'no such file or folder'

to_full_disk() { "$@" > /dev/full; }

# Not every system has this device.
if [ -c /dev/full ]; then
  expect_exit 3 to_full_disk outages "$example/reports.csv"
  expect_text err 'the output is incomplete'
fi

expect_exit 0 "$PROGRAM" --help
expect_text out usage
