#!/bin/sh
# Tests the output and exit codes of the built program, $PROGRAM. It runs in an empty folder.
set -eu

# Runs a command, saves what it prints in the files out and err, and checks its exit code.
expect_exit() {
  expected_code=$1
  shift
  code=0
  "$@" > out 2> err || code=$?
  if [ "$code" != "$expected_code" ]; then
    echo "$*: expected exit code $expected_code, but got $code: $(cat err)"
    exit 1
  fi
}

expect_text() {
  grep -qF -- "$2" "$1" || { echo "expected '$2' in $1, but got: $(cat "$1")"; exit 1; }
}

expect_exit 3 "$PROGRAM" move walk Ana
expect_text err 'no log here'

# Times are the stage's, wherever the computer thinks it is.
expect_exit 0 env TZ=America/Los_Angeles "$PROGRAM" performer Ana 2099-01-16 17:00
expect_text retake.json '2099-01-16T04:00'

expect_exit 0 "$PROGRAM" move walk Ana
expect_exit 1 "$PROGRAM" move walk Anna

expect_exit 0 "$PROGRAM" --help
expect_text out usage
