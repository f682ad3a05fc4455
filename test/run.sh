#!/bin/sh
# Tests the output and exit codes of the built program, $PROGRAM. It runs in an empty folder.
set -eu

# Runs a command, saves all that it prints in the file out, and checks its exit code.
expect_exit() {
  expected_code=$1
  shift
  code=0
  "$PROGRAM" "$@" > out 2>&1 || code=$?
  if [ "$code" != "$expected_code" ]; then
    echo "$*: expected exit code $expected_code, but got $code: $(cat out)"
    exit 1
  fi
}

expect_text() {
  grep -qF -- "$1" out || { echo "expected '$1', but got: $(cat out)"; exit 1; }
}

expect_exit 0 --help
expect_text usage

expect_exit 0 init press weld -d burr
expect_exit 0 tally 2025-W01 press 1000 burr=40
expect_exit 1 tally 2025-W01 press 1000 burr=4
expect_text --correct
expect_exit 2 tally 2025-W99 press 1000

echo damaged > circle.json
expect_exit 3 defect dent
