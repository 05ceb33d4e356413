#!/bin/sh
# Runs the built program, $PROGRAM, on the example, and checks its output and exit codes.
set -eu
cp "$(dirname "$0")"/../example/*.* .

# Runs the program, saves what it prints in the files out and err, and checks its exit code.
expect_exit() {
  expected_code=$1
  shift
  code=0
  "$PROGRAM" "$@" > out 2> err || code=$?
  if [ "$code" != "$expected_code" ]; then
    echo "$*: expected exit code $expected_code, but got $code: $(cat err)"
    exit 1
  fi
}

expect_exit 1 check town.txt addresses.csv routes.txt
diff report.txt out

expect_exit 2 check town.txt addresses.csv missing.txt
grep -q 'no such file or folder' err

# A report that couldn't be written mustn't pass for one that was.
if [ -w /dev/full ]; then
  code=0
  "$PROGRAM" visits town.txt addresses.csv routes.txt > /dev/full 2> err || code=$?
  [ "$code" = 3 ]
  grep -q 'the output is incomplete' err
fi

expect_exit 0 --help
grep -q usage out
