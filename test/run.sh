#!/bin/sh
# Tests the output and exit codes of the built program, $PROGRAM. It runs in an empty folder.
set -eu

"$PROGRAM" --help | grep -q usage

code=0
"$PROGRAM" missing 2> err || code=$?
test "$code" = 2
grep -q 'no such file or folder' err

# A named pipe among the files is refused, without waiting for anyone to write to it.
mkdir piped
mkfifo piped/instruments.csv
code=0
"$PROGRAM" piped 2> err || code=$?
test "$code" = 2
grep -q "it's a pipe" err

# A plan that can't be written doesn't pass for a finished one.
if [ -w /dev/full ]; then
  code=0
  "$PROGRAM" "$(dirname "$0")/../demo" > /dev/full 2> err || code=$?
  test "$code" = 3
  grep -q 'the plan is incomplete' err
fi
