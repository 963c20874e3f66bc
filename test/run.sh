#!/bin/sh
# Tests the output and exit codes of the built program, $PROGRAM. It runs in an empty folder.
set -eu

"$PROGRAM" --help | grep -q usage

code=0
"$PROGRAM" missing 2> err || code=$?
test "$code" = 2
grep -q 'no such file or folder' err

# A named pipe among the files is refused, without waiting for anyone to write to it.
mkdir piped
mkfifo piped/instruments.csv
code=0
"$PROGRAM" piped 2> err || code=$?
test "$code" = 2
grep -q "it's a pipe" err
