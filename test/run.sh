#!/bin/sh
# Tests the output and exit codes of the built program, $PROGRAM. It runs in an empty folder.
set -eu

"$PROGRAM" --help | grep -q usage

code=0
"$PROGRAM" missing 2> err || code=$?
test "$code" = 2
grep -q 'no such file or folder' err

# A named pipe among the files is refused, without waiting for anyone to write to it.
mkdir piped
mkfifo piped/instruments.csv
code=0
"$PROGRAM" piped 2> err || code=$?
test "$code" = 2
grep -q "it's a pipe" err

# Two ditto marks are found far into a file that's read in many pieces.
mkdir ditto
printf 'instrument,grams\nSaw,300\n' > ditto/instruments.csv
printf 'tray,instrument,quantity\nMajor,Saw,1\n' > ditto/trays.csv
printf 'procedure,per_year\nHip,200\n' > ditto/procedures.csv
awk 'BEGIN {
  print "procedure,instrument,quantity,note"
  for (n = 2; n <= 60000; n++) print "Hip,Saw,1," (n == 50000 || n == 50001 ? "\"" : "")
}' > ditto/needs.csv
code=0
"$PROGRAM" ditto > out 2> err || code=$?
test "$code" = 2
test ! -s out
grep -q 'needs.csv: line 50000: .*stray quote' err

# A plan that can't be written doesn't pass for a finished one.
if [ -w /dev/full ]; then
  code=0
  "$PROGRAM" "$(dirname "$0")/../demo" > /dev/full 2> err || code=$?
  test "$code" = 3
  grep -q 'the plan is incomplete' err
fi

# A file that needn't be there isn't taken for absent when it's there and can't be read.
for name in cards locked; do
  for make in 'ln -s nowhere' 'ln -s ../ditto/trays.csv' "ln -s $name.csv" mkdir mkfifo touch; do
    rm -rf unreadable
    mkdir unreadable
    cp "$(dirname "$0")"/../demo/*.csv unreadable
    $make "unreadable/$name.csv"
    code=0
    "$PROGRAM" unreadable > out 2> err || code=$?
    test "$code" = 2
    test ! -s out
    grep -q "$name.csv" err
  done
done

# A name that isn't UTF-8 neither stops the run nor hides a lock file with a capital letter.
mkdir capitals
cp "$(dirname "$0")"/../demo/*.csv capitals
touch "capitals/$(printf 'caf\351.txt')" || true  # Some file systems refuse such a name.
"$PROGRAM" capitals > out
touch capitals/Locked.csv
code=0
"$PROGRAM" capitals > out 2> err || code=$?
test "$code" = 2
test ! -s out
grep -q Locked.csv err
