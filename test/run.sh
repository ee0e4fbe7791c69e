#!/bin/sh
# Runs the built program, $PROGRAM, on a copy of the sample.
set -eu

sample=$(dirname "$0")/../sample
cp "$sample/births.csv" "$sample/different.csv" .
"$PROGRAM" births.csv --different different.csv > report
diff "$sample/report.txt" report

# The originals are unchanged.
cmp births.csv "$sample/births.csv"
cmp different.csv "$sample/different.csv"

# The clerk's round in README.md.
cp -R "$sample/round" .
"$PROGRAM" round/births.csv | diff round/before.txt -
"$PROGRAM" round/births.csv --same round/same.csv --different round/different.csv > report
diff round/after.txt report
cmp round/same.csv "$sample/round/same.csv"

# A missing operand exits with 2, and a report that can't be written with 3.
code=0
"$PROGRAM" 2> err || code=$?
test "$code" = 2
code=0
"$PROGRAM" births.csv > /dev/full 2> err || code=$?
test "$code" = 3
