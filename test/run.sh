#!/bin/sh
# Runs the built program, $PROGRAM, on a copy of the sample.
set -eu

sample=$(dirname "$0")/../sample
cp "$sample/births.csv" "$sample/different.csv" .
"$PROGRAM" births.csv --different different.csv > report
diff "$sample/report.txt" report

# The originals are unchanged.
cmp births.csv "$sample/births.csv"
cmp different.csv "$sample/different.csv"

# A missing operand exits with 2, and a report that can't be written with 3.
code=0
"$PROGRAM" 2> err || code=$?
test "$code" = 2
code=0
"$PROGRAM" births.csv > /dev/full 2> err || code=$?
test "$code" = 3
