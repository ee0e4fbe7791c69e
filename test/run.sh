#!/bin/sh
# Runs the built program, $PROGRAM, on a copy of the sample.
set -eu

sample=$(dirname "$0")/../sample
cp "$sample/births.csv" "$sample/different.csv" .
"$PROGRAM" births.csv --different different.csv > report
diff "$sample/report.txt" report

# The originals are unchanged.
cmp births.csv "$sample/births.csv"
cmp different.csv "$sample/different.csv"
