#!/bin/sh
# Runs the built program, $PROGRAM, on a copy of the sample.
set -eu

sample=$(dirname "$0")/../sample
cp "$sample/births.csv" .
"$PROGRAM" births.csv > report
diff "$sample/report.txt" report

# The original is unchanged.
cmp births.csv "$sample/births.csv"
