#!/bin/sh
# Runs the built program, $PROGRAM, on a copy of the sample.
set -eu

sample=$(dirname "$0")/../sample
cp "$sample/births.csv" "$sample/different.csv" .
"$PROGRAM" births.csv --different different.csv > report
diff "$sample/report.txt" report

# Saving gives the same report, even if the register comes down a pipe.
cat births.csv | "$PROGRAM" /dev/stdin --different different.csv --save groups.csv > report
diff "$sample/report.txt" report
cmp "$sample/groups.csv" groups.csv

# None of these can be saved to. The first four are inputs.
ln -s births.csv symbolic
ln births.csv hard
mkdir folder
mkfifo pipe
for file in births.csv ./different.csv symbolic hard folder pipe missing/groups.csv /dev/full; do
  code=0
  "$PROGRAM" births.csv --different different.csv --save "$file" > report 2> err || code=$?
  test "$code" = 3
  test ! -s report
  grep -qF "$file can't be saved" err
done
test ! -e missing

# Nor can a register that's piped in.
code=0
cat births.csv | "$PROGRAM" /dev/stdin --save births.csv > report 2> err || code=$?
test "$code" = 3
test ! -s report

# A name under /dev may lead to an ordinary file, which is protected as any other is.
for file in /dev/stdin /dev/fd/3 "/dev/..$PWD/different.csv"; do
  code=0
  "$PROGRAM" births.csv --save "$file" < different.csv 3< different.csv > report 2> err || code=$?
  test "$code" = 3
  grep -qF "$file can't be saved: it would replace a file" err
done

# A device is written to, and so is the run's own output, even if that's added to a file.
"$PROGRAM" births.csv --different different.csv --save /dev/null | diff "$sample/report.txt" -
for file in /dev/stdout /dev/stderr /dev/fd/1 /dev/fd/2; do
  echo earlier > log
  "$PROGRAM" births.csv --different different.csv --save "$file" >> log 2>&1
  echo earlier | cat - "$sample/groups.csv" "$sample/report.txt" | diff - log
done

# Down a pipe too, the table comes before the report. A simulated /dev/stdout can't show this.
cat > three.csv <<'END'
id,given_name,family_name,sex,birth_date,birthplace,mother,father
B1,Jan,Okafor,M,2021-11-02,Westby,Ada Eze,Chidi Okafor
B2,Tim,Moss,M,2017-07-09,Northam,Rosa Vidal,Anton Moss
B3,Jan,Okafor,M,2021-11-02,Westby,Ada Eze,Chidi Okafor
END
cat > expected <<'END'
id,group,status
B1,B1,review
B2,B2,alone
B3,B1,review
Entries: 3
Contradicted evidence: 0 (0 in the old grouping)

== Groups to review: 1 ==

Group 1
  B1  Jan  Okafor  M  2021-11-02  Westby  Ada Eze  Chidi Okafor
  B3  Jan  Okafor  M  2021-11-02  Westby  Ada Eze  Chidi Okafor

== Close calls: 0 ==

== Settled groups: 0 ==

== Old mergers: 1 ==

Kept: [B1, B3]
  no weak links

== Entries in a group of their own: 1 ==

  B2  Tim  Moss  M  2017-07-09  Northam  Rosa Vidal  Anton Moss
END
{ "$PROGRAM" three.csv --save /dev/stdout || echo failed; } | diff expected -

# A link stays one, and the file that it leads to is replaced.
echo id,group,status > folder/groups.csv
ln -s folder/groups.csv latest
"$PROGRAM" births.csv --different different.csv --save latest > report
test -L latest
cmp "$sample/groups.csv" folder/groups.csv

# The originals are unchanged.
cmp births.csv "$sample/births.csv"
cmp different.csv "$sample/different.csv"

# The clerk's round in README.md.
cp -R "$sample/round" .
"$PROGRAM" round/births.csv | diff round/before.txt -
"$PROGRAM" round/births.csv --same round/same.csv --different round/different.csv > report
diff round/after.txt report
cmp round/same.csv "$sample/round/same.csv"

# A missing operand exits with 2, and a report that can't be written with 3.
code=0
"$PROGRAM" 2> err || code=$?
test "$code" = 2
code=0
"$PROGRAM" births.csv > /dev/full 2> err || code=$?
test "$code" = 3

# The table has been saved by then.
code=0
"$PROGRAM" births.csv --different different.csv --save first.csv > /dev/full 2> err || code=$?
test "$code" = 3
cmp "$sample/groups.csv" first.csv
