# Reviews

## 2027-01-09: independent review

### Bugs, both fixed
1. **A clump of 13 or more with marks was often divided badly.** Of 15 identical entries, with one
   marked against three others, the three were parted (540 contradicted) and not the one (210). Of
   1,500 made-up clumps of 13 to 15, 313 missed the best division. Now 14 do.
2. **Two extra columns of the same name stopped the run,** though extra columns are to be ignored.

### Claims and documents, corrected
- The claims let one broken mark put the whole fallback grouping in groups of one, and compared only
  its total, not each clump. Both are now claimed and proved.
- A crash in the Go code exits with 101, where README.md implied 3.
- README.md said that twins need a mark. Twins with duplicates need one for every pair of entries.

### Gaps that were tried
The owner has since settled those that change who is grouped, as README.md and NOTES.md now say.
One mark now covers copies of the same given name. These others stay as they are:
- **A large clump can still miss the best division.** The worst seen contradicted 78, against 63.
- **Numbered test data makes one huge clump.** 15,000 entries such as Child1, Family1, Mother1, all
  born on one day, took 37 seconds and 5 GB. With one name and 8,000 dates in a row, the report is
  1.5 GB of weak links. Nothing limits either.
- **The stand-in module misses some duplicates.** A slip in each of the date, the family name and the
  mother hides a pair that would score 90. José with its accent encoded in two ways scores 75.
- **A register that's cut inside its last cell is accepted,** as is a second header line, which
  becomes an entry. No cell but the id is checked.

### Also tried, with nothing found
Pipes, links, a folder, a closed output, text that isn't UTF-8, odd ids, a 5 MB cell, clumps of 12
with many marks, real Go code that prints or gives scores and positions out of range, the guards that
`stet review --guards` lists, and `stet test --for 5m`.

## 2027-01-09: second independent review, after confirmations and `--save`

**No bug was found.**

### Gaps that were tried, for the owner to decide
Each was seen in the built program, with exit code 0 and no warning unless it says otherwise.
1. **A wrong id in a confirmation merges two strangers, and takes them out of review.** A row
   `B1,B21` that's mistyped, or cut short at the file's end, as `B1,B2` settled Anna Berg with Tom
   Novak. The pair is listed by ids alone, and saved as `settled`. The hints are a higher total,
   "misses 1 confirmation", and here a close call between B1 and B21.
2. **`--save` only protects the files that the run itself opens.**
   `cat births.csv | tmp/main /dev/stdin --save births.csv` replaced the register with the table, as
   did `<(cat births.csv)`. `tmp/main births.csv --save different.csv` replaced the clerk's marks.
3. **Two hand-typed ditto marks hide a row.** CSV reads what's between them as one cell. With the
   columns `first,second,note` and the rows `B1,B2,twins`, `B3,B4,"` and `B5,B6,"`, the last mark
   was lost, and twins B5 and B6 were grouped. In a register, an entry went missing the same way.
4. **Ids are saved unaltered,** so `=1+1` and `007` reach a spreadsheet as they are. README.md warns
   of it.
5. **`--save out > out` loses the report.** The file holds only the table.
6. **`--save /dev/stdout` can leave half a table.** Sent to a file with a size limit, it wrote about
   a third of the rows, and exited with 3. An ordinary FILE stayed as it was.
7. **Placeholder names make a huge report,** as numbered ones do. 2,000 entries for Baby Unknown,
   with unknown parents and dates spread over 68 years, gave 121 MB.

The limits that the owner has settled are as NOTES.md says. Three entries for "J." merge Jack and
Jill, and a "J." between marked twins goes with one of them and is no close call.

### Also tried, with nothing found
- 5,200 drawn registers of up to 45 entries, with marks and confirmations, against a model written
  for this review: groups, totals, close calls, weak links, refusals and the table. Every clump of
  up to 12 got the best division, and so did all 763 of 13 or 14 (a confirmed set counting as one).
- Saving to an input by other paths and descriptors, to dangling and looping links and odd names,
  over a file of mode 600, with a size limit, with 60 kills at random times, and six runs at once.
- Byte-order marks, CR and CRLF, UTF-16, an unclosed quote, a file given twice over, the table as
  the register, ids with line breaks and control characters, and Greek, Turkish and Chinese names.
- 1,000 clumps of 12 with marks, clumps of 1,000 to 3,000 with up to half a million marks, 50,000
  confirmed pairs, a confirmed set of 5,000, and 20,000 births on one date. The slowest took 13 s.

## 2027-01-09: third independent review, of what the second left out

**No bug was found.**

### Gaps that were tried, for the owner to decide
Each was seen in the built program, with exit code 0 and no warning. In 1 and 2, the entries are B1,
B2 and so on, and differ only in the given name.
1. **A clump of 13 or more can merge twins against the evidence, by the order of its rows.** The
   owner let "a large clump can miss the best division" stand when the worst seen was 78 against 63.
   It can be much worse, so it may be worth deciding again.
   - 3 entries for Jack, 7 for "J." and 4 for Jill, in that order, become one group, contradicting
     120. Parting the Jacks contradicts 105, and that's what is printed if the Jills come first.
     README.md says that groups are split "until no step helps".
   - 8 for "J.", 2 for Jack and 4 for Jill become one group on a tie, at 80. NOTES.md says "A tie
     parts", and gives no limit of size.
   - With 5 for "J.", 2 for Jack and 6 for Jill, and B6 marked against B8, every "J." goes to Jack,
     contradicting 150. With Jill it would be 50. There's no close call.
   - Every mix of those three names was tried, shuffled. All 220 of up to 12 entries got the best
     division. Of the 9,660 of 13 to 40, 462 contradicted more than the least, and 145 merged the
     twins where parting them was as good or better. With one mark, 524 contradicted more, and the
     worst was 1,785 against 85.
2. **A difference that can't be seen lets a copy escape a mark, and join the other twin.** Take Jan,
   Jan, Jon and Jon, with B1 marked against B3. If B4's name ends in U+200F, a direction mark that
   comes with pasted Arabic or Hebrew, the groups are [B1, B2, B4] and [B3]. The report leaves that
   character out, so B3 and B4 print alike and score 100, and they're no close call. A zero-width
   space or a soft hyphen gives the same groups. So do "Jon Erik" with a doubled or no-break space,
   and D’Ina for D'Ina. README.md warns only of a name that's "spelt another way".
3. **Two ids can look the same.** `B1`, `B1` with a space after it, and `B1` with U+200F after it are
   three entries, which the report's tables all show as B1. A clerk can't tell which to mark.
4. **With `--save` given twice, only the last file is saved,** though the other two options add up.

### Also tried, with nothing found
- 1,980 drawn registers of 15 to 300 noisy copies, with marks and confirmations. Each obeyed them,
  and printed the right total for its groups. Simulated annealing did better in 26, as in gap 1.
- The tickets' promises that earlier answers don't change, on 700 drawn registers, against builds
  from before names were told apart, before `--same` and before `--save`.
- Letters against their other cases and encodings, in 5,870 pairs of marked names. Only ı and I were
  taken as different, as NOTES.md says.
- During a run: killing the Go process, four signals, a pause, replacing the register, and turning
  FILE into a link to it. Also a slow pipe in, a non-blocking pipe out, closed descriptors, an empty
  environment, a missing main.foreign, and saving to an input through `..`, `/.` and /proc.
- Stray quotes, lines of spaces, NUL, Ctrl-Z, semicolons and an empty file.
- 100,000 entries with common names and no parents, 50 copies of a register of 2,000, 50,000 empty
  rows, and 3,001 strangers confirmed in a chain. None took over 4 s. 20,000 rows with only a date,
  all in one month, made a report of 312 MB, as placeholder names do.
