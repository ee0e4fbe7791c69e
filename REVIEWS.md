# Reviews

## 2027-01-09: independent review

### Bugs, both fixed
1. **A clump of 13 or more with marks was often divided badly.** Of 15 identical entries, with one
   marked against three others, the three were parted (540 contradicted) and not the one (210). Of
   1,500 made-up clumps of 13 to 15, 313 missed the best division. Now 14 do.
2. **Two extra columns of the same name stopped the run,** though extra columns are to be ignored.

### Claims and documents, corrected
- The claims let one broken mark put the whole fallback grouping in groups of one, and compared only
  its total, not each clump. Both are now claimed and proved.
- A crash in the Go code exits with 101, where README.md implied 3.
- README.md said that twins need a mark. Twins with duplicates need one for every pair of entries.

### Gaps that were tried
The owner has since settled those that change who is grouped, as README.md and NOTES.md now say.
One mark now covers copies of the same given name. These others stay as they are:
- **A large clump can still miss the best division.** The worst seen contradicted 78, against 63.
- **Numbered test data makes one huge clump.** 15,000 entries such as Child1, Family1, Mother1, all
  born on one day, took 37 seconds and 5 GB. With one name and 8,000 dates in a row, the report is
  1.5 GB of weak links. Nothing limits either.
- **The stand-in module misses some duplicates.** A slip in each of the date, the family name and the
  mother hides a pair that would score 90. José with its accent encoded in two ways scores 75.
- **A register that's cut inside its last cell is accepted,** as is a second header line, which
  becomes an entry. No cell but the id is checked.

### Also tried, with nothing found
Pipes, links, a folder, a closed output, text that isn't UTF-8, odd ids, a 5 MB cell, clumps of 12
with many marks, real Go code that prints or gives scores and positions out of range, the guards that
`stet review --guards` lists, and `stet test --for 5m`.

## 2027-01-09: second independent review, after confirmations and `--save`

**No bug was found.**

### Gaps that were tried, for the owner to decide
Each was seen in the built program, with exit code 0 and no warning unless it says otherwise.
1. **A wrong id in a confirmation merges two strangers, and takes them out of review.** A row
   `B1,B21` that's mistyped, or cut short at the file's end, as `B1,B2` settled Anna Berg with Tom
   Novak. The pair is listed by ids alone, and saved as `settled`. The hints are a higher total,
   "misses 1 confirmation", and here a close call between B1 and B21.
2. **`--save` only protects the files that the run itself opens.**
   `cat births.csv | tmp/main /dev/stdin --save births.csv` replaced the register with the table, as
   did `<(cat births.csv)`. `tmp/main births.csv --save different.csv` replaced the clerk's marks.
3. **Two hand-typed ditto marks hide a row.** CSV reads what's between them as one cell. With the
   columns `first,second,note` and the rows `B1,B2,twins`, `B3,B4,"` and `B5,B6,"`, the last mark
   was lost, and twins B5 and B6 were grouped. In a register, an entry went missing the same way.
4. **Ids are saved unaltered,** so `=1+1` and `007` reach a spreadsheet as they are. README.md warns
   of it.
5. **`--save out > out` loses the report.** The file holds only the table.
6. **`--save /dev/stdout` can leave half a table.** Sent to a file with a size limit, it wrote about
   a third of the rows, and exited with 3. An ordinary FILE stayed as it was.
7. **Placeholder names make a huge report,** as numbered ones do. 2,000 entries for Baby Unknown,
   with unknown parents and dates spread over 68 years, gave 121 MB.

The limits that the owner has settled are as NOTES.md says. Three entries for "J." merge Jack and
Jill, and a "J." between marked twins goes with one of them and is no close call.

### Also tried, with nothing found
- 5,200 drawn registers of up to 45 entries, with marks and confirmations, against a model written
  for this review: groups, totals, close calls, weak links, refusals and the table. Every clump of
  up to 12 got the best division, and so did all 763 of 13 or 14 (a confirmed set counting as one).
- Saving to an input by other paths and descriptors, to dangling and looping links and odd names,
  over a file of mode 600, with a size limit, with 60 kills at random times, and six runs at once.
- Byte-order marks, CR and CRLF, UTF-16, an unclosed quote, a file given twice over, the table as
  the register, ids with line breaks and control characters, and Greek, Turkish and Chinese names.
- 1,000 clumps of 12 with marks, clumps of 1,000 to 3,000 with up to half a million marks, 50,000
  confirmed pairs, a confirmed set of 5,000, and 20,000 births on one date. The slowest took 13 s.
