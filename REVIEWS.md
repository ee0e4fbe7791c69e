# Reviews

## 2027-01-09: independent review

### Bugs, both fixed
1. **A clump of 13 or more with marks was often divided badly.** Of 15 identical entries, with one
   marked against three others, the three were parted (540 contradicted) and not the one (210). Of
   1,500 made-up clumps of 13 to 15, 313 missed the best division. Now 14 do.
2. **Two extra columns of the same name stopped the run,** though extra columns are to be ignored.

### Claims and documents, corrected
- The claims let one broken mark put the whole fallback grouping in groups of one, and compared only
  its total, not each clump. Both are now claimed and proved.
- A crash in the Go code exits with 101, where README.md implied 3.
- README.md said that twins need a mark. Twins with duplicates need one for every pair of entries.

### Gaps that were tried
The owner has since settled those that change who is grouped, as README.md and NOTES.md now say.
One mark now covers copies of the same given name. These others stay as they are:
- **A large clump can still miss the best division.** The worst seen contradicted 78, against 63.
- **Numbered test data makes one huge clump.** 15,000 entries such as Child1, Family1, Mother1, all
  born on one day, took 37 seconds and 5 GB. With one name and 8,000 dates in a row, the report is
  1.5 GB of weak links. Nothing limits either.
- **The stand-in module misses some duplicates.** A slip in each of the date, the family name and the
  mother hides a pair that would score 90. José with its accent encoded in two ways scores 75.
- **A register that's cut inside its last cell is accepted,** as is a second header line, which
  becomes an entry. No cell but the id is checked.

### Also tried, with nothing found
Pipes, links, a folder, a closed output, text that isn't UTF-8, odd ids, a 5 MB cell, clumps of 12
with many marks, real Go code that prints or gives scores and positions out of range, the guards that
`stet review --guards` lists, and `stet test --for 5m`.
