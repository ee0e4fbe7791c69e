# Notes

## Open questions
None.

## Rules that must always hold
1. Every entry appears in exactly one group.
2. No original is changed. So `--save` never replaces the register, or a file of marks or
   confirmations that the run reads, by any name.
3. Two entries never share a group if a mark names them, or tells their given names apart in their
   clump, even through a third entry, and however large the clump is. The one exception is for
   names told apart, between two entries of one confirmed set.
4. The new groups never contradict more evidence than a valid old grouping does. One is valid if it
   breaks no mark and joins every confirmed pair. If it isn't, the clerks' answers win, whatever
   evidence that contradicts.
5. When an old merger is split, the clerk sees every link that was cut.
6. A new group is always part of one clump, which links above 85 and confirmations connect. So it
   spans old groups only where a confirmation does.
7. A clump in which no mark tells two names apart is divided by the scores and the clerks' own marks
   and confirmations alone, whatever names are told apart in other clumps.
8. Entries confirmed as one person always share a group, even through a third entry, and however
   large the clump is.
9. If a confirmed set holds both entries of a mark, no report is printed.
10. The saved table has every entry exactly once, and two entries have the same `group` just when
    the report puts them in one group.
11. The file that `--save` names is either the whole new table or as it was before, never half
    written.
12. Saving never replaces a file, unless it's empty or begins as a saved table does.
13. Every written confirmation that scores under 65 is shown with both its entries in full.
14. Exact copies, however many, never cost a clump its best division, if it has up to 12 entries
    when they and each confirmed set count as one.

## Other rules
- Within the 12, a tie parts, since merging two people is the greater harm. So if an entry has two
  copies that misspell its given name in different places, they score as twins do, and one is left
  out. The report shows that as a close call with a high score.
- Copies are found by their scores and marks, and not by their cells. So entries that the evidence
  can't tell apart, such as Jack and JACK, count as one toward the 12 as well.
- Many vague copies may outweigh a clear difference. Twins Jack and Jill, with the same sex and
  three entries for "J.", become one group. The clerk sees the weak link, and can mark it.
- An entry that fits two marked twins equally goes with one of them, by the register's order. Only
  its cut link shows that it was a toss-up.
- Only links and the pairs within a clump are scored. So two entries that would score 90, but that
  the old module joined only through weak links to a third, are parted, and neither total counts it.
- A weak link is an old link that scores 85 or less, or that the new groups cut. Every old merger is
  listed, even one that's kept, with its weakest links first.
- The stand-in module stays, with its scores and its threshold, and so does the break-even score of
  85. A duplicate that the module misses stays missed, and is no close call, until a clerk confirms
  it. The module only scores entries that share a birth date, or two of given name, family name and
  mother.
- For a mark, an accent counts, but not whether it's encoded as one character or two. ß is ss. I and
  İ are both capitals of i, and ı is another letter, so "ALİ" is Ali but "AYDIN" isn't Aydın.
- Unicode decides what's a letter, a numeral or an accent. So ʻ and ʼ (U+02BB and U+02BC) are
  letters, though they look like apostrophes, and a ´ that stands by itself is a symbol.
- The same files always give the same report.
- Two identical entries with no given name score 85, so they're parted, as unnamed twins should be.
- Groups and their entries are printed in the register's order. A blank cell is shown as `-`, and a
  control character as U+FFFD.
- Ids are compared exactly. A blank or repeated id, a needed column that's missing or repeated, or a
  mark or a confirmation that names an unknown id or the same id twice, stops the run before
  anything is printed.
- Ditto marks are reported before any other mistake in their file but an earlier stray quote, and
  even if there's only one. Any white space may follow one, and a lone CR counts as a line break.
- If confirmations contradict several marks, the message is about the first that was written.
- A confirmation may bring a mark's two entries into one clump. The mark then tells their names
  apart in all of that clump, so a confirmation can also split a group.
- Names are told apart only within a clump. So a link from a Jan to a Jon of another clump can still
  be a close call.
- No other cell is checked, so an impossible date is compared as it's written. Extra columns are
  ignored.
- The old module may give its pairs in any order.
- The table is saved before the report is printed. So a run whose report can't be written exits with
  3 and has still saved the table. A run that's refused for its input, or for the old module's
  answer, saves nothing.
- A `--save` file that's also an input is one that can't be saved, so the exit code is 3. A mistake
  in the input is reported first.
- A `--save` file that's a symbolic link stays one, and the file that it leads to is replaced. A
  named pipe is refused, since it could be left with half a table. A path under /dev, such as
  /dev/stdout, can't be replaced, so it's written to directly.
- /dev/stdout, /dev/stderr, /dev/fd/1 and /dev/fd/2 count as devices even when they've been sent to
  a file, since the table is only added to the run's output. Any other name under /dev that leads to
  an ordinary file, such as /dev/stdin or /dev/fd/3, is protected as that file is.
- A table's header with no line break after it is a table. A file that holds only a byte-order mark
  or a blank line isn't empty, so it's left alone.
