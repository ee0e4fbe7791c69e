# Notes

## Open questions
None.

## Rules that must always hold
1. Every entry appears in exactly one group. The saved table has it exactly once too, and two
   entries have the same `group` there just when the report puts them in one group.
2. No original is changed. `--save` replaces a file only if it's empty or begins as a saved table
   does, and never one that the run reads, by any name. The file is then either the whole new table
   or as it was before, never half written.
3. Two entries never share a group if a mark names them, or tells their given names apart in their
   clump, even through a third entry, and however large the clump is. The one exception is for
   names told apart, between two entries of one confirmed set.
4. Entries confirmed as one person always share a group, even through a third entry, and however
   large the clump is. If a confirmed set holds both entries of a mark, no report is printed.
5. The new groups never contradict more evidence than a valid old grouping does. One is valid if it
   breaks no mark and joins every confirmed pair. If it isn't, the clerks' answers win, whatever
   evidence that contradicts.
6. A new group is always part of one clump, which links above 85 and confirmations connect. So it
   spans old groups only where a confirmation does.
7. A clump in which no mark tells two names apart is divided by the scores and the clerks' own marks
   and confirmations alone, whatever names are told apart in other clumps.
8. Exact copies, however many, never cost a clump its best division, if it has up to 12 entries
   when they and each confirmed set count as one.
9. When an old merger is split, the clerk sees every link that was cut.
10. Every written confirmation that scores under 65 is shown with both its entries in full.

## Other rules
- Copies are found by their scores and marks, and not by their cells. So entries that the evidence
  can't tell apart, such as Jack and JACK, count as one toward the 12 as well.
- For a mark, an accent counts, but not whether it's encoded as one character or two. ß is ss. I and
  İ are both capitals of i, and ı is another letter, so "ALİ" is Ali but "AYDIN" isn't Aydın.
- Unicode decides what's a letter, a numeral or an accent. So ʻ and ʼ (U+02BB and U+02BC) are
  letters, though they look like apostrophes, and a ´ that stands by itself is a symbol.
- The same files always give the same report.
- Two identical entries with no given name score 85, so they're parted, as unnamed twins should be.
- Groups and their entries are printed in the register's order. A blank cell is shown as `-`, and a
  control character as U+FFFD.
- Ids are compared exactly. A blank or repeated id, a needed column that's missing or repeated, or a
  mark or a confirmation that names an unknown id or the same id twice, stops the run before
  anything is printed. Extra columns are ignored.
- Ditto marks are reported before any other mistake in their file but an earlier stray quote, and
  even if there's only one. Any white space may follow one, and a lone CR counts as a line break.
- If confirmations contradict several marks, the message is about the first that was written.
- A confirmation may bring a mark's two entries into one clump. The mark then tells their names
  apart in all of that clump, so a confirmation can also split a group.
- Names are told apart only within a clump. So a link from a Jan to a Jon of another clump can still
  be a close call.
- The old module may give its pairs in any order.
- A run whose report can't be written has still saved the table. A run that's refused for the old
  module's answer saves nothing.
- A mistake in the input is reported before any reason why the table can't be saved.
- A `--save` file that's a symbolic link stays one, and the file that it leads to is replaced. A
  named pipe is refused, since it could be left with half a table.
- /dev/stdout, /dev/stderr, /dev/fd/1 and /dev/fd/2 count as devices even when they've been sent to
  a file, since the table is only added to the run's output. Any other name under /dev that leads to
  an ordinary file, such as /dev/stdin or /dev/fd/3, is protected as that file is.
- A table's header with no line break after it is a table. A file that holds only a byte-order mark
  or a blank line isn't empty, so it's left alone.
