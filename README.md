# Duplicates Without Merging Twins
This command helps a clerk at a registration office find births that were entered more than once.
It reads the register, and prints groups of entries that are probably one person. It never changes
the register. The next run obeys the clerk's answers, and shows only what's left to decide.

It replaces an old Go module that joins every chain of similar entries, and so lumps twins and
cousins together. The command keeps that module's scores, but weighs them as evidence for and
against. Read "Limits" before you rely on its groups.

## A clerk's round
The clerk runs the command, checks its report against the papers, writes down the answers, and runs
it again. The files for this example are in sample/round/, and the commands run from this folder.

Build the program first, which needs Stet, Go 1.23 or later, and a C compiler. This writes tmp/main
and tmp/main.foreign, which have to stay together.

    stet build

**1. Run it** on the register, which is a CSV file with a row for each birth entry.

    tmp/main sample/round/births.csv

Read two sections of [the report](sample/round/before.txt). The groups to review are probably one
person each. The close calls were left apart, but only just. A score says how alike two entries are,
from 0 to 100.

    == Groups to review: 1 ==

    Group 1
      B1  Ivan  Petrov  M  2020-12-27  Westby  Ada Kral  Luis Petrov
      B2  Ivan  Petrow  M  2020-12-27  Westby  Ada Kral  Luis Petrov

    == Close calls: 2 ==

    Close call 1: score 85
      B3  -  Berg  F  2019-03-04  Northam  Eva Lind  Olof Berg
      B4  -  Berg  F  2019-03-04  Northam  Eva Lind  Olof Berg

    Close call 2: score 80
      B5  Ella  Moss  F  2019-01-24  Northam           Rosa Vidal  Anton Moss
      B6  Ella  Moss  F  2019-01-24  General Hospital  Rosa Moss   Anton Moss

**2. Record the answers.** Say that the papers show one Ivan and one Ella, and that the Bergs are
twins. Put each pair that's one person in same.csv. Such a row is a *confirmation*. For a group of
three, two rows will do.

    first,second
    B1,B2
    B5,B6

Put each pair that's two people in different.csv. Such a row is a *mark*. Leave out any pair that
you aren't sure of. **Look out for twins whose names are nearly the same,** such as Jan and Jon.
They look like a slip of the pen, so they're grouped until you mark them.

    first,second
    B3,B4

**3. Run it again,** with both files. Keep them, add to them, and give them on every later run.

    tmp/main sample/round/births.csv \
      --same sample/round/same.csv --different sample/round/different.csv

[Now](sample/round/after.txt) there's nothing left to decide:

    == Groups to review: 0 ==

    == Close calls: 0 ==

    == Settled groups: 2 ==

      [B1, B2]
      [B5, B6]

If a new entry later joins a settled group, the group comes back for review, with a line such as
`confirmed: [B1, B2]` to show what's been checked. If your answers contradict each other, there's no
report, and the message shows the rows to look at. Take out the one that's wrong, or the mark:

    duplicates: B1 and B3 are marked as different people, but confirmed as one: B1 = B2 = B3

## The rest of the report
This larger sample has twins, cousins and one mark:

    tmp/main sample/births.csv --different sample/different.csv

Besides the sections above, [its report](sample/report.txt) lists the entries that are in a group of
their own, and every *old merger*, which is a group that the old module made. An old merger is
either kept or split, and is shown with the weak links behind it:

    Split: [B01, B03] [B02]
      B02  B03  score 72  cut: not alike enough
      B01  B02  score 75  cut: not alike enough

## The files and options
    tmp/main BIRTHS [--different MARKS]... [--same CONFIRMATIONS]... [--save FILE]

- **The register** is UTF-8 CSV with the columns `id`, `given_name`, `family_name`, `sex`,
  `birth_date` (YYYY-MM-DD), `birthplace`, `mother` and `father`. Any cell but the id may be blank.
- **`--different`** names a file of marks, and **`--same`** a file of confirmations. Both are CSV
  with the columns `first` and `second`, which hold ids. Either option can be repeated.
- **`--save`** names a file to write the groups to, as a table. It doesn't change the report.
- **Don't use `"` as a ditto mark** in any of these files. To CSV, all that's between two of them is
  one cell, so rows would vanish. A quoted cell is therefore refused, with the line where it opens,
  if it spans lines and its text begins, spaces aside, with a comma or a line break.
- **The exit code** is 1 for a mistake in a file or for confirmations that contradict a mark, 2 for
  a wrong option or a file that can't be read as text, and 3 if the old module gives no usable
  answer, the table can't be saved or the report can't be written. If the old module crashes, it's
  101, and no report is printed.

## The saved table
To load the groups into a spreadsheet or another system, add `--save`:

    tmp/main sample/births.csv --different sample/different.csv --save groups.csv

That writes [this table](sample/groups.csv) as UTF-8 CSV, with a row for each entry in the
register's order:

    id,group,status
    B01,B01,review
    B02,B02,alone
    B03,B01,review

- `group` is the id of the group's first entry. `status` is `review` for an entry under "Groups to
  review", `settled` for one under "Settled groups", and `alone` for one in a group of its own.
- Ids are exactly as in the register, and are quoted only if they hold a comma, a quote or a line
  break.
- A file that's already there is replaced only if it's empty, or its first line is exactly
  `id,group,status`. A byte-order mark or CRLF is fine. Any other file, or one that can't be read,
  is left alone, and so are the register, marks and confirmations that the run opens.
- A file is replaced whole or not at all, except that a path under /dev is written to directly.
- If the table can't be saved, as when its folder is missing or the file has to be left alone, no
  report is printed, the message says why, and the exit code is 3. A run that's refused for its
  input saves nothing.

## How it decides
The old module scores a pair of entries from 0 to 100, and *links* it at 65 or more. The one in
oldfinder/ is a stand-in, since the office's own wasn't supplied.

Each point above 85 is evidence that two entries are one person, and each point below is evidence
against. A grouping *contradicts* the evidence against the pairs that it joins, and the evidence for
those that it parts. The command looks for the groups that contradict the least, and the top of the
report gives that total for them and for the old module's groups.

It works on one *clump* at a time. That's a set of entries that links above 85 and confirmations
connect, such as all the entries for two twins. The totals count the old links and every pair within
a clump.

A clump of up to 12 entries is searched in full, so it gets the best division there is. On a tie its
entries are parted, since merging two people is the greater harm. Toward the 12, entries that are
confirmed as one person count as one, and so do any number of *exact copies*. Those are entries that
are identical in every cell that's read but the id, that score above 85 with each other, and that no
written mark or confirmation names.

The search of a larger clump moves entries, and tries some splits and merges of groups. It then
makes a limited number of trials, each of which forces an entry into another group, lets the rest
settle, and is kept if that helped. If the old module's groups are better still, once they've been
made to obey the clerk's answers, the clump gets those.

## What a mark covers
When a mark's two entries are in one clump and have different given names, neither of them blank,
the mark *tells those two names apart* in that clump. No entry of the clump with the one name shares
a group with an entry that has the other, unless the two are in one confirmed set. Any other mark
covers only its own two entries.
- Given names are compared whole, by their letters, numerals and accents alone, ignoring case.
  Spaces, punctuation, symbols and invisible characters don't count, wherever they are. So Jo-Ann is
  Joann, D’Ina is D'Ina, and a name with nothing left, such as "?", is blank. Scores don't change.
- "JAN" and "Jan." are Jan. "J.", "Jna", "Ján" and "Jan Erik" aren't, and go where the scores put
  them. So does a name with a letter that only looks the same, such as a Cyrillic а.
- A mark says nothing of any other clump. Nor do marks chain: telling Jan from Jon, and Jon from
  Jen, doesn't tell Jan from Jen.
- A mark on a misspelt copy tells that spelling apart. So marking one twin's "J." against Jon also
  keeps any other "J." of that clump away from Jon.
- A link that's cut for this reads `cut: a mark tells these names apart`, and a pair that a clerk
  wrote reads `cut: marked as different people`. "Breaks N marks" counts only the latter.

## What a confirmation covers
Confirmations chain, and the entries that they chain are a *confirmed set*. A set always shares a
group, whatever the scores, even if the old module never linked it.
- A group may therefore span old groups. Under "Old mergers", brackets hold only that merger's own
  entries, and a weak link within a set reads `kept: confirmed as one person`.
- Confirmations outrank names told apart, but only within one set. If a Jan who was misspelt Jon is
  confirmed with Jan, any other Jan or Jon stays out of that group until confirmed too.
- A confirmed pair still counts in both totals by its score, so confirming can raise them.
- "Misses N confirmations" counts the distinct pairs written that the old grouping parts.
- A group that's exactly one confirmed set is *settled*, and is listed by its ids alone.

A mistyped id can confirm two strangers, and that's obeyed too. So each written pair that scores
under 65 is shown in full, once, just before "Groups to review":

    == Confirmations to check: 1 ==

    Confirmation 1: score 0
      B1  Anna  Berg   F  2019-03-04  Northam  Eva Lind  Olof Berg
      B2  Tom   Novak  M  2020-05-06  Westby   Ida Kral  Jan Novak

The lowest score comes first, then the register's order of the earlier entry, and then of the later.
The section is left out if it's empty, and a pair stays in it on every run, even if it's right. It
has no pair that's only chained.

## Close calls
Two groups, even of one entry, make a close call if an old link of 80 or more runs between them.
Links between names told apart are ignored, and so are two groups with a written mark between them.
Each two groups are shown once, by their best link. The best link and the order of the list go by
the highest score, then the register's order of the earlier entry, and then of the later.

## Limits
The command gives no warning when it meets one of these.

**Twins can still be merged.**
- Twins whose names are nearly the same need a mark. One mark covers their copies too, but a copy
  whose given name is spelt another way needs its own, or it may be grouped with the wrong twin.
- Many vague entries may outweigh a clear difference. Twins Jack and Jill, with the same sex and
  three entries for "J.", become one group. The clerk sees the weak link, and can mark it.
- An entry that fits two marked twins equally goes with one of them, by the register's order. Only
  its cut link shows that it was a toss-up.
- A clump that counts as more than 12 entries may miss the best division, even by far. It may merge
  twins against the evidence or on a tie, and the order of its rows may matter.
- A mistyped confirmation isn't shown for checking if it names someone who scores 65 or more, such
  as a twin.

**Duplicates can be missed.**
- The stand-in module only links entries that share a birth date, or two of given name, family name
  and mother. A duplicate that it misses is no close call, and stays missed until it's confirmed.
- That module takes an accent that's encoded in two ways for two spellings, so José may score only
  75 with José.
- Only links and the pairs within a clump are scored. So two entries that would score 90, but that
  the old module joined only through weak links to a third, are parted, and neither total counts it.
- If an entry has two copies that misspell its given name in different places, they score as twins
  do, and one is left out. It's shown as a close call with a high score.

**Some mistakes in a file aren't noticed.**
- No cell but the id is checked. So a second header line becomes an entry, an impossible date is
  compared as it's written, and a register that's cut off inside its last cell is accepted.
- Ids that differ only by a space or an invisible character are different entries, but print alike.
- A cell may span lines, so two stray quotes with text right after the first can still hide a row.

**Saving needs some care.**
- An earlier table is replaced without asking, even if you've edited its rows, since only its first
  line is looked at. A file that another program writes during the save isn't protected.
- Of two `--save` options, only the last is used.
- `--save out > out` loses the report, and leaves only the table in the file.
- A path under /dev, such as /dev/stdout, can be left with half a table.
- Import the table's id columns as text, or a spreadsheet may turn 007 into 7, and run an id that
  starts with `=` as a formula.

**Many similar entries cost time and memory.**
- A made-up register of 100,000 entries takes about 2 seconds. A million take about 100 seconds and
  700 MB, with most of that time in the old module.
- A clump costs by the square of its size. 5,000 identical entries take about 7 seconds and 900 MB,
  and a confirmed set of 5,000 takes nearly as much.
- Don't number the names in test data. Child1, Child2 and so on look like slips of each other, so on
  one birth date they make one huge clump. 15,000 such entries took 37 seconds and 5 GB.
- Nothing limits the report's length. 1,000 identical entries with no given name make half a million
  close calls, and 2,000 entries for Baby Unknown, with unknown parents, gave a report of 121 MB.

## What's proved
These rules hold on every run that prints a report, whatever scores and links the Go code gives. The
proofs start from the entries, marks and confirmations as they were read, and end at the groups,
totals and lists. Reading the files, and writing the text of the report and the table, are only
tested.

**The groups**
- Every entry is in exactly one group.
- No two entries have the same id, and an id leads to its own entry.
- A confirmed set always shares a group.
- No group holds both entries of a mark.
- Entries whose names are told apart never share a group, unless they're in one confirmed set. Names
  are told apart just as "What a mark covers" says. Which spellings count as the same name, or as
  blank, is only tested.
- A contradiction is found just when a confirmed set holds both entries of a mark, and then there's
  no report. The chain in its message is only tested.
- A group is always part of one clump. That doesn't keep apart unmarked twins who are in one clump.
- If the old grouping misses no confirmation, each new group is part of one old group.

**The evidence**
- The pairs that count are the old links and every pair within a clump, each once, and no others.
- The new groups contradict no more evidence than the old grouping does, if that's *valid*: it
  breaks no mark and joins every confirmed pair.
- If it isn't valid, they contradict no more than it does once it's *mended*. Mending moves each
  confirmed set to its first entry's group, and then parts the pairs that are marked, or whose names
  are told apart and that aren't in one confirmed set.
- For a clump of up to 12 entries, the search finds a division that contradicts the least, and on a
  tie, one with the most groups. So it does for a clump of any size that comes to 12 or fewer, when
  entries count as one if the evidence is for joining them and is the same with every other entry.
  That exact copies are such entries, that the search is given the right scores, marks and confirmed
  sets, and that its answer becomes the groups, are only tested.
- A larger clump obeys all the other rules here, but may not get the best division.

**The report and the table**
- The close calls are just those that "Close calls" gives, each by its best link and in that order.
- The confirmations to check are just the written pairs that score under 65, each once and in the
  order that "What a confirmation covers" gives. That both entries are printed in full is only
  tested.
- An old group's weak links are just its links that are cut or that score 85 or less, each once and
  with the weakest first.
- A group is settled only if all its entries are in one confirmed set. That every such group of two
  or more is settled is only tested.
- The table has each entry once, in the register's order. Two entries have the same `group` just
  when they're in one group, and it's the id of that group's first entry.
- An entry's status is `alone` just when no other entry is in its group.

**The files**
- A run saves at most once, and only to the file that `--save` names. It changes no other file, and
  the Go code runs in a sandbox that is granted no files.
- Before it saves, the system has said that this file isn't the register, marks or confirmations
  that the run opened.
- Before it saves, it has read that the file is empty or has a table's first line, or the system has
  said that there's no ordinary file there. The exception is the run's own output, named as
  /dev/stdout, /dev/stderr, /dev/fd/1 or /dev/fd/2. That a save only adds to those, and that an
  empty file or an earlier table does get replaced, are only tested.
- With `--save`, the report is printed only after the table has been saved.

## What's checked on every run
Nothing is proved about the Go code, so the run stops with exit code 3 unless:
- its scores and positions are in range, and no pair is given twice
- its groups are just what chains of its links join
- it scores every pair of a clump, and gives each link there the score that it gave before.

The proofs above rely on these checks. That a good answer passes them is only tested.

## What's only tested
- Reading the files, including that every row becomes an entry, a mark or a confirmation, and is
  passed on, and that ditto marks are refused.
- The Go code, that it's asked about the right entries, and that its links and scores are passed on
  unchanged.
- That telling names apart in one clump changes no other clump's division.
- The report's text, and the number 85 itself, which the claims take from the code. A plain model,
  src/model.tests, works out both totals and every line from the printed groups. It's tried on drawn
  registers of up to 24 entries with the real Go code, and on drawn scores and links with a fake.
- The table's text. The model works it out from each of those reports, and a CSV reader gets drawn
  ids back unchanged.
- That the library's save never leaves half a table. That's tried with a full disk, a second run at
  the same time, and a kill, a power cut or a failing disk at each step. That the system knows an
  input by another name is tried with symbolic and hard links.
- That a clump of up to 12 entries, with copies and confirmed sets counted as one, ends up with the
  best division that obeys the marks and the confirmations. That's compared with the model in each
  drawn report, and with marks alone at every size from 2 to 12, and for 12 with a copy or two, and
  for 13 or 14 identical entries. It relies on the old module giving identical entries the same
  scores, as the stand-in does.
- That a contradiction's chain is made of confirmations, and that none is shorter.
- How good a larger clump's division is. No move or merge improves it at 13 to 20 entries. At 13 and
  14, with marks, it's the best for at least 97 in 100 drawn clumps of twins' entries. About a third
  of those clumps are too large for the full search.
- That a run finishes. test/large.py tries 100,000 entries, a chain of 3,000 and clumps of 1,000.
  One of those is of twins' copies, with one mark and then with a mark for every pair, and another
  is of copies of Jack, Jill and "J.". It also takes the 100,000 through a clerk's round, and tries
  confirmed sets of 500, and 10,000 mistyped confirmations. Each run's table is compared with its
  report.

## Finding your way in the code
`stet test` runs the tests. A change has to pass `stet prove --thorough`, and then
`stet test --thorough --scripts`. NOTES.md has the rules that it has to keep.

| To see | Read |
|-|-|
| the options, the messages and the exit codes | src/main.stet |
| how the files are read | src/register.stet |
| the steps from the register to the report, in order | src/pipeline.stet |
| the calls to the old module | src/old_finder.stet, and src/old_finder.go, its only caller |
| the evidence, the clumps and the names told apart | src/evidence.stet and src/names.stet |
| how the groups are chosen | src/regroup.stet, then src/clump.stet and its parts in src/clump/ |
| the report and the table | src/report.stet and src/group_table.stet |
| which files a save may replace | src/saving.stet |
| the lemmas that the proofs use | src/proofs/ |
| the tests of the whole command, by topic | src/tests/, with their helpers in src/main.tests |
| the tests of the built program | test/ |

A module's own tests are beside it, in a .tests file, and share src/helpers.tests.
