# Duplicates Without Merging Twins
Groups likely duplicate birth entries for a clerk to review. An old Go module scores pairs of
entries, and joins every chain of similar ones, which lumps twins and cousins together. This command
keeps its scores, but weighs them as evidence for and against, and chooses groups that contradict as
little evidence as it can. It also shows the weak links behind each old merger.

## Running it
Building needs Stet, Go 1.23 or later, and a C compiler. Keep main.foreign beside the program.

    stet build
    tmp/main sample/births.csv --different sample/different.csv

That prints [sample/report.txt](sample/report.txt), which has the groups to review, then each old
merger, and then the entries that are in a group of their own. Here's one of its old mergers:

    Split: [B01, B03] [B02]
      B02  B03  score 72  cut: not alike enough
      B01  B02  score 75  cut: not alike enough

- **The register** is UTF-8 CSV with the columns `id`, `given_name`, `family_name`, `sex`,
  `birth_date` (YYYY-MM-DD), `birthplace`, `mother` and `father`. Any cell but the id may be blank.
- **`--different`** names a CSV with the columns `first` and `second`. Each row is a *mark*: the ids
  of two entries that are different people. It's optional, and can be repeated. Twins whose names
  are nearly the same, such as Jan and Jon, look like a slip of the pen, so they need a mark.
  One mark covers their copies too, but **a copy whose given name is spelt another way still needs
  its own mark**, or it may be grouped with the wrong twin. "What a mark covers" has the rule.
- **The exit code** is 1 for a mistake in a file, 2 for a wrong option or a file that can't be read
  as text, and 3 if the old module gives no usable answer or the report can't be written. If the
  old module crashes, it's 101, and no report is printed.

## How it decides
The old module, in oldfinder/, scores a pair from 0 to 100, and links it at 65 or more. It's a
stand-in, since the office's own wasn't supplied, and only src/old_finder.go calls it.

Each point above 85 is evidence that two entries are one person, and each point below is evidence
against. A grouping *contradicts* the evidence against the pairs that it joins, and the evidence for
those that it parts. The pairs that count are the old links, and every pair within a *clump*, which
is a set of entries that links above 85 connect.

Each clump is divided by moving entries, and splitting and merging groups, until no step helps. A
clump of up to 12 entries is then searched in full, so it gets the best division there is. A larger
one may not. It gets a limited number of trials, each of which forces an entry into another group,
lets the rest settle, and is kept if that helped. It gets the old grouping, with its marked pairs
parted, if that's better still. Here and below, two entries whose names are told apart are a marked
pair too.

A made-up register of 100,000 entries takes about 2 seconds. A million take about 100 seconds and
700 MB, with most of that time in the old module. A clump costs by the square of its size: 5,000
identical entries take 6 seconds and 900 MB.

**Don't number the names in test data.** Child1, Child2 and so on look like slips of each other, so
on one birth date they make one huge clump. 15,000 such entries took 37 seconds and 5 GB.

## What a mark covers
When a mark's two entries are in one clump and have different given names, neither of them blank,
the mark *tells those two names apart* in that clump. No entry of the clump with the one name shares
a group with an entry that has the other. Any other mark covers only its own two entries.
- Given names are compared whole, ignoring case and spaces at either end. "JAN" is Jan. "J.", "Jna"
  and "Jan Erik" aren't, and go where the scores put them.
- A mark says nothing of any other clump. Nor do marks chain: telling Jan from Jon, and Jon from
  Jen, doesn't tell Jan from Jen.
- A mark on a misspelt copy tells that spelling apart. So marking one twin's "J." against Jon also
  keeps any other "J." of that clump away from Jon.
- A link that's cut for this reads `cut: a mark tells these names apart`, and a pair that a clerk
  wrote reads `cut: marked as different people`. "Breaks N marks" counts only the latter.

## What's proved
These hold whatever scores and links the Go code gives, on every run that prints a report. They're
proved of the groups, totals and lists that the report is written from, and not of its text.
- Every entry is in exactly one group.
- No group holds two entries that a mark names, or whose given names a mark tells apart in their
  clump, however large it is.
- The entries that are taken to be told apart are just those that "What a mark covers" gives. Which
  spellings are the same name, or blank, is only tested.
- If the old grouping breaks no mark, the new one contradicts no more evidence than it does. If it
  breaks some, that holds of the old grouping with its marked pairs parted.
- The pairs that count are the old links and every pair within a clump, each once, and no others.
- A new group is part of one clump, and so of one old group. So twins are never merged unless a
  chain of links above 85 connects them, whatever else is in the register.
- An old group's weak links are just its links that are cut or that score 85 or less, each once and
  with the weakest first.
- Given the weights between up to 12 entries, the search finds a division that contradicts the
  least, and has the most groups of any that do. Filling in those weights from the scores and the
  marks, and turning the division back into groups, are only tested.
- No two entries have the same id, and an id leads to its own entry.

The search of a larger clump isn't proved. Every clump's division goes through proved code on every
run, which parts any marked pair, and gives that clump its old grouping, with its marked pairs
parted, if that's better.

No original is changed: the compiler checks that the command only reads files, and the Go code runs
in a sandbox that is granted none.

## What's checked on every run
Nothing is proved about the Go code, so the run stops with exit code 3 unless:
- its scores and positions are in range, and no pair is given twice
- its groups are just what chains of its links join
- it scores every pair of a clump, and gives each link there the score that it gave before.

The proofs above rely on these checks. That a good answer passes them is only tested.

## What's only tested
- Reading the files, including that every row becomes an entry or a mark, and is passed on.
- The Go code, that it's asked about the right entries, and that its links and scores are passed on
  unchanged.
- That telling names apart in one clump changes no other clump's division.
- The report's text, and the number 85 itself, which the claims take from the code. A plain model,
  src/model.tests, works out both totals and every line from the printed groups. It's tried on drawn
  registers of up to 24 entries with the real Go code, and on drawn scores and links with a fake.
- That a clump of up to 12 entries ends up with the best division that obeys the marks. That's
  compared with the model at every size from 2 to 12, and in each drawn report.
- How good a larger clump's division is. No move or merge improves it at 13 to 20 entries. At 13 and
  14, with marks, it's the best for every drawn clump of identical entries, and for at least 97 in
  100 drawn clumps of twins' copies.
- That a run finishes. test/large.py tries 100,000 entries, a chain of 3,000 and clumps of 1,000.
  One of those is of twins' copies, with one mark and then with a mark for every pair.
