# Notes

## Open questions
- **Where is the office's Go module?** It wasn't supplied, so oldfinder/ is a stand-in, written from
  the spec's description. Its columns, its scores and its threshold are our own choices.
- **Where does a score turn from evidence against into evidence for?** The spec doesn't say. We chose
  85 out of 100. At the old module's own threshold, a lone pair of twins would still be joined.
- **What is a "valid" old grouping?** We take it to be one that joins no two entries that are marked
  as different people. If it does join them, the marks win, whatever evidence that contradicts.

## Rules that must always hold
1. Every entry appears in exactly one group.
2. No original is changed.
3. Entries marked as different people never share a group, even through a third entry.
4. The new groups never contradict more evidence than a valid old grouping does.
5. When an old merger is split, the clerk sees every link that was cut.
