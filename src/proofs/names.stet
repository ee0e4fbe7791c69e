part of names

// Every pair of a clump is scored, so the added marks leave out no pair that's told apart. And a
// valid old grouping joins whole clumps and breaks no clerk's mark, so then no names are told
// apart.
pub proof fn added_marks_keep_the_rules(
  told_apart: ToldApart,
  entries: [Entry],
  links: [Pair],
  written_marks: [Mark],
  evidence: Evidence,
  old_grouping: Grouping,
  grouping: Grouping,
) {
  require evidence.entry_count == entries.size, grouping.group_of.size == entries.size
  require old_grouping.group_of.size == entries.size, is_chained(old_grouping, links, 0, [])
  require every link in links { link.second < entries.size }
  require every mark in written_marks { mark.second < entries.size }

  spec clumps = clumps_of(entries.size, links, evidence.confirmations)
  spec sets = confirmed_sets(entries.size, evidence.confirmations)

  require told_apart.follows_from(entries, clumps, written_marks)
  require are_pairs_that_count(evidence.pairs, links, clumps)
  require evidence.all_marks == written_marks + told_apart.marks_among(evidence.pairs, sets)
  require parts_marked(evidence.all_marks, grouping)

  claim parts_marked(written_marks, grouping)
    and keeps_names_apart(entries, clumps, written_marks, sets, grouping)
  claim if is_valid(written_marks, evidence.confirmations, old_grouping) {
    parts_marked(evidence.all_marks, old_grouping)
  }
}
