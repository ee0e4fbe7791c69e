part of evidence

// A grouping that stays inside the clumps, and is no worse than another in any of them, is no worse
// in all.
pub proof fn better_in_every_clump(
  evidence: Evidence,
  clumps: Grouping,
  better: Grouping,
  other: Grouping,
) {
  require clumps.group_of.size == evidence.entry_count
  require joins_all(clumps, evidence.pairs, break_even + 1), is_within(better, clumps)
  require no_clump_is_worse(evidence.pairs, clumps, better, other)
  claim contradicted(evidence.pairs, better) <= contradicted(evidence.pairs, other)

  spec count = clumps.groups.size
  better_in_first_clumps(evidence.pairs, clumps, count, better, other)
}

// The contradicted evidence within the first `count` clumps.
spec fn contradicted_below(pairs: [Pair], clumps: Grouping, count: Int, grouping: Grouping) -> Int {
  pairs.sum(
    pair => if clumps.group_of.get(pair.first) is some(clump)
        and clump < count
        and is_in(pair, clumps, clump) {
      contradicted_of(pair, grouping)
    } else {
      0
    }
  )
}

proof fn better_in_first_clumps(
  pairs: [Pair],
  clumps: Grouping,
  count: Int,
  better: Grouping,
  other: Grouping,
) {
  require count >= 0
  require every clump in 0..count {
    contradicted_in(pairs, clumps, clump, better) <= contradicted_in(pairs, clumps, clump, other)
  }

  claim contradicted_below(pairs, clumps, count, better)
    <= contradicted_below(pairs, clumps, count, other)

  if count > 0 {
    better_in_first_clumps(pairs, clumps, count - 1, better, other)
    prove contradicted_below(pairs, clumps, count, better)
      == contradicted_below(pairs, clumps, count - 1, better)
        + contradicted_in(pairs, clumps, count - 1, better)
    prove contradicted_below(pairs, clumps, count, other)
      == contradicted_below(pairs, clumps, count - 1, other)
        + contradicted_in(pairs, clumps, count - 1, other)
  }
}

// Scoring every pair of a clump can't connect it to another, and the old groups join every link. So
// a grouping that stays inside the clumps of the evidence stays inside the old groups, unless a
// confirmation runs between two of them.
pub proof fn within_old_groups(
  evidence: Evidence,
  links: [Pair],
  old_grouping: Grouping,
  grouping: Grouping,
) {
  require old_grouping.group_of.size == evidence.entry_count, is_chained(old_grouping, links, 0, [])
  require every link in links { link.second < evidence.entry_count }
  require are_pairs_that_count(
    evidence.pairs,
    links,
    clumps_of(evidence.entry_count, links, evidence.confirmations),
  )
  require is_within(grouping, evidence.clumps())
  claim is_within(grouping, clumps_of(evidence.entry_count, links, evidence.confirmations))
  claim if joins_confirmed(evidence.confirmations, old_grouping) {
    is_within(grouping, old_grouping)
  }
}
