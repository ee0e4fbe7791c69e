// What's known about which entries are the same person, and how well a grouping agrees with it.
part proofs/evidence

import ./chains { chained, is_chained, joins_all }
import ./grouping { Grouping, is_within }

pub const max_score = 100

pub type Score = Int where 0 <= it <= max_score

// A score above this is evidence that two entries are one person, and one below it that they're
// two. It's more than twins get, who differ only in their given names.
pub const break_even = 85

// Two entries, by their positions, and how alike the old module finds them.
pub data Pair { first: Size, second: Size, score: Score } where first < second

// This is positive for evidence for, and negative for evidence against.
pub fn Pair.weight(self) -> Int { @score - break_even }

// Whether no two pairs are of the same two entries.
pub spec fn has_no_repeats(pairs: [Pair]) -> Bool {
  every i, a in pairs {
    every j, b in pairs { i == j or a.first != b.first or a.second != b.second }
  }
}

// Whether these two entries have a score, with the earlier one first.
pub spec fn has_pair(pairs: [Pair], first: Int, second: Int) -> Bool {
  any pair in pairs { pair.first == first and pair.second == second }
}

// Two entries that are different people: a clerk marked them, or a mark tells their names apart.
pub data Mark { first: Size, second: Size } where first < second

// Two entries that a clerk confirmed are one person.
pub data Confirmation { first: Size, second: Size } where first < second

pub data Evidence {
  entry_count: Size,
  pairs: List<Pair>,
  all_marks: List<Mark> = [],  // those that the clerks wrote, and then those for names told apart
  confirmations: List<Confirmation> = [],
}
  where every pair in pairs { pair.second < entry_count },
    every mark in all_marks { mark.second < entry_count },
    every confirmed in confirmations { confirmed.second < entry_count }

// Whether no group lists both entries of a mark.
pub spec fn parts_marked(marks: [Mark], grouping: Grouping) -> Bool {
  every members in grouping.groups {
    every mark in marks { not (members.has(mark.first) and members.has(mark.second)) }
  }
}

pub spec fn joins_confirmed(confirmations: [Confirmation], grouping: Grouping) -> Bool {
  every confirmed in confirmations {
    grouping.group_of.get(confirmed.first) == grouping.group_of.get(confirmed.second)
  }
}

pub spec fn is_valid(marks: [Mark], confirmations: [Confirmation], grouping: Grouping) -> Bool {
  parts_marked(marks, grouping) and joins_confirmed(confirmations, grouping)
}

pub fn Evidence.allows(self, grouping: Grouping) -> Bool {
  require grouping.group_of.size == @entry_count
  claim result == is_valid(@all_marks, @confirmations, grouping)

  @all_marks.all(mark => not grouping.joins(mark.first, mark.second))
    and @confirmations.all(confirmed => grouping.joins(confirmed.first, confirmed.second))
}

// Whether there's a valid grouping at all.
pub spec fn Evidence.is_consistent(self) -> Bool {
  parts_marked(@all_marks, confirmed_sets(@entry_count, @confirmations))
}

// The evidence against the pairs that are joined, and the evidence for those that aren't.
pub spec fn contradicted(pairs: [Pair], grouping: Grouping) -> Int {
  pairs.sum(pair => contradicted_of(pair, grouping))
}

spec fn contradicted_of(pair: Pair, grouping: Grouping) -> Int {
  if grouping.group_of.get(pair.first) == grouping.group_of.get(pair.second) {
    max(break_even - pair.score, 0)
  } else {
    max(pair.score - break_even, 0)
  }
}

// The part of that which is between the entries of one clump.
pub spec fn contradicted_in(
  pairs: [Pair],
  clumps: Grouping,
  clump: Int,
  grouping: Grouping,
) -> Int {
  pairs.sum(pair => if is_in(pair, clumps, clump) { contradicted_of(pair, grouping) } else { 0 })
}

pub spec fn no_clump_is_worse(
  pairs: [Pair],
  clumps: Grouping,
  grouping: Grouping,
  other: Grouping,
) -> Bool {
  every clump in 0..clumps.groups.size {
    contradicted_in(pairs, clumps, clump, grouping) <= contradicted_in(pairs, clumps, clump, other)
  }
}

spec fn is_in(pair: Pair, clumps: Grouping, clump: Int) -> Bool {
  clumps.group_of.get(pair.first) is some(a)
    and clumps.group_of.get(pair.second) is some(b)
    and a == clump
    and b == clump
}

fn Pair.cost(self, grouping: Grouping) -> Int {
  if grouping.joins(@first, @second) != (@weight() > 0) { @weight().abs() } else { 0 }
}

pub fn Evidence.cost(self, grouping: Grouping) -> Int {
  require grouping.group_of.size == @entry_count
  claim result == contradicted(@pairs, grouping)

  var total = 0
  for pair in @pairs { total += pair.cost(grouping) }
  total
}

pub fn Evidence.cost_by_clump(self, clumps: Grouping, grouping: Grouping) -> List<Int> {
  require clumps.group_of.size == @entry_count, grouping.group_of.size == @entry_count
  claim result.size == clumps.groups.size
  claim every clump, cost in result { cost == contradicted_in(@pairs, clumps, clump, grouping) }

  var costs = List.filled(clumps.groups.size, 0)
  for pair in @pairs {
    if clumps.joins(pair.first, pair.second) {
      costs[clumps.group_of[pair.first]] += pair.cost(grouping)
    }
  }

  costs
}

// The entries that confirmations chain. An entry that none names is in a set of its own.
pub fn confirmed_sets(entry_count: Size, confirmations: [Confirmation]) -> Grouping {
  require every confirmed in confirmations { confirmed.second < entry_count }
  claim result.group_of.size == entry_count
  claim is_chained(result, [], 0, confirmations)

  chained(entry_count, [], 0, confirmations)
}

// A clump is a set of entries that chains of evidence for and of confirmations connect. Joining two
// clumps can only contradict more evidence, so each can be divided without a look at the others.
pub fn clumps_of(entry_count: Size, pairs: [Pair], confirmations: [Confirmation]) -> Grouping {
  require every pair in pairs { pair.second < entry_count }
  require every confirmed in confirmations { confirmed.second < entry_count }
  claim result.group_of.size == entry_count
  claim is_chained(result, pairs, break_even + 1, confirmations)

  chained(entry_count, pairs, break_even + 1, confirmations)
}

pub fn Evidence.clumps(self) -> Grouping { clumps_of(@entry_count, @pairs, @confirmations) }

// Whether these are the old links and every pair within a clump, each once, and nothing else.
pub spec fn are_pairs_that_count(pairs: [Pair], links: [Pair], clumps: Grouping) -> Bool {
  has_no_repeats(pairs)
    and every link in links { pairs.has(link) }
    and every second in 0..clumps.group_of.size {
      every first in 0..second {
        clumps.group_of[first] != clumps.group_of[second] or has_pair(pairs, first, second)
      }
    }
    and every pair in pairs {
      links.has(pair) or clumps.group_of.get(pair.first) == clumps.group_of.get(pair.second)
    }
}
