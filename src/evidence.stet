// What's known about which entries are the same person, and how well a grouping agrees with it.
import ./chains { chained, is_chained }
import ./grouping { Grouping }

pub const max_score = 100

pub type Score = Int where 0 <= it <= max_score

// A score above this is evidence that two entries are one person, and one below it that they're
// two. It's more than twins get, who differ only in their given names.
pub const break_even = 85

// Two entries, by their positions, and how alike the old module finds them.
pub data Pair { first: Size, second: Size, score: Score } where first < second

// This is positive for evidence for, and negative for evidence against.
pub fn Pair.weight(self) -> Int { @score - break_even }

// Two entries that a clerk has marked as different people.
pub data Mark { first: Size, second: Size } where first < second

pub data Evidence { entry_count: Size, pairs: List<Pair>, marks: List<Mark> = [] }
  where every pair in pairs { pair.second < entry_count },
    every mark in marks { mark.second < entry_count }

// A grouping is valid if no group lists both entries of a mark.
pub spec fn is_valid(marks: [Mark], grouping: Grouping) -> Bool {
  every members in grouping.groups {
    every mark in marks { not (members.has(mark.first) and members.has(mark.second)) }
  }
}

pub fn Evidence.allows(self, grouping: Grouping) -> Bool {
  require grouping.group_of.size == @entry_count
  claim result == is_valid(@marks, grouping)

  @marks.all(mark => not grouping.joins(mark.first, mark.second))
}

// The evidence against the pairs that are joined, and the evidence for those that aren't.
pub spec fn contradicted(pairs: [Pair], grouping: Grouping) -> Int {
  pairs.sum(pair => if grouping.group_of.get(pair.first) == grouping.group_of.get(pair.second) {
    max(break_even - pair.score, 0)
  } else {
    max(pair.score - break_even, 0)
  })
}

pub fn Evidence.cost(self, grouping: Grouping) -> Int {
  require grouping.group_of.size == @entry_count
  claim result == contradicted(@pairs, grouping)

  var total = 0
  for pair in @pairs {
    is_joined = grouping.joins(pair.first, pair.second)
    if is_joined != (pair.weight() > 0) { total += pair.weight().abs() }
  }

  total
}

// A clump is a set of entries that chains of evidence for connect. Joining two clumps can only
// contradict more evidence, so each can be divided into groups without a look at the others.
pub fn clumps(entry_count: Size, pairs: [Pair]) -> Grouping {
  require every pair in pairs { pair.second < entry_count }
  claim result.group_of.size == entry_count
  claim is_chained(result, pairs, break_even + 1)

  chained(entry_count, pairs, break_even + 1)
}
