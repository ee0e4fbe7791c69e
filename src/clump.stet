// Correlation clustering of one clump. Its entries are numbered from 0, and a division of it is a
// label for each entry, which is less than the clump's size. A confirmed set is one entry here.
part clump/rank, clump/full_search, clump/copies, clump/local_search, clump/trials
part proofs/full_search, proofs/copies

import ./evidence { max_score }

// The evidence between each two entries, which is positive if it's for joining them.
pub type Clump { weights: List<List<Int>> }
  claim every row in @weights { row.size == @weights.size }
  claim every a, row in @weights {
    every b, weight in row { @weights[b][a] == weight }
  }

pub fn Clump.new(size: Size) -> Clump { Clump { weights: List.filled(size, List.filled(size, 0)) } }

pub fn Clump.size(self) -> Size { @weights.size }

spec fn Clump.weight(self, a: Int, b: Int) -> Int {
  row = @weights.get(a) else return 0
  row.get(b) else 0
}

pub fn Clump.add_weight(edit self, a: Size, b: Size, weight: Int) {
  require a != b
  claim is_added(old self, self, a, b, weight)

  @set_weight(a, b, @weights[a][b] + weight)
}

fn Clump.set_weight(edit self, a: Size, b: Size, weight: Int) {
  require a != b

  @weights[a][b] = weight
  @weights[b][a] = weight
}

// Keeps two entries apart, by outweighing all the evidence that could hold either in a group. So
// the search, which ends only when no move helps, can't end with them together.
//
// Each of the two stands for at most `set_size` of the clump's `member_count` entries in the
// register. Each of those is scored with the other members, and no pair weighs `max_score`.
pub fn Clump.forbid(edit self, a: Size, b: Size, set_size: Size, member_count: Size) {
  pair_count: Int = set_size * member_count
  @set_weight(a, b, -max_score * pair_count)
}

// A clump of up to this many entries, with copies counted as one, gets the best division there is.
// The work grows faster than exponentially, so a larger one gets the best that moves, splits,
// merges and trials can reach.
const max_exact_size = 12

pub fn Clump.divide(self) -> List<Size> {
  claim result.size == @size()

  // **A clump of up to 12 entries gets the best division there is,** and any number of copies count
  // as one. `small_clump_counts_to_12` shows that this covers a clump that has no copies.
  claim every numbers: List<Size> {
    every other: List<Size> {
      if @counts_to_12(numbers) and other.size == @size() { @is_as_good(result, other) }
    }
  }

  if @size() <= max_exact_size { return @best_division() }
  searched = @after_trials(@local_search())
  best = @best_with_copies_as_one() else return searched

  // `best` is never worse, but where several divisions are equally good, the two searches may pick
  // different ones. The local search's wins that tie, so leaving it out would change reports.
  if @rank(best) < @rank(searched) { best } else { searched }
}
