// Finds which entries are joined by chains of pairs and confirmations. This is a union-find of our
// own, since the library's makes no claims.
import ./evidence { Confirmation, Pair, Score, joins_confirmed }
import ./grouping { Grouping, is_within }

// Whether a grouping joins the entries of every pair that has at least this score.
pub spec fn joins_all(grouping: Grouping, pairs: [Pair], min_score: Score) -> Bool {
  every pair in pairs {
    pair.score < min_score
      or grouping.group_of.get(pair.first) == grouping.group_of.get(pair.second)
  }
}

// Whether two entries share a group just when a chain of such pairs and of confirmations joins
// them. That's so if the grouping joins all of those, and nothing that another way to do so keeps
// apart.
pub spec fn is_chained(
  grouping: Grouping,
  pairs: [Pair],
  min_score: Score,
  confirmations: [Confirmation],
) -> Bool {
  joins_all(grouping, pairs, min_score)
    and joins_confirmed(confirmations, grouping)
    and every other: Grouping {
      if other.group_of.size == grouping.group_of.size
          and joins_all(other, pairs, min_score)
          and joins_confirmed(confirmations, other) {
        is_within(grouping, other)
      }
    }
}

pub fn chained(
  entry_count: Size,
  pairs: [Pair],
  min_score: Score,
  confirmations: [Confirmation] = [],
) -> Grouping {
  require every pair in pairs { pair.second < entry_count }
  require every confirmed in confirmations { confirmed.second < entry_count }
  claim result.group_of.size == entry_count
  claim is_chained(result, pairs, min_score, confirmations)

  var forest = Forest.new(entry_count)
  for confirmed in confirmations {
    invariant every other: Grouping {
      if other.group_of.size == entry_count and joins_confirmed(confirmations, other) {
        forest.is_within(other)
      }
    }

    forest.join(confirmed.first, confirmed.second)
  }

  for at, pair in pairs {
    invariant every done in confirmations { forest.roots[done.first] == forest.roots[done.second] }
    invariant every done in pairs[..at] {
      done.score < min_score or forest.roots[done.first] == forest.roots[done.second]
    }

    invariant every other: Grouping {
      if other.group_of.size == entry_count
          and joins_all(other, pairs, min_score)
          and joins_confirmed(confirmations, other) {
        forest.is_within(other)
      }
    }

    if pair.score >= min_score { forest.join(pair.first, pair.second) }
  }

  var labels = List<Size>()
  for entry in 0..entry_count {
    invariant every done, label in labels { label == forest.roots[done] }

    parent = forest.parents[entry]
    labels.push(if parent == entry { entry } else { labels[parent] })
  }

  Grouping.of(labels)
}

// Each entry points to an earlier one of its set, except for the first, which is the set's root.
type Forest { parents: List<Size>, roots: ProofOnly<List<Size>> }
  claim @roots.size == @parents.size
  claim every entry, parent in @parents {
    parent <= entry
      and @roots[entry] <= entry
      and @roots[parent] == @roots[entry]
      and (parent < entry or @roots[entry] == entry)
  }

fn Forest.new(size: Size) -> Forest {
  parents = List.filled_by(size, entry => Size(entry))
  Forest { roots: proof_only(parents), parents }
}

spec fn Forest.is_within(self, grouping: Grouping) -> Bool {
  every entry in 0..grouping.group_of.size {
    grouping.group_of[@roots[entry]] == grouping.group_of[entry]
  }
}

// This also shortens the path that it follows.
fn Forest.root(edit self, entry: Size) -> Size {
  require entry < @parents.size
  claim @roots == old @roots
  claim result == @roots[entry] and @parents[result] == result
  claim every other, parent in old @parents { parent != other or @parents[other] == other }

  var at = entry
  while @parents[at] != at {
    @parents[at] = @parents[@parents[at]]
    at = @parents[at]
  }

  at
}

fn Forest.join(edit self, a: Size, b: Size) {
  require a < @parents.size, b < @parents.size
  spec before = old @roots
  claim @roots.size == before.size
  claim every entry, root in before {
    @roots[entry]
      == if root == max(before[a], before[b]) { min(before[a], before[b]) } else { root }
  }

  // Nearly every pair of a large clump ends here.
  if @parents[a] == @parents[b] { return }

  first = @root(a)
  second = @root(b)
  earlier = min(first, second)
  later = max(first, second)
  @parents[later] = earlier
  @roots = proof_only(@roots.map(root => if root == later { earlier } else { root }))
}
