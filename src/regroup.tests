import ./evidence { Pair }

type NearScore = Int where 60 <= it <= 100

// Evidence with a score for every pair, in the order (0, 1), (0, 2), (1, 2), (0, 3) and so on.
fn evidence_of(entry_count: Size, scores: [NearScore]) -> Evidence {
  var pairs = List<Pair>()
  for second in 0..entry_count {
    for first in 0..second {
      pairs.push(Pair { first, second, score: scores[pairs.size] })
    }
  }

  Evidence { entry_count, pairs }
}

fn all_together(entry_count: Size) -> Grouping { Grouping.of(List.filled(entry_count, Size(0))) }

fn regrouped(evidence: Evidence) -> List<List<Size>> {
  regroup(evidence, all_together(evidence.entry_count)).groups
}

test "an entry that resembles two twins doesn't join them" {
  expect regrouped(evidence_of(3, [75, 90, 95])) == [[0], [1, 2]]
}

test "strong evidence for outweighs a little against" {
  expect regrouped(evidence_of(3, [83, 95, 95])) == [[0, 1, 2]]
}

test "clumps whose entries are interleaved stay apart" {
  expect regrouped(evidence_of(4, [70, 99, 70, 70, 99, 70])) == [[0, 2], [1, 3]]
}

expect regrouped(evidence_of(0, [])).is_empty()

test "a proposal that's worse than the old grouping is turned down" {
  evidence = evidence_of(2, [100])
  expect choose(evidence, Grouping.of([0, 1]), all_together(2)).groups == [[0, 1]]
}

test "the search never does worse than keeping everything together" (scores: [NearScore; 21]) {
  evidence = evidence_of(7, scores)
  expect evidence.cost(search(evidence)) <= evidence.cost(all_together(7))
}
