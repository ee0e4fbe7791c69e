import random
import ./evidence { Confirmation, Pair }
import ./model { all_entries, all_pairs, best_merit, chain_labels }

type NearScore = Int where 60 <= it <= 100

// Evidence with a score for every pair, in the order (0, 1), (0, 2), (1, 2), (0, 3) and so on.
fn evidence_of(entry_count: Size, scores: [NearScore]) -> Evidence {
  var pairs = List<Pair>()
  for second in 0..entry_count {
    for first in 0..second {
      pairs.push(Pair { first, second, score: scores[pairs.size] })
    }
  }

  Evidence { entry_count, pairs }
}

fn all_together(entry_count: Size) -> Grouping { Grouping.of(List.filled(entry_count, Size(0))) }

fn regrouped(evidence: Evidence) -> List<List<Size>> {
  regroup(evidence, all_together(evidence.entry_count)).groups
}

test "an entry that resembles two twins doesn't join them" {
  expect regrouped(evidence_of(3, [75, 90, 95])) == [[0], [1, 2]]
}

test "strong evidence for outweighs a little against" {
  expect regrouped(evidence_of(3, [83, 95, 95])) == [[0, 1, 2]]
}

test "clumps whose entries are interleaved stay apart" {
  expect regrouped(evidence_of(4, [70, 99, 70, 70, 99, 70])) == [[0, 2], [1, 3]]
}

expect regrouped(evidence_of(0, [])).is_empty()

test "a proposal that's worse than the old grouping is turned down" {
  evidence = evidence_of(2, [100])
  expect choose(evidence, Grouping.of([0, 1]), all_together(2)).groups == [[0, 1]]
}

test "a proposal is turned down only in the clumps where it's worse" {
  evidence = evidence_of(4, [100, 70, 70, 70, 70, 86])
  expect choose(evidence, Grouping.of([0, 1, 2, 2]), Grouping.of([0, 0, 2, 3])).groups
    == [[0, 1], [2, 3]]
}

test "the search never does worse than keeping everything together" (scores: [NearScore; 21]) {
  evidence = evidence_of(7, scores)
  expect evidence.cost(search(evidence)) <= evidence.cost(all_together(7))
}

test "marked twins aren't joined through a third entry that's just like both" {
  evidence = Evidence { ..evidence_of(3, [95, 100, 99]), all_marks: [Mark { first: 0, second: 1 }] }
  expect regrouped(evidence) == [[0, 2], [1]]
}

test "a mark holds against any amount of evidence" {
  identical_entries = evidence_of(60, List.filled(60 * 59 / 2, NearScore(100)))
  evidence = Evidence { ..identical_entries, all_marks: [Mark { first: 3, second: 40 }] }
  grouping = search(evidence)
  expect evidence.allows(grouping) and grouping.groups.size == 2
  expect evidence.cost(grouping) == 59 * 15
}

test "a proposal that breaks a mark is mended" {
  evidence = Evidence { ..evidence_of(3, [95, 100, 99]), all_marks: [Mark { first: 0, second: 1 }] }
  expect choose(evidence, all_together(3), Grouping.of([0, 1, 2])).groups == [[0, 2], [1]]
}

type Position = Int where 0 <= it < 7

fn with_marks(evidence: Evidence, marked: [(Position, Position)]) -> Evidence {
  marks =
    marked.filter(((a, b)) => a != b).map(((a, b)) => Mark { first: min(a, b), second: max(a, b) })
  Evidence { ..evidence, all_marks: marks }
}

test "the search obeys every mark by itself" (
  scores: [NearScore; 21],
  marked: List<(Position, Position)>,
) {
  evidence = with_marks(evidence_of(7, scores), marked)
  expect evidence.allows(search(evidence))
}

// The model: every way to divide this many entries, as a label for each.
fn all_divisions(entry_count: Size) -> List<List<Size>> {
  if entry_count == 0 { return [[]] }
  var divisions = List<List<Size>>()
  for earlier in all_divisions(entry_count - 1) {
    for label in 0..=Set.of(earlier).size { divisions.push(earlier + [Size(label)]) }
  }

  divisions
}

expect all_divisions(7).size == 877  // the seventh Bell number

fn model_cost(evidence: Evidence, labels: [Size]) -> Int {
  joined = evidence.pairs.filter(pair => labels[pair.first] == labels[pair.second])
  parted = evidence.pairs.filter(pair => labels[pair.first] != labels[pair.second])
  joined.sum(pair => max(85 - pair.score, 0)) + parted.sum(pair => max(pair.score - 85, 0))
}

// Expects the least cost of any valid division, and the most groups that that cost allows.
fn expect_best(evidence: Evidence) {
  best = all_divisions(evidence.entry_count)
    .filter(labels => evidence.all_marks.all(mark => labels[mark.first] != labels[mark.second]))
    .filter(labels => evidence.confirmations.all(same => labels[same.first] == labels[same.second]))
    .map(labels => (model_cost(evidence, labels), -Set.of(labels).size))
    .min()
  grouping = regroup(evidence, all_together(evidence.entry_count))
  expect best == (model_cost(evidence, grouping.group_of), -grouping.groups.size)
}

test "a few entries get the best of all valid groupings" (
  scores: [NearScore; 21],
  marked: List<(Position, Position)>,
) {
  expect_best(with_marks(evidence_of(7, scores), marked))
}

test "a few entries get the best grouping even when the evidence is finely balanced" {
  var rng = random.new(1)
  for _ in 0..150 {
    expect_best(evidence_of(7, List.filled_by(21, _ => NearScore(73 + rng.below(28)))))
  }
}

// The least cost of a valid division, and the most groups that that cost allows, by a model that's
// quick enough for 14 entries.
fn best_by_subsets(evidence: Evidence) -> (Int, Int) {
  size = evidence.entry_count
  var scores = List.filled(size, List.filled(size, 0))
  for pair in evidence.pairs { scores[pair.first][pair.second] = pair.score }
  marks = evidence.all_marks.map(mark => (Int(mark.first), Int(mark.second)))
  (gain, group_count) = best_merit(all_entries(size), scores, marks)
  all_apart = List.filled_by(size, entry => Size(entry))
  (model_cost(evidence, all_apart) - gain, group_count)
}

fn expect_best_by_subsets(evidence: Evidence) {
  grouping = regroup(evidence, all_together(evidence.entry_count))
  expect (model_cost(evidence, grouping.group_of), grouping.groups.size)
    == best_by_subsets(evidence)
}

fn drawn_marks(edit rng: random.Rng, size: Size, count: Size) -> List<Mark> {
  List.filled_by(count, _ => {
    second = 1 + rng.below(size - 1)
    Mark { first: rng.below(second), second }
  })
}

// The scores are so finely balanced that moves, splits and merges often miss the best.
fn balanced_evidence(edit rng: random.Rng, size: Size) -> Evidence {
  spread = [1, 3, 15][rng.below(3)]
  scores =
    List.filled_by(size * (size - 1) / 2, _ => NearScore(85 - spread + rng.below(2 * spread + 1)))
  mark_count = rng.below(4)
  marks = drawn_marks(edit rng, size, mark_count)
  Evidence { ..evidence_of(size, scores), all_marks: marks }
}

test "the model that lists every division agrees with the one that goes by subsets" (seed: u64) {
  var rng = random.new(seed)
  evidence = balanced_evidence(edit rng, 6)
  expect_best(evidence)
  expect_best_by_subsets(evidence)
}

test "every size up to 12 gets the best of all valid groupings" {
  size = each(2..=12)
  var rng = random.new(u64(size))
  for _ in 0..25 { expect_best_by_subsets(balanced_evidence(edit rng, size)) }
}

// The model here doesn't count copies as one, so it also shows that doing so loses nothing.
test "12 entries with a copy or two get the best of all valid groupings" {
  var rng = random.new(1)
  for round in 0..40 {
    // The marks are among the first eight, and the copies are of the rest.
    balanced = balanced_evidence(edit rng, 12)
    originals = List.filled_by(13 + round % 2, at => if at < 12 { at } else { 8 + rng.below(4) })
    with_copy = NearScore(86 + rng.below(15))
    scores = all_pairs(originals.size).map(((a, b)) => {
      (first, second) = (min(originals[a], originals[b]), max(originals[a], originals[b]))
      pair = balanced.pairs.first_where(pair => pair.first == first and pair.second == second)
      NearScore(pair?.score else with_copy)
    })

    marks = balanced.all_marks.filter(mark => mark.second < 8)
    expect_best_by_subsets(Evidence { ..evidence_of(originals.size, scores), all_marks: marks })
  }
}

// Entries for a few children whose names are nearly the same. Each has lost some points to slips
// and blanks of its own, which may be none.
fn drawn_children(edit rng: random.Rng, size: Size, children: Size, max_loss: Size) -> Evidence {
  drawn = List.filled_by(size, _ => (rng.below(children), rng.below(max_loss + 1)))
  scores = all_pairs(size).map(((a, b)) => {
    NearScore((if drawn[a].0 == drawn[b].0 { 100 } else { 95 }) - drawn[a].1 - drawn[b].1)
  })

  evidence_of(size, scores)
}

// How many of 100 clumps of 13 or 14, with one to eight marks, miss the best grouping.
fn count_missed(children: Size, max_loss: Size) -> Int {
  var rng = random.new(1), missed = 0
  for round in 0..100 {
    size = 13 + round % 2
    marks = drawn_marks(edit rng, size, 1 + round % 8)
    evidence = Evidence { ..drawn_children(edit rng, size, children, max_loss), all_marks: marks }
    grouping = regroup(evidence, all_together(size))
    if model_cost(evidence, grouping.group_of) != best_by_subsets(evidence).0 { missed += 1 }
  }

  missed
}

// Entries that have the same marks, or none, are copies. So these clumps all get the full search.
test "13 or 14 identical entries count as fewer, and get the best grouping that their marks allow" {
  expect count_missed(children: 1, max_loss: 0) == 0
}

// Slips leave fewer copies, so about a third of these clumps are still over 12. The local search
// can miss the best for those, which is why the seed is fixed.
test "13 or 14 entries for twins, with slips and marks, nearly always get the best grouping" {
  expect count_missed(children: 2, max_loss: 5) <= 3
}

test "in a clump of any size, the few entries that the marks share are the ones that leave" {
  size = each(13, 20, 50, 150)
  var rng = random.new(u64(size))
  for round in 0..12 {
    var entries = List.filled_by(size, entry => Size(entry))
    rng.shuffle(edit entries)
    leaving = entries[..1 + round % 3]

    // Each is marked against two entries of its own, so it's cheaper to part it than them.
    var marks = List<Mark>()
    for at, other in entries[leaving.size..3 * leaving.size] {
      marks.push(Mark { first: min(leaving[at / 2], other), second: max(leaving[at / 2], other) })
    }

    evidence = Evidence { ..drawn_children(edit rng, size, 1, 0), all_marks: marks }
    expected = Grouping.of(List.filled_by(size, entry => leaving.has(entry)))
    expect regrouped(evidence) == expected.groups
  }
}

// Leaves out the marks that the confirmations contradict, since the command refuses those.
fn with_confirmations(evidence: Evidence, confirmed: [(Int, Int)]) -> Evidence {
  confirmations = confirmed
    .filter(((a, b)) => a != b)
    .map(((a, b)) => Confirmation { first: min(a, b), second: max(a, b) })
  sets = chain_labels(evidence.entry_count, confirmed)
  marks = evidence.all_marks.filter(mark => sets[mark.first] != sets[mark.second])
  Evidence { ..evidence, all_marks: marks, confirmations }
}

test "confirmed entries share a group whatever they score, even through a third" {
  evidence = with_confirmations(evidence_of(4, List.filled(6, NearScore(60))), [(0, 3), (3, 2)])
  expect regrouped(evidence) == [[0, 2, 3], [1]]
}

test "an entry joins a confirmed set by its scores with all of it" {
  expect regrouped(with_confirmations(evidence_of(3, [60, 95, 76]), [(0, 1)])) == [[0, 1, 2]]
  expect regrouped(with_confirmations(evidence_of(3, [60, 95, 75]), [(0, 1)])) == [[0, 1], [2]]
}

test "a proposal that parts a confirmed set is mended, and a mark then moves the whole set" {
  marked = with_marks(evidence_of(4, List.filled(6, NearScore(100))), [(0, 3)])
  evidence = with_confirmations(marked, [(1, 3)])
  expect made_valid(evidence, Grouping.of([0, 0, 0, 3])).groups == [[0, 2], [1, 3]]
}

test "a few entries get the best of the groupings that obey marks and confirmations" (
  scores: [NearScore; 21],
  marked: List<(Position, Position)>,
  confirmed: [(Position, Position); 3],
) {
  pairs = confirmed.map(((a, b)) => (Int(a), Int(b)))
  expect_best(with_confirmations(with_marks(evidence_of(7, scores), marked), pairs))
}

test "a mark holds between two large confirmed sets that are just alike" {
  identical_entries = evidence_of(60, List.filled(60 * 59 / 2, NearScore(100)))
  evidence = with_confirmations(
    with_marks(identical_entries, [(0, 1)]),
    List.filled_by(58, entry => (Int(entry), entry + 2)),
  )
  expect search(evidence).groups == Grouping.of(List.filled_by(60, entry => entry % 2)).groups
}

test "the search of a large clump obeys marks and confirmations by itself" (seed: u64) {
  var rng = random.new(seed)
  size = 13 + rng.below(40)
  marks = drawn_marks(edit rng, size, 8)
  confirmed = List.filled_by(rng.below(size), _ => (Int(rng.below(size)), Int(rng.below(size))))
  evidence = with_confirmations(
    Evidence { ..drawn_children(edit rng, size, 2, 8), all_marks: marks },
    confirmed,
  )
  expect evidence.allows(search(evidence))
}
