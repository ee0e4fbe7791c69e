// Correlation clustering of one clump. Its entries are numbered from 0, and a division of it is a
// label for each entry, which is less than the clump's size. A confirmed set is one entry here.
part proofs/clump, proofs/copies

import ./evidence { max_score }

// The evidence between each two entries, which is positive if it's for joining them.
pub type Clump { weights: List<List<Int>> }
  claim every row in @weights { row.size == @weights.size }
  claim every a, row in @weights {
    every b, weight in row { @weights[b][a] == weight }
  }

pub fn Clump.new(size: Size) -> Clump { Clump { weights: List.filled(size, List.filled(size, 0)) } }

pub fn Clump.size(self) -> Size { @weights.size }

pub fn Clump.add_weight(edit self, a: Size, b: Size, weight: Int) {
  require a != b
  claim is_added(old self, self, a, b, weight)

  @set_weight(a, b, @weights[a][b] + weight)
}

fn Clump.set_weight(edit self, a: Size, b: Size, weight: Int) {
  require a != b

  @weights[a][b] = weight
  @weights[b][a] = weight
}

// Keeps two entries apart, by outweighing all the evidence that could hold either in a group. So
// the search, which ends only when no move helps, can't end with them together. No more than
// `pair_count` scored pairs may be behind the weights of either.
pub fn Clump.forbid(edit self, a: Size, b: Size, pair_count: Int) {
  @set_weight(a, b, -max_score * pair_count)
}

// The evidence that's contradicted among the entries that have these labels.
pub spec fn Clump.contradicted(self, labels: [Size]) -> Int {
  claim result >= 0

  last = labels.last() else return 0
  earlier = labels[..labels.size - 1]
  @contradicted(earlier) + @contradicted_by(earlier, last)
}

spec fn Clump.contradicted_by(self, earlier: [Size], label: Size) -> Int {
  range_list(0, earlier.size).sum(other => {
    weight = @weight(earlier.size, other)
    if earlier[other] == label { max(-weight, 0) } else { max(weight, 0) }
  })
}

spec fn Clump.weight(self, a: Int, b: Int) -> Int {
  row = @weights.get(a) else return 0
  row.get(b) else 0
}

pub spec fn count_groups(labels: [Size]) -> Int {
  last = labels.last() else return 0
  earlier = labels[..labels.size - 1]
  count_groups(earlier) + if earlier.has(last) { 0 } else { 1 }
}

// Whether a division contradicts less evidence than another, or as much and with no fewer groups.
pub spec fn Clump.is_as_good(self, labels: [Size], other: [Size]) -> Bool {
  @contradicted(labels) < @contradicted(other)
    or (@contradicted(labels) == @contradicted(other)
      and count_groups(labels) >= count_groups(other))
}

// Whether the evidence is for joining two entries, and is the same between each and every other.
spec fn Clump.are_copies(self, a: Int, b: Int) -> Bool {
  @weight(a, b) > 0 and every other in 0..@weights.size {
    other == a or other == b or @weight(a, other) == @weight(b, other)
  }
}

// Whether this gives each entry one of 12 numbers, and only copies share a number.
spec fn Clump.counts_to_12(self, numbers: [Size]) -> Bool {
  numbers.size == @weights.size and every b, number in numbers {
    number < 12 and every a in 0..b { numbers[a] != number or @are_copies(a, b) }
  }
}

// The evidence that's contradicted between an entry with this label and the entries before it.
fn Clump.cost_of_entry(self, earlier: [Size], label: Size) -> Int {
  claim result == @contradicted_by(earlier, label)

  var cost = 0
  for other, other_label in earlier {
    weight = @weights[earlier.size][other]
    cost += max(if other_label == label { -weight } else { weight }, 0)
  }

  cost
}

// Lower is better. Of two divisions that contradict as much, the one with more groups wins, since
// it's worse to merge two people than to leave a duplicate.
fn Clump.rank(self, labels: [Size]) -> (Int, Int) {
  claim result.0 == @contradicted(labels) and result.1 == -count_groups(labels)

  var cost = 0, used = Set<Size>()
  for entry, label in labels {
    invariant every any_label: Size { used.has(any_label) == labels[..entry].has(any_label) }

    cost += @cost_of_entry(labels[..entry], label)
    used.add(label)
  }

  (cost, -used.size)
}

// A clump of up to this many entries, with copies counted as one, gets the best division there is.
// The work grows faster than exponentially, so a larger one gets the best that moves, splits,
// merges and trials can reach.
const max_exact_size = 12

pub fn Clump.divide(self) -> List<Size> {
  claim result.size == @size()

  // **A clump of up to 12 entries gets the best division there is.**
  claim if @size() <= 12 {
    every other: List<Size> {
      if other.size == @size() { @is_as_good(result, other) }
    }
  }

  // **Exact copies, however many, never cost a clump its best division.**
  claim every numbers: List<Size> {
    every other: List<Size> {
      if @counts_to_12(numbers) and other.size == @size() { @is_as_good(result, other) }
    }
  }

  if @size() <= max_exact_size { return @best_division() }
  searched = @after_trials(@local_search())
  kinds = @kinds() else return searched
  merged = @with_copies_as_one(kinds)
  division = merged.best_division()
  best = kinds.kind_of.map(kind => division[kind])
  prove every other: List<Size> {
    if other.size == @size() { @is_as_good(best, other) }
  } by {
    spread_is_best(self, kinds, merged, division, best, other)
  }

  // If both are as good, the groups that a clerk has already seen stay.
  if @rank(best) < @rank(searched) { best } else { searched }
}

fn Clump.best_division(self) -> List<Size> {
  claim result.size == @size()
  claim every other: List<Size> {
    if other.size == @size() { @is_as_good(result, other) }
  }

  labels = @local_search()
  var best = Best { rank: @rank(labels), labels }, start = List<Size>()
  @try_all(edit start, 0, 0, edit best)
  best.labels
}

// An entry and its copies are of one kind. The best division never parts them, since one of any two
// would do better by joining the other.
type Kinds { kind_of: List<Size>, firsts: List<Size> }

// Returns none if there are too many kinds to search in full.
fn Clump.kinds(self) -> Kinds? {
  claim if result is some(kinds) { @has_kinds(kinds) }
  claim every numbers: List<Size> {
    if @counts_to_12(numbers) { result is not none }
  }

  var kind_of = List<Size>(), firsts = List<Size>()
  for entry in 0..@size() {
    invariant kind_of.size == entry and @begins_with_kinds(kind_of, firsts)

    // So there's no way to count the entries as fewer kinds than this.
    invariant @has_no_copies(firsts)

    kind = firsts.find_where(first => @is_copy(first, entry)) else firsts.size
    if kind == firsts.size { firsts.push(entry) }
    if firsts.size > max_exact_size {
      proof too_many_kinds(self, firsts)
      return none
    }

    kind_of.push(kind)
  }

  Kinds { kind_of, firsts }
}

fn Clump.is_copy(self, a: Size, b: Size) -> Bool {
  claim result == @are_copies(a, b)

  for other, weight in @weights[a] {
    if other != a and other != b and weight != @weights[b][other] { return false }
  }

  @weights[a][b] > 0
}

// A clump with one entry for each kind, which has all of that kind's evidence.
fn Clump.with_copies_as_one(self, kinds: Kinds) -> Clump {
  proved require @has_kinds(kinds)
  claim result.size() == kinds.firsts.size and @is_merged_up_to(kinds, result, @size(), 0)

  var merged = Clump.new(kinds.firsts.size)
  prove every labels: List<Size> { merged.gain(labels, labels.size) == 0 } by {
    nothing_to_gain(merged, labels, labels.size)
  }

  for b, b_kind in kinds.kind_of {
    for a, a_kind in kinds.kind_of[..b] {
      invariant merged.size() == kinds.firsts.size and @is_merged_up_to(kinds, merged, b, a)

      spec before = merged
      if a_kind != b_kind { merged.add_weight(b_kind, a_kind, @weights[b][a]) }
      proof one_more_pair(self, kinds, before, merged, b, a)
    }
  }

  merged
}

type Best { rank: (Int, Int), labels: List<Size> }

// Tries every way to go on from the labels of the first entries, unless none could beat the best.
// Those labels have this cost among themselves, and are the numbers below `group_count`.
fn Clump.try_all(self, edit labels: List<Size>, cost: Int, group_count: Size, edit best: Best) {
  proved require labels.size <= @size() and cost == @contradicted(labels)
  proved require group_count == count_groups(labels), are_numbered_below(labels, group_count)
  proved require @is_ranked(best)
  claim labels == old labels
  claim @is_ranked(best) and @is_as_good(best.labels, (old best).labels)
  claim every other: List<Size> {
    if other.size == @size() and starts_like(other, labels) { @is_as_good(best.labels, other) }
  }

  // No way to go on can do better than `best_possible`.
  prove every other: List<Size> {
    if other.size == @size() and starts_like(other, labels) {
      @contradicted(other) >= cost and count_groups(other) <= group_count + other.size - labels.size
    }
  } by {
    rest_is_bounded(self, other, labels)
  }

  remaining = @size() - labels.size
  best_possible = (cost, -(group_count + remaining))
  if best_possible >= best.rank { return }
  if remaining == 0 {
    best = Best { rank: best_possible, labels }
    return
  }

  spec start = labels
  for label in 0..group_count + 1 {
    invariant labels == start

    // The best so far is as good as every division that goes on with an earlier label.
    invariant every other: List<Size> {
      if other.size == @size()
          and starts_like(other, start)
          and next_label(other, start, group_count) < label {
        @is_as_good(best.labels, other)
      }
    }

    added = @cost_of_entry(labels, label)
    labels.push(label)
    @try_all(edit labels, cost + added, max(group_count, label + 1), edit best)
    _ = labels.pop()
  }
}

// Searches from both ends: with all the entries apart, and with all of them together, as the old
// module has them. No step adds to the cost, so the result is at least as good as either.
fn Clump.local_search(self) -> List<Size> {
  from_apart = @improved(List.filled_by(@size(), entry => Size(entry)))
  from_together = @improved(List.filled(@size(), Size(0)))
  if @rank(from_together) < @rank(from_apart) { from_together } else { from_apart }
}

// Takes steps until none helps. Each improves the rank, so this ends.
fn Clump.improved(self, take labels: List<Size>) -> List<Size> {
  claim result.size == (old labels).size

  loop {
    before = copy labels
    for label in 0..@size() { @split(edit labels, label) }
    for entry in 0..@size() { @move(edit labels, entry) }
    for label in 0..@size() { @merge(edit labels, label) }
    if labels == before { return labels }
  }
}

// No single step lets an entry into a group that another entry keeps it out of, even where it'd be
// better for that one to leave. So a trial forces an entry in, and is kept if it ends up better.
fn Clump.after_trials(self, take labels: List<Size>) -> List<Size> {
  claim result.size == (old labels).size

  var rank = @rank(labels), waiting = @blocked_moves(labels)

  // A trial costs by the square of the size, so a larger clump gets fewer.
  for _ in 0..max(2000 / @size(), 4) {
    blocked = waiting.pop() else break
    trial = @improved(@forced(labels, blocked))
    trial_rank = @rank(trial)
    if trial_rank < rank {
      labels = trial
      rank = trial_rank
      waiting = @blocked_moves(labels)
    }
  }

  labels
}

// A move that has some evidence for it, if the evidence against it is left out.
type BlockedMove { entry: Size, label: Size, evidence_for: Int }

// Each entry's move with the most evidence for it, if it has any. The strongest of them is last.
fn Clump.blocked_moves(self, labels: [Size]) -> List<BlockedMove> {
  var moves = List<BlockedMove>()
  for entry, weights in @weights {
    var evidence_for = List.filled(@size(), 0)
    for other, weight in weights {
      if labels[other] != labels[entry] { evidence_for[labels[other]] += max(weight, 0) }
    }

    label = strongest(evidence_for)
    if evidence_for[label] > 0 {
      moves.push(BlockedMove { entry, label, evidence_for: evidence_for[label] })
    }
  }

  moves.sorted_by(blocked => blocked.evidence_for)
}

// Makes the move, and lets every other entry answer it before this one can move back.
fn Clump.forced(self, take labels: List<Size>, blocked: BlockedMove) -> List<Size> {
  claim result.size == (old labels).size

  labels[blocked.entry] = blocked.label
  for entry in 0..@size() {
    if entry != blocked.entry { @move(edit labels, entry) }
  }

  labels
}

fn members_of(labels: [Size], label: Size) -> List<Size> {
  var members = List<Size>()
  for entry, each_label in labels {
    if each_label == label { members.push(entry) }
  }

  members
}

fn unused_label(labels: [Size]) -> Size {
  var is_used = List.filled(labels.size, false)
  for label in labels { is_used[label] = true }
  is_used.find(false) else panic("a group has two entries, so there are fewer groups than labels")
}

// For each label, the net evidence for joining these entries to the entries that have it.
fn Clump.pulls(self, labels: [Size], entries: [Size]) -> List<Int> {
  var pulls = List.filled(@size(), 0)
  for entry in entries {
    for other, weight in @weights[entry] { pulls[labels[other]] += weight }
  }

  pulls
}

fn strongest(pulls: [Int]) -> Size {
  pulls.find_max_by(pull => pull) else panic("a clump that has an entry has a label")
}

// Moves an entry to the group that pulls it hardest, or to a group of its own if none pulls it.
fn Clump.move(self, edit labels: List<Size>, entry: Size) {
  pulls = @pulls(labels, [entry])
  current = labels[entry]
  best = strongest(pulls)
  if pulls[best] > 0 {
    if pulls[best] > pulls[current] { labels[entry] = best }
  } else if labels.count(label => label == current) > 1 {
    labels[entry] = unused_label(labels)
  }
}

// Merges a group into the other group that pulls it hardest, if any does.
fn Clump.merge(self, edit labels: List<Size>, label: Size) {
  members = members_of(labels, label)
  var pulls = @pulls(labels, members)
  pulls[label] = 0
  best = strongest(pulls)
  if pulls[best] > 0 {
    for member in members { labels[member] = best }
  }
}

// Splits a group around its two least alike entries, unless the evidence is for keeping it whole.
fn Clump.split(self, edit labels: List<Size>, label: Size) {
  members = members_of(labels, label)
  (a, b) = @least_alike(members) else return
  var staying: List<Size> = [a], leaving: List<Size> = [b]
  for member in members {
    if member == a or member == b { continue }
    if @pull(member, leaving) > @pull(member, staying) {
      leaving.push(member)
    } else {
      staying.push(member)
    }
  }

  if leaving.sum(member => @pull(member, staying)) > 0 { return }
  new_label = unused_label(labels)
  for member in leaving { labels[member] = new_label }
}

fn Clump.pull(self, entry: Size, others: [Size]) -> Int {
  others.sum(other => @weights[entry][other])
}

fn Clump.least_alike(self, members: [Size]) -> (Size, Size)? {
  var least: (Size, Size)? = none, lowest = Int.max_value()
  for at, b in members {
    for a in members[..at] {
      if @weights[b][a] < lowest {
        lowest = @weights[b][a]
        least = (a, b)
      }
    }
  }

  least
}
