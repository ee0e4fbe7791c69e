// Why counting copies as one misses no better division. One that parts two copies can be improved,
// and one that doesn't is ranked just as its kinds' division is.
part of clump

// The net evidence for joining an entry to those of the first `count` others that have this label.
spec fn Clump.pull_of(self, labels: [Size], entry: Int, label: Int, count: Int) -> Int {
  if count <= 0 { return 0 }
  last = count - 1
  @pull_of(labels, entry, label, last)
    + if last != entry and label_at(labels, last) == label { @weight(entry, last) } else { 0 }
}

spec fn label_at(labels: [Size], entry: Int) -> Int { labels.get(entry) else 0 }

// The net evidence for the pairs that are joined, among the first `count` entries.
spec fn Clump.gain(self, labels: [Size], count: Int) -> Int {
  if count <= 0 { return 0 }
  last = count - 1
  @gain(labels, last) + @pull_of(labels, last, label_at(labels, last), last)
}

// What one division gains over another is just what it doesn't contradict.
proof fn gain_is_saved(clump: Clump, a: [Size], b: [Size], count: Int) {
  require 0 <= count <= a.size, a.size == b.size
  claim clump.contradicted(a[..count]) + clump.gain(a, count)
    == clump.contradicted(b[..count]) + clump.gain(b, count)
  decreases count

  if count == 0 { return }
  spec last = count - 1
  gain_is_saved(clump, a, b, last)
  pull_is_saved(clump, a, last, last)
  pull_is_saved(clump, b, last, last)
}

proof fn pull_is_saved(clump: Clump, labels: [Size], entry: Int, count: Int) {
  require 0 <= count <= entry < labels.size
  claim clump.pull_of(labels, entry, labels[entry], count) + range_list(0, count).sum(other => {
    weight = clump.weight(entry, other)
    if labels[other] == labels[entry] { max(-weight, 0) } else { max(weight, 0) }
  }) == range_list(0, count).sum(other => max(clump.weight(entry, other), 0))

  decreases count

  if count > 0 { pull_is_saved(clump, labels, entry, count - 1) }
}

spec fn moved(labels: [Size], entry: Int, label: Size) -> [Size] {
  range_list(0, labels.size).map(at => if at == entry { label } else { labels[at] })
}

// Moving an entry gains the pull of its new group, and loses that of its old one.
proof fn gain_of_move(clump: Clump, labels: [Size], entry: Int, label: Size, count: Int) {
  require 0 <= entry < labels.size, 0 <= count <= labels.size
  claim clump.gain(moved(labels, entry, label), count) - clump.gain(labels, count)
    == if entry < count {
      clump.pull_of(labels, entry, label, count)
        - clump.pull_of(labels, entry, labels[entry], count)
    } else {
      0
    }

  decreases count

  if count == 0 { return }
  spec last = count - 1
  gain_of_move(clump, labels, entry, label, last)
  pull_after_move(clump, labels, entry, label, last, last)
}

proof fn pull_after_move(
  clump: Clump,
  labels: [Size],
  entry: Int,
  label: Size,
  other: Int,
  count: Int,
) {
  require 0 <= entry < labels.size, 0 <= count <= other < labels.size

  spec own = if other == entry { label } else { labels[other] }
  spec weight = if entry < count { clump.weight(other, entry) } else { 0 }
  claim clump.pull_of(moved(labels, entry, label), other, own, count)
    == clump.pull_of(labels, other, own, count)
      + (if own == label { weight } else { 0 })
      - (if own == labels[entry] { weight } else { 0 })

  decreases count

  if count > 0 {
    pull_after_move(clump, labels, entry, label, other, count - 1)
  }
}

// A group pulls two copies equally, but for the evidence between the two.
proof fn copies_are_pulled_alike(clump: Clump, labels: [Size], a: Int, b: Int, count: Int) {
  require 0 <= a < labels.size, 0 <= b < labels.size, labels[a] != labels[b]
  require 0 <= count <= labels.size, labels.size == clump.weights.size, clump.are_copies(a, b)
  claim clump.pull_of(labels, a, labels[b], count)
    == clump.pull_of(labels, b, labels[b], count) + if b < count { clump.weight(a, b) } else { 0 }
  decreases count

  if count > 0 { copies_are_pulled_alike(clump, labels, a, b, count - 1) }
}

// One of two parted copies does better by joining the other.
proof fn copies_gain_by_joining(clump: Clump, labels: [Size], a: Int, b: Int) {
  require 0 <= a < labels.size, 0 <= b < labels.size, labels[a] != labels[b]
  require labels.size == clump.weights.size, clump.are_copies(a, b)
  claim clump.contradicted(moved(labels, a, labels[b])) < clump.contradicted(labels)
    or clump.contradicted(moved(labels, b, labels[a])) < clump.contradicted(labels)

  spec size = labels.size
  copies_are_pulled_alike(clump, labels, a, b, size)
  copies_are_pulled_alike(clump, labels, b, a, size)
  gain_of_move(clump, labels, a, labels[b], size)
  gain_of_move(clump, labels, b, labels[a], size)
  gain_is_saved(clump, labels, moved(labels, a, labels[b]), size)
  gain_is_saved(clump, labels, moved(labels, b, labels[a]), size)
}

// Whether each entry is the first of its kind, or a copy of that one.
spec fn Clump.has_kinds(self, kinds: Kinds) -> Bool {
  kinds.kind_of.size == @weights.size and @begins_with_kinds(kinds.kind_of, kinds.firsts)
}

spec fn Clump.begins_with_kinds(self, kind_of: [Size], firsts: [Size]) -> Bool {
  every kind, first in firsts { first < kind_of.size and kind_of[first] == kind }
    and every entry, kind in kind_of {
      kind < firsts.size and (firsts[kind] == entry or @are_copies(firsts[kind], entry))
    }
}

// Whether each entry has the label that its kind has in `division`.
spec fn Kinds.is_spread(self, labels: [Size], division: [Size]) -> Bool {
  labels.size == @kind_of.size
    and division.size == @firsts.size
    and every entry, kind in @kind_of { kind < division.size and labels[entry] == division[kind] }
}

// Whether a division gains as much in `merged` as in this clump, but for what's within each kind.
// It counts the pairs before entry `b`, and those of `b` with the entries before `a`.
spec fn Clump.is_merged_up_to(self, kinds: Kinds, merged: Clump, b: Int, a: Int) -> Bool {
  every labels: List<Size> {
    every division: List<Size> {
      if kinds.is_spread(labels, division) {
        merged.gain(division, division.size)
          == @gain_up_to(labels, b, a) - @gain_up_to(kinds.kind_of, b, a)
      }
    }
  }
}

spec fn Clump.gain_up_to(self, labels: [Size], b: Int, a: Int) -> Int {
  @gain(labels, b) + @pull_of(labels, b, label_at(labels, b), a)
}

proof fn nothing_to_gain(clump: Clump, labels: [Size], count: Int) {
  require every a: Int {
    every b: Int { clump.weight(a, b) == 0 }
  }

  claim clump.gain(labels, count) == 0
  decreases count

  if count > 0 { nothing_to_gain(clump, labels, count - 1) }
}

proof fn one_more_pair(clump: Clump, kinds: Kinds, before: Clump, after: Clump, b: Int, a: Int) {
  require 0 <= a < b < kinds.kind_of.size, clump.is_merged_up_to(kinds, before, b, a)

  spec a_kind = kinds.kind_of[a]
  spec b_kind = kinds.kind_of[b]

  require if a_kind == b_kind {
    identical(before, after)
  } else {
    is_added(before, after, b_kind, a_kind, clump.weight(b, a))
  }

  claim clump.is_merged_up_to(kinds, after, b, a + 1)

  if a_kind == b_kind { return }
  spec weight = clump.weight(b, a)
  prove every division: List<Size> {
    if max(a_kind, b_kind) < division.size {
      after.gain(division, division.size) - before.gain(division, division.size)
        == if division[a_kind] == division[b_kind] { weight } else { 0 }
    }
  } by {
    gain_of_added(before, after, b_kind, a_kind, weight, division, division.size)
  }
}

// Whether these entries are in order, and no two of them are copies.
spec fn Clump.has_no_copies(self, entries: [Size]) -> Bool {
  every at, b in entries {
    b < @weights.size and every a in entries[..at] { a < b and not @are_copies(a, b) }
  }
}

proof fn too_many_kinds(clump: Clump, firsts: [Size]) {
  require clump.has_no_copies(firsts), firsts.size > 12
  claim every numbers: List<Size> { not clump.counts_to_12(numbers) }

  prove every numbers: List<Size> {
    if clump.counts_to_12(numbers) { firsts.size <= 12 }
  } by {
    pigeonhole_in_range(firsts, first => numbers[first], 0, 12)
  }
}

// A clump of up to 12 entries can give each its own number, so the claim on `divide` applies to it.
pub proof fn small_clump_counts_to_12(clump: Clump) {
  require clump.size() <= 12
  claim clump.counts_to_12(range_list(0, clump.size()).map(entry => Size(entry)))
}

// Whether the only change is this much more evidence between two entries.
spec fn is_added(before: Clump, after: Clump, a: Int, b: Int, weight: Int) -> Bool {
  every x: Int {
    every y: Int {
      after.weight(x, y)
        == before.weight(x, y) + if (x == a and y == b) or (x == b and y == a) { weight } else { 0 }
    }
  }
}

proof fn gain_of_added(
  before: Clump,
  after: Clump,
  a: Int,
  b: Int,
  weight: Int,
  labels: [Size],
  count: Int,
) {
  require is_added(before, after, a, b, weight), a != b, a >= 0, b >= 0
  claim after.gain(labels, count)
    == before.gain(labels, count)
      + if a < count and b < count and label_at(labels, a) == label_at(labels, b) {
        weight
      } else {
        0
      }

  decreases count

  if count <= 0 { return }
  gain_of_added(before, after, a, b, weight, labels, count - 1)
  pull_of_added(before, after, a, b, weight, labels, count - 1, count - 1)
}

proof fn pull_of_added(
  before: Clump,
  after: Clump,
  a: Int,
  b: Int,
  weight: Int,
  labels: [Size],
  entry: Int,
  count: Int,
) {
  require is_added(before, after, a, b, weight), a != b, a >= 0, b >= 0

  spec label = label_at(labels, entry)
  spec is_counted = (entry == a and b < count) or (entry == b and a < count)
  claim after.pull_of(labels, entry, label, count)
    == before.pull_of(labels, entry, label, count)
      + if is_counted and label_at(labels, a) == label_at(labels, b) { weight } else { 0 }

  decreases count

  if count > 0 {
    pull_of_added(before, after, a, b, weight, labels, entry, count - 1)
  }
}

spec fn labels_in_use(labels: [Size]) -> [Size] {
  claim result.size == count_groups(labels) and result.all_distinct(label => label)
  claim every label: Size { result.has(label) == labels.has(label) }

  last = labels.last() else return []
  earlier = labels[..labels.size - 1]
  if earlier.has(last) { labels_in_use(earlier) } else { labels_in_use(earlier) + [last] }
}

proof fn spread_keeps_groups(clump: Clump, kinds: Kinds, labels: [Size], division: [Size]) {
  require clump.has_kinds(kinds), kinds.is_spread(labels, division)
  claim count_groups(labels) == count_groups(division)

  // Each kind has an entry, so both use the same labels.
  prove every kind, label in division { labels[kinds.firsts[kind]] == label }

  pigeonhole(labels_in_use(labels), label => label, labels_in_use(division))
  pigeonhole(labels_in_use(division), label => label, labels_in_use(labels))
}

// The best division of the kinds is as good as any other of the entries.
proof fn spread_is_best(
  clump: Clump,
  kinds: Kinds,
  merged: Clump,
  division: [Size],
  best: [Size],
  other: [Size],
) {
  require clump.has_kinds(kinds),
    clump.is_merged_up_to(kinds, merged, best.size, 0),
    kinds.is_spread(best, division)
  require every rival: List<Size> {
    if rival.size == division.size { merged.is_as_good(division, rival) }
  }

  require other.size == best.size
  claim clump.is_as_good(best, other)
  decreases clump.contradicted(other)

  spec parted = range_list(0, other.size)
    .find_where(entry => { other[entry] != other[kinds.firsts[kinds.kind_of[entry]]] })

  if parted is some(entry) {
    spec first = kinds.firsts[kinds.kind_of[entry]]
    copies_gain_by_joining(clump, other, first, entry)
    if clump.contradicted(moved(other, first, other[entry])) < clump.contradicted(other) {
      spread_is_best(clump, kinds, merged, division, best, moved(other, first, other[entry]))
    } else {
      spread_is_best(clump, kinds, merged, division, best, moved(other, entry, other[first]))
    }
  } else {
    spec rival = kinds.firsts.map(first => other[first])
    gain_is_saved(clump, best, other, best.size)
    gain_is_saved(merged, division, rival, division.size)
    spread_keeps_groups(clump, kinds, best, division)
    spread_keeps_groups(clump, kinds, other, rival)
  }
}
