// What makes one division of a clump better than another.
part of clump

// The evidence that's contradicted among the entries that have these labels.
pub spec fn Clump.contradicted(self, labels: [Size]) -> Int {
  claim result >= 0

  last = labels.last() else return 0
  earlier = labels[..labels.size - 1]
  @contradicted(earlier) + @contradicted_by(earlier, last)
}

spec fn Clump.contradicted_by(self, earlier: [Size], label: Size) -> Int {
  range_list(0, earlier.size).sum(other => {
    weight = @weight(earlier.size, other)
    if earlier[other] == label { max(-weight, 0) } else { max(weight, 0) }
  })
}

pub spec fn count_groups(labels: [Size]) -> Int {
  last = labels.last() else return 0
  earlier = labels[..labels.size - 1]
  count_groups(earlier) + if earlier.has(last) { 0 } else { 1 }
}

// Whether a division contradicts less evidence than another, or as much and with no fewer groups.
pub spec fn Clump.is_as_good(self, labels: [Size], other: [Size]) -> Bool {
  @contradicted(labels) < @contradicted(other)
    or (@contradicted(labels) == @contradicted(other)
      and count_groups(labels) >= count_groups(other))
}

// Lower is better. Of two divisions that contradict as much, the one with more groups wins, since
// it's worse to merge two people than to leave a duplicate.
fn Clump.rank(self, labels: [Size]) -> (Int, Int) {
  claim result.0 == @contradicted(labels) and result.1 == -count_groups(labels)

  var cost = 0, used = Set<Size>()
  for entry, label in labels {
    invariant every any_label: Size { used.has(any_label) == labels[..entry].has(any_label) }

    cost += @cost_of_entry(labels[..entry], label)
    used.add(label)
  }

  (cost, -used.size)
}

// The evidence that's contradicted between an entry with this label and the entries before it.
fn Clump.cost_of_entry(self, earlier: [Size], label: Size) -> Int {
  claim result == @contradicted_by(earlier, label)

  var cost = 0
  for other, other_label in earlier {
    weight = @weights[earlier.size][other]
    cost += max(if other_label == label { -weight } else { weight }, 0)
  }

  cost
}
