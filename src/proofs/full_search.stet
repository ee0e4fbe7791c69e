// Why `try_all` misses no division: any division can be renumbered, an entry at a time, into one
// that it either tries or rules out.
part of clump

spec fn Clump.is_ranked(self, best: Best) -> Bool {
  best.labels.size == @weights.size
    and best.rank.0 == @contradicted(best.labels)
    and best.rank.1 == -count_groups(best.labels)
}

// Whether the labels in use are just the numbers below `count`.
spec fn are_numbered_below(labels: [Size], count: Size) -> Bool {
  every label in labels { label < count } and every number in 0..count { labels.has(number) }
}

// Whether a division groups its first entries as these labels do, whatever it numbers them.
spec fn starts_like(other: [Size], labels: [Size]) -> Bool {
  labels.size <= other.size and every a in 0..labels.size {
    every b in 0..labels.size { (labels[a] == labels[b]) == (other[a] == other[b]) }
  }
}

// The label that the next entry needs, to be grouped as it is in `other`.
spec fn next_label(other: [Size], labels: [Size], unused: Size) -> Size {
  next = other.get(labels.size) else return unused
  fellow = other[..labels.size].find(next) else return unused
  labels[fellow]
}

// The remaining entries can't take evidence away, and each adds at most one group.
proof fn rest_is_bounded(clump: Clump, other: [Size], labels: [Size]) {
  require starts_like(other, labels)
  claim clump.contradicted(other) >= clump.contradicted(labels)
  claim count_groups(other) <= count_groups(labels) + other.size - labels.size
  decreases other.size

  if other.size == 0 { return }
  spec last = other.size - 1
  if other.size > labels.size {
    rest_is_bounded(clump, other[..last], labels)
  } else {
    rest_is_bounded(clump, other[..last], labels[..last])
  }
}
