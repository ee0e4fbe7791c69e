// Counts copies as one entry, so that a large clump with many of them can be searched in full.
part of clump

// Whether the evidence is for joining two entries, and is the same between each and every other.
spec fn Clump.are_copies(self, a: Int, b: Int) -> Bool {
  @weight(a, b) > 0 and every other in 0..@weights.size {
    other == a or other == b or @weight(a, other) == @weight(b, other)
  }
}

// Whether this gives each entry one of 12 numbers, and only copies share a number.
spec fn Clump.counts_to_12(self, numbers: [Size]) -> Bool {
  numbers.size == @weights.size and every b, number in numbers {
    number < 12 and every a in 0..b { numbers[a] != number or @are_copies(a, b) }
  }
}

// Returns none if there are too many entries to search in full, even with copies counted as one.
fn Clump.best_with_copies_as_one(self) -> List<Size>? {
  claim every numbers: List<Size> {
    if @counts_to_12(numbers) { result is not none }
  }

  claim if result is some(best) {
    best.size == @size() and every other: List<Size> {
      if other.size == @size() { @is_as_good(best, other) }
    }
  }

  kinds = try @kinds()
  merged = @with_copies_as_one(kinds)
  division = merged.best_division()
  spread = kinds.kind_of.map(kind => division[kind])
  prove every other: List<Size> {
    if other.size == @size() { @is_as_good(spread, other) }
  } by {
    spread_is_best(self, kinds, merged, division, spread, other)
  }

  some(spread)
}

// An entry and its copies are of one kind. The best division never parts them, since one of any two
// would do better by joining the other.
type Kinds { kind_of: List<Size>, firsts: List<Size> }

// Returns none if there are too many kinds to search in full.
fn Clump.kinds(self) -> Kinds? {
  claim if result is some(kinds) { @has_kinds(kinds) }
  claim every numbers: List<Size> {
    if @counts_to_12(numbers) { result is not none }
  }

  var kind_of = List<Size>(), firsts = List<Size>()
  for entry in 0..@size() {
    invariant kind_of.size == entry and @begins_with_kinds(kind_of, firsts)

    // So there's no way to count the entries as fewer kinds than this.
    invariant @has_no_copies(firsts)

    kind = firsts.find_where(first => @is_copy(first, entry)) else firsts.size
    if kind == firsts.size { firsts.push(entry) }
    if firsts.size > max_exact_size {
      proof too_many_kinds(self, firsts)
      return none
    }

    kind_of.push(kind)
  }

  Kinds { kind_of, firsts }
}

fn Clump.is_copy(self, a: Size, b: Size) -> Bool {
  claim result == @are_copies(a, b)

  for other, weight in @weights[a] {
    if other != a and other != b and weight != @weights[b][other] { return false }
  }

  @weights[a][b] > 0
}

// A clump with one entry for each kind, which has all of that kind's evidence.
fn Clump.with_copies_as_one(self, kinds: Kinds) -> Clump {
  proved require @has_kinds(kinds)
  claim result.size() == kinds.firsts.size and @is_merged_up_to(kinds, result, @size(), 0)

  var merged = Clump.new(kinds.firsts.size)
  prove every labels: List<Size> { merged.gain(labels, labels.size) == 0 } by {
    nothing_to_gain(merged, labels, labels.size)
  }

  for b, b_kind in kinds.kind_of {
    for a, a_kind in kinds.kind_of[..b] {
      invariant merged.size() == kinds.firsts.size and @is_merged_up_to(kinds, merged, b, a)

      spec before = merged
      if a_kind != b_kind { merged.add_weight(b_kind, a_kind, @weights[b][a]) }
      proof one_more_pair(self, kinds, before, merged, b, a)
    }
  }

  merged
}
