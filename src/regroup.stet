// Makes the new grouping. The search proposes one, and a small proved function decides.
import ./clump { Clump }
import ./evidence {
  Evidence, Mark, better_in_every_clump, confirmed_sets, contradicted, contradicted_in, is_valid,
  joins_confirmed, no_clump_is_worse, parts_marked,
}
import ./grouping { Grouping, is_within }

pub fn regroup(evidence: Evidence, old_grouping: Grouping) -> Grouping {
  require old_grouping.group_of.size == evidence.entry_count
  proved require evidence.is_consistent()
  claim result.group_of.size == evidence.entry_count

  // **Entries marked as different people never share a group.**
  claim parts_marked(evidence.all_marks, result)

  // **Entries confirmed as one person always share a group.**
  claim joins_confirmed(evidence.confirmations, result)

  // **The contradicted evidence never outweighs that of a valid old grouping.**
  claim if is_valid(evidence.all_marks, evidence.confirmations, old_grouping) {
    contradicted(evidence.pairs, result) <= contradicted(evidence.pairs, old_grouping)
  }

  // One broken mark doesn't excuse a bad result for the rest of the register.
  claim contradicted(evidence.pairs, result)
    <= contradicted(evidence.pairs, made_valid(evidence, old_grouping))

  // Nor does a gain in one clump excuse a loss in another.
  claim no_clump_is_worse(
    evidence.pairs,
    evidence.clumps(),
    result,
    made_valid(evidence, old_grouping),
  )

  // **Entries only share a group if a chain of evidence for and of confirmations connects them.**
  // So twins who have no other entry are never merged unasked, whatever is in the rest of the
  // register.
  claim is_within(result, evidence.clumps())

  choose(evidence, search(evidence), old_grouping)
}

// Chooses for each clump by itself, so that a poor proposal for one doesn't cost the others theirs.
fn choose(evidence: Evidence, proposed: Grouping, old_grouping: Grouping) -> Grouping {
  require proposed.group_of.size == evidence.entry_count
  require old_grouping.group_of.size == evidence.entry_count
  proved require evidence.is_consistent()
  claim result.group_of.size == evidence.entry_count
  claim is_valid(evidence.all_marks, evidence.confirmations, result)
  claim is_within(result, evidence.clumps())
  claim if is_valid(evidence.all_marks, evidence.confirmations, old_grouping) {
    contradicted(evidence.pairs, result) <= contradicted(evidence.pairs, old_grouping)
  }

  claim contradicted(evidence.pairs, result)
    <= contradicted(evidence.pairs, made_valid(evidence, old_grouping))

  // Every clump gets a division that's at least as good as its old one, and as the one proposed.
  claim no_clump_is_worse(
    evidence.pairs,
    evidence.clumps(),
    result,
    made_valid(evidence, old_grouping),
  )

  claim no_clump_is_worse(evidence.pairs, evidence.clumps(), result, made_valid(evidence, proposed))

  valid_new = made_valid(evidence, proposed)
  valid_old = made_valid(evidence, old_grouping)
  clumps = evidence.clumps()
  new_costs = evidence.cost_by_clump(clumps, valid_new)
  old_costs = evidence.cost_by_clump(clumps, valid_old)
  labels = List.filled_by(evidence.entry_count, entry => {
    clump = clumps.group_of[entry]
    better = if new_costs[clump] <= old_costs[clump] { valid_new } else { valid_old }
    (clump, better.group_of[entry])
  })

  chosen = Grouping.of(labels)
  prove every clump in 0..clumps.groups.size {
    contradicted_in(evidence.pairs, clumps, clump, chosen)
      == min(new_costs[clump], old_costs[clump])
  } by {
    spec better = if new_costs[clump] <= old_costs[clump] { valid_new } else { valid_old }
    prove contradicted_in(evidence.pairs, clumps, clump, chosen)
      == contradicted_in(evidence.pairs, clumps, clump, better)
  }

  proof better_in_every_clump(evidence, clumps, chosen, valid_old)
  chosen
}

// Puts each confirmed set in the group of its first entry. Then, wherever that breaks a mark, this
// puts the later entry's set in a group of its own.
fn made_valid(evidence: Evidence, grouping: Grouping) -> Grouping {
  require grouping.group_of.size == evidence.entry_count
  proved require evidence.is_consistent()
  claim result.group_of.size == evidence.entry_count
  claim is_valid(evidence.all_marks, evidence.confirmations, result)
  claim if is_valid(evidence.all_marks, evidence.confirmations, grouping) {
    identical(result, grouping)
  }

  claim if confirmed_sets(evidence.entry_count, evidence.confirmations) returns sets {
    is_mended(result, grouping, sets, evidence.all_marks)
  }

  if evidence.allows(grouping) { return grouping }
  sets = confirmed_sets(evidence.entry_count, evidence.confirmations)
  var labels = sets.groups.map(members => grouping.group_of[members[0]])  // one for each set
  for at, mark in evidence.all_marks {
    invariant labels.size == sets.groups.size
    invariant every set, label in labels {
      label == grouping.group_of[sets.groups[set][0]]
        or (label == grouping.groups.size + set and any done in evidence.all_marks {
          sets.group_of[done.second] == set
            and joins_sets_of(grouping, sets, done.first, done.second)
        })
    }

    invariant every done in evidence.all_marks[..at] {
      labels[sets.group_of[done.first]] != labels[sets.group_of[done.second]]
    }

    later = sets.group_of[mark.second]
    if labels[sets.group_of[mark.first]] == labels[later] {
      labels[later] = grouping.groups.size + later
    }
  }

  Grouping.of(sets.group_of.map(set => labels[set]))
}

// Whether `mended` joins nothing new but the sets, and parts only the sets that broke a mark.
spec fn is_mended(mended: Grouping, grouping: Grouping, sets: Grouping, marks: [Mark]) -> Bool {
  every a in 0..grouping.group_of.size {
    every b in 0..grouping.group_of.size {
      if mended.joins(a, b) {
        joins_sets_of(grouping, sets, a, b)
      } else {
        not joins_sets_of(grouping, sets, a, b) or any mark in marks {
          joins_sets_of(grouping, sets, mark.first, mark.second)
            and (sets.joins(mark.second, a) or sets.joins(mark.second, b))
        }
      }
    }
  }
}

// Whether a grouping joins the first entries of these two entries' sets.
spec fn joins_sets_of(grouping: Grouping, sets: Grouping, a: Size, b: Size) -> Bool {
  grouping.joins(sets.groups[sets.group_of[a]][0], sets.groups[sets.group_of[b]][0])
}

// Divides each clump by itself. A confirmed set is divided as one entry, with all of its entries'
// evidence, so that no step can part it.
fn search(evidence: Evidence) -> Grouping {
  clumps = evidence.clumps()
  sets = confirmed_sets(evidence.entry_count, evidence.confirmations)

  // the number of each entry's set in its clump
  var places = List.filled(evidence.entry_count, Size(0))
  var sizes = List.filled(clumps.groups.size, Size(0))
  for members in sets.groups {
    edit size = sizes[clumps.group_of[members[0]]]
    for member in members { places[member] = size }
    size += 1
  }

  var weighed = sizes.map(size => Clump.new(size))
  for pair in evidence.pairs {
    if not clumps.joins(pair.first, pair.second) or sets.joins(pair.first, pair.second) { continue }

    edit clump = weighed[clumps.group_of[pair.first]]
    clump.add_weight(places[pair.first], places[pair.second], pair.weight())
  }

  for mark in evidence.all_marks {
    if not clumps.joins(mark.first, mark.second) { continue }
    number = clumps.group_of[mark.first]
    weighed[number].forbid(
      places[mark.first],
      places[mark.second],
      set_size: max(sets.size_of(mark.first), sets.size_of(mark.second)),
      member_count: clumps.groups[number].size,
    )
  }

  // A clump's labels stand for its own members, so no two clumps share one.
  var labels = List.filled(evidence.entry_count, Size(0))
  for number, members in clumps.groups {
    division = weighed[number].divide()
    for member in members { labels[member] = members[division[places[member]]] }
  }

  Grouping.of(labels)
}
