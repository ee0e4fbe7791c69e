// Makes the new grouping. The search proposes one, and a small proved function decides.
import ./clump { Clump }
import ./evidence {
  Evidence, better_in_every_clump, clumps, contradicted, contradicted_in, is_valid,
  no_clump_is_worse,
}
import ./grouping { Grouping, is_within }

pub fn regroup(evidence: Evidence, old_grouping: Grouping) -> Grouping {
  require old_grouping.group_of.size == evidence.entry_count
  claim result.group_of.size == evidence.entry_count

  // **Entries marked as different people never share a group.**
  claim is_valid(evidence.marks, result)

  // **The contradicted evidence never outweighs that of a valid old grouping.**
  claim if is_valid(evidence.marks, old_grouping) {
    contradicted(evidence.pairs, result) <= contradicted(evidence.pairs, old_grouping)
  }

  // One broken mark doesn't excuse a bad result for the rest of the register.
  claim contradicted(evidence.pairs, result)
    <= contradicted(evidence.pairs, made_valid(evidence, old_grouping))

  // Nor does a gain in one clump excuse a loss in another.
  claim no_clump_is_worse(
    evidence.pairs,
    clumps(evidence.entry_count, evidence.pairs),
    result,
    made_valid(evidence, old_grouping),
  )

  // **Entries only share a group if a chain of evidence for connects them.** So twins who have no
  // other entry are never merged, whatever is in the rest of the register.
  claim is_within(result, clumps(evidence.entry_count, evidence.pairs))

  choose(evidence, search(evidence), old_grouping)
}

// Chooses for each clump by itself, so that a poor proposal for one doesn't cost the others theirs.
fn choose(evidence: Evidence, proposed: Grouping, old_grouping: Grouping) -> Grouping {
  require proposed.group_of.size == evidence.entry_count
  require old_grouping.group_of.size == evidence.entry_count
  claim result.group_of.size == evidence.entry_count
  claim is_valid(evidence.marks, result)
  claim is_within(result, clumps(evidence.entry_count, evidence.pairs))
  claim if is_valid(evidence.marks, old_grouping) {
    contradicted(evidence.pairs, result) <= contradicted(evidence.pairs, old_grouping)
  }

  claim contradicted(evidence.pairs, result)
    <= contradicted(evidence.pairs, made_valid(evidence, old_grouping))

  // Every clump gets a division that's at least as good as its old one, and as the one proposed.
  claim no_clump_is_worse(
    evidence.pairs,
    clumps(evidence.entry_count, evidence.pairs),
    result,
    made_valid(evidence, old_grouping),
  )

  claim no_clump_is_worse(
    evidence.pairs,
    clumps(evidence.entry_count, evidence.pairs),
    result,
    made_valid(evidence, proposed),
  )

  valid_new = made_valid(evidence, proposed)
  valid_old = made_valid(evidence, old_grouping)
  connected = clumps(evidence.entry_count, evidence.pairs)
  new_costs = evidence.cost_by_clump(connected, valid_new)
  old_costs = evidence.cost_by_clump(connected, valid_old)
  labels = List.filled_by(evidence.entry_count, entry => {
    clump = connected.group_of[entry]
    better = if new_costs[clump] <= old_costs[clump] { valid_new } else { valid_old }
    (clump, better.group_of[entry])
  })

  chosen = Grouping.of(labels)
  prove every clump in 0..connected.groups.size {
    contradicted_in(evidence.pairs, connected, clump, chosen)
      == min(new_costs[clump], old_costs[clump])
  } by {
    spec better = if new_costs[clump] <= old_costs[clump] { valid_new } else { valid_old }
    prove contradicted_in(evidence.pairs, connected, clump, chosen)
      == contradicted_in(evidence.pairs, connected, clump, better)
  }

  proof better_in_every_clump(evidence, connected, chosen, valid_old)
  chosen
}

// Wherever a grouping breaks a mark, this puts the later entry in a group of its own.
fn made_valid(evidence: Evidence, grouping: Grouping) -> Grouping {
  require grouping.group_of.size == evidence.entry_count
  claim result.group_of.size == evidence.entry_count
  claim is_valid(evidence.marks, result)
  claim if is_valid(evidence.marks, grouping) { identical(result, grouping) }

  // It joins nothing new, and parts only the entries that broke a mark.
  claim is_within(result, grouping)
  claim every a in 0..evidence.entry_count {
    every b in 0..evidence.entry_count {
      if grouping.joins(a, b) and not result.joins(a, b) {
        any mark in evidence.marks {
          grouping.joins(mark.first, mark.second) and (mark.second == a or mark.second == b)
        }
      }
    }
  }

  if evidence.allows(grouping) { return grouping }
  var labels = copy grouping.group_of
  for at, mark in evidence.marks {
    invariant every entry, label in labels {
      label == grouping.group_of[entry]
        or (label == grouping.groups.size + entry and any done in evidence.marks {
          done.second == entry and grouping.joins(done.first, done.second)
        })
    }

    invariant every done in evidence.marks[..at] { labels[done.first] != labels[done.second] }

    if labels[mark.first] == labels[mark.second] {
      labels[mark.second] = grouping.groups.size + mark.second
    }
  }

  Grouping.of(labels)
}

// Divides each clump by itself.
fn search(evidence: Evidence) -> Grouping {
  connected = clumps(evidence.entry_count, evidence.pairs)
  var places = List.filled(evidence.entry_count, Size(0))  // each entry's number in its clump
  for members in connected.groups {
    for place, member in members { places[member] = place }
  }

  var weighed = connected.groups.map(members => Clump.new(members.size))
  for pair in evidence.pairs {
    if not connected.joins(pair.first, pair.second) { continue }
    edit clump = weighed[connected.group_of[pair.first]]
    clump.set_weight(places[pair.first], places[pair.second], pair.weight())
  }

  for mark in evidence.marks {
    if not connected.joins(mark.first, mark.second) { continue }
    weighed[connected.group_of[mark.first]].forbid(places[mark.first], places[mark.second])
  }

  // A clump's labels stand for its own members, so no two clumps share one.
  var labels = List.filled(evidence.entry_count, Size(0))
  for number, members in connected.groups {
    for place, label in weighed[number].divide() { labels[members[place]] = members[label] }
  }

  Grouping.of(labels)
}
