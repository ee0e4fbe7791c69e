// Makes the new grouping. The search proposes one, and a small proved function decides.
import ./clump { Clump }
import ./evidence { Evidence, clumps, contradicted }
import ./grouping { Grouping }

pub fn regroup(evidence: Evidence, old_grouping: Grouping) -> Grouping {
  require old_grouping.group_of.size == evidence.entry_count
  claim result.group_of.size == evidence.entry_count

  // **The contradicted evidence never outweighs that of the old grouping.**
  claim contradicted(evidence.pairs, result) <= contradicted(evidence.pairs, old_grouping)

  choose(evidence, search(evidence), old_grouping)
}

fn choose(evidence: Evidence, proposed: Grouping, old_grouping: Grouping) -> Grouping {
  if evidence.cost(proposed) <= evidence.cost(old_grouping) { proposed } else { old_grouping }
}

// Divides each clump by itself.
fn search(evidence: Evidence) -> Grouping {
  connected = clumps(evidence.entry_count, evidence.pairs)
  var places = List.filled(evidence.entry_count, Size(0))  // each entry's number in its clump
  for members in connected.groups {
    for place, member in members { places[member] = place }
  }

  var weighed = connected.groups.map(members => Clump.new(members.size))
  for pair in evidence.pairs {
    if not connected.joins(pair.first, pair.second) { continue }
    edit clump = weighed[connected.group_of[pair.first]]
    clump.add_weight(places[pair.first], places[pair.second], pair.weight())
  }

  // A clump's labels stand for its own members, so no two clumps share one.
  var labels = List.filled(evidence.entry_count, Size(0))
  for number, members in connected.groups {
    for place, label in weighed[number].divide() { labels[members[place]] = members[label] }
  }

  Grouping.of(labels)
}
