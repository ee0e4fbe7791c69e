// A division of entries into groups. Groups are numbered in the order of their first entries.

pub type Grouping { pub readonly group_of: List<Size>, pub readonly groups: List<List<Size>> }
  // **Every entry appears in exactly one group.** It's listed once in its own group, and no group
  // lists anything but its own entries.
  claim every entry, group in @group_of {
    group < @groups.size and @groups[group].count_of(entry) == 1
  }
  claim every group, members in @groups {
    every entry in members { entry < @group_of.size and @group_of[entry] == group }
  }
  // A group's entries are in the register's order.
  claim every members in @groups {
    every j, later in members {
      every i in 0..j { members[i] < later }
    }
  }

// Puts entries that have the same label in the same group.
pub fn Grouping.of<Label: Key + Copy>(labels: [Label]) -> Grouping {
  claim result.group_of.size == labels.size
  claim every a in 0..labels.size {
    every b in 0..labels.size { result.joins(a, b) == (labels[a] == labels[b]) }
  }

  var group_of = List<Size>(), groups = List<List<Size>>(), numbers = Map<Label, Size>()
  for entry, label in labels {
    invariant group_of.size == entry
    invariant every _, number in numbers { number < groups.size }
    invariant every a, number in group_of { numbers.get(labels[a]) == number }
    invariant every a, a_number in numbers {
      every b, b_number in numbers { a == b or a_number != b_number }
    }

    invariant every number, members in groups {
      every a in members { a < entry and group_of[a] == number }
    }

    invariant every members in groups {
      every j, later in members {
        every i in 0..j { members[i] < later }
      }
    }

    invariant every a, number in group_of {
      number < groups.size and groups[number].count_of(a) == 1
    }

    group = numbers.get(label) else groups.size
    if group == groups.size {
      numbers[label] = group
      groups.push([])
    }

    groups[group].push(entry)
    group_of.push(group)
  }

  Grouping { group_of, groups }
}

pub fn Grouping.joins(self, a: Size, b: Size) -> Bool {
  require a < @group_of.size, b < @group_of.size

  @group_of[a] == @group_of[b]
}

// The size of the group that this entry is in.
pub fn Grouping.size_of(self, entry: Size) -> Size { @groups[@group_of[entry]].size }

// Claims use `joins` too, so this ties it to the groups that are printed.
pub proof fn joins_just_what_is_listed(grouping: Grouping, a: Size, b: Size) {
  require a < grouping.group_of.size, b < grouping.group_of.size
  claim grouping.joins(a, b) == any members in grouping.groups { members.has(a) and members.has(b) }
}

// Whether each group of `inner` is part of one group of `outer`.
pub spec fn is_within(inner: Grouping, outer: Grouping) -> Bool {
  inner.group_of.size == outer.group_of.size and every a in 0..inner.group_of.size {
    every b in 0..inner.group_of.size {
      if inner.group_of[a] == inner.group_of[b] { outer.group_of[a] == outer.group_of[b] }
    }
  }
}
