// Finds the weak links behind the old module's mergers.
import ./evidence { Pair, break_even }
import ./grouping { Grouping }

// Returns, for each old group, its links that aren't evidence for or that the new grouping cuts,
// with the weakest first.
pub fn by_old_group(
  links: [Pair],
  old_grouping: Grouping,
  new_grouping: Grouping,
) -> List<List<Pair>> {
  require new_grouping.group_of.size == old_grouping.group_of.size
  require every link in links { link.second < old_grouping.group_of.size }
  claim result.size == old_grouping.groups.size

  // **Every link that was cut is listed under its old group.**
  claim every link in links {
    if not new_grouping.joins(link.first, link.second) {
      result[old_grouping.group_of[link.first]].has(link)
    }
  }

  // So is every kept link that isn't evidence for.
  claim every link in links {
    if link.score <= break_even { result[old_grouping.group_of[link.first]].has(link) }
  }

  // Nothing else is listed, and no link more often than it was given.
  claim every group, listed in result {
    every link in listed {
      links.has(link)
        and listed.count_of(link) == links.count_of(link)
        and old_grouping.group_of[link.first] == group
        and (link.score <= break_even or not new_grouping.joins(link.first, link.second))
    }
  }

  claim every listed in result {
    every at in 1..listed.size { listed[at - 1].score <= listed[at].score }
  }

  var weak = List.filled(old_grouping.groups.size, List<Pair>())
  for at, link in links {
    invariant weak.size == old_grouping.groups.size
    invariant every group, listed in weak {
      listed == links[..at].filter(done => {
        old_grouping.group_of[done.first] == group
          and (done.score <= break_even or not new_grouping.joins(done.first, done.second))
      })
    }

    if link.score <= break_even or not new_grouping.joins(link.first, link.second) {
      weak[old_grouping.group_of[link.first]].push(link)
    }
  }

  weak.map(listed => listed.sorted_by(link => (link.score, link.first, link.second)))
}
