// Finds the weak links behind the old module's mergers.
import ./evidence { Pair, break_even }
import ./grouping { Grouping }

// Returns, for each old group, its links that aren't evidence for or that the new grouping cuts.
pub fn by_old_group(
  links: [Pair],
  old_grouping: Grouping,
  new_grouping: Grouping,
) -> List<List<Pair>> {
  require new_grouping.group_of.size == old_grouping.group_of.size
  require every link in links { link.second < old_grouping.group_of.size }
  claim result.size == old_grouping.groups.size

  // **Every link that was cut is listed under its old group.**
  claim every link in links {
    if not new_grouping.joins(link.first, link.second) {
      result[old_grouping.group_of[link.first]].has(link)
    }
  }

  var weak = List.filled(old_grouping.groups.size, List<Pair>())
  for link in links {
    if link.score <= break_even or not new_grouping.joins(link.first, link.second) {
      weak[old_grouping.group_of[link.first]].push(link)
    }
  }

  weak
}
