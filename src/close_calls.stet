// Finds the groups that were nearly joined, and that no mark has decided.
import ./evidence { Mark, Pair }
import ./grouping { Grouping }
import ./names { ToldApart }

const min_score = 80

// Returns the best link between each two groups that make a close call, with the best first.
pub fn find(
  links: [Pair],
  grouping: Grouping,
  written_marks: [Mark],
  told_apart: ToldApart,
) -> List<Pair> {
  require told_apart.entry_count() == grouping.group_of.size
  require every link in links { link.second < grouping.group_of.size }
  require every mark in written_marks { mark.second < grouping.group_of.size }

  // Nothing is listed but undecided links.
  claim every call in result {
    links.has(call) and is_undecided(call, grouping, written_marks, told_apart)
  }

  // **No close call is hidden:** every undecided link is listed, or a better one between its
  // groups.
  claim every link in links {
    if is_undecided(link, grouping, written_marks, told_apart) {
      any call in result {
        runs_between(call, grouping, link.first, link.second) and not is_better(link, call)
      }
    }
  }

  // Each two groups are listed once, and the best link is first.
  claim every j, later in result {
    every i in 0..j {
      not runs_between(result[i], grouping, later.first, later.second)
        and not is_better(later, result[i])
    }
  }

  marked = Set.of(written_marks.map(mark => groups_of(grouping, mark.first, mark.second)))
  undecided = links.filter(link => {
    link.score >= min_score
      and not grouping.joins(link.first, link.second)
      and not marked.has(groups_of(grouping, link.first, link.second))
      and not told_apart.has(link.first, link.second)
  })

  var calls = List<Pair>(), listed = Set<(Size, Size)>()
  ordered = undecided.sorted_by(link => (-link.score, link.first, link.second))
  for at, link in ordered {
    invariant every call in calls { ordered[..at].has(call) }
    invariant every call in calls { listed.has(groups_of(grouping, call.first, call.second)) }
    invariant every groups in listed {
      any call in calls { groups_of(grouping, call.first, call.second) == groups }
    }

    invariant every done in ordered[..at] {
      any call in calls {
        runs_between(call, grouping, done.first, done.second) and not is_better(done, call)
      }
    }

    invariant every j, later in calls {
      every i in 0..j {
        not runs_between(calls[i], grouping, later.first, later.second)
          and not is_better(later, calls[i])
      }
    }

    if listed.add(groups_of(grouping, link.first, link.second)) { calls.push(link) }
  }

  calls
}

// The groups of these two entries, with the earlier group first.
fn groups_of(grouping: Grouping, a: Size, b: Size) -> (Size, Size) {
  (min(grouping.group_of[a], grouping.group_of[b]), max(grouping.group_of[a], grouping.group_of[b]))
}

spec fn is_undecided(
  link: Pair,
  grouping: Grouping,
  written_marks: [Mark],
  told_apart: ToldApart,
) -> Bool {
  link.score >= 80
    and not grouping.joins(link.first, link.second)
    and not told_apart.has(link.first, link.second)
    and every mark in written_marks { not runs_between(link, grouping, mark.first, mark.second) }
}

// Whether a link has one end in the group of each of these entries.
spec fn runs_between(link: Pair, grouping: Grouping, a: Size, b: Size) -> Bool {
  (grouping.joins(link.first, a) and grouping.joins(link.second, b))
    or (grouping.joins(link.first, b) and grouping.joins(link.second, a))
}

spec fn is_better(a: Pair, b: Pair) -> Bool {
  a.score > b.score or (a.score == b.score and (a.first, a.second) < (b.first, b.second))
}
