// Calls the old Go module, oldfinder/, through old_finder.go. Nothing is proved about Go code, so
// each answer is checked here before it's used as positions.
import ./chains { chained, is_chained }
import ./evidence { Confirmation, Pair, are_pairs_that_count, clumps_of, has_no_repeats, has_pair }
import ./grouping { Grouping }
import ./register { Entry }

pub data OldAnswer {
  links: List<Pair>,   // the pairs that were alike enough to join
  labels: List<Size>,  // for each entry, the first entry that a chain of links joins it to
}

pub port OldFinder {
  find(entries: [Entry]) readonly within forever -> OldAnswer
  score_all(entries: [Entry]) readonly within forever -> List<Pair>
}

pub data WrongAnswer {}

// Returns the old module's own grouping, and the links that it made it from.
pub fn find(entries: [Entry]) -> OldAnswer {
  claim if succeeds { result.labels.size == entries.size }
  claim if succeeds {
    every link in result.links { link.second < entries.size }
  }

  // **No link is given twice, and an old group is just what a chain of links joins.**
  claim if succeeds { has_no_repeats(result.links) }
  claim if succeeds { is_chained(Grouping.of(result.labels), result.links, 0, []) }

  :ok(answer) = OldFinder.find(entries) else fail NoAnswer {}
  OldAnswer { links, labels } = take answer
  fits = labels.size == entries.size
    and labels.all(label => label < entries.size)
    and links.all(link => link.second < entries.size)
    and Grouping.of(labels).group_of == chained(entries.size, links, 0).group_of
  if not fits { fail WrongAnswer {} }

  ordered = in_order(links)
  for at in 1..ordered.size {
    if order(ordered[at - 1]) == order(ordered[at]) { fail WrongAnswer {} }
  }

  OldAnswer { links: ordered, labels }
}

// Scores every pair of these entries, however little alike they are.
fn score_all(entries: [Entry]) -> List<Pair> {
  claim if succeeds {
    has_no_repeats(result) and every pair in result { pair.second < entries.size }
  }

  claim if succeeds {
    every second in 0..entries.size {
      every first in 0..second { has_pair(result, first, second) }
    }
  }

  :ok(answer) = OldFinder.score_all(entries) else fail NoAnswer {}
  pairs = in_order(answer)
  var first = 0, second = 1  // the pair that has to come next
  for at, pair in pairs {
    invariant has_no_repeats(pairs[..at])
    invariant every done in pairs[..at] {
      done.second < entries.size and order(done) < (second, first)
    }

    invariant every b in 0..=second {
      every a in 0..b {
        if b < second or a < first { has_pair(pairs, a, b) }
      }
    }

    if pair.first != first or pair.second != second or second >= entries.size {
      fail WrongAnswer {}
    }

    first += 1
    if first == second {
      first = 0
      second += 1
    }
  }

  if second < entries.size { fail WrongAnswer {} }
  pairs
}

// The old module may give pairs in any order. They're checked in this one: (0, 1), (0, 2), (1, 2),
// (0, 3) and so on.
fn order(pair: Pair) -> (Int, Int) { (pair.second, pair.first) }

fn in_order(take pairs: List<Pair>) -> List<Pair> {
  pairs.sort_by(pair => order(pair))
  pairs
}

// Returns the pairs to weigh: the old links, and every pair that could end up in one group. The old
// module only reports resemblances, so the strongest evidence against has to be asked for. That's
// done for each clump and not each old group, since a chain of weak links can be thousands long.
pub fn pairs_to_weigh(
  entries: [Entry],
  links: [Pair],
  confirmations: [Confirmation],
) -> List<Pair> {
  require every confirmed in confirmations { confirmed.second < entries.size }
  proved require has_no_repeats(links), every link in links { link.second < entries.size }
  claim if succeeds {
    every pair in result { pair.second < entries.size }
  }

  // **The pairs that count are the old links and every pair in a clump, each once.**
  claim if succeeds {
    are_pairs_that_count(result, links, clumps_of(entries.size, links, confirmations))
  }

  clumps = clumps_of(entries.size, links, confirmations)
  var pairs = links.filter(link => not clumps.joins(link.first, link.second))
  for clump, members in clumps.groups {
    invariant has_no_repeats(pairs)
    invariant every pair in pairs {
      pair.second < entries.size
        and if clumps.joins(pair.first, pair.second) {
          clumps.group_of[pair.first] < clump
        } else {
          links.has(pair)
        }
    }

    invariant every second in 0..entries.size {
      every first in 0..second {
        if clumps.joins(first, second) and clumps.group_of[first] < clump {
          has_pair(pairs, first, second)
        }
      }
    }

    if members.size > 1 { pairs.append(score_clump(entries, members)) }
  }

  // A link in a clump has now been scored twice, and the report shows the first score.
  ordered = in_order(pairs)
  if not has_all(ordered, links) { fail WrongAnswer {} }
  ordered
}

// Scores every pair of the entries at these positions.
fn score_clump(entries: [Entry], members: [Size]) -> List<Pair> {
  proved require every j, later in members {
    later < entries.size and every i in 0..j { members[i] < later }
  }

  claim if succeeds { has_no_repeats(result) }
  claim if succeeds {
    every pair in result { members.has(pair.first) and members.has(pair.second) }
  }

  claim if succeeds {
    every second in members {
      every first in members {
        if first < second { has_pair(result, first, second) }
      }
    }
  }

  scored = score_all(members.map(member => entries[member]))
  scored.map(pair => Pair { ..pair, first: members[pair.first], second: members[pair.second] })
}

// Both lists have to be in order, or a link may be missed.
fn has_all(pairs: [Pair], links: [Pair]) -> Bool {
  claim if result {
    every link in links { pairs.has(link) }
  }

  var found = 0
  for pair in pairs {
    invariant 0 <= found <= links.size and every link in links[..found] { pairs.has(link) }

    if links.get(found) == pair { found += 1 }
  }

  found == links.size
}
