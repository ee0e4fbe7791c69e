// Calls the old Go module, oldfinder/, through old_finder.go. Nothing is proved about Go code, so
// each answer is checked here before it's used as positions.
import ./evidence { Pair, clumps }
import ./register { Entry }

pub data OldAnswer {
  links: List<Pair>,   // the pairs that were alike enough to join
  labels: List<Size>,  // for each entry, the first entry that a chain of links joins it to
}

pub port OldFinder {
  find(entries: [Entry]) readonly within forever -> OldAnswer
  score_all(entries: [Entry]) readonly within forever -> List<Pair>
}

pub data WrongAnswer {}

// Returns the old module's own grouping, and the links that it made it from.
pub fn find(entries: [Entry]) -> OldAnswer {
  :ok(answer) = OldFinder.find(entries) else fail NoAnswer {}
  fits = answer.labels.size == entries.size
    and answer.labels.all(label => label < entries.size)
    and answer.links.all(link => link.second < entries.size)
    and answer.links.all(link => answer.labels[link.first] == answer.labels[link.second])
  if not fits { fail WrongAnswer {} }
  answer
}

// Scores every pair of these entries, however little alike they are.
fn score_all(entries: [Entry]) -> List<Pair> {
  :ok(pairs) = OldFinder.score_all(entries) else fail NoAnswer {}
  fits = pairs.size == entries.size * (entries.size - 1) / 2
    and pairs.all(pair => pair.second < entries.size)
  if not fits { fail WrongAnswer {} }
  pairs
}

// Returns the pairs to weigh: the old links, and every pair that could end up in one group. The old
// module only reports resemblances, so the strongest evidence against has to be asked for. That's
// done for each clump and not each old group, since a chain of weak links can be thousands long.
pub fn pairs_to_weigh(entries: [Entry], links: [Pair]) -> List<Pair> {
  strong = clumps(entries.size, links)
  var pairs = links.filter(link => not strong.joins(link.first, link.second))
  for members in strong.groups {
    if members.size == 1 { continue }
    for pair in score_all(members.map(member => entries[member])) {
      pairs.push(Pair { ..pair, first: members[pair.first], second: members[pair.second] })
    }
  }

  pairs
}
