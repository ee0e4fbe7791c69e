// Calls the old Go module, oldfinder/, through old_finder.go. Nothing is proved about Go code, so
// each answer is checked here before it's used as positions.
import ./evidence { Pair }
import ./register { Entry }

pub data OldAnswer {
  links: List<Pair>,   // the pairs that were alike enough to join
  labels: List<Size>,  // for each entry, the first entry that a chain of links joins it to
}

pub port OldFinder {
  find(entries: [Entry]) readonly within forever -> OldAnswer
  score_all(entries: [Entry]) readonly within forever -> List<Pair>
}

pub data WrongAnswer {}

// Returns the old module's own grouping, and the links that it made it from.
pub fn find(entries: [Entry]) -> OldAnswer {
  :ok(answer) = OldFinder.find(entries) else fail NoAnswer {}
  fits = answer.labels.size == entries.size
    and answer.labels.all(label => label < entries.size)
    and answer.links.all(link => link.second < entries.size)
    and answer.links.all(link => answer.labels[link.first] == answer.labels[link.second])
  if not fits { fail WrongAnswer {} }
  answer
}

// Scores every pair of these entries, however little alike they are.
pub fn score_all(entries: [Entry]) -> List<Pair> {
  :ok(pairs) = OldFinder.score_all(entries) else fail NoAnswer {}
  fits = pairs.size == entries.size * (entries.size - 1) / 2
    and pairs.all(pair => pair.second < entries.size)
  if not fits { fail WrongAnswer {} }
  pairs
}
