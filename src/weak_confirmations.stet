// Finds the confirmations that may have a mistyped id, since their entries are so little alike.
import ./evidence { Confirmation, Pair, has_no_repeats, has_pair }

const min_score = 65

// Returns each confirmed pair that scores too little, with the lowest score first.
pub fn find(pairs: [Pair], confirmations: [Confirmation]) -> List<Pair> {
  proved require has_no_repeats(pairs)
  proved require every confirmed in confirmations {
    has_pair(pairs, confirmed.first, confirmed.second)
  }

  // **Every written confirmation is listed, unless it scores 65 or more.**
  claim every confirmed in confirmations {
    has_pair(result, confirmed.first, confirmed.second) or any pair in pairs {
      pair.first == confirmed.first and pair.second == confirmed.second and pair.score >= 65
    }
  }

  // Nothing else is listed, such as a pair that's only chained.
  claim every listed in result {
    pairs.has(listed)
      and listed.score < 65
      and confirmations.has(Confirmation { first: listed.first, second: listed.second })
  }

  // Each is listed once, by its score, then its earlier entry, and then its later.
  claim every j, b in result {
    every a in result[..j] { (a.score, a.first, a.second) < (b.score, b.first, b.second) }
  }

  written = Set.of(confirmations)
  weak = pairs.filter(pair => {
    pair.score < min_score and written.has(Confirmation { first: pair.first, second: pair.second })
  })

  weak.sorted_by(pair => (pair.score, pair.first, pair.second))
}
