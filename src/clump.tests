import random
import ./grouping { Grouping }

fn sparse_clump(size: Size, weights: [(Size, Size, Int)]) -> Clump {
  var clump = Clump.new(size)
  for (a, b, weight) in weights { clump.set_weight(a, b, weight) }
  clump
}

fn groups(labels: [Size]) -> List<List<Size>> { Grouping.of(labels).groups }

// The weights and labels of a clump of seven, which are few enough that ties are common.
type Weight = Int where -6 <= it <= 4
type Label = Int where 0 <= it < 7

fn dense_clump(size: Size, weights: [Weight]) -> Clump {
  var clump = Clump.new(size), next = 0
  for b in 0..size {
    for a in 0..b {
      clump.set_weight(a, b, weights[next])
      next += 1
    }
  }

  clump
}

test "a clump that's too large to try every division of is still sorted into its people" {
  // Entries are of five people in turn, and the evidence misleads for one pair in seven.
  var clump = Clump.new(40)
  for b in 0..40 {
    for a in 0..b {
      weight = if a % 5 == b % 5 { 10 } else { -10 }
      clump.set_weight(a, b, if (a + b) % 7 == 0 { -weight } else { weight })
    }
  }

  expect groups(clump.divide()) == groups(List.filled_by(40, entry => Size(entry % 5)))
}

test "a large clump gets the better of the two searches, and no move or merge would help it" {
  var rng = random.new(1)
  for _ in 0..60 {
    size = 13 + rng.below(8)
    clump = dense_clump(size, List.filled_by(size * size, _ => Weight(rng.below(9) - 4)))
    labels = clump.divide()
    rank = clump.rank(labels)
    expect rank <= clump.rank(clump.improved(List.filled(size, Size(0))))
    expect rank <= clump.rank(clump.improved(List.filled_by(size, entry => Size(entry))))

    for from in 0..size {
      for to in 0..size {
        var moved = copy labels
        moved[from] = to
        merged = labels.map(label => if label == from { Size(to) } else { label })
        expect clump.rank(moved).0 >= rank.0 and clump.rank(merged).0 >= rank.0
      }
    }
  }
}
