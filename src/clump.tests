import random
import ./grouping { Grouping }

fn clump_of(size: Size, weights: [(Size, Size, Int)]) -> Clump {
  var clump = Clump.new(size)
  for (a, b, weight) in weights { clump.set_weight(a, b, weight) }
  clump
}

fn groups(labels: [Size]) -> List<List<Size>> { Grouping.of(labels).groups }

// Entries 0 and 1 are surely one person, and so are 2 and 3.
fn two_couples(between: Int) -> Clump {
  clump_of(4, [(0, 1, 15), (2, 3, 15), (0, 2, 3), (1, 3, between)])
}

test "an entry moves to the twin that it's more like" {
  clump = clump_of(3, [(0, 1, 6), (1, 2, 10), (0, 2, -15)])
  var labels: List<Size> = [0, 0, 2]
  clump.move(edit labels, 1)
  expect groups(labels) == [[0], [1, 2]]
}

test "groups are merged where no single move would help" {
  expect groups(two_couples(-2).improved([0, 0, 2, 2])) == [[0, 1, 2, 3]]
}

test "a group is split where no single move would help" {
  expect groups(two_couples(-4).improved([0, 0, 0, 0])) == [[0, 1], [2, 3]]
}

test "evidence that's evenly balanced leaves entries apart" {
  expect groups(two_couples(-3).improved(each([0, 0, 0, 0], [0, 0, 2, 2]))) == [[0, 1], [2, 3]]
  expect groups(clump_of(2, []).improved([0, 0])) == [[0], [1]]
}

// The weights and labels of a clump of seven, which are few enough that ties are common.
type Weight = Int where -6 <= it <= 4
type Label = Int where 0 <= it < 7

fn dense_clump(size: Size, weights: [Weight]) -> Clump {
  var clump = Clump.new(size), next = 0
  for b in 0..size {
    for a in 0..b {
      clump.set_weight(a, b, weights[next])
      next += 1
    }
  }

  clump
}

test "every step that changes a label improves the rank" (
  weights: [Weight; 21],
  start: [Label; 7],
  at: Label,
) {
  clump = dense_clump(7, weights)
  before = start.map(label => Size(label))
  var labels = copy before
  match each(0..3) {
    0 => clump.move(edit labels, at)
    1 => clump.merge(edit labels, before[at])
    else => clump.split(edit labels, before[at])
  }

  expect labels == before or clump.rank(labels) < clump.rank(before)
}

test "when the local search ends, no entry would be better in another group" (
  weights: [Weight; 21],
) {
  clump = dense_clump(7, weights)
  labels = clump.local_search()
  for entry in 0..7 {
    for label in 0..7 {
      var moved = copy labels
      moved[entry] = label
      expect clump.rank(moved).0 >= clump.rank(labels).0
    }
  }
}

test "the local search never leaves a forbidden pair together" (
  weights: [Weight; 21],
  forbidden: List<(Label, Label)>,
) {
  pairs = forbidden.filter(((a, b)) => a != b)
  var clump = dense_clump(7, weights)
  for (a, b) in pairs { clump.forbid(a, b, 7) }
  labels = clump.local_search()
  expect pairs.all(((a, b)) => labels[a] != labels[b])
}

test "a clump that's too large to try every division of is still sorted into its people" {
  // Entries are of five people in turn, and the evidence misleads for one pair in seven.
  var clump = Clump.new(40)
  for b in 0..40 {
    for a in 0..b {
      weight = if a % 5 == b % 5 { 10 } else { -10 }
      clump.set_weight(a, b, if (a + b) % 7 == 0 { -weight } else { weight })
    }
  }

  expect groups(clump.divide()) == groups(List.filled_by(40, entry => Size(entry % 5)))
}

test "a large clump gets the better of the two searches, and no move or merge would help it" {
  var rng = random.new(1)
  for _ in 0..60 {
    size = 13 + rng.below(8)
    clump = dense_clump(size, List.filled_by(size * size, _ => Weight(rng.below(9) - 4)))
    labels = clump.divide()
    rank = clump.rank(labels)
    expect rank <= clump.rank(clump.improved(List.filled(size, Size(0))))
    expect rank <= clump.rank(clump.improved(List.filled_by(size, entry => Size(entry))))

    for from in 0..size {
      for to in 0..size {
        var moved = copy labels
        moved[from] = to
        merged = labels.map(label => if label == from { Size(to) } else { label })
        expect clump.rank(moved).0 >= rank.0 and clump.rank(merged).0 >= rank.0
      }
    }
  }
}

// `divide` would count these entries as a few kinds, and hide a fault in the trials.
test "a trial parts the one entry that three marks share, and not the three" {
  var clump = dense_clump(15, List.filled(15 * 15, Weight(4)))
  for other in [2, 3, 5] { clump.forbid(1, other, 15) }
  start = List.filled_by(15, entry => Size(if entry is 2 | 3 | 5 { 2 } else { 0 }))
  expect clump.improved(start) == start
  expect groups(clump.after_trials(start))[1..] == [[1]]
}
