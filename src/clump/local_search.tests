// Entries 0 and 1 are surely one person, and so are 2 and 3.
fn two_couples(between: Int) -> Clump {
  sparse_clump(4, [(0, 1, 15), (2, 3, 15), (0, 2, 3), (1, 3, between)])
}

test "an entry moves to the twin that it's more like" {
  clump = sparse_clump(3, [(0, 1, 6), (1, 2, 10), (0, 2, -15)])
  var labels: List<Size> = [0, 0, 2]
  clump.move(edit labels, 1)
  expect groups(labels) == [[0], [1, 2]]
}

test "groups are merged where no single move would help" {
  expect groups(two_couples(-2).improved([0, 0, 2, 2])) == [[0, 1, 2, 3]]
}

test "a group is split where no single move would help" {
  expect groups(two_couples(-4).improved([0, 0, 0, 0])) == [[0, 1], [2, 3]]
}

test "evidence that's evenly balanced leaves entries apart" {
  expect groups(two_couples(-3).improved(each([0, 0, 0, 0], [0, 0, 2, 2]))) == [[0, 1], [2, 3]]
  expect groups(sparse_clump(2, []).improved([0, 0])) == [[0], [1]]
}

test "every step that changes a label improves the rank" (
  weights: [Weight; 21],
  start: [Label; 7],
  at: Label,
) {
  clump = dense_clump(7, weights)
  before = start.map(label => Size(label))
  var labels = copy before
  match each(0..3) {
    0 => clump.move(edit labels, at)
    1 => clump.merge(edit labels, before[at])
    else => clump.split(edit labels, before[at])
  }

  expect labels == before or clump.rank(labels) < clump.rank(before)
}

test "when the local search ends, no entry would be better in another group" (
  weights: [Weight; 21],
) {
  clump = dense_clump(7, weights)
  labels = clump.local_search()
  for entry in 0..7 {
    for label in 0..7 {
      var moved = copy labels
      moved[entry] = label
      expect clump.rank(moved).0 >= clump.rank(labels).0
    }
  }
}

test "the local search never leaves a forbidden pair together" (
  weights: [Weight; 21],
  forbidden: List<(Label, Label)>,
) {
  pairs = forbidden.filter(((a, b)) => a != b)
  var clump = dense_clump(7, weights)
  for (a, b) in pairs { clump.forbid(a, b, set_size: 1, member_count: 7) }
  labels = clump.local_search()
  expect pairs.all(((a, b)) => labels[a] != labels[b])
}
