import ./helpers { pair }

// Entries 0 and 2 are twins, and 1 resembles them both.
fn bridged_twins() -> Evidence {
  Evidence { entry_count: 3, pairs: [pair(0, 1, 95), pair(1, 2, 91), pair(0, 2, 70)] }
}

fn cost_of(labels: [Size]) -> Int { bridged_twins().cost(Grouping.of(labels)) }

test cost_of {
  [0, 0, 0] => 15
  [0, 0, 1] => 6
  [0, 1, 1] => 10
  [0, 1, 2] => 16
  [0, 1, 0] => 31
}

test "a score at the break-even is evidence for nothing" {
  evidence = Evidence { entry_count: 2, pairs: [pair(0, 1, 85)] }
  expect evidence.cost(Grouping.of([0, each(0, 1)])) == 0
}

test "a pair connects a clump only if it's evidence for" {
  pairs = [pair(0, 2, 86), pair(2, 4, 100), pair(0, 1, 85), pair(3, 4, 65)]
  expect clumps_of(5, pairs, []).groups == [[0, 2, 4], [1], [3]]
}

test "a confirmation connects a clump, but only confirmations chain a confirmed set" {
  confirmations = [(1, 4), (2, 4)].map(((first, second)) => Confirmation { first, second })
  expect clumps_of(5, [pair(0, 2, 86), pair(3, 4, 85)], confirmations).groups == [[0, 1, 2, 4], [3]]
  expect confirmed_sets(5, confirmations).groups == [[0], [1, 2, 4], [3]]
}
