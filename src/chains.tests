import ./helpers { pair }

test "a late pair joins two chains" {
  pairs = [pair(3, 4, 90), pair(2, 3, 90), pair(0, 1, 90), pair(1, 4, 90)]
  expect chained(6, pairs[..3], 0).groups == [[0, 1], [2, 3, 4], [5]]
  expect chained(6, pairs, 0).groups == [[0, 1, 2, 3, 4], [5]]
}

test "a pair below the lowest score breaks a chain" {
  expect chained(3, [pair(0, 1, 70), pair(1, 2, 69)], 70).groups == [[0, 1], [2]]
}

expect chained(0, [], 0).groups.is_empty()
