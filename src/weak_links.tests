test "a link is weak if it's cut, or if it isn't evidence for" {
  strong = Pair { first: 0, second: 1, score: 86 }
  kept = Pair { first: 1, second: 2, score: 85 }
  cut = Pair { first: 4, second: 5, score: 100 }
  old_grouping = Grouping.of([0, 0, 0, 3, 4, 4])
  new_grouping = Grouping.of([0, 0, 0, 3, 4, 5])
  expect by_old_group([strong, cut, kept], old_grouping, new_grouping) == [[kept], [], [cut]]
}

test "the weakest links are first, and those that tie are in the register's order" {
  links = [(1, 2, 70), (0, 2, 80), (0, 3, 70), (0, 1, 70), (2, 3, 65)].map(
    ((first, second, score)) => Pair { first, second, score }
  )
  together = Grouping.of([0, 0, 0, 0])
  expect by_old_group(links, together, together) == [[4, 3, 2, 0, 1].map(at => links[at])]
}
