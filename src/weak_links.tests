import ./helpers { pair }

test "a link is weak if it's cut, or if it isn't evidence for" {
  strong = pair(0, 1, 86)
  kept = pair(1, 2, 85)
  cut = pair(4, 5, 100)
  old_grouping = Grouping.of([0, 0, 0, 3, 4, 4])
  new_grouping = Grouping.of([0, 0, 0, 3, 4, 5])
  expect by_old_group([strong, cut, kept], old_grouping, new_grouping) == [[kept], [], [cut]]
}

test "the weakest links are first, and those that tie are in the register's order" {
  links = [pair(1, 2, 70), pair(0, 2, 80), pair(0, 3, 70), pair(0, 1, 70), pair(2, 3, 65)]
  together = Grouping.of([0, 0, 0, 0])
  expect by_old_group(links, together, together) == [[4, 3, 2, 0, 1].map(at => links[at])]
}
