test "groups and their entries are in the register's order" {
  grouping = Grouping.of([7, 2, 7, 0, 2])
  expect grouping.groups == [[0, 2], [1, 4], [3]]
  expect grouping.group_of == [0, 1, 0, 2, 1]
}

expect Grouping.of(List<Size>()).groups.is_empty()
