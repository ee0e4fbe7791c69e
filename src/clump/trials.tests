// `divide` would count these entries as a few kinds, and hide a fault in the trials.
test "a trial parts the one entry that three marks share, and not the three" {
  var clump = dense_clump(15, List.filled(15 * 15, Weight(4)))
  for other in [2, 3, 5] { clump.forbid(1, other, set_size: 1, member_count: 15) }
  start = List.filled_by(15, entry => Size(if entry is 2 | 3 | 5 { 2 } else { 0 }))
  expect clump.improved(start) == start
  expect groups(clump.after_trials(start))[1..] == [[1]]
}
