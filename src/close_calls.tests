import ./helpers { entry_named, pair }

// The entries have these given names and labels, and are all in one clump.
fn calls(entries: [(Str, Int)], links: [Pair], marks: [Mark] = []) -> List<Pair> {
  named = entries.map(((given_name, _)) => entry_named(given_name))
  told_apart = ToldApart(named, Grouping.of(List.filled(entries.size, 0)), marks)
  find(links, Grouping.of(entries.map(entry => entry.1)), marks, told_apart)
}

fn unnamed(labels: [Int]) -> List<(Str, Int)> { labels.map(label => ("", label)) }

test "a close call is a link of 80 or more between two groups" {
  links = [pair(0, 1, 100), pair(1, 2, 79), pair(2, 3, 80)]
  expect calls(unnamed([0, 0, 2, 3]), links) == [pair(2, 3, 80)]
}

test "two groups are shown once, by their best link, whichever way their links run" {
  links = [pair(0, 1, 82), pair(2, 3, 84), pair(1, 2, 84), pair(0, 3, 83)]
  expect calls(unnamed([0, 1, 0, 1]), links) == [pair(1, 2, 84)]
}

test "the highest score is first, then the earlier entry, and then the later" {
  links = [pair(1, 2, 80), pair(0, 3, 80), pair(0, 2, 80), pair(2, 3, 85)]
  expect calls(unnamed([0, 1, 2, 3]), links) == [3, 2, 1, 0].map(at => links[at])
}

test "a mark between any two of their entries decides two groups" {
  expect calls(unnamed([0, 1, 0, 1]), [pair(0, 3, 95)], [Mark { first: 1, second: 2 }]).is_empty()
}

test "a link between names told apart is passed over for the groups' next best" {
  entries: List<(Str, Int)> = [("Jan", 0), ("Jon", 1), ("Jan", 2), ("J.", 2)]
  links = [pair(1, 2, 95), pair(1, 3, 90)]
  marks = [Mark { first: 0, second: 1 }]
  expect calls(entries, links, marks) == [pair(1, 3, 90)]
  expect calls(entries, links[..1], marks).is_empty()
}
