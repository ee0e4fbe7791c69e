import ./register { Entry }

fn link(first: Size, second: Size, score: Int) -> Pair { Pair { first, second, score } }

// The entries have these given names and labels, and are all in one clump.
fn calls(entries: [(Str, Int)], links: [Pair], marks: [Mark] = []) -> List<Pair> {
  named = entries.map(((given_name, _)) => Entry {
    id: "",
    given_name,
    family_name: "",
    sex: "",
    birth_date: "",
    birthplace: "",
    mother: "",
    father: "",
  })

  told_apart = ToldApart(named, Grouping.of(List.filled(entries.size, 0)), marks)
  find(links, Grouping.of(entries.map(entry => entry.1)), marks, told_apart)
}

fn unnamed(labels: [Int]) -> List<(Str, Int)> { labels.map(label => ("", label)) }

test "a close call is a link of 80 or more between two groups" {
  links = [link(0, 1, 100), link(1, 2, 79), link(2, 3, 80)]
  expect calls(unnamed([0, 0, 2, 3]), links) == [link(2, 3, 80)]
}

test "two groups are shown once, by their best link, whichever way their links run" {
  links = [link(0, 1, 82), link(2, 3, 84), link(1, 2, 84), link(0, 3, 83)]
  expect calls(unnamed([0, 1, 0, 1]), links) == [link(1, 2, 84)]
}

test "the highest score is first, then the earlier entry, and then the later" {
  links = [link(1, 2, 80), link(0, 3, 80), link(0, 2, 80), link(2, 3, 85)]
  expect calls(unnamed([0, 1, 2, 3]), links) == [3, 2, 1, 0].map(at => links[at])
}

test "a mark between any two of their entries decides two groups" {
  expect calls(unnamed([0, 1, 0, 1]), [link(0, 3, 95)], [Mark { first: 1, second: 2 }]).is_empty()
}

test "a link between names told apart is passed over for the groups' next best" {
  entries: List<(Str, Int)> = [("Jan", 0), ("Jon", 1), ("Jan", 2), ("J.", 2)]
  links = [link(1, 2, 95), link(1, 3, 90)]
  marks = [Mark { first: 0, second: 1 }]
  expect calls(entries, links, marks) == [link(1, 3, 90)]
  expect calls(entries, links[..1], marks).is_empty()
}
