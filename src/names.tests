fn entry_named(given_name: Str) -> Entry {
  Entry {
    id: "",
    given_name,
    family_name: "",
    sex: "",
    birth_date: "",
    birthplace: "",
    mother: "",
    father: "",
  }
}

// In one clump, an entry named `marked` is marked against one named `twin`. Returns whether that
// keeps a third entry, named `other`, away from the twin.
fn covers(marked: Str, twin: Str, other: Str) -> Bool {
  entries = [marked, twin, other].map(name => entry_named(name))
  ToldApart(entries, Grouping.of([0, 0, 0]), [Mark { first: 0, second: 1 }]).has(1, 2)
}

test "case is ignored in any alphabet" {
  (marked, other) = each(
    ("Jan", "JAN"),
    ("Пётр", "ПЁТР"),
    ("Νίκος", "ΝΊΚΟΣ"),
    ("Thieß", "THIESS"),
    ("Ali", "ALİ"),
    ("İpek", "ipek"),
  )
  expect covers(marked, "Jon", other) and not covers(marked, other, marked)
}

test "so are spaces at either end, and how an accent is encoded" {
  expect covers("José", "Jon", each(" José", "José\t", "\u{a0}José\u{3000}", "Jose\u{301}"))
}

test "a name that's spelt another way isn't covered" {
  expect not covers("Jan", "Jon", each("J.", "Jna", "Jan Erik", "Jan.", "J an", "Ján", ""))
}

test "names that differ by an accent or a dot are told apart" {
  expect covers("Jörn", "Jorn", "Jörn") and covers("Sıla", "Sila", "Sıla")
}

test "a mark with a blank name tells no names apart" {
  blank = each("", " ", "\u{a0}")
  expect not covers(blank, "Jon", blank) and not covers("Jon", blank, "Jon")
}
