// These tests call the real Go code, unless they set its answer.
import ./helpers { pair }

fn anna() -> Entry {
  Entry {
    id: "B1",
    given_name: "Anna Lisa",
    family_name: "Berg",
    sex: "F",
    birth_date: "2019-03-14",
    birthplace: "Northam",
    mother: "Eva Lind",
    father: "Olof Berg",
  }
}

fn named(given_name: Str) -> Entry { Entry { ..anna(), given_name } }

fn score(other: Entry) -> Int {
  result = score_all([anna(), other])[0].score
  expect score_all([other, anna()])[0].score == result
  result
}

test "case, punctuation and spaces don't matter" { expect score(named(" ANNA-lisa.")) == 100 }

test "one slip of the pen costs a fifth of a field's points" {
  expect score(named(each("Ana Lisa", "Hanna Lisa", "Änna Lisa", "Anna Lias", "Anna Lis"))) == 95
  expect score(Entry { ..anna(), birth_date: each("2019-03-15", "2019-14-03") }) == 96
}

test "a shortened name costs two fifths" { expect score(named(each("A.", "Anna"))) == 90 }

test "a twin loses all of the given name's points" {
  expect score(named(each("Clara", "Alma Lisa", "Ann"))) == 75
  expect score(Entry { ..named("Erik"), sex: "M" }) == 65
}

test "a cousin of the same name and day loses the parents' points" {
  expect score(Entry { ..anna(), mother: "Siv Holm", father: "Nils Berg" }) == 75
}

test "a blank name costs more than a blank detail" {
  expect score(named("")) == 85
  expect score(Entry { ..anna(), sex: "", birthplace: "", mother: "", father: "" }) == 92
}

test "the old module joins a whole chain, though its ends aren't linked" {
  cousin = Entry { ..anna(), mother: "Siv Holm", father: "Nils Berg" }
  stranger = Entry { ..cousin, given_name: "Mei", family_name: "Tanaka", mother: "Yui Sato" }
  expect find([named("Clara"), stranger, cousin, anna()])
    == OldAnswer { links: [pair(0, 3, 75), pair(2, 3, 75)], labels: [0, 1, 0, 0] }
}

test "a duplicate is found with slips in any two of the fields that are looked up" {
  var other = anna()
  for field in [each(0..4), each(0..4)] {
    match field {
      0 => other.given_name = "Ana Lisa"
      1 => other.family_name = "Bergh"
      2 => other.birth_date = "2019-03-15"
      else => other.mother = "Eva Lund"
    }
  }

  expect find([anna(), other]).labels == [0, 0]
}

test "every pair in a clump is weighed once, even one that the old module doesn't link" {
  son = Entry { ..named("Ana Lias"), sex: "M", birthplace: "Easton" }
  between = Entry { ..named("Ana Lisa"), sex: "", birthplace: "" }
  entries = [Entry { ..anna(), father: "Nils Holm", sex: "X" }, anna(), between, son]
  links = find(entries).links
  expect pairs_to_weigh(entries, links, []).map(pair => (pair.first, pair.second, pair.score))
    == [(0, 1, 80), (0, 2, 82), (1, 2, 92), (1, 3, 60), (2, 3, 92)]
}

test "no entries have no links" {
  expect find([]) == OldAnswer { links: [], labels: [] }
  expect score_all([]).is_empty()
}

test "an answer that doesn't fit the entries is refused" {
  OldFinder.find.answer_next(
    :ok(
      each(
        OldAnswer { links: [], labels: [0] },
        OldAnswer { links: [], labels: [0, 2] },
        OldAnswer { links: [pair(0, 2, 90)], labels: [0, 0] },
        OldAnswer { links: [pair(0, 1, 90)], labels: [0, 1] },
      )
    )
  )
  expect find([anna(), anna()]) fails WrongAnswer {}
}

test "scores that don't fit the entries are refused" {
  OldFinder.score_all.answer_next(:ok(each([], [pair(0, 2, 90)])))
  expect score_all([anna(), anna()]) fails WrongAnswer {}
}

fn find_given(links: [Pair], labels: [Size]) -> OldAnswer {
  OldFinder.find.answer_next(:ok(OldAnswer { links, labels }))
  find(List.filled(labels.size, anna()))
}

test "a link that's given twice is refused, even with another score" {
  links = [pair(0, 1), pair(1, 2), pair(0, 1, each(90, 70))]
  expect find_given(links, [0, 0, 0]) fails WrongAnswer {}
}

test "an old group that no chain of links joins is refused" {
  expect find_given([], [0, 0]) fails WrongAnswer {}
  expect find_given([pair(0, 1), pair(2, 3)], [0, 0, 0, 0]) fails WrongAnswer {}

  // These are enough links for a chain of four, but they go round in a circle.
  expect find_given([pair(0, 1), pair(0, 2), pair(1, 2)], [0, 0, 0, 0]) fails WrongAnswer {}
}

test "links are accepted in any order" {
  expect find_given([pair(2, 3), pair(0, 3), pair(0, 2)], [0, 1, 0, 0]).links
    == [pair(0, 2), pair(0, 3), pair(2, 3)]
}

test "scores are accepted just when every pair has one, in any order" {
  choices = [pair(0, 1), pair(0, 2), pair(1, 2), pair(0, 3)]
  given = List.filled_by(each(0..5), _ => choices[each(0..4)])
  OldFinder.score_all.answer_next(:ok(given))
  entries = [anna(), anna(), anna()]
  if given.size == 3 and choices[..3].all(choice => given.has(choice)) {
    expect score_all(entries) == choices[..3]
  } else {
    expect score_all(entries) fails WrongAnswer {}
  }
}

test "a call that breaks gives no answer" {
  OldFinder.find.answer_next(:malformed)
  expect find([anna()]) fails NoAnswer {}
  OldFinder.score_all.answer_next(:malformed)
  expect score_all([anna()]) fails NoAnswer {}
}

test "a link that gets another score when its clump is scored is refused" {
  OldFinder.score_all.answer_next(:ok([pair(0, 1), pair(0, 2, each(69, 86)), pair(1, 2)]))
  links = [pair(0, 1), pair(0, 2, 70), pair(1, 2)]
  expect pairs_to_weigh([anna(), anna(), anna()], links, []) fails WrongAnswer {}
}
