// Helpers that the tests of several modules share.
import random
import ./evidence { Pair, Score }
import ./register { Entry }

// The first line of a register.
pub const header = "id,given_name,family_name,sex,birth_date,birthplace,mother,father\n"

pub fn pair(first: Size, second: Size, score: Score = 90) -> Pair { Pair { first, second, score } }

// An entry whose other cells are all blank.
pub fn entry_named(given_name: Str) -> Entry {
  Entry {
    id: "",
    given_name,
    family_name: "",
    sex: "",
    birth_date: "",
    birthplace: "",
    mother: "",
    father: "",
  }
}

pub fn one_of<T: Copy>(edit rng: random.Rng, choices: [T]) -> T { choices[rng.below(choices.size)] }

// The ids in each group that a report prints, including the groups of one.
pub fn printed_groups(report: Str) -> List<List<Text>> {
  var groups = List<List<Text>>(), section = ""
  for line in report.lines() {
    if line.starts_with("==") { section = line }
    if line.starts_with("Group ") { groups.push([]) }
    if not line.starts_with("  ") or line.starts_with("  confirmed: ") { continue }
    if ["to check", "Close calls", "Old mergers"].any(title => section.contains(title)) { continue }
    if section.contains("Settled groups") {
      groups.push(line[3..line.size - 1].replace(",", "").words().map(id => copy id))
      continue
    }

    if section.contains("of their own") { groups.push([]) }
    groups[groups.size - 1].push(line.trim().cut(' ').0)
  }

  groups
}
