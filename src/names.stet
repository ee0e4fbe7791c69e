// Works out which given names the clerks' marks tell apart.
part proofs/names

import unicode
import ./chains { is_chained }
import ./evidence {
  Evidence, Mark, Pair, are_pairs_that_count, clumps_of, confirmed_sets, has_pair, is_valid,
  parts_marked,
}
import ./grouping { Grouping }
import ./register { Entry }

// A given name as it's compared. A blank one is empty. name_key turns the Turkish capital İ into an
// i and a separate dot, which would make ALİ and Ali two names.
//
// The claims read this function too, and a loop in it kept the proof in `find_duplicates` from
// finishing. That's why it uses `filter`.
fn name_of(entry: Entry) -> Text {
  kept = unicode.nfc(entry.given_name).char_list().filter(c => is_part_of_name(c))
  unicode.name_key(Text.from_chars(kept)).replace("i\u{307}", "i")
}

// Whether this is a letter, a numeral or an accent. Unicode has invisible ones, which don't count.
fn is_part_of_name(c: Char) -> Bool {
  is_numeral = unicode.category(c) is :decimal_number | :letter_number | :other_number
  is_accent = unicode.category(c) is :nonspacing_mark | :spacing_mark
  (unicode.is_letter(c) or is_numeral or is_accent) and not unicode.is_default_ignorable(c)
}

// Whether a mark in these two entries' own clump has their given names, and those differ and aren't
// blank.
spec fn are_told_apart(
  entries: [Entry],
  clumps: Grouping,
  written_marks: [Mark],
  a: Size,
  b: Size,
) -> Bool {
  names = (name_of(entries[a]), name_of(entries[b]))
  names.0 != names.1
    and names.0 != ""
    and names.1 != ""
    and clumps.group_of[a] == clumps.group_of[b]
    and any mark in written_marks {
      marked = (name_of(entries[mark.first]), name_of(entries[mark.second]))
      clumps.group_of[mark.first] == clumps.group_of[a]
        and clumps.group_of[mark.second] == clumps.group_of[a]
        and (marked == names or marked == (names.1, names.0))
    }
}

// Whether names that are told apart share a group only within one of these confirmed sets.
pub spec fn keeps_names_apart(
  entries: [Entry],
  clumps: Grouping,
  written_marks: [Mark],
  sets: Grouping,
  grouping: Grouping,
) -> Bool {
  every b in 0..entries.size {
    every a in 0..b {
      if are_told_apart(entries, clumps, written_marks, a, b) and grouping.joins(a, b) {
        sets.joins(a, b)
      }
    }
  }
}

// Names are numbered within their clumps, so the same name in two clumps has two numbers. Many
// marks may give one pair of numbers, which is kept once, with the lower first.
pub type ToldApart { numbers: List<Size>, pairs: Set<(Size, Size)> }

pub fn ToldApart.new(entries: [Entry], clumps: Grouping, written_marks: [Mark]) -> ToldApart {
  require clumps.group_of.size == entries.size,
    every mark in written_marks { mark.second < entries.size }
  claim result.follows_from(entries, clumps, written_marks)

  names = entries.map(entry => name_of(entry))
  numbers =
    Grouping.of(List.filled_by(entries.size, at => (clumps.group_of[at], names[at]))).group_of
  var pairs = Set<(Size, Size)>()
  for mark in written_marks {
    a = mark.first
    b = mark.second
    if clumps.joins(a, b) and numbers[a] != numbers[b] and names[a] != "" and names[b] != "" {
      pairs.add(lower_first(numbers[a], numbers[b]))
    }
  }

  ToldApart { numbers, pairs }
}

fn lower_first(a: Size, b: Size) -> (Size, Size) { (min(a, b), max(a, b)) }

pub spec fn ToldApart.follows_from(
  self,
  entries: [Entry],
  clumps: Grouping,
  written_marks: [Mark],
) -> Bool {
  @numbers.size == entries.size and every b in 0..entries.size {
    every a in 0..b {
      @has(a, b) == are_told_apart(entries, clumps, written_marks, a, b)
    }
  }
}

pub fn ToldApart.entry_count(self) -> Size { @numbers.size }

// Whether the given names of these two entries are told apart.
pub fn ToldApart.has(self, a: Size, b: Size) -> Bool {
  @pairs.has(lower_first(@numbers[a], @numbers[b]))
}

// A mark for each of these pairs whose names are told apart, unless it's within a confirmed set.
pub fn ToldApart.marks_among(self, pairs: [Pair], sets: Grouping) -> List<Mark> {
  require sets.group_of.size == @numbers.size
  require every pair in pairs { pair.second < @numbers.size }
  claim every pair in pairs {
    result.has(Mark { first: pair.first, second: pair.second })
      == (@has(pair.first, pair.second) and not sets.joins(pair.first, pair.second))
  }

  claim every mark in result { has_pair(pairs, mark.first, mark.second) }

  pairs.filter_map(pair => {
    if @has(pair.first, pair.second) and not sets.joins(pair.first, pair.second) {
      some(Mark { first: pair.first, second: pair.second })
    } else {
      none
    }
  })
}
