// Works out which given names the clerks' marks tell apart.
import unicode
import ./evidence { Mark }
import ./grouping { Grouping }
import ./register { Entry }

// A given name as it's compared. A blank one is empty.
fn name_of(entry: Entry) -> Text { unicode.name_key(entry.given_name) }

// Whether a mark in these two entries' own clump has their given names, and those differ and aren't
// blank.
pub spec fn are_told_apart(
  entries: [Entry],
  connected: Grouping,
  marks: [Mark],
  a: Size,
  b: Size,
) -> Bool {
  clump_of = connected.group_of
  names = (name_of(entries[a]), name_of(entries[b]))
  names.0 != names.1
    and names.0 != ""
    and names.1 != ""
    and clump_of[a] == clump_of[b]
    and any mark in marks {
      marked = (name_of(entries[mark.first]), name_of(entries[mark.second]))
      clump_of[mark.first] == clump_of[a]
        and clump_of[mark.second] == clump_of[a]
        and (marked == names or marked == (names.1, names.0))
    }
}
