// Writes the report for the clerk.
import unicode
import ./evidence { Evidence }
import ./grouping { Grouping }
import ./register { Entry }

// A long list is aligned a page at a time, so that one very wide cell doesn't pad every row.
const page_rows = 50

pub fn text(entries: [Entry], evidence: Evidence, grouping: Grouping) -> Text {
  to_review = grouping.groups.filter(members => members.size > 1)
  alone = grouping.groups.filter(members => members.size == 1).map(members => members[0])

  var report = "Entries: {entries.size}\n"
  report.add("Contradicted evidence: {evidence.cost(grouping)}\n")
  report.add("\n== Groups to review: {to_review.size} ==\n")
  for index, members in to_review {
    report.add("\nGroup {index + 1}\n{entry_table(entries, members)}")
  }

  report.add("\n== Entries in a group of their own: {alone.size} ==\n")
  if not alone.is_empty() { report.add("\n{entry_table(entries, alone)}") }
  report
}

fn entry_table(entries: [Entry], members: [Size]) -> Text {
  var lines = ""
  for page in members.chunks(page_rows) {
    lines.add(indented_table(page.map(member => cells(entries[member]))))
  }

  lines
}

fn cells(entry: Entry) -> List<Text> {
  written: List<Text> = [
    entry.id,
    entry.given_name,
    entry.family_name,
    entry.sex,
    entry.birth_date,
    entry.birthplace,
    entry.mother,
    entry.father,
  ]
  written.map(cell => if cell.is_blank() { "-" } else { cell })
}

// format_table replaces control characters, so no cell can forge a line or command the terminal.
fn indented_table(rows: [List<Text>]) -> Text {
  unicode.format_table(rows, []).lines().map(line => "  {line}\n").join("")
}
