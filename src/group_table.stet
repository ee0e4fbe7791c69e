// The table of groups that --save writes, with a row for each entry.

// Which section of the report an entry is in. A case's name is what's saved.
pub type Status = review | settled | alone

pub data Row {
  id: Str,
  group: Str,  // the id of the group's first entry
  status: Status,
}

pub const header = "id,group,status"

// Other systems look the ids up, so they aren't altered to suit a spreadsheet.
pub fn text(rows: [Row]) -> Text {
  var lines: Text = "{header}\n"
  for row in rows {
    lines.add("{cell(row.id)},{cell(row.group)},{row.status.name}\n")
  }

  lines
}

const needs_quotes = ascii_set(",\"\r\n")

// csv.Writer would also quote an id that starts with U+FEFF, which needs none below a header.
fn cell(id: Str) -> Text {
  if id.find_in(needs_quotes) is none { id } else { "\"" + id.replace("\"", "\"\"") + "\"" }
}
