// The table of groups that --save writes, with a row for each entry.

// Which section of the report an entry is in. A case's name is what's saved.
pub type Status = review | settled | alone

pub data Row {
  id: Str,
  group: Str,  // the id of the group's first entry
  status: Status,
}

const header = "id,group,status"

// The most bytes that a table's first line can take, with a byte-order mark and CR LF.
pub const max_header_size = 3 + header.size + 2

// Whether a file that starts with these bytes has a table's first line, which a spreadsheet may
// have saved again. That takes `max_header_size` bytes, or all of a shorter file.
pub fn has_header(start: [u8]) -> Bool {
  line = start.strip_prefix("\u{feff}") else start
  rest = line.strip_prefix(header) else return false
  rest.is_empty() or rest.starts_with("\n") or rest.starts_with("\r\n")
}

// Other systems look the ids up, so they aren't altered to suit a spreadsheet.
pub fn text(rows: [Row]) -> Text {
  var lines: Text = "{header}\n"
  for row in rows {
    lines.add("{cell(row.id)},{cell(row.group)},{row.status.name}\n")
  }

  lines
}

const needs_quotes = ascii_set(",\"\r\n")

// csv.Writer would also quote an id that starts with U+FEFF, which needs none below a header.
fn cell(id: Str) -> Text {
  if id.find_in(needs_quotes) is none { id } else { "\"" + id.replace("\"", "\"\"") + "\"" }
}
