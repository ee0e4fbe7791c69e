import csv

expect text([]) == "id,group,status\n"

fn line_for(id: Str) -> Text {
  text([Row { id, group: id, status: :alone }]).trim_prefix("id,group,status\n")
}

test "an id isn't altered or quoted if CSV doesn't need it" {
  id = each("007", " B 1 ", "=1+1", "-5", "'B1", "a;b", "a\tb", "\x1b[2J", "Ö", "\u{feff}B1")
  expect line_for(id) == "{id},{id},alone\n"
}

expect line_for("1,a") == "\"1,a\",\"1,a\",alone\n"
expect line_for(`Ö"7"`) == `"Ö""7""","Ö""7""",alone` + "\n"
expect line_for("a\nb") == "\"a\nb\",\"a\nb\",alone\n"
expect line_for("a\rb") == "\"a\rb\",\"a\rb\",alone\n"

test "a CSV reader gets back every row as it was" (drawn: List<(Text, Text, Status)>) {
  written = text(drawn.map(((id, group, status)) => Row { id, group, status }))
  cells: List<List<Text>> = drawn.map(((id, group, status)) => [id, group, status.name])
  expect csv.rows(written, ',')[1..] == cells
}
