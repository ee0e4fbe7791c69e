// Reads the register of births. Everywhere else, an entry is known by its position in the register.
import csv

// Every cell is kept as it was written, since even an impossible date may be a duplicate's slip.
pub data Entry {
  id: Text,
  given_name: Text,
  family_name: Text,
  sex: Text,
  birth_date: Text,
  birthplace: Text,
  mother: Text,
  father: Text,
}

pub Entry is csv.Csv

pub type Register { pub readonly entries: List<Entry>, positions: Map<Text, Size> }

pub type Mistake =
  | missing_column(name: Text)
  | blank_id(line: Size)
  | repeated_id(line: Size, id: Text)

pub Mistake is Shown {
  fn text(self) -> LogLine {
    match self {
      :missing_column(name) => "the header has no column named {name}"
      :blank_id(line) => "line {line}: the id is blank"
      :repeated_id(line, id) => "line {line}: an earlier entry has the id {id}"
    }
  }
}

// The header is checked first, so that a wrong file is refused even if it has no other row.
fn open_table(text: Str, columns: [Text]) -> csv.Reader {
  reader = csv.named_reader(text, ',')
  for name in columns {
    if not reader.names.has(name) { fail Mistake.missing_column(name) }
  }

  reader
}

pub fn Register.parse(text: Str) -> Register {
  var entries = List<Entry>(), positions = Map<Text, Size>()
  var reader = open_table(text, csv.column_names<Entry>())
  while reader.next() {
    entry = reader.decode<Entry>()
    if entry.id.is_blank() { fail Mistake.blank_id(reader.line) }
    if positions.has(entry.id) { fail Mistake.repeated_id(reader.line, entry.id) }
    positions[entry.id] = entries.size
    entries.push(entry)
  }

  Register { entries, positions }
}
