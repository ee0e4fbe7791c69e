// Reads the register of births and the clerks' marks. Everywhere else, an entry is known by its
// position in the register.
import csv
import ./evidence { Mark }

// Every cell is kept as it was written, since even an impossible date may be a duplicate's slip.
pub data Entry {
  id: Text,
  given_name: Text,
  family_name: Text,
  sex: Text,
  birth_date: Text,
  birthplace: Text,
  mother: Text,
  father: Text,
}

pub Entry is csv.Csv

pub type Register { pub readonly entries: List<Entry>, positions: Map<Text, Size> }
  // An id leads to the one entry that has exactly that id, so a mark can't land on another.
  claim every id, position in @positions {
    position < @entries.size and @entries[position].id == id
  }
  claim every position, entry in @entries { @positions.get(entry.id) == position }

pub type Mistake =
  | missing_column(name: Text)
  | blank_id(line: Size)
  | repeated_id(line: Size, id: Text)
  | unknown_id(line: Size, id: Text)
  | marked_against_itself(line: Size, id: Text)

pub Mistake is Shown {
  fn text(self) -> LogLine {
    match self {
      :missing_column(name) => "the header has no column named {name}"
      :blank_id(line) => "line {line}: the id is blank"
      :repeated_id(line, id) => "line {line}: an earlier entry has the id {id}"
      :unknown_id(line, id) => "line {line}: no entry has the id {id}"
      :marked_against_itself(line, id) => "line {line}: {id} is marked as different from itself"
    }
  }
}

// The header is checked first, so that a wrong file is refused even if it has no other row.
fn open_table(text: Str, columns: [Text]) -> csv.Reader {
  reader = csv.named_reader(text, ',')
  for name in columns {
    if not reader.names.has(name) { fail Mistake.missing_column(name) }
  }

  reader
}

pub fn Register.parse(text: Str) -> Register {
  var entries = List<Entry>(), positions = Map<Text, Size>()
  var reader = open_table(text, csv.column_names<Entry>())
  while reader.next() {
    entry = reader.decode<Entry>()
    if entry.id.is_blank() { fail Mistake.blank_id(reader.line) }
    if positions.has(entry.id) { fail Mistake.repeated_id(reader.line, entry.id) }
    positions[entry.id] = entries.size
    entries.push(entry)
  }

  Register { entries, positions }
}

data MarkRow { first: Text, second: Text }

MarkRow is csv.Csv

// A mark that can't be obeyed is refused and not skipped, since that could merge two people.
pub fn Register.parse_marks(self, text: Str) -> List<Mark> {
  var marks = List<Mark>()
  var reader = open_table(text, csv.column_names<MarkRow>())
  while reader.next() {
    row = reader.decode<MarkRow>()
    a = @positions.get(row.first) else fail Mistake.unknown_id(reader.line, row.first)
    b = @positions.get(row.second) else fail Mistake.unknown_id(reader.line, row.second)
    if a == b { fail Mistake.marked_against_itself(reader.line, row.first) }
    marks.push(Mark { first: min(a, b), second: max(a, b) })
  }

  marks
}
