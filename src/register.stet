// Reads the register of births and the clerks' marks and confirmations. Everywhere else, an entry
// is known by its position in the register.
import csv
import unicode
import ./evidence { Confirmation, Mark }

// Every cell is kept as it was written, since even an impossible date may be a duplicate's slip.
pub data Entry {
  id: Text,
  given_name: Text,
  family_name: Text,
  sex: Text,
  birth_date: Text,
  birthplace: Text,
  mother: Text,
  father: Text,
}

pub Entry is csv.Csv

pub type Register { pub readonly entries: List<Entry>, positions: Map<Text, Size> }
  // An id leads to the one entry that has exactly that id, so a mark can't land on another.
  claim every id, position in @positions {
    position < @entries.size and @entries[position].id == id
  }
  claim every position, entry in @entries { @positions.get(entry.id) == position }

pub type Mistake =
  | missing_column(name: Text)
  | ditto_marks(line: Size)
  | blank_id(line: Size)
  | repeated_id(line: Size, id: Text)
  | unknown_id(line: Size, id: Text)
  | marked_against_itself(line: Size, id: Text)
  | confirmed_with_itself(line: Size, id: Text)

pub Mistake is Shown {
  fn text(self) -> LogLine {
    match self {
      :missing_column(name) => "the header has no column named {name}"
      :ditto_marks(line) =>
        "line {line}: a quote opens a cell that swallows a line, as ditto marks do"
      :blank_id(line) => "line {line}: the id is blank"
      :repeated_id(line, id) => "line {line}: an earlier entry has the id {id}"
      :unknown_id(line, id) => "line {line}: no entry has the id {id}"
      :marked_against_itself(line, id) => "line {line}: {id} is marked as different from itself"
      :confirmed_with_itself(line, id) => "line {line}: {id} is confirmed as the same as itself"
    }
  }
}

// The rows under a header. csv.named_reader would refuse two extra columns of the same name.
type InputRows { reader: csv.Reader, header: List<Text> }

// The header is checked first, so that a wrong file is refused even if it has no other row.
fn InputRows.open(text: Str, columns: [Text]) -> InputRows {
  if find_ditto_marks(text) is some(line) { fail Mistake.ditto_marks(line) }
  var reader = csv.reader(text, ',')
  header: List<Text> = if reader.next() { copy reader.row } else { [] }
  for name in columns {
    match header.count(heading => heading == name) {
      0 => fail Mistake.missing_column(name)
      1 => {}
      else => fail csv.ParseError { line: reader.line, kind: :duplicate_column }
    }
  }

  InputRows { reader, header }
}

// To CSV, all that's between two ditto marks is one quoted cell. This returns the line on which the
// first such cell opens. It doesn't use the reader, which gives no cells if a later one in the row
// is wrong, as it is when ditto marks don't pair up.
fn find_ditto_marks(file: Str) -> Size? {
  text = file.trim_prefix("\u{feff}")
  var at = 0
  loop {
    quote = at + (try text[at..].find('"'))
    if quote > 0 and text[quote - 1] is not ',' | '\n' { return none }  // The reader refuses this.

    (cell, rest) = cut_at_closing_quote(text[quote + 1..])
    if is_between_ditto_marks(cell) { return 1 + text[..quote].count("\n") }
    at = text.size - rest.size
  }
}

// Two quotes in a row don't close a cell, and one that's never closed runs to the end.
fn cut_at_closing_quote(text: Str) -> (Str, Str) {
  var at = 0
  loop {
    quote = at + (text[at..].find('"') else return (text, ""))
    if text.get(quote + 1) != '"' { return (text[..quote], text[quote + 1..]) }
    at = quote + 2
  }
}

const line_breaks = ascii_set("\r\n")

// A ditto mark is all of its cell, so what follows it is the end of that cell or of its row.
fn is_between_ditto_marks(cell: Str) -> Bool {
  first_line = unicode.trim(cell[..cell.find_in(line_breaks) else return false])
  first_line.is_empty() or first_line.starts_with(",")
}

fn InputRows.next(edit self) -> Bool {
  if not @reader.next() { return false }
  if @reader.row.size != @header.size {
    fail csv.ParseError { line: @line(), kind: :wrong_cell_count }
  }

  true
}

fn InputRows.line(self) -> Size { @reader.line }

fn InputRows.cell(self, column: Str) -> Text {
  at = @header.find_where(heading => heading == column) else panic("open checked for this column")
  @reader.row[at]
}

pub fn Register.parse(text: Str) -> Register {
  var entries = List<Entry>(), positions = Map<Text, Size>()
  var rows = InputRows.open(text, csv.column_names<Entry>())
  while rows.next() {
    entry = Entry {
      id: rows.cell("id"),
      given_name: rows.cell("given_name"),
      family_name: rows.cell("family_name"),
      sex: rows.cell("sex"),
      birth_date: rows.cell("birth_date"),
      birthplace: rows.cell("birthplace"),
      mother: rows.cell("mother"),
      father: rows.cell("father"),
    }

    if entry.id.is_blank() { fail Mistake.blank_id(rows.line()) }
    if positions.has(entry.id) { fail Mistake.repeated_id(rows.line(), entry.id) }
    positions[entry.id] = entries.size
    entries.push(entry)
  }

  Register { entries, positions }
}

pub fn Register.parse_marks(self, text: Str) -> List<Mark> {
  @parse_pairs(
    text,
    pair_of: (first, second) => Mark { first, second },
    named_twice: (line, id) => Mistake.marked_against_itself(line, id),
  )
}

pub fn Register.parse_confirmations(self, text: Str) -> List<Confirmation> {
  @parse_pairs(
    text,
    pair_of: (first, second) => Confirmation { first, second },
    named_twice: (line, id) => Mistake.confirmed_with_itself(line, id),
  )
}

// Reads rows that each name two entries, and gives `pair_of` their positions, the earlier first. A
// row that can't be obeyed is refused and not skipped, since a lost mark could merge two people.
fn Register.parse_pairs<T>(
  self,
  text: Str,
  pair_of: fn(Size, Size) -> T,
  named_twice: fn(Size, Str) -> Mistake,
) -> List<T> {
  var pairs = List<T>()
  var rows = InputRows.open(text, ["first", "second"])
  while rows.next() {
    first = rows.cell("first")
    second = rows.cell("second")
    a = @positions.get(first) else fail Mistake.unknown_id(rows.line(), first)
    b = @positions.get(second) else fail Mistake.unknown_id(rows.line(), second)
    if a == b { fail named_twice(rows.line(), first) }
    pairs.push(pair_of(min(a, b), max(a, b)))
  }

  pairs
}
