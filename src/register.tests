import random
import ./helpers { header, one_of }

test "cells are kept as they were written" {
  register = Register.parse("{header}B1, Åsa ,\"Berg, jr\",,2019-02-31,,'Eva',\n")
  expect register.entries == [
    Entry {
      id: "B1",
      given_name: " Åsa ",
      family_name: "Berg, jr",
      sex: "",
      birth_date: "2019-02-31",
      birthplace: "",
      mother: "'Eva'",
      father: "",
    },
  ]
}

test "columns are found by name, and others are ignored" {
  text = "\u{feff}father,mother,clerk,birthplace,birth_date,sex,family_name,given_name,id\r\n"
    + "f,m,c,p,d,s,n,g,B1\r\n"
  expect Register.parse(text).entries == Register.parse("{header}B1,g,n,s,d,p,m,f\n").entries
}

test "two extra columns may have the same name" {
  text = header.replace("\n", ",witness,witness\n") + "B1,g,n,s,d,p,m,f,Ida,Per\n"
  expect Register.parse(text).entries == Register.parse("{header}B1,g,n,s,d,p,m,f\n").entries
}

test "a register may have no entries" { expect Register.parse(header).entries.is_empty() }

test "every column has to be there" {
  expect Register.parse("") fails Mistake.missing_column("id")
  expect Register.parse(header.replace(",mother", "")) fails Mistake.missing_column("mother")
}

test "every entry needs an id of its own" {
  expect Register.parse("{header}B1,,,,,,,\n ,,,,,,,\n") fails Mistake.blank_id(3)
  expect Register.parse("{header}B1,,,,,,,\nB1,,,,,,,\n") fails Mistake.repeated_id(3, "B1")
}

test "a short row is refused" {
  expect Register.parse("{header}B1,Anna\n") fails csv.ParseError { line: 2, .. }
}

fn marks_in(text: Str) -> List<Mark> {
  Register.parse("{header}B1,,,,,,,\nB2,,,,,,,\nB3,,,,,,,\n").parse_marks(text)
}

test "a mark names its entries in either order" {
  expect marks_in("first,second,why\nB1,B2,twins\nB3,B2,cousins\n")
    == [Mark { first: 0, second: 1 }, Mark { first: 1, second: 2 }]
  expect marks_in("first,second\n").is_empty()
}

test "a mark isn't lost by being taken for the header" {
  expect marks_in("B1,B2\n") fails Mistake.missing_column("first")
}

test "a mark has to name two entries of the register" {
  expect marks_in(each("first,second\nB1,B9\n", "first,second\nB9,B1\n")) fails Mistake.unknown_id(
    2,
    "B9",
  )
  expect marks_in("first,second\nB1,B2\nB2,B2\n") fails Mistake.marked_against_itself(3, "B2")
}

test "ids are compared exactly" {
  register = Register.parse("{header}B1,,,,,,,\nb1,,,,,,,\nB1 ,,,,,,,\n B1,,,,,,,\n")
  expect register.parse_marks("first,second\nB1 ,b1\nb1, B1\n")
    == [Mark { first: 1, second: 2 }, Mark { first: 1, second: 3 }]
}

test "a file that could hide a mark is refused" {
  text = each(
    "first,second,why\nB1,B2,\"twins\nB2,B3,twins\n",
    "first,second,why\rB1,B2,twins\r",
    "first,second,second\nB1,B2,B3\n",
    "first,second\nB1,B2,B3\n",
  )
  expect marks_in(text) fails csv.ParseError { .. }
}

test "ditto marks are named even if they don't pair up" {
  rows = each("B1,B2,\"\nB2,B3,x\n", "B1,\",x\nB2,\",\"\n", "B1,B2,\"\nB2,B3,\"twins\"\n")
  expect marks_in("first,second,why\n{rows}") fails Mistake.ditto_marks(2)
}

test "a stray quote isn't taken for a ditto mark" {
  expect marks_in("first,second,why\nB1,B2,5\"\nB2,B3,x\n") fails csv.ParseError { line: 2, .. }
}

// A header and one row, which have these cells and up to four extra columns, in a drawn order.
fn with_extra_columns(edit rng: random.Rng, take cells: List<(Text, Text)>) -> Text {
  names: List<Text> = ["note", "witness", "", "ID", " first"]
  for _ in 0..rng.below(5) { cells.push((copy names[rng.below(names.size)], "B2")) }
  rng.shuffle(edit cells)
  "{cells.map(cell => cell.0).join(",")}\n{cells.map(cell => cell.1).join(",")}\n"
}

fn entry_cells() -> List<(Text, Text)> {
  header.trim().split(',').map(name => (copy name, "the {name}"))
}

test "no extra column, nor the order of the columns, changes an entry or a mark" (seed: u64) {
  var rng = random.new(seed)
  expect Register.parse(with_extra_columns(edit rng, entry_cells())).entries == [
    Entry {
      id: "the id",
      given_name: "the given_name",
      family_name: "the family_name",
      sex: "the sex",
      birth_date: "the birth_date",
      birthplace: "the birthplace",
      mother: "the mother",
      father: "the father",
    },
  ]
  expect marks_in(with_extra_columns(edit rng, [("first", "B1"), ("second", "B3")]))
    == [Mark { first: 0, second: 2 }]
}

test "a column that's read can't be there twice" (seed: u64) {
  var rng = random.new(seed)
  cells = entry_cells()
  text = with_extra_columns(edit rng, cells + [copy cells[rng.below(cells.size)]])
  expect Register.parse(text) fails csv.ParseError { line: 1, kind: :duplicate_column }
}

fn quoted(cell: Str) -> Text { "\"{cell.replace("\"", "\"\"")}\"" }

// Returns a file that has these cells, as they're to be written, and the line on which each opens.
fn laid_out(edit rng: random.Rng, rows: [List<Text>]) -> (Text, List<Int>) {
  var text: Text = one_of(edit rng, ["", "\u{feff}"]), lines = List<Int>()
  for number, cells in rows {
    if number > 0 { text.add(one_of(edit rng, ["\n", "\r\n", "\n\n"])) }
    for at, cell in cells {
      lines.push(1 + text.count("\n"))
      text.add(if at == cells.size - 1 { cell } else { "{cell}," })
    }
  }

  (text + one_of(edit rng, ["", "\n", "\r\n"]), lines)
}

// A header and a few rows that serve both as a register and as marks. The first and last columns
// are extra.
fn plain_rows(edit rng: random.Rng) -> List<List<Text>> {
  columns = "note,first,second,{header.trim()},remark".split(',').map(name => copy name)
  [columns] + List.filled_by(1 + rng.below(4), number => {
    ["", "B1", "B2", "E{number}"] + List.filled(8, Text("x"))
  })
}

fn drawn_ditto_mark(edit rng: random.Rng) -> Text {
  spaces = if rng.below(3) == 0 { one_of(edit rng, [" ", "\t", "\u{a0}"]) } else { "" }
  "\"{spaces}"
}

// Has up to four ditto marks, which are mostly in one column.
fn rows_with_ditto_marks(edit rng: random.Rng) -> List<List<Text>> {
  var rows = plain_rows(edit rng)
  var column = free_column(edit rng)
  for _ in 0..1 + rng.below(4) {
    if rng.below(4) == 0 { column = free_column(edit rng) }
    rows[rng.below(rows.size)][column] = drawn_ditto_mark(edit rng)
  }

  rows
}

// Has two ditto marks on every line, which the rows above hardly ever have by chance.
fn rows_with_paired_ditto_marks(edit rng: random.Rng) -> List<List<Text>> {
  var rows = plain_rows(edit rng)
  for edit cells in rows {
    cells[4] = drawn_ditto_mark(edit rng)
    cells[11] = "\""
  }

  rows
}

test "no ditto mark, in any cell, lets a row go missing" (seed: u64) {
  var rng = random.new(seed)
  rows = if each(false, true) {
    rows_with_paired_ditto_marks(edit rng)
  } else {
    rows_with_ditto_marks(edit rng)
  }

  (text, _) = laid_out(edit rng, rows)
  expect Register.parse(text) fails _

  // If they pair up alike on every line, the header's too, they only join columns that marks
  // ignore.
  if rows.all(cells => cells[4].starts_with("\"") and cells[11] == "\"") {
    expect marks_in(text).size == rows.size - 1
  } else {
    expect marks_in(text) fails _
  }
}

test "two quotes on one line hide no row, so they're an ordinary cell" {
  expect marks_in("first,second,\",why,\"\nB1,B2,\",x,\"\n") == [Mark { first: 0, second: 1 }]
}

// An extra column or a given name, which may all hold anything.
fn free_column(edit rng: random.Rng) -> Size { [0, 4, 11][rng.below(3)] }

// The line at which a file is refused for ditto marks, as a register and as marks, or else 0.
fn ditto_lines(text: Str) -> (Int, Int) {
  var lines = (0, 0)
  _ = Register.parse(text) catch Mistake.ditto_marks(line) { lines.0 = line }
  _ = marks_in(text) catch Mistake.ditto_marks(line) { lines.1 = line }
  lines
}

test "a quoted cell is refused just when it spans lines and begins as a ditto mark's does" (
  seed: u64,
) {
  var rng = random.new(seed)
  var rows = plain_rows(edit rng)
  pieces: List<Text> = ["a", "é", "b c", " ", " ", ",", "\"", "\n", "\r\n"]
  for _ in 0..1 + rng.below(4) {
    row = rng.below(rows.size)
    column = if row == 0 { 0 } else { free_column(edit rng) }
    rows[row][column] = List.filled_by(rng.below(5), _ => one_of(edit rng, pieces)).join("")
  }

  (text, lines) = laid_out(edit rng, rows.map(cells => cells.map(cell => quoted(cell))))
  refused = rows.flat_map(cells => cells).find_where(cell => {
    cell.contains("\n") and [",", "\n", "\r"].any(start => cell.replace(" ", "").starts_with(start))
  })

  if refused is some(at) {
    expect ditto_lines(text) == (lines[at], lines[at])
  } else {
    expect Register.parse(text).entries.map(entry => entry.given_name)
      == rows[1..].map(cells => cells[4])
    expect marks_in(text).size == rows.size - 1
  }
}
