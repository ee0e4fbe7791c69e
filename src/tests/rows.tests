// Builds the rows of made-up registers, so that a test shows only the cells that matter to it.

// Gives the rows the ids B1, B2 and so on.
pub fn numbered(rows: [Text], prefix: Str = "B") -> Text {
  List.filled_by(rows.size, at => "{prefix}{at + 1},{rows[at]}").join("\n")
}

// A row without its id. A family's children have the same birth date and the same parents.
pub fn okafor(
  given_name: Str,
  birthplace: Str = "Westby",
  mother: Str = "Ada Eze",
  father: Str = "Chidi Okafor",
) -> Text {
  "{given_name},Okafor,M,2021-11-02,{birthplace},{mother},{father}"
}

pub fn lund(given_name: Str, sex: Str = "M", father: Str = "Nils Lund") -> Text {
  "{given_name},Lund,{sex},2018-04-20,Easton,Eva Holm,{father}"
}

pub fn moss(given_name: Str) -> Text {
  "{given_name},Moss,M,2017-07-09,Northam,Rosa Vidal,Anton Moss"
}

// Numbered rows that differ only in their given names.
pub fn okafors(names: [Str]) -> Text { numbered(names.map(name => okafor(name))) }

pub fn copies(count: Size, row: Str) -> List<Text> { List.filled(count, Text(row)) }
