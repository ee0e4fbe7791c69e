const header = "id,given_name,family_name,sex,birth_date,birthplace,mother,father\n"

test "cells are kept as they were written" {
  register = Register.parse("{header}B1, Åsa ,\"Berg, jr\",,2019-02-31,,'Eva',\n")
  expect register.entries == [
    Entry {
      id: "B1",
      given_name: " Åsa ",
      family_name: "Berg, jr",
      sex: "",
      birth_date: "2019-02-31",
      birthplace: "",
      mother: "'Eva'",
      father: "",
    },
  ]
}

test "columns are found by name, and others are ignored" {
  text = "\u{feff}father,mother,clerk,birthplace,birth_date,sex,family_name,given_name,id\r\n"
    + "f,m,c,p,d,s,n,g,B1\r\n"
  expect Register.parse(text).entries == Register.parse("{header}B1,g,n,s,d,p,m,f\n").entries
}

test "a register may have no entries" { expect Register.parse(header).entries.is_empty() }

test "every column has to be there" {
  expect Register.parse("") fails Mistake.missing_column("id")
  expect Register.parse(header.replace(",mother", "")) fails Mistake.missing_column("mother")
}

test "every entry needs an id of its own" {
  expect Register.parse("{header}B1,,,,,,,\n ,,,,,,,\n") fails Mistake.blank_id(3)
  expect Register.parse("{header}B1,,,,,,,\nB1,,,,,,,\n") fails Mistake.repeated_id(3, "B1")
}

test "a short row is refused" {
  expect Register.parse("{header}B1,Anna\n") fails csv.ParseError { line: 2, .. }
}
