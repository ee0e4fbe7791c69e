// What a confirmation joins, and how the report shows it.
import server/scenarios { run_command, write_file }
import ../helpers { printed_groups }
import ../main { printed, run_on, with_files, with_inputs, with_sample }
import ./rows { numbered, okafor, okafors }

test "confirmations chain across files, and the old grouping misses each pair once" with scenarios {
  with_sample(() => {
    write_file("one.csv", "first,second\nB02,B12\nB01,B02\n")
    write_file("two.csv", "first,second\nB12,B02\nB12,B05\n")
    report = run_command("births.csv --same one.csv --same two.csv").stdout
    expect report.lines()[1].ends_with("in the old grouping, which misses 2 confirmations)")
    expect report.contains("  B01  B02  score 75  kept: confirmed as one person\n")
    expect printed_groups(report).has(["B01", "B02", "B05", "B12"])
  })
}

test "a group that's one confirmed set is settled, and any other shows its sets" with scenarios {
  with_inputs(okafors(["Jan", "Jan", "Jan", "Jan", "Jan"]), same: "B2,B3\nB5,B1", () => {
    write_file("rest.csv", "first,second\nB4,B3\nB4,B5\n")
    expect run_command("births.csv --same same.csv").stdout.contains(
      "Chidi Okafor\n  confirmed: [B1, B5]\n  confirmed: [B2, B3]\n\n"
        + "== Close calls: 0 ==\n\n== Settled groups: 0 ==\n"
    )
    expect run_command("births.csv --same same.csv --same rest.csv").stdout.contains(
      "review: 0 ==\n\n== Close calls: 0 ==\n\n"
        + "== Settled groups: 1 ==\n\n  [B1, B2, B3, B4, B5]\n\n=="
    )
  })
}

test "a chain of confirmations settles a group, and a mark ends a close call" with scenarios {
  rows = """
    B1,Ella,Moss,F,2019-01-24,Northam,Rosa Vidal,Anton Moss
    B2,Ella,Moss,F,2019-01-24,General Hospital,Rosa Moss,Anton Moss
    B3,,Moss,F,2019-01-24,Northam,Rosa Vidal,Anton Moss
    B4,,Berg,F,2019-03-04,Northam,Eva Lind,Olof Berg
    B5,,Berg,F,2019-03-04,Northam,Eva Lind,Olof Berg
    """
  report = """
    Entries: 5
    Contradicted evidence: 25 (25 in the old grouping, which breaks 1 mark)

    == Groups to review: 0 ==

    == Close calls: 0 ==

    == Settled groups: 1 ==

      [B1, B2, B3]

    == Old mergers: 2 ==

    Kept: [B1, B2, B3]
      B2  B3  score 65  kept: confirmed as one person
      B1  B2  score 80  kept: confirmed as one person
      B1  B3  score 85  kept: confirmed as one person

    Split: [B4] [B5]
      B4  B5  score 85  cut: marked as different people

    == Entries in a group of their own: 2 ==

      B4  -  Berg  F  2019-03-04  Northam  Eva Lind  Olof Berg
      B5  -  Berg  F  2019-03-04  Northam  Eva Lind  Olof Berg
    """
  expect run_on(rows, marks: "B4,B5", same: "B2,B1\nB2,B3\nB1,B2") == printed(report)
}

test "a group with an entry that isn't confirmed stays to be reviewed" with scenarios {
  rows = """
    B1,Ella,Moss,F,2019-01-24,Northam,Rosa Vidal,Anton Moss
    B2,Ella,Moss,F,2019-01-24,Northam,Rosa Moss,Anton Moss
    B3,Ella,Moss,F,2019-01-24,Northam,Rosa Vidal,
    """
  report = """
    Entries: 3
    Contradicted evidence: 2 (2 in the old grouping)

    == Groups to review: 1 ==

    Group 1
      B1  Ella  Moss  F  2019-01-24  Northam  Rosa Vidal  Anton Moss
      B2  Ella  Moss  F  2019-01-24  Northam  Rosa Moss   Anton Moss
      B3  Ella  Moss  F  2019-01-24  Northam  Rosa Vidal  -
      confirmed: [B1, B2]

    == Close calls: 0 ==

    == Settled groups: 0 ==

    == Old mergers: 1 ==

    Kept: [B1, B2, B3]
      B2  B3  score 83  weak, but other links hold the group together
      B1  B2  score 85  kept: confirmed as one person

    == Entries in a group of their own: 0 ==
    """
  expect run_on(rows, same: "B1,B2") == printed(report)
}

test "a confirmation joins entries that the old module never linked" with scenarios {
  rows = """
    B1,Mei,Tanaka,F,2018-05-09,Southey,Yui Sato,Ken Tanaka
    B2,Mai,Tanka,F,2018-09-05,Southey,Yui Satou,Ken Tanaka
    B3,Mei,Tanaka,F,2018-05-09,Southey,Yui Sato,Ken Tanaka
    B4,Rin,Tanaka,F,2018-05-09,Southey,Yui Sato,Ken Tanaka
    """
  report = """
    Entries: 4
    Contradicted evidence: 0 (20 in the old grouping, which misses 1 confirmation)

    == Groups to review: 1 ==

    Group 1
      B1  Mei  Tanaka  F  2018-05-09  Southey  Yui Sato   Ken Tanaka
      B2  Mai  Tanka   F  2018-09-05  Southey  Yui Satou  Ken Tanaka
      B3  Mei  Tanaka  F  2018-05-09  Southey  Yui Sato   Ken Tanaka
      confirmed: [B1, B2]

    == Close calls: 0 ==

    == Settled groups: 0 ==

    == Old mergers: 1 ==

    Split: [B1, B3] [B4]
      B1  B4  score 75  cut: not alike enough
      B3  B4  score 75  cut: not alike enough

    == Entries in a group of their own: 1 ==

      B4  Rin  Tanaka  F  2018-05-09  Southey  Yui Sato  Ken Tanaka
    """
  expect run_on(rows, same: "B1,B2") == printed(report)
}

test "the old grouping may both break a mark and miss a confirmation" with scenarios {
  rows = """
    B1,Jan,Okafor,M,2021-11-02,Westby,Ada Eze,Chidi Okafor
    B2,Jon,Okafor,M,2021-11-02,Westby,Ada Eze,Chidi Okafor
    B3,J.,Okafor,M,2021-11-02,Westby,Ada Eze,Chidi Okafor
    B4,Luis,Ortega,M,2022-01-30,Northam,Rosa Vidal,Hugo Ortega
    B5,Luis,Marsh,M,2022-01-30,Easton,Kate Marsh,Tom Marsh
    """
  report = """
    Entries: 5
    Contradicted evidence: 45 (0 in the old grouping, which breaks 1 mark and misses 1 confirmation)

    == Confirmations to check: 1 ==

    Confirmation 1: score 55
      B4  Luis  Ortega  M  2022-01-30  Northam  Rosa Vidal  Hugo Ortega
      B5  Luis  Marsh   M  2022-01-30  Easton   Kate Marsh  Tom Marsh

    == Groups to review: 0 ==

    == Close calls: 0 ==

    == Settled groups: 2 ==

      [B2, B3]
      [B4, B5]

    == Old mergers: 1 ==

    Split: [B1] [B2, B3]
      B1  B3  score 90  cut: outweighed by other scores or a mark
      B1  B2  score 95  cut: marked as different people

    == Entries in a group of their own: 1 ==

      B1  Jan  Okafor  M  2021-11-02  Westby  Ada Eze  Chidi Okafor
    """
  expect run_on(rows, marks: "B1,B2", same: "B3,B2\nB4,B5\nB5,B4") == printed(report)
}

test "a mistyped confirmation is obeyed, but its strangers are shown in full" with scenarios {
  rows = """
    B3,Nora,Lund,F,2018-04-20,Easton,Eva Holm,Nils Lund
    B4,Nora,Berg,F,2018-04-20,Easton,Ida Kral,Per Berg
    B1,Anna,Berg,F,2019-03-04,Northam,Eva Lind,Olof Berg
    B2,Tom,Novak,M,2020-05-06,Westby,Ida Kral,Jan Novak
    B21,Anna,Berg,F,2019-03-04,Northam,Eva Lind,Olof Berg
    B5,Jan,Okafor,M,2021-11-02,Westby,Ada Eze,Chidi Okafor
    B6,Eva,Okafor,F,2021-11-02,Westby,Ada Eze,Chidi Okafor
    B7,Eva,Okafor,F,2021-11-02,Easton,Ada Eze,Chidi Okafor
    """
  report = """
    Entries: 8
    Contradicted evidence: 170 (45 in the old grouping, which misses 2 confirmations)

    == Confirmations to check: 2 ==

    Confirmation 1: score 0
      B1  Anna  Berg   F  2019-03-04  Northam  Eva Lind  Olof Berg
      B2  Tom   Novak  M  2020-05-06  Westby   Ida Kral  Jan Novak

    Confirmation 2: score 60
      B3  Nora  Lund  F  2018-04-20  Easton  Eva Holm  Nils Lund
      B4  Nora  Berg  F  2018-04-20  Easton  Ida Kral  Per Berg

    == Groups to review: 0 ==

    == Close calls: 1 ==

    Close call 1: score 100
      B1   Anna  Berg  F  2019-03-04  Northam  Eva Lind  Olof Berg
      B21  Anna  Berg  F  2019-03-04  Northam  Eva Lind  Olof Berg

    == Settled groups: 3 ==

      [B3, B4]
      [B1, B2]
      [B5, B6, B7]

    == Old mergers: 2 ==

    Split: [B1] [B21]
      B1  B21  score 100  cut: outweighed by other scores or a mark

    Kept: [B5, B6, B7]
      B5  B6  score 65  kept: confirmed as one person

    == Entries in a group of their own: 1 ==

      B21  Anna  Berg  F  2019-03-04  Northam  Eva Lind  Olof Berg
    """
  same = "first,second,note\nB3,B4,\"adopted,\nsee the papers\"\nB1,B2,\nB2,B1,\nB5,B6,\nB6,B7,\n"
  with_inputs(rows, () => {
    write_file("same.csv", same)
    expect run_command("births.csv --same same.csv") == printed(report)
  })
}

test "a confirmation outranks names told apart, but only within its set" with scenarios {
  rows = numbered([okafor("Jan"), okafor("Jan"), okafor("Jon", father: ""), okafor("Jon")])
  report = """
    Entries: 4
    Contradicted evidence: 54 (0 in the old grouping, which breaks 1 mark)

    == Groups to review: 0 ==

    == Close calls: 1 ==

    Close call 1: score 100
      B1  Jan  Okafor  M  2021-11-02  Westby  Ada Eze  Chidi Okafor
      B2  Jan  Okafor  M  2021-11-02  Westby  Ada Eze  Chidi Okafor

    == Settled groups: 1 ==

      [B1, B4]

    == Old mergers: 1 ==

    Split: [B1, B4] [B2] [B3]
      B1  B3  score 93   cut: marked as different people
      B2  B3  score 93   cut: a mark tells these names apart
      B2  B4  score 95   cut: a mark tells these names apart
      B3  B4  score 98   cut: outweighed by other scores or a mark
      B1  B2  score 100  cut: outweighed by other scores or a mark

    == Entries in a group of their own: 2 ==

      B2  Jan  Okafor  M  2021-11-02  Westby  Ada Eze  Chidi Okafor
      B3  Jon  Okafor  M  2021-11-02  Westby  Ada Eze  -
    """
  expect run_on(rows, marks: "B1,B3", same: "B1,B4") == printed(report)
}

test "a confirmation can bring a mark into a clump, where it tells two names apart" with scenarios {
  cousin = okafor("Jon", mother: "Ngozi Obi", father: "Emeka Okafor")
  rows = numbered([okafor("Jan"), okafor("Jon"), cousin, okafor("J.")])
  report = """
    Entries: 4
    Contradicted evidence: 40 (45 in the old grouping, which breaks 1 mark)

    == Groups to review: 0 ==

    == Close calls: 1 ==

    Close call 1: score 90
      B2  Jon  Okafor  M  2021-11-02  Westby  Ada Eze  Chidi Okafor
      B4  J.   Okafor  M  2021-11-02  Westby  Ada Eze  Chidi Okafor

    == Settled groups: 1 ==

      [B3, B4]

    == Old mergers: 1 ==

    Split: [B1] [B2] [B3, B4]
      B3  B4  score 65  kept: confirmed as one person
      B1  B3  score 70  cut: marked as different people
      B2  B3  score 75  cut: not alike enough
      B1  B4  score 90  cut: outweighed by other scores or a mark
      B2  B4  score 90  cut: outweighed by other scores or a mark
      B1  B2  score 95  cut: a mark tells these names apart

    == Entries in a group of their own: 2 ==

      B1  Jan  Okafor  M  2021-11-02  Westby  Ada Eze  Chidi Okafor
      B2  Jon  Okafor  M  2021-11-02  Westby  Ada Eze  Chidi Okafor
    """
  expect run_on(rows, marks: "B1,B3", same: "B3,B4") == printed(report)
}

test "marks and confirmations add up across files, whatever the files' columns" with scenarios {
  register = """
    father,mother,birthplace,witness,witness,birth_date,sex,family_name,given_name,id
    Anton Moss,Rosa Vidal,Northam,Ida,Per,2019-01-24,F,Moss,Ella,B1
    Anton Moss,Rosa Moss,General Hospital,Ida,Per,2019-01-24,F,Moss,Ella,B2
    Anton Moss,Rosa Vidal,Northam,Ida,Per,2019-01-24,F,Moss,,B3
    Chidi Okafor,Ada Eze,Westby,Ida,Per,2021-11-02,M,Okafor,Jan,B4
    Chidi Okafor,Ada Eze,Westby,Ida,Per,2021-11-02,M,Okafor,Jon,B5
    Nils Lund,Eva Holm,Easton,Ida,Per,2018-04-20,M,Lund,Tim,B6
    Nils Lund,Eva Holm,Easton,Ida,Per,2018-04-20,M,Lund,Tom,B7
    """
  report = """
    Entries: 7
    Contradicted evidence: 45 (25 in the old grouping, which breaks 2 marks)

    == Groups to review: 0 ==

    == Close calls: 0 ==

    == Settled groups: 1 ==

      [B1, B2, B3]

    == Old mergers: 3 ==

    Kept: [B1, B2, B3]
      B2  B3  score 65  kept: confirmed as one person
      B1  B2  score 80  kept: confirmed as one person
      B1  B3  score 85  kept: confirmed as one person

    Split: [B4] [B5]
      B4  B5  score 95  cut: marked as different people

    Split: [B6] [B7]
      B6  B7  score 95  cut: marked as different people

    == Entries in a group of their own: 4 ==

      B4  Jan  Okafor  M  2021-11-02  Westby  Ada Eze   Chidi Okafor
      B5  Jon  Okafor  M  2021-11-02  Westby  Ada Eze   Chidi Okafor
      B6  Tim  Lund    M  2018-04-20  Easton  Eva Holm  Nils Lund
      B7  Tom  Lund    M  2018-04-20  Easton  Eva Holm  Nils Lund
    """
  with_files([("births.csv", "\u{feff}" + "{register}\n".replace("\n", "\r\n"))], () => {
    write_file("may.csv", "first,second\nB4,B5\n")
    write_file("june.csv", "note,second,first\ntwins,B6,B7\n")
    write_file("one.csv", "first,second\nB1,B2\n")
    write_file("two.csv", "first,second\nB3,B2\n")
    options = "--different may.csv --same one.csv --different june.csv --same two.csv"
    expect run_command("births.csv {options}") == printed(report)
  })
}
