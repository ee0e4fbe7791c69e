// What a mark keeps apart, and which copies of its two entries it covers.
import server/scenarios { run_command, write_file }
import ../helpers { printed_groups }
import ../main { printed, run_on, with_inputs, with_sample }
import ./rows { copies, lund, moss, numbered, okafor, okafors }

test "the marks in every file are obeyed" with scenarios {
  with_sample(() => {
    write_file("more.csv", "first,second\nB11,B10\n")
    report = run_command("births.csv --different different.csv --different more.csv").stdout
    (_, alone) = report.cut_text("of their own")
    expect ["B08", "B10", "B11"].all(id => (alone else "").contains(id))
  })
}

test "twins are kept apart if every copy of one is marked against every copy of the other"
    with scenarios {
  with_inputs(okafors(["Jan", "Jan", "Jon", "Jon"]), marks: "B1,B3", () => {
    write_file("rest.csv", "first,second\nB1,B4\nB2,B3\nB2,B4\n")
    expect run_command("births.csv --different marks.csv --different rest.csv").stdout
      .contains("Split: [B1, B2] [B3, B4]\n")
  })
}

test "one mark keeps twins apart, and each keeps its copy" with scenarios {
  rows = okafors(["Jan", "Jan", "Jon", "Jon"])
  report = """
    Entries: 4
    Contradicted evidence: 40 (0 in the old grouping, which breaks 1 mark)

    == Groups to review: 2 ==

    Group 1
      B1  Jan  Okafor  M  2021-11-02  Westby  Ada Eze  Chidi Okafor
      B2  Jan  Okafor  M  2021-11-02  Westby  Ada Eze  Chidi Okafor

    Group 2
      B3  Jon  Okafor  M  2021-11-02  Westby  Ada Eze  Chidi Okafor
      B4  Jon  Okafor  M  2021-11-02  Westby  Ada Eze  Chidi Okafor

    == Close calls: 0 ==

    == Settled groups: 0 ==

    == Old mergers: 1 ==

    Split: [B1, B2] [B3, B4]
      B1  B3  score 95  cut: marked as different people
      B1  B4  score 95  cut: a mark tells these names apart
      B2  B3  score 95  cut: a mark tells these names apart
      B2  B4  score 95  cut: a mark tells these names apart

    == Entries in a group of their own: 0 ==
    """
  expect run_on(rows, marks: "B1,B3") == printed(report)
}

test "one mark covers copies that differ in case, or have a blank cell" with scenarios {
  rows = numbered([lund("Jörn"), lund("Jern"), lund("JÖRN"), lund("jern", father: "")])
  report = """
    Entries: 4
    Contradicted evidence: 36 (0 in the old grouping, which breaks 1 mark)

    == Groups to review: 2 ==

    Group 1
      B1  Jörn  Lund  M  2018-04-20  Easton  Eva Holm  Nils Lund
      B3  JÖRN  Lund  M  2018-04-20  Easton  Eva Holm  Nils Lund

    Group 2
      B2  Jern  Lund  M  2018-04-20  Easton  Eva Holm  Nils Lund
      B4  jern  Lund  M  2018-04-20  Easton  Eva Holm  -

    == Close calls: 0 ==

    == Settled groups: 0 ==

    == Old mergers: 1 ==

    Split: [B1, B3] [B2, B4]
      B1  B4  score 93  cut: a mark tells these names apart
      B3  B4  score 93  cut: a mark tells these names apart
      B1  B2  score 95  cut: marked as different people
      B2  B3  score 95  cut: a mark tells these names apart

    == Entries in a group of their own: 0 ==
    """
  expect run_on(rows, marks: "B2,B1") == printed(report)
}

test "one mark covers a copy whose name has a character that can't be seen" with scenarios {
  rows = okafors(["Jan", "Jan", "Jon", "Jon\u{200f}"])
  expect printed_groups(run_on(rows, marks: "B1,B3").stdout) == [["B1", "B2"], ["B3", "B4"]]
}

test "one mark covers a copy whose name has other punctuation or spaces" with scenarios {
  rows = numbered(
    ["Jan", "Jan", "Jon", "Jon."].map(name => okafor(name))
      + ["D'Ana", "D'Ana", "D'Ina", "D’Ina"].map(name => lund(name, sex: "F"))
      + ["Tim Erik", "Tim Erik", "Tom Erik", "Tom  Erik"].map(name => moss(name))
  )
  report = """
    Entries: 12
    Contradicted evidence: 120 (0 in the old grouping, which breaks 3 marks)

    == Groups to review: 6 ==

    Group 1
      B1  Jan  Okafor  M  2021-11-02  Westby  Ada Eze  Chidi Okafor
      B2  Jan  Okafor  M  2021-11-02  Westby  Ada Eze  Chidi Okafor

    Group 2
      B3  Jon   Okafor  M  2021-11-02  Westby  Ada Eze  Chidi Okafor
      B4  Jon.  Okafor  M  2021-11-02  Westby  Ada Eze  Chidi Okafor

    Group 3
      B5  D'Ana  Lund  F  2018-04-20  Easton  Eva Holm  Nils Lund
      B6  D'Ana  Lund  F  2018-04-20  Easton  Eva Holm  Nils Lund

    Group 4
      B7  D'Ina  Lund  F  2018-04-20  Easton  Eva Holm  Nils Lund
      B8  D’Ina  Lund  F  2018-04-20  Easton  Eva Holm  Nils Lund

    Group 5
      B9   Tim Erik  Moss  M  2017-07-09  Northam  Rosa Vidal  Anton Moss
      B10  Tim Erik  Moss  M  2017-07-09  Northam  Rosa Vidal  Anton Moss

    Group 6
      B11  Tom Erik   Moss  M  2017-07-09  Northam  Rosa Vidal  Anton Moss
      B12  Tom  Erik  Moss  M  2017-07-09  Northam  Rosa Vidal  Anton Moss

    == Close calls: 0 ==

    == Settled groups: 0 ==

    == Old mergers: 3 ==

    Split: [B1, B2] [B3, B4]
      B1  B3  score 95  cut: marked as different people
      B1  B4  score 95  cut: a mark tells these names apart
      B2  B3  score 95  cut: a mark tells these names apart
      B2  B4  score 95  cut: a mark tells these names apart

    Split: [B5, B6] [B7, B8]
      B5  B7  score 95  cut: marked as different people
      B5  B8  score 95  cut: a mark tells these names apart
      B6  B7  score 95  cut: a mark tells these names apart
      B6  B8  score 95  cut: a mark tells these names apart

    Split: [B9, B10] [B11, B12]
      B9   B11  score 95  cut: marked as different people
      B9   B12  score 95  cut: a mark tells these names apart
      B10  B11  score 95  cut: a mark tells these names apart
      B10  B12  score 95  cut: a mark tells these names apart

    == Entries in a group of their own: 0 ==
    """
  expect run_on(rows, marks: "B1,B3\nB5,B7\nB9,B11") == printed(report)
}

test "a mark says nothing of the same names in another clump" with scenarios {
  rows = numbered([okafor("Jan"), okafor("Jon"), lund("Jan"), lund("Jon")])
  report = """
    Entries: 4
    Contradicted evidence: 10 (0 in the old grouping, which breaks 1 mark)

    == Groups to review: 1 ==

    Group 1
      B3  Jan  Lund  M  2018-04-20  Easton  Eva Holm  Nils Lund
      B4  Jon  Lund  M  2018-04-20  Easton  Eva Holm  Nils Lund

    == Close calls: 0 ==

    == Settled groups: 0 ==

    == Old mergers: 2 ==

    Split: [B1] [B2]
      B1  B2  score 95  cut: marked as different people

    Kept: [B3, B4]
      no weak links

    == Entries in a group of their own: 2 ==

      B1  Jan  Okafor  M  2021-11-02  Westby  Ada Eze  Chidi Okafor
      B2  Jon  Okafor  M  2021-11-02  Westby  Ada Eze  Chidi Okafor
    """
  expect run_on(rows, marks: "B1,B2") == printed(report)
}

test "a mark between two clumps tells no names apart" with scenarios {
  rows = numbered([
    okafor("Jan"),
    okafor("Jon"),
    okafor("Jon", mother: "Ngozi Obi", father: "Emeka Okafor"),
  ])
  report = """
    Entries: 3
    Contradicted evidence: 0 (25 in the old grouping, which breaks 1 mark)

    == Groups to review: 1 ==

    Group 1
      B1  Jan  Okafor  M  2021-11-02  Westby  Ada Eze  Chidi Okafor
      B2  Jon  Okafor  M  2021-11-02  Westby  Ada Eze  Chidi Okafor

    == Close calls: 0 ==

    == Settled groups: 0 ==

    == Old mergers: 1 ==

    Split: [B1, B2] [B3]
      B1  B3  score 70  cut: marked as different people
      B2  B3  score 75  cut: not alike enough

    == Entries in a group of their own: 1 ==

      B3  Jon  Okafor  M  2021-11-02  Westby  Ngozi Obi  Emeka Okafor
    """
  expect run_on(rows, marks: "B1,B3") == printed(report)
}

test "a mark between two entries of one name covers only those two" with scenarios {
  rows = numbered([okafor("Jan"), okafor("JAN", birthplace: "Easton"), okafor("Jan")])
  report = """
    Entries: 3
    Contradicted evidence: 20 (0 in the old grouping, which breaks 1 mark)

    == Groups to review: 1 ==

    Group 1
      B1  Jan  Okafor  M  2021-11-02  Westby  Ada Eze  Chidi Okafor
      B3  Jan  Okafor  M  2021-11-02  Westby  Ada Eze  Chidi Okafor

    == Close calls: 0 ==

    == Settled groups: 0 ==

    == Old mergers: 1 ==

    Split: [B1, B3] [B2]
      B1  B2  score 95  cut: marked as different people
      B2  B3  score 95  cut: outweighed by other scores or a mark

    == Entries in a group of their own: 1 ==

      B2  JAN  Okafor  M  2021-11-02  Easton  Ada Eze  Chidi Okafor
    """
  expect run_on(rows, marks: "B1,B2") == printed(report)
}

test "an initial is neither of two marked names, and goes where the scores put it" with scenarios {
  rows = okafors(["Jan", "Jan", "Jon", "J."])
  report = """
    Entries: 4
    Contradicted evidence: 25 (0 in the old grouping, which breaks 1 mark)

    == Groups to review: 1 ==

    Group 1
      B1  Jan  Okafor  M  2021-11-02  Westby  Ada Eze  Chidi Okafor
      B2  Jan  Okafor  M  2021-11-02  Westby  Ada Eze  Chidi Okafor
      B4  J.   Okafor  M  2021-11-02  Westby  Ada Eze  Chidi Okafor

    == Close calls: 0 ==

    == Settled groups: 0 ==

    == Old mergers: 1 ==

    Split: [B1, B2, B4] [B3]
      B3  B4  score 90  cut: outweighed by other scores or a mark
      B1  B3  score 95  cut: marked as different people
      B2  B3  score 95  cut: a mark tells these names apart

    == Entries in a group of their own: 1 ==

      B3  Jon  Okafor  M  2021-11-02  Westby  Ada Eze  Chidi Okafor
    """
  expect run_on(rows, marks: "B1,B3") == printed(report)
}

test "marks don't chain, and only those that the clerk wrote are counted" with scenarios {
  rows = okafors(["Jan", "Jan", "Jon", "Jon", "Jen"])
  report = """
    Entries: 5
    Contradicted evidence: 60 (0 in the old grouping, which breaks 3 marks)

    == Groups to review: 2 ==

    Group 1
      B1  Jan  Okafor  M  2021-11-02  Westby  Ada Eze  Chidi Okafor
      B2  Jan  Okafor  M  2021-11-02  Westby  Ada Eze  Chidi Okafor
      B5  Jen  Okafor  M  2021-11-02  Westby  Ada Eze  Chidi Okafor

    Group 2
      B3  Jon  Okafor  M  2021-11-02  Westby  Ada Eze  Chidi Okafor
      B4  Jon  Okafor  M  2021-11-02  Westby  Ada Eze  Chidi Okafor

    == Close calls: 0 ==

    == Settled groups: 0 ==

    == Old mergers: 1 ==

    Split: [B1, B2, B5] [B3, B4]
      B1  B3  score 95  cut: marked as different people
      B1  B4  score 95  cut: a mark tells these names apart
      B2  B3  score 95  cut: a mark tells these names apart
      B2  B4  score 95  cut: marked as different people
      B3  B5  score 95  cut: a mark tells these names apart
      B4  B5  score 95  cut: marked as different people

    == Entries in a group of their own: 0 ==
    """
  expect run_on(rows, marks: "B1,B3\nB4,B5\nB2,B4") == printed(report)
}

test "initials can join unmarked twins, but one that fits marked twins goes with the first"
    with scenarios {
  unmarked = [okafor("Jack"), okafor("Jill")] + copies(3, okafor("J."))
  rows = numbered(unmarked + [moss("Tim"), moss("Tom"), moss("T.")])
  report = """
    Entries: 8
    Contradicted evidence: 25 (10 in the old grouping, which breaks 1 mark)

    == Groups to review: 2 ==

    Group 1
      B1  Jack  Okafor  M  2021-11-02  Westby  Ada Eze  Chidi Okafor
      B2  Jill  Okafor  M  2021-11-02  Westby  Ada Eze  Chidi Okafor
      B3  J.    Okafor  M  2021-11-02  Westby  Ada Eze  Chidi Okafor
      B4  J.    Okafor  M  2021-11-02  Westby  Ada Eze  Chidi Okafor
      B5  J.    Okafor  M  2021-11-02  Westby  Ada Eze  Chidi Okafor

    Group 2
      B6  Tim  Moss  M  2017-07-09  Northam  Rosa Vidal  Anton Moss
      B8  T.   Moss  M  2017-07-09  Northam  Rosa Vidal  Anton Moss

    == Close calls: 0 ==

    == Settled groups: 0 ==

    == Old mergers: 2 ==

    Kept: [B1, B2, B3, B4, B5]
      B1  B2  score 75  weak, but other links hold the group together

    Split: [B6, B8] [B7]
      B7  B8  score 90  cut: outweighed by other scores or a mark
      B6  B7  score 95  cut: marked as different people

    == Entries in a group of their own: 1 ==

      B7  Tom  Moss  M  2017-07-09  Northam  Rosa Vidal  Anton Moss
    """
  expect run_on(rows, marks: "B6,B7") == printed(report)
}

test "a mark tells apart names that differ only by an accent" with scenarios {
  rows = numbered([lund("Jörn"), lund("Jorn"), lund("JÖRN"), lund("Jorn"), "Ola, ,,2019-02-31,,,"])
  report = """
    Entries: 5
    Contradicted evidence: 40 (0 in the old grouping, which breaks 1 mark)

    == Groups to review: 2 ==

    Group 1
      B1  Jörn  Lund  M  2018-04-20  Easton  Eva Holm  Nils Lund
      B3  JÖRN  Lund  M  2018-04-20  Easton  Eva Holm  Nils Lund

    Group 2
      B2  Jorn  Lund  M  2018-04-20  Easton  Eva Holm  Nils Lund
      B4  Jorn  Lund  M  2018-04-20  Easton  Eva Holm  Nils Lund

    == Close calls: 0 ==

    == Settled groups: 0 ==

    == Old mergers: 1 ==

    Split: [B1, B3] [B2, B4]
      B1  B2  score 95  cut: marked as different people
      B1  B4  score 95  cut: a mark tells these names apart
      B2  B3  score 95  cut: a mark tells these names apart
      B3  B4  score 95  cut: a mark tells these names apart

    == Entries in a group of their own: 1 ==

      B5  Ola  -  -  2019-02-31  -  -  -
    """
  expect run_on(rows, marks: "B1,B2") == printed(report)
}
