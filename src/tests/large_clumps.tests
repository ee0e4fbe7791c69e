// Clumps of more than 12 entries, most of which are copies.
import server/scenarios
import ../main { printed, run_on }
import ./rows { copies, lund, moss, numbered, okafor }

test "a large clump that's hard to divide doesn't merge twins elsewhere" with scenarios {
  var jans = copies(13, okafor("Jan"))
  for at in [0, 8] { jans[at] = okafor("Jan", birthplace: "") }
  rows = numbered(jans + [lund("Anna", sex: "F"), lund("Clara", sex: "F")])
  lines = run_on(rows, marks: "B1,B4\nB4,B6").stdout.lines()
  expect lines.has("Split: [B14] [B15]")
  expect lines.has("Split: [B1, B2, B3, B5, B6, B7, B8, B9, B10, B11, B12, B13] [B4]")
}

test "an entry that's marked against three copies leaves a large group, and they stay"
    with scenarios {
  lines = run_on(numbered(copies(15, okafor("Jan"))), marks: "B2,B3\nB2,B4\nB2,B6").stdout.lines()
  expect lines[1] == "Contradicted evidence: 210 (0 in the old grouping, which breaks 3 marks)"
  expect lines.has("Split: [B1, B3, B4, B5, B6, B7, B8, B9, B10, B11, B12, B13, B14, B15] [B2]")
}

test "many copies don't merge twins against the evidence" with scenarios {
  rows = numbered(copies(3, okafor("Jack")) + copies(7, okafor("J.")) + copies(4, okafor("Jill")))
  report = """
    Entries: 14
    Contradicted evidence: 105 (120 in the old grouping)

    == Groups to review: 2 ==

    Group 1
      B1  Jack  Okafor  M  2021-11-02  Westby  Ada Eze  Chidi Okafor
      B2  Jack  Okafor  M  2021-11-02  Westby  Ada Eze  Chidi Okafor
      B3  Jack  Okafor  M  2021-11-02  Westby  Ada Eze  Chidi Okafor

    Group 2
      B4   J.    Okafor  M  2021-11-02  Westby  Ada Eze  Chidi Okafor
      B5   J.    Okafor  M  2021-11-02  Westby  Ada Eze  Chidi Okafor
      B6   J.    Okafor  M  2021-11-02  Westby  Ada Eze  Chidi Okafor
      B7   J.    Okafor  M  2021-11-02  Westby  Ada Eze  Chidi Okafor
      B8   J.    Okafor  M  2021-11-02  Westby  Ada Eze  Chidi Okafor
      B9   J.    Okafor  M  2021-11-02  Westby  Ada Eze  Chidi Okafor
      B10  J.    Okafor  M  2021-11-02  Westby  Ada Eze  Chidi Okafor
      B11  Jill  Okafor  M  2021-11-02  Westby  Ada Eze  Chidi Okafor
      B12  Jill  Okafor  M  2021-11-02  Westby  Ada Eze  Chidi Okafor
      B13  Jill  Okafor  M  2021-11-02  Westby  Ada Eze  Chidi Okafor
      B14  Jill  Okafor  M  2021-11-02  Westby  Ada Eze  Chidi Okafor

    == Close calls: 1 ==

    Close call 1: score 90
      B1  Jack  Okafor  M  2021-11-02  Westby  Ada Eze  Chidi Okafor
      B4  J.    Okafor  M  2021-11-02  Westby  Ada Eze  Chidi Okafor

    == Settled groups: 0 ==

    == Old mergers: 1 ==

    Split: [B1, B2, B3] [B4, B5, B6, B7, B8, B9, B10, B11, B12, B13, B14]
      B1  B11  score 75  cut: not alike enough
      B1  B12  score 75  cut: not alike enough
      B1  B13  score 75  cut: not alike enough
      B1  B14  score 75  cut: not alike enough
      B2  B11  score 75  cut: not alike enough
      B2  B12  score 75  cut: not alike enough
      B2  B13  score 75  cut: not alike enough
      B2  B14  score 75  cut: not alike enough
      B3  B11  score 75  cut: not alike enough
      B3  B12  score 75  cut: not alike enough
      B3  B13  score 75  cut: not alike enough
      B3  B14  score 75  cut: not alike enough
      B1  B4   score 90  cut: outweighed by other scores or a mark
      B1  B5   score 90  cut: outweighed by other scores or a mark
      B1  B6   score 90  cut: outweighed by other scores or a mark
      B1  B7   score 90  cut: outweighed by other scores or a mark
      B1  B8   score 90  cut: outweighed by other scores or a mark
      B1  B9   score 90  cut: outweighed by other scores or a mark
      B1  B10  score 90  cut: outweighed by other scores or a mark
      B2  B4   score 90  cut: outweighed by other scores or a mark
      B2  B5   score 90  cut: outweighed by other scores or a mark
      B2  B6   score 90  cut: outweighed by other scores or a mark
      B2  B7   score 90  cut: outweighed by other scores or a mark
      B2  B8   score 90  cut: outweighed by other scores or a mark
      B2  B9   score 90  cut: outweighed by other scores or a mark
      B2  B10  score 90  cut: outweighed by other scores or a mark
      B3  B4   score 90  cut: outweighed by other scores or a mark
      B3  B5   score 90  cut: outweighed by other scores or a mark
      B3  B6   score 90  cut: outweighed by other scores or a mark
      B3  B7   score 90  cut: outweighed by other scores or a mark
      B3  B8   score 90  cut: outweighed by other scores or a mark
      B3  B9   score 90  cut: outweighed by other scores or a mark
      B3  B10  score 90  cut: outweighed by other scores or a mark

    == Entries in a group of their own: 0 ==
    """
  expect run_on(rows) == printed(report)
}

test "many copies don't go to the wrong one of two marked twins, or join twins on a tie"
    with scenarios {
  marked = copies(5, okafor("J.")) + copies(2, okafor("Jack")) + copies(6, okafor("Jill"))
  tied = copies(8, moss("J.")) + copies(2, moss("Jack")) + copies(4, moss("Jill"))
  rows = numbered(marked) + "\n" + numbered(tied, prefix: "C")
  report = """
    Entries: 27
    Contradicted evidence: 130 (200 in the old grouping, which breaks 1 mark)

    == Groups to review: 4 ==

    Group 1
      B1   J.    Okafor  M  2021-11-02  Westby  Ada Eze  Chidi Okafor
      B2   J.    Okafor  M  2021-11-02  Westby  Ada Eze  Chidi Okafor
      B3   J.    Okafor  M  2021-11-02  Westby  Ada Eze  Chidi Okafor
      B4   J.    Okafor  M  2021-11-02  Westby  Ada Eze  Chidi Okafor
      B5   J.    Okafor  M  2021-11-02  Westby  Ada Eze  Chidi Okafor
      B8   Jill  Okafor  M  2021-11-02  Westby  Ada Eze  Chidi Okafor
      B9   Jill  Okafor  M  2021-11-02  Westby  Ada Eze  Chidi Okafor
      B10  Jill  Okafor  M  2021-11-02  Westby  Ada Eze  Chidi Okafor
      B11  Jill  Okafor  M  2021-11-02  Westby  Ada Eze  Chidi Okafor
      B12  Jill  Okafor  M  2021-11-02  Westby  Ada Eze  Chidi Okafor
      B13  Jill  Okafor  M  2021-11-02  Westby  Ada Eze  Chidi Okafor

    Group 2
      B6  Jack  Okafor  M  2021-11-02  Westby  Ada Eze  Chidi Okafor
      B7  Jack  Okafor  M  2021-11-02  Westby  Ada Eze  Chidi Okafor

    Group 3
      C1   J.    Moss  M  2017-07-09  Northam  Rosa Vidal  Anton Moss
      C2   J.    Moss  M  2017-07-09  Northam  Rosa Vidal  Anton Moss
      C3   J.    Moss  M  2017-07-09  Northam  Rosa Vidal  Anton Moss
      C4   J.    Moss  M  2017-07-09  Northam  Rosa Vidal  Anton Moss
      C5   J.    Moss  M  2017-07-09  Northam  Rosa Vidal  Anton Moss
      C6   J.    Moss  M  2017-07-09  Northam  Rosa Vidal  Anton Moss
      C7   J.    Moss  M  2017-07-09  Northam  Rosa Vidal  Anton Moss
      C8   J.    Moss  M  2017-07-09  Northam  Rosa Vidal  Anton Moss
      C11  Jill  Moss  M  2017-07-09  Northam  Rosa Vidal  Anton Moss
      C12  Jill  Moss  M  2017-07-09  Northam  Rosa Vidal  Anton Moss
      C13  Jill  Moss  M  2017-07-09  Northam  Rosa Vidal  Anton Moss
      C14  Jill  Moss  M  2017-07-09  Northam  Rosa Vidal  Anton Moss

    Group 4
      C9   Jack  Moss  M  2017-07-09  Northam  Rosa Vidal  Anton Moss
      C10  Jack  Moss  M  2017-07-09  Northam  Rosa Vidal  Anton Moss

    == Close calls: 1 ==

    Close call 1: score 90
      C1  J.    Moss  M  2017-07-09  Northam  Rosa Vidal  Anton Moss
      C9  Jack  Moss  M  2017-07-09  Northam  Rosa Vidal  Anton Moss

    == Settled groups: 0 ==

    == Old mergers: 2 ==

    Split: [B1, B2, B3, B4, B5, B8, B9, B10, B11, B12, B13] [B6, B7]
      B6  B8   score 75  cut: marked as different people
      B6  B9   score 75  cut: a mark tells these names apart
      B6  B10  score 75  cut: a mark tells these names apart
      B6  B11  score 75  cut: a mark tells these names apart
      B6  B12  score 75  cut: a mark tells these names apart
      B6  B13  score 75  cut: a mark tells these names apart
      B7  B8   score 75  cut: a mark tells these names apart
      B7  B9   score 75  cut: a mark tells these names apart
      B7  B10  score 75  cut: a mark tells these names apart
      B7  B11  score 75  cut: a mark tells these names apart
      B7  B12  score 75  cut: a mark tells these names apart
      B7  B13  score 75  cut: a mark tells these names apart
      B1  B6   score 90  cut: outweighed by other scores or a mark
      B1  B7   score 90  cut: outweighed by other scores or a mark
      B2  B6   score 90  cut: outweighed by other scores or a mark
      B2  B7   score 90  cut: outweighed by other scores or a mark
      B3  B6   score 90  cut: outweighed by other scores or a mark
      B3  B7   score 90  cut: outweighed by other scores or a mark
      B4  B6   score 90  cut: outweighed by other scores or a mark
      B4  B7   score 90  cut: outweighed by other scores or a mark
      B5  B6   score 90  cut: outweighed by other scores or a mark
      B5  B7   score 90  cut: outweighed by other scores or a mark

    Split: [C1, C2, C3, C4, C5, C6, C7, C8, C11, C12, C13, C14] [C9, C10]
      C9   C11  score 75  cut: not alike enough
      C9   C12  score 75  cut: not alike enough
      C9   C13  score 75  cut: not alike enough
      C9   C14  score 75  cut: not alike enough
      C10  C11  score 75  cut: not alike enough
      C10  C12  score 75  cut: not alike enough
      C10  C13  score 75  cut: not alike enough
      C10  C14  score 75  cut: not alike enough
      C1   C9   score 90  cut: outweighed by other scores or a mark
      C1   C10  score 90  cut: outweighed by other scores or a mark
      C2   C9   score 90  cut: outweighed by other scores or a mark
      C2   C10  score 90  cut: outweighed by other scores or a mark
      C3   C9   score 90  cut: outweighed by other scores or a mark
      C3   C10  score 90  cut: outweighed by other scores or a mark
      C4   C9   score 90  cut: outweighed by other scores or a mark
      C4   C10  score 90  cut: outweighed by other scores or a mark
      C5   C9   score 90  cut: outweighed by other scores or a mark
      C5   C10  score 90  cut: outweighed by other scores or a mark
      C6   C9   score 90  cut: outweighed by other scores or a mark
      C6   C10  score 90  cut: outweighed by other scores or a mark
      C7   C9   score 90  cut: outweighed by other scores or a mark
      C7   C10  score 90  cut: outweighed by other scores or a mark
      C8   C9   score 90  cut: outweighed by other scores or a mark
      C8   C10  score 90  cut: outweighed by other scores or a mark

    == Entries in a group of their own: 0 ==
    """
  expect run_on(rows, marks: "B6,B8") == printed(report)
}
