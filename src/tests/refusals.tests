// Runs that stop before they print a report, for a mistake in a file or in the old module's answer.
import server/scenarios { CommandResult, run_command, write_file }
import ../main { births, refusal, run_on, with_inputs, with_sample }
import ../old_finder { OldAnswer, OldFinder }
import ./rows { lund, moss, numbered, okafor, okafors }

test "a register that can't be used is refused, and nothing is printed" with scenarios {
  with_sample(() => {
    write_file("twice.csv", "{births}B01,,,,,,,\n")
    write_file("short.csv", "{births}B13,Ida\n")
    write_file("blank.csv", "{births},Ida,,,,,,\n")
    expect run_command("blank.csv") == refusal(1, "blank.csv: line 14: the id is blank")
    expect run_command("different.csv")
      == refusal(1, "different.csv: the header has no column named id")
    expect run_command("twice.csv")
      == refusal(1, `twice.csv: line 14: an earlier entry has the id B01`)
    expect run_command("short.csv")
      == refusal(1, "short.csv: a row has a different number of cells than the header, on line 14")
    expect run_command("none.csv") == refusal(2, `"none.csv": no such file or folder`)
  })
}

test "marks that can't be used are refused, and nothing is printed" with scenarios {
  with_sample(() => {
    write_file("typo.csv", "first,second\nB07,B8\n")
    write_file("same.csv", "first,second\nB07,B07\n")
    expect run_command("births.csv --different same.csv")
      == refusal(1, "same.csv: line 2: B07 is marked as different from itself")
    expect run_command("births.csv --different typo.csv")
      == refusal(1, "typo.csv: line 2: no entry has the id B8")
    expect run_command("births.csv --different none.csv")
      == refusal(2, `"none.csv": no such file or folder`)
  })
}

test "confirmations that can't be used are refused, and nothing is printed" with scenarios {
  with_sample(() => {
    write_file("typo.csv", "first,second\nB01,B02\nB07,B8\n")
    write_file("itself.csv", "first,second\nB07,B07\n")
    write_file("bare.csv", "B01,B02\n")
    expect run_command("births.csv --same typo.csv")
      == refusal(1, "typo.csv: line 3: no entry has the id B8")
    expect run_command("births.csv --same itself.csv")
      == refusal(1, "itself.csv: line 2: B07 is confirmed as the same as itself")
    expect run_command("births.csv --same bare.csv")
      == refusal(1, "bare.csv: the header has no column named first")
    expect run_command("births.csv --same none.csv")
      == refusal(2, `"none.csv": no such file or folder`)
  })
}

test "a confirmation of an unknown id stops the run" with scenarios {
  rows = """
    B1,Ella,Moss,F,2019-01-24,Northam,Rosa Vidal,Anton Moss
    B2,Ella,Moss,F,2019-01-24,General Hospital,Rosa Moss,Anton Moss
    B3,,Moss,F,2019-01-24,Northam,Rosa Vidal,Anton Moss
    """
  message = "same.csv: line 3: no entry has the id B9"
  expect run_on(rows, same: "B1,B2\nB3,B9") == refusal(1, message)
}

test "an entry that's confirmed with itself stops the run, at its own line" with scenarios {
  rows = numbered([okafor("Jan"), moss("Tim"), okafor("Jan")])
  expect run_on(rows, same: "B1,B3\nB2,B2")
    == refusal(1, "same.csv: line 3: B2 is confirmed as the same as itself")
}

fn ditto_marks_in(file: Str, line: Int) -> CommandResult {
  refusal(1, "{file}: line {line}: a quote opens a cell that swallows a line, as ditto marks do")
}

test "ditto marks can't swallow a mark or a confirmation" with scenarios {
  rows = numbered([
    okafor("Jan"),
    okafor("Jon"),
    lund("Ana", sex: "F"),
    lund("Ina", sex: "F"),
    moss("Tim"),
    moss("Tom"),
  ])
  option = each("--different", "--same")
  with_inputs(rows, () => {
    write_file("pairs.csv", "first,second,note\nB1,B2,twins\nB3,B4,\"\nB5,B6,\"\n")
    expect run_command("births.csv {option} pairs.csv") == ditto_marks_in("pairs.csv", 3)
  })
}

test "ditto marks can't swallow an entry" with scenarios {
  rows = """
    B1,Jan,Okafor,M,2021-11-02,Westby,Ada Eze,Chidi Okafor
    B2,Eva,Okafor,F,2021-11-02,",Ada Eze,Chidi Okafor
    B3,Ola,Lund,F,2021-11-03,",Ida Holm,Per Lund
    """
  expect run_on(rows) == ditto_marks_in("births.csv", 3)
}

test "confirmations that contradict a mark are refused, with a shortest chain" with scenarios {
  with_sample(() => {
    write_file("long.csv", "first,second\nB07,B01\nB01,B02\nB02,B08\n")
    write_file("short.csv", "first,second\nB08,B09\nB09,B07\n")
    marked = "B07 and B08 are marked as different people, but confirmed as one:"
    expect run_command("births.csv --different different.csv --same long.csv")
      == refusal(1, "{marked} B07 = B01 = B02 = B08")
    expect run_command("births.csv --different different.csv --same long.csv --same short.csv")
      == refusal(1, "{marked} B07 = B09 = B08")
  })
}

test "twins who are both confirmed with a third entry stop the run" with scenarios {
  rows = okafors(["Jan", "J.", "Jon"])
  message = "B1 and B3 are marked as different people, but confirmed as one: B1 = B2 = B3"
  expect run_on(rows, marks: "B3,B1", same: "B1,B2\nB3,B2") == refusal(1, message)
}

test "of two marks that are contradicted, the message is about the first written" with scenarios {
  rows = numbered([okafor("Jan"), okafor("Jon"), moss("Tim"), moss("Tom")])
  expect run_on(rows, marks: "B4,B3\nB1,B2", same: "B1,B2\nB3,B4")
    == refusal(1, "B3 and B4 are marked as different people, but confirmed as one: B3 = B4")
}

test "nothing is printed if the old module's answer is wrong" with scenarios {
  OldFinder.find.answer_next(:ok(OldAnswer { links: [], labels: [] }))
  with_sample(() => {
    expect run_command("births.csv") == refusal(3, "the old module gave no usable answer")
  })
}

test "nothing is printed if the old module fails to score a clump" with scenarios {
  OldFinder.score_all.answer_next(each(:ok([]), :malformed))
  with_sample(() => {
    expect run_command("births.csv") == refusal(3, "the old module gave no usable answer")
  })
}
