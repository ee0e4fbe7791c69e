// These tests run the real main on a simulated machine.
import server/scenarios { CommandResult, run_command, write_file }

const births: Str = embed "../sample/births.csv"
const different: Str = embed "../sample/different.csv"
const sample_report: Str = embed "../sample/report.txt"

fn with_sample(scene: fn()) {
  scenarios.run(
    main,
    autostart: false,
    files: [("births.csv", births), ("different.csv", different)],
    scene,
  )
}

fn refusal(exit_code: u8, message: Str) -> CommandResult {
  CommandResult { exit_code, stderr: "duplicates: {message}\n" }
}

test "the sample's report" with scenarios {
  with_sample(() => {
    expect run_command("births.csv --different different.csv")
      == CommandResult { stdout: sample_report }
  })
}

test "a register that can't be used is refused, and nothing is printed" with scenarios {
  with_sample(() => {
    write_file("twice.csv", "{births}B01,,,,,,,\n")
    write_file("short.csv", "{births}B13,Ida\n")
    expect run_command("twice.csv")
      == refusal(1, `twice.csv: line 14: an earlier entry has the id B01`)
    expect run_command("short.csv")
      == refusal(1, "short.csv: a row has a different number of cells than the header, on line 14")
    expect run_command("none.csv") == refusal(2, `"none.csv": no such file or folder`)
  })
}

test "a cell can't forge a line of the report, or command the terminal" with scenarios {
  with_sample(() => {
    write_file("forged.csv", "{births}\"B13\nGroup 9\",\x1b[2J,,,,,,\n")
    report = run_command("forged.csv").stdout
    expect report.contains("B13\u{fffd}Group 9  \u{fffd}[2J")
  })
}

test "the marks in every file are obeyed" with scenarios {
  with_sample(() => {
    write_file("more.csv", "first,second\nB11,B10\n")
    report = run_command("births.csv --different different.csv --different more.csv").stdout
    (_, alone) = report.cut_text("of their own")
    expect ["B08", "B10", "B11"].all(id => (alone else "").contains(id))
  })
}

test "marks that can't be used are refused, and nothing is printed" with scenarios {
  with_sample(() => {
    write_file("typo.csv", "first,second\nB07,B8\n")
    expect run_command("births.csv --different typo.csv")
      == refusal(1, "typo.csv: line 2: no entry has the id B8")
    expect run_command("births.csv --different none.csv")
      == refusal(2, `"none.csv": no such file or folder`)
  })
}

const header = "id,given_name,family_name,sex,birth_date,birthplace,mother,father\n"

test "a weak link inside a group that's kept is shown too" with scenarios {
  with_sample(() => {
    write_file(
      "slips.csv",
      header
        + "A,Ana,Bergh,F,2019-03-04,Northam,Eva Lind,Olof Berg\n"
        + "B,Anna,Berg,F,2019-03-04,Northam,Eva Lind,Olof Berg\n"
        + "C,Anna,Berg,F,2019-03-04,Easton,Eva Lund,Olof Berg\n",
    )
    expect run_command("slips.csv").stdout.contains(
      "Kept: [A, B, C]\n  A  C  score 84  weak, but other links hold the group together\n"
    )
  })
}
