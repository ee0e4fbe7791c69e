// These tests run the real main on a simulated machine.
import server/scenarios { CommandResult, run_command, write_file }

const births: Str = embed "../sample/births.csv"
const sample_report: Str = embed "../sample/report.txt"

fn with_sample(scene: fn()) {
  scenarios.run(main, autostart: false, files: [("births.csv", births)], scene)
}

fn refusal(exit_code: u8, message: Str) -> CommandResult {
  CommandResult { exit_code, stderr: "duplicates: {message}\n" }
}

test "the sample's report" with scenarios {
  with_sample(() => {
    expect run_command("births.csv") == CommandResult { stdout: sample_report }
  })
}

test "a register that can't be used is refused, and nothing is printed" with scenarios {
  with_sample(() => {
    write_file("twice.csv", "{births}B01,,,,,,,\n")
    write_file("short.csv", "{births}B13,Ida\n")
    expect run_command("twice.csv")
      == refusal(1, `twice.csv: line 14: an earlier entry has the id B01`)
    expect run_command("short.csv")
      == refusal(1, "short.csv: a row has a different number of cells than the header, on line 14")
    expect run_command("none.csv") == refusal(2, `"none.csv": no such file or folder`)
  })
}

test "a cell can't forge a line of the report, or command the terminal" with scenarios {
  with_sample(() => {
    write_file("forged.csv", "{births}\"B13\nGroup 9\",\x1b[2J,,,,,,\n")
    report = run_command("forged.csv").stdout
    expect report.contains("B13\u{fffd}Group 9  \u{fffd}[2J")
  })
}
