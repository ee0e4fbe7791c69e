// Runs the real main on a simulated machine. The tests in tests/ use these helpers, and have a file
// for each topic.
import server/scenarios { CommandResult, run_command }
import ./helpers { header }

pub const births: Str = embed "../sample/births.csv"
pub const different: Str = embed "../sample/different.csv"
pub const sample_report: Str = embed "../sample/report.txt"
pub const sample_table: Str = embed "../sample/groups.csv"

pub fn with_files(files: [(Str, [u8])], scene: fn()) {
  scenarios.run(main, autostart: false, files: files, scene)
}

pub fn with_sample(scene: fn()) {
  with_files([("births.csv", births), ("different.csv", different)], scene)
}

// Puts these rows in births.csv, marks.csv and same.csv, each under its header.
pub fn with_inputs(rows: Str, marks: Str = "", same: Str = "", scene: fn()) {
  with_files(
    [
      ("births.csv", "{header}{rows}\n"),
      ("marks.csv", "first,second\n{marks}\n"),
      ("same.csv", "first,second\n{same}\n"),
    ],
    scene,
  )
}

// Runs the command once on these rows. Each option is given only if its file has a row.
pub fn run_on(rows: Str, marks: Str = "", same: Str = "") -> CommandResult {
  var command: Text = "births.csv", result = CommandResult {}
  if marks != "" { command.add(" --different marks.csv") }
  if same != "" { command.add(" --same same.csv") }
  with_inputs(rows, marks, same, () => { result = run_command(command) })
  result
}

// A multi-line string drops its last line break, so this puts it back.
pub fn printed(report: Str) -> CommandResult { CommandResult { stdout: "{report}\n" } }

pub fn refusal(exit_code: u8, message: Str) -> CommandResult {
  CommandResult { exit_code, stderr: "duplicates: {message}\n" }
}

test "the sample's report" with scenarios {
  with_sample(() => {
    expect run_command("births.csv --different different.csv")
      == CommandResult { stdout: sample_report }
  })
}
