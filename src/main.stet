// duplicates BIRTHS
//
// Reads a register of births, and prints groups of likely duplicates for a clerk to review.
import cli
import io
import system
import ./evidence { Evidence }
import ./grouping { Grouping }
import ./old_finder
import ./register { Register }
import ./regroup { regroup }
import ./report

// Groups likely duplicate birth entries for a clerk to review.
data Options {
  births: cli.File,  // the register, as CSV
}

Options is cli.Cli { births as "BIRTHS" }

const bad_input: u8 = 1
const unreadable: u8 = 2
const unfinished: u8 = 3

type Failure { exit_code: u8, message: LogLine }

fn read_file(file: cli.File) -> Text {
  io.read_text(file.path()) catch e { fail Failure { exit_code: unreadable, message: "{e}" } }
}

fn review(births: Register) -> Text {
  answer = old_finder.find(births.entries)
  pairs = old_finder.pairs_to_weigh(births.entries, answer.links)
  evidence = Evidence { entry_count: births.entries.size, pairs }
  report.text(births.entries, evidence, regroup(evidence, Grouping.of(answer.labels)))
}

fn run(options: Options) {
  text = read_file(options.births)
  births = Register.parse(text) catch e {
    fail Failure {
      exit_code: bad_input,
      message: "{options.births}: {system.unquoted_line("{e}")}",
    }
  }

  output = review(births) catch _ {
    fail Failure { exit_code: unfinished, message: "the old module gave no usable answer" }
  }

  io.with_stdout(add => add(output)) catch e {
    fail Failure { exit_code: unfinished, message: "the report is incomplete: {e}" }
  }
}

fn main() -> u8 {
  options = cli.read<Options>("duplicates") catch e { return cli.report(e) }
  run(options) catch e { return io.report(e.exit_code, "duplicates: {e.message}") }
  0
}
