// duplicates BIRTHS [--different MARKS]... [--same CONFIRMATIONS]... [--save FILE]
//
// Reads a register of births, and prints groups of likely duplicates for a clerk to review, and the
// weak links behind each of the old module's mergers. It can also save the groups as a table.
import cli
import csv
import io
import system
import ./contradiction
import ./group_table
import ./pipeline
import ./register { Mistake, Register }
import ./saving { is_known_apart, is_known_safe }

// Groups likely duplicate birth entries for a clerk to review.
data Options {
  births: cli.File,           // the register, as CSV
  different: List<cli.File>,  // pairs of ids that are different people, as CSV
  same: List<cli.File>,       // pairs of ids that are one person, as CSV
  save: cli.File?,            // save the groups to this file as CSV, replacing an earlier table
}

Options is cli.Cli {
  births as "BIRTHS"
  different as "--different MARKS"
  same as "--same CONFIRMATIONS"
  save as "--save FILE"
}

const bad_input: u8 = 1
const unreadable: u8 = 2
const unfinished: u8 = 3

type Failure { exit_code: u8, message: LogLine }

fn read_input<T: Owned>(file: cli.File, parse: fn(Str) -> T fails Mistake | csv.ParseError) -> T {
  text = io.read_text(file.path()) catch e {
    fail Failure { exit_code: unreadable, message: "{e}" }
  }

  parse(text) catch e {
    fail Failure { exit_code: bad_input, message: "{file}: {system.unquoted_line("{e}")}" }
  }
}

fn contradicted_by(chain: [Int], births: Register) -> Failure {
  ids = chain.map(entry => births.entries[entry].id)
  reason = "{ids[0]} and {ids[ids.size - 1]} are marked as different people,"
    + " but confirmed as one: {ids.join(" = ")}"
  Failure { exit_code: bad_input, message: system.unquoted_line(reason) }
}

fn run(options: Options) {
  // **No original is changed.**
  claim before io.save(path, _, _) {
    is_known_apart(path, options.births)
      and every input in options.different + options.same { is_known_apart(path, input) }
  }

  // **Saving never replaces a file, unless it's empty or begins as a saved table does.**
  claim before io.save(path, _, _) { is_known_safe(path) }

  // What's saved is the whole table, once and durably, and only for input that was accepted.
  claim io.save.calls.size <= 1
  claim before io.save(path, saved, is_durable) {
    options.save is some(file)
      and is_durable
      and path == file.path()
      and any pipeline.find_duplicates(_, _, _) returned found {
        saved == group_table.text(found.rows).bytes
      }
  }

  // **No report is printed unless the table that was asked for has been saved.**
  claim before io.with_stdout(_) { options.save is none or io.save returned _ }

  births = read_input(options.births, text => Register.parse(text))
  marks = options.different.flat_map(file => read_input(file, text => births.parse_marks(text)))
  confirmations =
    options.same.flat_map(file => read_input(file, text => births.parse_confirmations(text)))
  if contradiction.find(births.entries.size, marks, confirmations) is some(chain) {
    fail contradicted_by(chain, births)
  }

  findings = pipeline.find_duplicates(births, marks, confirmations) catch _ {
    fail Failure { exit_code: unfinished, message: "the old module gave no usable answer" }
  }

  if options.save is some(file) {
    inputs = [options.births] + options.different + options.same
    saving.save_table(file, findings.rows, inputs) catch e {
      fail Failure { exit_code: unfinished, message: "{file} can't be saved: {e.reason}" }
    }
  }

  io.with_stdout(add => add(findings.report)) catch e {
    fail Failure { exit_code: unfinished, message: "the report is incomplete: {e}" }
  }
}

fn main() -> u8 {
  // **The table is the only file that's changed, and it's replaced whole or not at all.** The Go
  // code is granted no files at all.
  claim never uses files except [files.read, io.save]
  claim never uses io.save except [run]

  options = cli.read<Options>("duplicates") catch e { return cli.report(e) }
  run(options) catch e { return io.report(e.exit_code, "duplicates: {e.message}") }
  0
}
