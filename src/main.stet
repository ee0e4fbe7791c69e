// duplicates BIRTHS [--different MARKS]... [--same CONFIRMATIONS]...
//
// Reads a register of births, and prints groups of likely duplicates for a clerk to review, and the
// weak links behind each of the old module's mergers.
import cli
import io
import system
import ./contradiction
import ./evidence {
  Confirmation, Evidence, Mark, clumps, confirmed_sets, parts_marked, within_old_groups,
}
import ./grouping { Grouping }
import ./names { ToldApart, added_marks_keep_the_rules }
import ./old_finder
import ./register { Register }
import ./regroup { regroup }
import ./report { Report }

// Groups likely duplicate birth entries for a clerk to review.
data Options {
  births: cli.File,           // the register, as CSV
  different: List<cli.File>,  // pairs of ids that are different people, as CSV
  same: List<cli.File>,       // pairs of ids that are one person, as CSV
}

Options is cli.Cli {
  births as "BIRTHS", different as "--different MARKS", same as "--same CONFIRMATIONS"
}

const bad_input: u8 = 1
const unreadable: u8 = 2
const unfinished: u8 = 3

type Failure { exit_code: u8, message: LogLine }

fn read_file(file: cli.File) -> Text {
  io.read_text(file.path()) catch e { fail Failure { exit_code: unreadable, message: "{e}" } }
}

fn mistake_in(file: cli.File, reason: Str) -> Failure {
  Failure { exit_code: bad_input, message: "{file}: {system.unquoted_line(reason)}" }
}

fn read_register(file: cli.File) -> Register {
  text = read_file(file)
  Register.parse(text) catch e { fail mistake_in(file, "{e}") }
}

fn read_marks(file: cli.File, births: Register) -> List<Mark> {
  text = read_file(file)
  births.parse_marks(text) catch e { fail mistake_in(file, "{e}") }
}

fn read_confirmations(file: cli.File, births: Register) -> List<Confirmation> {
  text = read_file(file)
  births.parse_confirmations(text) catch e { fail mistake_in(file, "{e}") }
}

fn contradicted_by(chain: [Int], births: Register) -> Failure {
  ids = chain.map(entry => births.entries[entry].id)
  reason = "{ids[0]} and {ids[ids.size - 1]} are marked as different people,"
    + " but confirmed as one: {ids.join(" = ")}"
  Failure { exit_code: bad_input, message: system.unquoted_line(reason) }
}

fn review(births: Register, marks: [Mark], confirmations: [Confirmation]) -> Text {
  proved require parts_marked(marks, confirmed_sets(births.entries.size, confirmations))

  entries = births.entries
  answer = old_finder.find(entries)
  pairs = old_finder.pairs_to_weigh(entries, answer.links, confirmations)
  told_apart = ToldApart(entries, clumps(entries.size, answer.links, confirmations), marks)
  sets = confirmed_sets(entries.size, confirmations)

  // A grouping is mended in the order of the marks. The clerks' come first, so that those that are
  // added for one clump can't change how another is divided.
  all_marks = marks + told_apart.marks_among(pairs, sets)
  evidence = Evidence { entry_count: entries.size, pairs, marks: all_marks, confirmations }
  old_grouping = Grouping.of(answer.labels)
  new_grouping = regroup(evidence, old_grouping)
  proof within_old_groups(evidence, answer.links, old_grouping, new_grouping)
  proof added_marks_keep_the_rules(
    told_apart, entries, answer.links, marks, evidence, old_grouping, new_grouping,
  )
  Report {
    entries,
    marks,
    told_apart,
    sets,
    evidence,
    old_links: answer.links,
    old_grouping,
    new_grouping,
  }.text()
}

fn run(options: Options) {
  births = read_register(options.births)
  marks = options.different.flat_map(file => read_marks(file, births))
  confirmations = options.same.flat_map(file => read_confirmations(file, births))
  if contradiction.find(births.entries.size, marks, confirmations) is some(chain) {
    fail contradicted_by(chain, births)
  }

  output = review(births, marks, confirmations) catch _ {
    fail Failure { exit_code: unfinished, message: "the old module gave no usable answer" }
  }

  io.with_stdout(add => add(output)) catch e {
    fail Failure { exit_code: unfinished, message: "the report is incomplete: {e}" }
  }
}

fn main() -> u8 {
  // **No original is changed.** The Go code is granted no files at all.
  claim never uses files except [files.read]

  options = cli.read<Options>("duplicates") catch e { return cli.report(e) }
  run(options) catch e { return io.report(e.exit_code, "duplicates: {e.message}") }
  0
}
