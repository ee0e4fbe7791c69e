// What --save writes, and which files it leaves alone.
import file_details
import io
import random
import system
import server/scenarios { CommandResult, run_command, write_file }
import ../helpers { header, one_of }
import ../main {
  births, different, printed, refusal, sample_report, sample_table, with_files, with_inputs,
  with_sample,
}
import ../old_finder { OldFinder }
import ./rows { moss, numbered, okafor, okafors }

const save_sample: Str = "births.csv --different different.csv --save groups.csv"
const last_table: Str = "id,group,status\nB01,B01,alone\n"

test "saving replaces the file with the table, and prints the same report" with scenarios {
  with_sample(() => {
    write_file("groups.csv", "id,group,status\n" + "last round's table\n".repeat(100))
    expect run_command("births.csv --different different.csv --save groups.csv")
      == CommandResult { stdout: sample_report }
    expect scenarios.read_file("groups.csv") == sample_table
  })
}

test "the table has each entry's group and status, in the register's order" with scenarios {
  rows = """
    B6,Ella,Moss,F,2019-01-24,Northam,Rosa Vidal,Anton Moss
    B2,Ivan,Petrov,M,2020-12-27,Westby,Ada Kral,Luis Petrov
    B3,Jan,Okafor,M,2021-11-02,Westby,Ada Eze,Chidi Okafor
    B4,Jon,Okafor,M,2021-11-02,Westby,Ada Eze,Chidi Okafor
    B5,Ella,Moss,F,2019-01-24,General Hospital,Rosa Moss,Anton Moss
    B1,Ivan,Petrow,M,2020-12-27,Westby,Ada Kral,Luis Petrov
    B7,Ivan,Petrov,M,2020-12-27,Westby,Ada Kral,
    """
  report = """
    Entries: 7
    Contradicted evidence: 15 (5 in the old grouping, which breaks 1 mark)

    == Groups to review: 1 ==

    Group 1
      B2  Ivan  Petrov  M  2020-12-27  Westby  Ada Kral  Luis Petrov
      B1  Ivan  Petrow  M  2020-12-27  Westby  Ada Kral  Luis Petrov
      B7  Ivan  Petrov  M  2020-12-27  Westby  Ada Kral  -
      confirmed: [B2, B1]

    == Close calls: 0 ==

    == Settled groups: 1 ==

      [B6, B5]

    == Old mergers: 3 ==

    Kept: [B6, B5]
      B6  B5  score 80  kept: confirmed as one person

    Kept: [B2, B1, B7]
      no weak links

    Split: [B3] [B4]
      B3  B4  score 95  cut: marked as different people

    == Entries in a group of their own: 2 ==

      B3  Jan  Okafor  M  2021-11-02  Westby  Ada Eze  Chidi Okafor
      B4  Jon  Okafor  M  2021-11-02  Westby  Ada Eze  Chidi Okafor
    """
  saved = """
    id,group,status
    B6,B6,settled
    B2,B2,review
    B3,B3,alone
    B4,B4,alone
    B5,B6,settled
    B1,B2,review
    B7,B2,review
    """
  with_inputs(rows, marks: "B3,B4", same: "B5,B6\nB1,B2", () => {
    expect run_command("births.csv --different marks.csv --same same.csv --save groups.csv")
      == printed(report)
    expect scenarios.read_file("groups.csv") == "{saved}\n"
    expect run_command("groups.csv")
      == refusal(1, "groups.csv: the header has no column named given_name")
  })
}

test "ids are saved as they were written, over a longer table" with scenarios {
  rows = """
    "12,a",Nora,Lund,F,2018-04-20,Easton,Eva Holm,Nils Lund
    "Ö""7",Nora,Lund,F,2018-04-20,Easton,Eva Holm,Nils Lund
    007,Erik,Lund,M,2018-04-20,Easton,Eva Holm,Nils Lund
    """
  report = """
    Entries: 3
    Contradicted evidence: 0 (40 in the old grouping)

    == Groups to review: 1 ==

    Group 1
      12,a  Nora  Lund  F  2018-04-20  Easton  Eva Holm  Nils Lund
      Ö"7   Nora  Lund  F  2018-04-20  Easton  Eva Holm  Nils Lund

    == Close calls: 0 ==

    == Settled groups: 0 ==

    == Old mergers: 1 ==

    Split: [12,a, Ö"7] [007]
      12,a  007  score 65  cut: not alike enough
      Ö"7   007  score 65  cut: not alike enough

    == Entries in a group of their own: 1 ==

      007  Erik  Lund  M  2018-04-20  Easton  Eva Holm  Nils Lund
    """
  saved = """
    id,group,status
    "12,a","12,a",review
    "Ö""7","12,a",review
    007,007,alone
    """
  old_rows = List.filled_by(9, index => "B{index + 1},B{index + 1},alone\n")
  with_inputs(rows, () => {
    write_file("groups.csv", "id,group,status\n{old_rows.join("")}")
    expect run_command("births.csv --save groups.csv") == printed(report)
    expect scenarios.read_file("groups.csv") == "{saved}\n"
  })
}

test "an empty register's table is the header alone" with scenarios {
  report = """
    Entries: 0
    Contradicted evidence: 0 (0 in the old grouping)

    == Groups to review: 0 ==

    == Close calls: 0 ==

    == Settled groups: 0 ==

    == Old mergers: 0 ==

    == Entries in a group of their own: 0 ==
    """
  with_files([("births.csv", header)], () => {
    expect run_command("births.csv --save groups.csv") == printed(report)
    expect scenarios.read_file("groups.csv") == "id,group,status\n"
  })
}

test "the register isn't replaced when --save spells its path another way" with scenarios {
  with_inputs(numbered([okafor("Jan"), moss("Tim"), okafor("Jan")]), () => {
    expect run_command("births.csv --save ./births.csv")
      == refusal(3, "./births.csv can't be saved: it would replace the input births.csv")
  })
}

test "the table never replaces an input, by any name" with scenarios {
  no_pairs = "first,second\n"
  inputs: List<(Text, Text)> = [
    ("births.csv", births),
    ("different.csv", different),
    ("more.csv", no_pairs),
    ("same.csv", no_pairs),
  ]
  command = "births.csv --different different.csv --different more.csv --same same.csv"
  input = inputs[each(0..4)].0
  file = each(copy input, "./{input}", "/here/{input}", "link.csv")
  with_files([], () => {
    for (name, text) in inputs { write_file(name, text) }
    file_details.make_symlink(system.any_path(input), "link.csv")
    expect run_command("{command} --save {file}")
      == refusal(3, "{file} can't be saved: it would replace the input {input}")
    expect inputs.all(((name, text)) => scenarios.read_file(name) == text)
  })
}

fn not_a_table(file: Str) -> CommandResult {
  refusal(
    3,
    "{file} can't be saved: it would replace a file whose first line isn't id,group,status",
  )
}

test "marks that the run doesn't read aren't replaced, but a spreadsheet's table is"
    with scenarios {
  rows = okafors(["Jan", "Jon"])
  report = """
    Entries: 2
    Contradicted evidence: 10 (0 in the old grouping, which breaks 1 mark)

    == Groups to review: 0 ==

    == Close calls: 0 ==

    == Settled groups: 0 ==

    == Old mergers: 1 ==

    Split: [B1] [B2]
      B1  B2  score 95  cut: marked as different people

    == Entries in a group of their own: 2 ==

      B1  Jan  Okafor  M  2021-11-02  Westby  Ada Eze  Chidi Okafor
      B2  Jon  Okafor  M  2021-11-02  Westby  Ada Eze  Chidi Okafor
    """
  with_inputs(rows, marks: "B1,B2", () => {
    write_file("groups.csv", "\u{feff}id,group,status\r\nB1,B1,review\r\nB2,B1,review\r\n")
    expect run_command("births.csv --save marks.csv") == not_a_table("marks.csv")
    expect run_command("births.csv --different marks.csv --save groups.csv") == printed(report)
    expect scenarios.read_file("groups.csv") == "id,group,status\nB1,B1,alone\nB2,B2,alone\n"
  })
}

// A table's header with anything before and after it, and at times with a byte changed or cut off.
fn drawn_file(edit rng: random.Rng) -> List<u8> {
  before: List<Text> = ["", "", "", "\u{feff}", "\u{feff}", "\u{feff}\u{feff}", " ", "\n"]
  after: List<Text> = ["", "\n", "\r\n", "\r", "\r\r\n", " \n", ",note\n", "\nB1,B1,alone\n"]
  var bytes = concat([one_of(edit rng, before), "id,group,status", one_of(edit rng, after)])
  at = rng.below(bytes.size)
  match rng.below(6) {
    0 => bytes[at] = u8(rng.below(256))
    1 => bytes.truncate(one_of(edit rng, [0, 3, at]))
    2 => bytes.append(List.filled_by(rng.below(9000), _ => u8(rng.below(256))))
    else => {}
  }

  bytes
}

test "a file is replaced just when it's empty or has a table's first line" (seed: u64)
    with scenarios {
  var rng = random.new(seed)
  contents = drawn_file(edit rng)
  first_line = contents.utf8_lossy().trim_prefix("\u{feff}").replace("\r\n", "\n").cut('\n').0
  file = one_of(edit rng, ["groups.csv", "link.csv", "/dev/../here/groups.csv"])
  with_sample(() => {
    write_file("groups.csv", contents)
    file_details.make_symlink("groups.csv", "link.csv")
    result = run_command("births.csv --different different.csv --save {file}")
    if contents.is_empty() or first_line == "id,group,status" {
      expect result == CommandResult { stdout: sample_report }
      expect scenarios.read_file("groups.csv") == sample_table
    } else {
      expect result == not_a_table(file)
      expect scenarios.read_file_bytes("groups.csv") == contents
    }
  })
}

test "a file that may be written but not read is left alone" with scenarios {
  contents = each(last_table, "")
  with_sample(() => {
    write_file("groups.csv", contents)
    file_details.set_metadata(io.Folder.open_to_edit("."), "groups.csv", mode: 0o200)
    expect run_command(save_sample) == refusal(
      3,
      "groups.csv can't be saved: the file that's there can't be read: access is denied",
    )
    file_details.set_metadata(io.Folder.open_to_edit("."), "groups.csv", mode: 0o600)
    expect scenarios.read_file("groups.csv") == contents
  })
}

test "no report is printed if the table's folder is missing, and none is made" with scenarios {
  rows = """
    B6,Ella,Moss,F,2019-01-24,Northam,Rosa Vidal,Anton Moss
    B2,Ivan,Petrov,M,2020-12-27,Westby,Ada Kral,Luis Petrov
    """
  with_inputs(rows, () => {
    expect run_command("births.csv --save missing/groups.csv")
      == refusal(3, "missing/groups.csv can't be saved: no such file or folder")
    expect not io.exists("missing")
  })
}

test "a run that's refused for its input saves nothing" with scenarios {
  with_inputs(okafors(["Jan", "Jon"]), marks: "B1,B2", same: "B1,B2", () => {
    expect run_command("births.csv --different marks.csv --same same.csv --save groups.csv")
      == refusal(1, "B1 and B2 are marked as different people, but confirmed as one: B1 = B2")
    expect run_command("groups.csv") == refusal(2, `"groups.csv": no such file or folder`)
  })
}

test "the last table isn't touched if the run stops early" with scenarios {
  (options, exit_code) = each(("--same births.csv", 1), ("--same none.csv", 2), ("", 3))
  if exit_code == 3 { OldFinder.find.answer_next(:malformed) }
  with_sample(() => {
    write_file("groups.csv", last_table)
    expect run_command("{save_sample} {options}").exit_code == exit_code
    expect scenarios.read_file("groups.csv") == last_table
  })
}

test "a disk that fills up leaves the last table, and no report is printed" with scenarios {
  room = each(0, sample_table.size / 2, sample_table.size - 1)
  with_sample(() => {
    write_file("groups.csv", last_table)
    names = io.list_names(".")
    scenarios.main_host().edit_disk(disk => { disk.free_bytes = room })
    expect run_command(save_sample) == refusal(3, "groups.csv can't be saved: the disk is full")
    expect scenarios.read_file("groups.csv") == last_table
    expect io.list_names(".") == names
  })
}

test "a kill, a power cut or a failing disk never leaves half a table" with scenarios {
  has_last_table = each(false, true)
  with_sample(() => {
    if has_last_table { write_file("groups.csv", last_table) }
    scenarios.check_all_or_nothing(save_sample)
  })
}

test "two runs that save to one file leave the whole table of one" with scenarios {
  with_sample(() => scenarios.check_concurrent(save_sample, "births.csv --save groups.csv"))
}
