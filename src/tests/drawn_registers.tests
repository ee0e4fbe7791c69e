// Compares whole reports and tables with the model's, first with the real Go code and then with a
// fake that may score and link in any way.
import random
import server/scenarios { run_command, write_file }
import ../evidence { Confirmation, Mark, Pair }
import ../group_table
import ../helpers { header, one_of, printed_groups }
import ../main { with_files }
import ../model { World, all_entries, all_pairs, chain_labels, plain_words }
import ../old_finder { OldAnswer, OldFinder }
import ../pipeline { find_duplicates }
import ../register { Entry, Register }
import ./rows { okafor }

// Some marks may be repeated.
fn drawn_marks(edit rng: random.Rng, size: Size) -> List<(Int, Int)> {
  if size < 2 { return [] }
  pairs = all_pairs(size)
  List.filled_by(one_of(edit rng, [0, 0, 1, 3, 8]), _ => one_of(edit rng, pairs))
}

// Most are of links, as a clerk's would be. None contradicts a mark.
fn with_drawn_confirmations(edit rng: random.Rng, take world: World) -> World {
  size = world.rows.size
  if size < 2 { return world }
  for _ in 0..one_of(edit rng, [1, 2, 4, 12]) {
    is_link = rng.below(3) > 0 and not world.links.is_empty()
    pair = if is_link { one_of(edit rng, world.links) } else { one_of(edit rng, all_pairs(size)) }
    sets = chain_labels(size, world.confirmations + [pair])
    if world.marks.all(((a, b)) => sets[a] != sets[b]) { world.confirmations.push(pair) }
  }

  world
}

// Each row has its two ids in either order.
fn pairs_text(edit rng: random.Rng, pairs: [(Int, Int)]) -> Text {
  rows = pairs.map(((a, b)) => one_of(edit rng, ["E{a},E{b}\n", "E{b},E{a}\n"]))
  "first,second\n" + rows.join("")
}

fn register_text(rows: [List<Text>]) -> Text {
  header + rows.map(row => "{row.join(",")}\n").join("")
}

const given_names: List<Text> = [
  "Jan",
  "Jon",
  "J.",
  "Erik",
  "",
  "JAN",
  " jon ",
  "Jön",
  "JÖN",
  "Jan Erik",
  " ",
  "Jon.",
  "J’an",
  "Jan-Erik",
  "Jo\u{200b}n",
  "?",
]

// Each entry is a copy of an earlier one, with a few cells changed.
fn drawn_rows(edit rng: random.Rng, size: Size) -> List<List<Text>> {
  choices: List<List<Text>> = [
    given_names,
    ["Okafor", "Okafer", "Berg", ""],
    ["M", "F", ""],
    ["2021-11-02", "2021-11-03", "2021-02-11", "2019-05-30", ""],
    ["Westby", "Easton", ""],
    ["Ada Eze", "Ada Ezi", "Ngozi Obi", ""],
    ["Chidi Okafor", "Emeka Okafor", ""],
  ]
  var rows = List<List<Text>>()
  for entry in 0..size {
    var cells = if entry == 0 {
      choices.map(cell => cell[0])
    } else {
      copy rows[rng.below(entry)][1..]
    }

    for _ in 0..rng.below(4) {
      field = rng.below(cells.size)
      cells[field] = one_of(edit rng, choices[field])
    }

    rows.push(["E{entry}"] + cells)
  }

  rows
}

// Whether two rows share a birth date, or two of given name, family name and mother.
fn are_scored(a: [Text], b: [Text]) -> Bool {
  shared = List.filled_by(a.size, column => {
    not plain_words(a[column]).is_empty() and plain_words(a[column]) == plain_words(b[column])
  })

  shared[4] or [1, 2, 6].count(column => shared[column]) >= 2
}

fn drawn_register(edit rng: random.Rng) -> World {
  rows = drawn_rows(edit rng, rng.below(25))
  scored_by_go(edit rng, rows)
}

// Takes only the scores from the Go code, so its links and its groups are checked as well.
fn scored_by_go(edit rng: random.Rng, rows: [List<Text>]) -> World {
  answer = OldFinder.score_all(Register.parse(register_text(rows)).entries)
  :ok(pairs) = answer else panic("the Go code answers")
  var scores = List.filled(rows.size, List.filled(rows.size, 0))
  for pair in pairs { scores[pair.first][pair.second] = pair.score }
  links =
    all_pairs(rows.size).filter(((a, b)) => scores[a][b] >= 65 and are_scored(rows[a], rows[b]))
  World { marks: drawn_marks(edit rng, rows.size), rows, scores, links }
}

fn expect_modeled(edit rng: random.Rng, world: World) {
  marks = pairs_text(edit rng, world.marks)
  confirmations = pairs_text(edit rng, world.confirmations)
  command = "made_up.csv --different marks.csv"
    + if world.confirmations.is_empty() { "" } else { " --same same.csv" }
  with_files([], () => {
    write_file("made_up.csv", register_text(world.rows))
    write_file("marks.csv", marks)
    write_file("same.csv", confirmations)
    result = run_command(command)
    expect result.exit_code == 0
    world.expect_report(result.stdout)
    expect run_command("{command} --save groups.csv") == result
    expect scenarios.read_file("groups.csv") == world.table_for(result.stdout)
  })
}

test "the whole report agrees with the model, on drawn registers" (seed: u64) with scenarios {
  var rng = random.new(seed)
  world = drawn_register(edit rng)
  expect_modeled(edit rng, world)
}

test "the whole report agrees with the model, on drawn registers with confirmations" (seed: u64)
    with scenarios {
  var rng = random.new(seed)
  unconfirmed = drawn_register(edit rng)
  world = with_drawn_confirmations(edit rng, unconfirmed)
  expect_modeled(edit rng, world)
}

// Copies of two twins, and about enough for "J." to join them, with a few other entries.
fn drawn_copies(edit rng: random.Rng) -> List<List<Text>> {
  var names = List.filled(2 + rng.below(4), Text("Jack"))
  names.grow_by(4 + rng.below(5), "Jill")
  names.grow_by(7 + rng.below(6), "J.")
  for _ in 0..one_of(edit rng, [0, 0, 2, 6]) { names.push(one_of(edit rng, given_names)) }
  rng.shuffle(edit names)
  rows = List.filled_by(names.size, entry => "E{entry},{okafor(names[entry])}")
  rows.map(row => row.split(',').map(cell => copy cell))
}

test "the whole report agrees with the model, on drawn registers that are mostly copies" (seed: u64)
    with scenarios {
  var rng = random.new(seed)
  rows = drawn_copies(edit rng)
  var world = scored_by_go(edit rng, rows)
  if rng.below(3) == 0 { world = with_drawn_confirmations(edit rng, world) }
  expect_modeled(edit rng, world)
}

// The other drawn registers have at most eight marks.
test "the whole report agrees with the model, on drawn registers with many marks" (seed: u64)
    with scenarios {
  var rng = random.new(seed)
  size = 2 + rng.below(19)
  rows = if rng.below(2) == 0 { drawn_rows(edit rng, size) } else { drawn_copies(edit rng) }
  var world = scored_by_go(edit rng, rows)
  pairs = all_pairs(rows.size)
  world.marks = List.filled_by(one_of(edit rng, [12, 25, 60, 250]), _ => one_of(edit rng, pairs))
  expect_modeled(edit rng, world)
}

// The office's own module may score and link in any way, and give its pairs in any order.
fn drawn_scores(edit rng: random.Rng) -> World {
  size = rng.below(25)
  var scores = List.filled(size, List.filled(size, 0)), links = List<(Int, Int)>()
  links_per_entry = 1 + rng.below(5)
  for (a, b) in all_pairs(size) {
    scores[a][b] = one_of(edit rng, [0, 64, 65, 75, 79, 80, 84, 85, 85, 86, 86, 90, 95, 100, 100])
    if rng.below(size) < links_per_entry { links.push((a, b)) }
  }

  rng.shuffle(edit links)
  names = List.filled_by(1 + rng.below(6), _ => one_of(edit rng, given_names))
  rows =
    List.filled_by(size, entry => ["E{entry}", one_of(edit rng, names)] + List.filled(6, Text("")))
  World { rows, scores, links, marks: drawn_marks(edit rng, size) }
}

type FakeFinder { world: World }

FakeFinder is OldFinder {
  fn find(self, entries: [Entry]) -> OldFinder.find {
    links = @world.links.map(((a, b)) => Pair { first: a, second: b, score: @world.scores[a][b] })
    :ok(OldAnswer {
      links,
      labels: chain_labels(entries.size, @world.links).map(label => Size(label)),
    })
  }

  fn score_all(self, entries: [Entry]) -> OldFinder.score_all {
    at = entries.map(entry => entry.id.trim_prefix("E").to_int() else panic("ids are numbered"))
    pairs = all_pairs(entries.size).reversed()
    :ok(pairs.map(((a, b)) => Pair { first: a, second: b, score: @world.scores[at[a]][at[b]] }))
  }
}

// This also checks the table against the report.
fn faked_report(world: World) -> Text {
  marks = world.marks.map(((first, second)) => Mark { first, second })
  confirmations = world.confirmations.map(((first, second)) => Confirmation { first, second })
  register = Register.parse(register_text(world.rows))
  findings = with OldFinder = FakeFinder { world } {
    find_duplicates(register, marks, confirmations)
  }

  expect group_table.text(findings.rows) == world.table_for(findings.report)
  findings.report
}

test "the whole report agrees with the model, whatever the old module scores and links" (
  seed: u64,
) {
  var rng = random.new(seed)
  world = drawn_scores(edit rng)
  world.expect_report(faked_report(world))
}

test "the whole report agrees with the model, whatever is scored, linked and confirmed" (
  seed: u64,
) {
  var rng = random.new(seed)
  unconfirmed = drawn_scores(edit rng)
  world = with_drawn_confirmations(edit rng, unconfirmed)
  world.expect_report(faked_report(world))
}

// The fake's scores don't depend on the names, so blanking those only stops the marks from telling
// any apart.
test "a clump in which no names are told apart is divided as if none were anywhere" (seed: u64) {
  var rng = random.new(seed)
  var world = drawn_scores(edit rng)
  if each(false, true) { world = with_drawn_confirmations(edit rng, world) }
  var unnamed = copy world
  for edit row in unnamed.rows { row[1] = "" }

  clumps = world.clump_labels()
  told_in = world.told_apart().map(((a, _)) => clumps[a])
  others = all_entries(clumps.size)
    .filter(entry => not told_in.has(clumps[entry]))
    .map(entry => "E{entry}")
  groups = [world, unnamed].map(each_world => {
    printed_groups(faked_report(each_world)).filter(group => others.has(group[0]))
  })

  expect groups[0] == groups[1]
}
