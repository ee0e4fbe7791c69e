// A slow, plain model of the report and the table, written from README.md and NOTES.md. It shares
// no code and no constant with the program. The entry at position 3 has the id E3.
import ./helpers { printed_groups }

pub data World {
  rows: List<List<Text>>,   // each entry's cells, with its id first
  scores: List<List<Int>>,  // between each two entries
  links: List<(Int, Int)>,  // each with its earlier entry first, as the marks have
  marks: List<(Int, Int)>,
  confirmations: List<(Int, Int)> = [],
}

pub fn all_entries(size: Size) -> List<Int> { List.filled_by(size, entry => Int(entry)) }

pub fn all_pairs(size: Int) -> List<(Int, Int)> {
  var pairs = List<(Int, Int)>()
  for b in 0..size {
    for a in 0..b { pairs.push((a, b)) }
  }

  pairs
}

// For each entry, the first entry that a chain of these links joins it to.
pub fn chain_labels(size: Size, links: [(Int, Int)]) -> List<Int> {
  var labels = all_entries(size)
  while links.first_where(((a, b)) => labels[a] != labels[b]) is some((a, b)) {
    lower = min(labels[a], labels[b])
    labels[a] = lower
    labels[b] = lower
  }

  labels
}

fn groups_of(labels: [Int]) -> List<List<Int>> {
  all_entries(labels.size).group_by(entry => labels[entry]).values()
}

fn World.old_labels(self) -> List<Int> { chain_labels(@rows.size, @links) }

pub fn World.clump_labels(self) -> List<Int> {
  chain_labels(@rows.size, @links.filter(((a, b)) => @scores[a][b] > 85) + @confirmations)
}

fn World.set_labels(self) -> List<Int> { chain_labels(@rows.size, @confirmations) }

// The runs of letters and numerals in a cell. This knows only those that the tests draw.
pub fn plain_words(cell: Str) -> List<Text> {
  chars = cell.lower_ascii().replace("Ö", "ö").char_list()
  spaced = chars.map(c => if c is 'a'..='z' | '0'..='9' | 'ö' { "{c}" } else { " " }).join("")
  spaced.words().map(word => copy word)
}

// The pairs of entries whose given names a mark tells apart.
pub fn World.told_apart(self) -> List<(Int, Int)> {
  clumps = @clump_labels()
  names = @rows.map(row => plain_words(row[1]).join(""))
  var pairs = List<(Int, Int)>()
  for (a, b) in @marks {
    if clumps[a] != clumps[b] or names[a] == names[b] or names[a] == "" or names[b] == "" {
      continue
    }

    members = all_entries(@rows.size).filter(x => clumps[x] == clumps[a])
    for x in members.filter(member => names[member] == names[a]) {
      for y in members.filter(member => names[member] == names[b]) {
        pairs.push((min(x, y), max(x, y)))
      }
    }
  }

  pairs
}

fn World.contradicted(self, labels: [Int]) -> Int {
  clumps = @clump_labels()
  all_pairs(@rows.size)
    .filter(((a, b)) => clumps[a] == clumps[b] or @links.has((a, b)))
    .sum(
      ((a, b)) => max(
        if labels[a] == labels[b] { 85 - @scores[a][b] } else { @scores[a][b] - 85 },
        0,
      )
    )
}

fn World.marks_broken(self, labels: [Int]) -> Int {
  all_pairs(@rows.size).count(((a, b)) => labels[a] == labels[b] and @marks.has((a, b)))
}

fn World.confirmations_missed(self, labels: [Int]) -> Int {
  all_pairs(@rows.size).count(((a, b)) => labels[a] != labels[b] and @confirmations.has((a, b)))
}

// For these entries alone: the net evidence for the pairs that are joined, and the number of
// groups. Whatever the joined pairs gain isn't contradicted, so higher is better.
fn World.merit(self, members: [Int], labels: [Int]) -> (Int, Int) {
  joined = all_pairs(@rows.size).filter(((a, b)) => members.has(a) and labels[a] == labels[b])
  (joined.sum(((a, b)) => @scores[a][b] - 85), Set.of(members.map(entry => labels[entry])).size)
}

// The highest merit of a division that obeys the marks and the confirmations. There are too many
// divisions of 12 to list, so this finds the best for each subset, as one group and the best for
// the rest. A subset is a number with a bit for each member.
pub fn best_merit(
  members: [Int],
  scores: [List<Int>],
  marks: [(Int, Int)],
  confirmations: [(Int, Int)] = [],
) -> (Int, Int) {
  pairs = all_pairs(members.size)
  confirmed = pairs.filter(((a, b)) => confirmations.has((members[a], members[b])))
  as_one_group: List<Int?> = List.filled_by(1 << members.size, subset => {
    if confirmed.any(((a, b)) => ((subset >> a) & 1) != ((subset >> b) & 1)) { return none }
    var gain = 0
    for (a, b) in pairs {
      if ((subset >> a) & (subset >> b) & 1) == 0 { continue }
      if marks.has((members[a], members[b])) { return none }
      gain += scores[members[a]][members[b]] - 85
    }

    some(gain)
  })

  // A subset that parts a confirmed pair has no division.
  var best: List<(Int, Int)?> = [(0, 0)]
  for subset in 1..as_one_group.size {
    var highest: (Int, Int)? = none, group = subset
    while group > (subset ^ group) {  // This tries each group that has the subset's last member.
      if as_one_group[group] is some(gain)
          and best[subset ^ group] is some((rest_gain, rest_groups)) {
        merit = (gain + rest_gain, rest_groups + 1)
        if merit >= (highest else merit) { highest = merit }
      }

      group = (group - 1) & subset
    }

    best.push(highest)
  }

  best[best.size - 1] else panic("each confirmed set can be a group")
}

// Whether two entries count as one toward the 12. The real module gives identical entries the same
// scores with every other entry, but a fake may not.
fn World.are_copies(self, a: Int, b: Int) -> Bool {
  named = (@marks + @confirmations).flat_map(((first, second)) => [first, second])
  @rows[a][1..] == @rows[b][1..]
    and @scores[a][b] > 85
    and not named.has(a)
    and not named.has(b)
    and all_entries(@rows.size).all(other => {
      other == a
        or other == b
        or @scores[min(a, other)][max(a, other)] == @scores[min(b, other)][max(b, other)]
    })
}

// The highest merit of a division that keeps each of these units whole, and obeys the marks.
fn World.best_merit_of_units(self, units: [List<Int>]) -> (Int, Int) {
  var scores = List.filled(units.size, List.filled(units.size, 85)), marks = List<(Int, Int)>()
  for (x, y) in all_pairs(units.size) {
    between = units[x].flat_map(a => units[y].map(b => (min(a, b), max(a, b))))
    scores[x][y] += between.sum(((a, b)) => @scores[a][b] - 85)
    if between.any(pair => @marks.has(pair)) { marks.push((x, y)) }
  }

  inside = units.sum(unit => all_pairs(unit.size).sum(((a, b)) => @scores[unit[a]][unit[b]] - 85))
  (gain, group_count) = best_merit(all_entries(units.size), scores, marks)
  (inside + gain, group_count)
}

fn World.entry_line(self, entry: Int) -> Text {
  @rows[entry].map(cell => if cell.is_blank() { "-" } else { cell.trim() }).join(" ")
}

fn id_list(members: [Int]) -> Text { "[{members.map(entry => "E{entry}").join(", ")}]" }

fn World.merger_lines(self, members: [Int], labels: [Int]) -> List<Text> {
  parts = groups_of(labels)
    .map(group => group.filter(entry => members.has(entry)))
    .filter(part => not part.is_empty())
    .sorted()
  listed = parts.map(part => id_list(part)).join(" ")
  var lines: List<Text> = [if parts == [members] { "Kept: {listed}" } else { "Split: {listed}" }]

  told_apart = @told_apart()
  sets = @set_labels()
  for (score, a, b) in @links.map(((a, b)) => (@scores[a][b], a, b)).sorted() {
    if not members.has(a) or (labels[a] == labels[b] and score > 85) { continue }
    outcome = if sets[a] == sets[b] {
      "kept: confirmed as one person"
    } else if labels[a] == labels[b] {
      "weak, but other links hold the group together"
    } else if @marks.has((a, b)) {
      "cut: marked as different people"
    } else if told_apart.has((a, b)) {
      "cut: a mark tells these names apart"
    } else if score > 85 {
      "cut: outweighed by other scores or a mark"
    } else {
      "cut: not alike enough"
    }

    lines.push("E{a} E{b} score {score} {outcome}")
  }

  if lines.size == 1 { lines.push("no weak links") }
  lines
}

// The best link between each two groups that make a close call, with the best first.
fn World.close_calls(self, labels: [Int]) -> List<(Int, Int)> {
  groups = groups_of(labels)
  told_apart = @told_apart()
  var calls = List<(Int, Int)>()
  for (x, y) in all_pairs(groups.size) {
    between = groups[x].flat_map(a => groups[y].map(b => (min(a, b), max(a, b))))
    if between.any(pair => @marks.has(pair)) { continue }
    best = between
      .filter(((a, b)) => @links.has((a, b)) and @scores[a][b] >= 80 and not told_apart.has((a, b)))
      .min_by(((a, b)) => (-@scores[a][b], a, b))
    if best is some(link) { calls.push(link) }
  }

  calls.sorted_by(((a, b)) => (-@scores[a][b], a, b))
}

// The report for this new grouping, without its blank lines and padding.
fn World.report_lines(self, labels: [Int]) -> List<Text> {
  old_labels = @old_labels()
  broken = @marks_broken(old_labels)
  missed = @confirmations_missed(old_labels)
  breaks = "breaks {broken} mark{if broken == 1 { "" } else { "s" }}"
  misses = "misses {missed} confirmation{if missed == 1 { "" } else { "s" }}"
  remark: Text = match (broken, missed) {
    (0, 0) => ""
    (_, 0) => ", which {breaks}"
    (0, _) => ", which {misses}"
    else => ", which {breaks} and {misses}"
  }

  var lines: List<Text> = [
    "Entries: {@rows.size}",
    "Contradicted evidence: {@contradicted(labels)}"
      + " ({@contradicted(old_labels)} in the old grouping{remark})",
  ]

  doubtful = all_pairs(@rows.size)
    .filter(((a, b)) => @confirmations.has((a, b)) and @scores[a][b] < 65)
    .sorted_by(((a, b)) => (@scores[a][b], a, b))
  if not doubtful.is_empty() { lines.push("== Confirmations to check: {doubtful.size} ==") }
  for index, (a, b) in doubtful {
    lines += ["Confirmation {index + 1}: score {@scores[a][b]}", @entry_line(a), @entry_line(b)]
  }

  sets = groups_of(@set_labels()).filter(members => members.size > 1)
  to_review = groups_of(labels).filter(members => members.size > 1 and not sets.has(members))
  lines.push("== Groups to review: {to_review.size} ==")
  for index, members in to_review {
    lines.push("Group {index + 1}")
    lines += members.map(entry => @entry_line(entry))
    lines += sets.filter(set => members.has(set[0])).map(set => "confirmed: {id_list(set)}")
  }

  calls = @close_calls(labels)
  lines.push("== Close calls: {calls.size} ==")
  for index, (a, b) in calls {
    lines += ["Close call {index + 1}: score {@scores[a][b]}", @entry_line(a), @entry_line(b)]
  }

  settled = groups_of(labels).filter(members => sets.has(members))
  lines.push("== Settled groups: {settled.size} ==")
  lines += settled.map(members => id_list(members))

  mergers = groups_of(old_labels).filter(members => members.size > 1)
  lines.push("== Old mergers: {mergers.size} ==")
  lines += mergers.flat_map(members => @merger_lines(members, labels))

  alone = groups_of(labels).filter(members => members.size == 1)
  lines.push("== Entries in a group of their own: {alone.size} ==")
  lines + alone.map(members => @entry_line(members[0]))
}

// The model takes the groups from the report, since several groupings may be as good.
fn World.labels_in(self, report: Str) -> List<Int> {
  groups = printed_groups(report)
  List.filled_by(@rows.size, entry => {
    groups.find_where(ids => ids.has("E{entry}")) else panic("the report has every entry")
  })
}

fn unpadded_lines(report: Str) -> List<Text> {
  report.lines().filter(line => line != "").map(line => line.words().list().join(" "))
}

// The table that has to be saved with this report.
pub fn World.table_for(self, report: Str) -> Text {
  lines = unpadded_lines(report)
  groups = groups_of(@labels_in(report))
  var text: Text = "id,group,status\n"
  for entry in 0..@rows.size {
    members = groups.first_where(group => group.has(entry)) else panic("it has a label")
    is_settled = lines.has(id_list(members))
    status = if is_settled { "settled" } else if members == [entry] { "alone" } else { "review" }
    text.add("E{entry},E{members[0]},{status}\n")
  }

  text
}

// Expects the printed groups to keep the rules, and every other word to be what follows from them.
pub fn World.expect_report(self, report: Str) {
  lines = unpadded_lines(report)
  labels = @labels_in(report)
  expect lines == @report_lines(labels)

  sets = @set_labels()
  told_apart = @told_apart().filter(((a, b)) => sets[a] != sets[b])
  fully_marked = World { ..self, marks: @marks + told_apart }
  expect fully_marked.marks_broken(labels) == 0 and @confirmations_missed(labels) == 0
  clumps = @clump_labels()
  expect all_pairs(@rows.size).all(((a, b)) => labels[a] != labels[b] or clumps[a] == clumps[b])
  old_labels = @old_labels()
  is_old_valid = @marks_broken(old_labels) == 0 and @confirmations_missed(old_labels) == 0
  expect not is_old_valid or @contradicted(labels) <= @contradicted(old_labels)
  copies = all_pairs(@rows.size).filter(((a, b)) => @are_copies(a, b))
  unit_of = chain_labels(@rows.size, copies + @confirmations)
  for members in groups_of(clumps) {
    units = members.group_by(member => unit_of[member]).values()
    if members.size <= 12 {
      expect @merit(members, labels)
        == best_merit(members, @scores, fully_marked.marks, @confirmations)
    } else if units.size <= 12 {
      expect @merit(members, labels) == fully_marked.best_merit_of_units(units)
    }
  }
}
