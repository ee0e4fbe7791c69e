// Writes the report for the clerk.
import printf
import unicode
import ./chains { is_chained }
import ./close_calls
import ./evidence {
  Evidence, Mark, Pair, are_pairs_that_count, clumps_of, confirmed_sets, contradicted,
  has_no_repeats, has_pair, is_valid, joins_confirmed, parts_marked,
}
import ./group_table { Row, Status }
import ./grouping { Grouping, is_within }
import ./names { ToldApart, keeps_names_apart }
import ./register { Entry }
import ./weak_confirmations
import ./weak_links

pub data Report {
  entries: [Entry],
  written_marks: [Mark],
  told_apart: ToldApart,
  sets: Grouping,  // the confirmed sets, with every other entry in a set of its own
  evidence: Evidence,
  old_links: List<Pair>,
  old_grouping: Grouping,
  new_grouping: Grouping,
}

// The rules are stated here, where the report is written, so that they hold however it was made.
pub fn Report.text(self) -> Text {
  proved require @evidence.entry_count == @entries.size
  proved require @old_grouping.group_of.size == @entries.size,
    @new_grouping.group_of.size == @entries.size
  proved require every link in @old_links { link.second < @entries.size }
  proved require has_no_repeats(@old_links), is_chained(@old_grouping, @old_links, 0, [])
  proved require every mark in @written_marks { mark.second < @entries.size }
  proved require parts_marked(@written_marks, @new_grouping)

  // **Entries confirmed as one person always share a group, even through a third entry.**
  proved require identical(@sets, confirmed_sets(@entries.size, @evidence.confirmations))
  proved require joins_confirmed(@evidence.confirmations, @new_grouping),
    is_within(@sets, @new_grouping)

  spec clumps = clumps_of(@entries.size, @old_links, @evidence.confirmations)

  // **Two entries never share a group if a mark tells their given names apart in their clump,**
  // unless they're in one confirmed set.
  proved require keeps_names_apart(@entries, clumps, @written_marks, @sets, @new_grouping)

  // A cut link is put down to the names just where they're told apart.
  proved require @told_apart.follows_from(@entries, clumps, @written_marks)

  // The totals are of the pairs that count.
  proved require are_pairs_that_count(@evidence.pairs, @old_links, clumps)
  proved require if is_valid(@written_marks, @evidence.confirmations, @old_grouping) {
    contradicted(@evidence.pairs, @new_grouping) <= contradicted(@evidence.pairs, @old_grouping)
  }

  // **A new group is always part of one clump,** so only a confirmation can make it span old
  // groups.
  proved require if joins_confirmed(@evidence.confirmations, @old_grouping) {
    is_within(@new_grouping, @old_grouping)
  }

  proved require is_within(@new_grouping, clumps)

  @summary()
    + @confirmations_to_check()
    + @groups_to_review()
    + @close_calls()
    + @settled_groups()
    + @old_mergers()
    + @lone_entries()
}

// The same groups, as the rows of a table.
pub fn Report.rows(self) -> List<Row> {
  proved require @new_grouping.group_of.size == @entries.size, @sets.group_of.size == @entries.size
  proved require every b, later in @entries {
    every a in 0..b { @entries[a].id != later.id }
  }

  // **The table has every entry exactly once,** in the register's order.
  claim result.size == @entries.size
  claim every entry, row in result { row.id == @entries[entry].id }

  // **Two entries have the same `group` just when the report puts them in one group.**
  claim every a, a_row in result {
    every b, b_row in result { (a_row.group == b_row.group) == @new_grouping.joins(a, b) }
  }

  // A group is named after its first entry.
  claim every entry, row in result {
    any first in 0..=entry {
      row.group == @entries[first].id
        and @new_grouping.joins(first, entry)
        and every earlier in 0..first { not @new_grouping.joins(earlier, entry) }
    }
  }

  claim every entry, row in result {
    (row.status is :alone)
      == every other in 0..result.size { other == entry or not @new_grouping.joins(entry, other) }
  }

  // **No entry is saved as settled unless it's confirmed with all that share its `group`.**
  claim every a, a_row in result {
    every b, b_row in result {
      if a_row.status is :settled and a_row.group == b_row.group { @sets.joins(a, b) }
    }
  }

  statuses = @new_grouping.groups.map(members => @status(members))
  List.filled_by(@entries.size, entry => {
    group = @new_grouping.group_of[entry]
    first = @new_grouping.groups[group][0]
    Row { id: @entries[entry].id, group: @entries[first].id, status: statuses[group] }
  })
}

// This decides a group's section in the report too, so that the table can't disagree with it.
fn Report.status(self, members: [Size]) -> Status {
  if members.size == 1 {
    :alone
  } else if @is_one_confirmed_set(members) {
    :settled
  } else {
    :review
  }
}

fn Report.is_one_confirmed_set(self, members: [Size]) -> Bool {
  // **No entry escapes review unless it's confirmed with the rest of its group.**
  claim if result {
    every member in members { @sets.joins(members[0], member) }
  }

  members == @sets.groups[@sets.group_of[members[0]]]
}

fn Report.summary(self) -> Text {
  broken = Set.of(@written_marks).count(mark => @old_grouping.joins(mark.first, mark.second))
  missed = Set.of(@evidence.confirmations)
    .count(confirmed => not @old_grouping.joins(confirmed.first, confirmed.second))
  var faults = List<Text>()
  if broken > 0 { faults.push("breaks {broken.with_noun("mark", "marks")}") }
  if missed > 0 {
    faults.push("misses {missed.with_noun("confirmation", "confirmations")}")
  }

  remark = if faults.is_empty() { "" } else { ", which {faults.join(" and ")}" }
  "Entries: {@entries.size}\n"
    + "Contradicted evidence: {@evidence.cost(@new_grouping)}"
    + " ({@evidence.cost(@old_grouping)} in the old grouping{remark})\n"
}

fn Report.confirmations_to_check(self) -> Text {
  // The proof that no weak confirmation is missed needs each to have been scored, and only once.
  proved require has_no_repeats(@evidence.pairs)
  proved require every confirmed in @evidence.confirmations {
    has_pair(@evidence.pairs, confirmed.first, confirmed.second)
  }

  pairs = weak_confirmations.find(@evidence.pairs, @evidence.confirmations)
  if pairs.is_empty() { return "" }
  "\n== Confirmations to check: {pairs.size} ==\n" + @scored_pairs("Confirmation", pairs)
}

fn Report.groups_to_review(self) -> Text {
  groups = @new_grouping.groups.filter(members => @status(members) is :review)
  var text = "\n== Groups to review: {groups.size} ==\n"
  for index, members in groups {
    text.add("\nGroup {index + 1}\n{@entry_lines(members)}")
    for _, set in members.group_by(member => @sets.group_of[member]) {
      if set.size > 1 { text.add("  confirmed: {@id_list(set)}\n") }
    }
  }

  text
}

fn Report.close_calls(self) -> Text {
  calls = close_calls.find(@old_links, @new_grouping, @written_marks, @told_apart)
  "\n== Close calls: {calls.size} ==\n" + @scored_pairs("Close call", calls)
}

fn Report.scored_pairs(self, heading: Str, pairs: [Pair]) -> Text {
  var text = ""
  for index, pair in pairs {
    text.add("\n{heading} {index + 1}: score {pair.score}\n")
    text.add(@entry_lines([pair.first, pair.second]))
  }

  text
}

fn Report.settled_groups(self) -> Text {
  groups = @new_grouping.groups.filter(members => @status(members) is :settled)
  var text = "\n== Settled groups: {groups.size} ==\n"
  if not groups.is_empty() { text.add("\n") }
  for members in groups { text.add("  {@id_list(members)}\n") }
  text
}

fn Report.lone_entries(self) -> Text {
  alone =
    @new_grouping.groups.filter(members => @status(members) is :alone).map(members => members[0])
  var text = "\n== Entries in a group of their own: {alone.size} ==\n"
  if not alone.is_empty() { text.add("\n{@entry_lines(alone)}") }
  text
}

fn Report.old_mergers(self) -> Text {
  written_marks = Set.of(@written_marks)
  weak = weak_links.by_old_group(@old_links, @old_grouping, @new_grouping)
  var text = "\n== Old mergers: {@old_grouping.groups.count(members => members.size > 1)} ==\n"
  for group, members in @old_grouping.groups {
    if members.size == 1 { continue }
    parts = members.group_by(member => @new_grouping.group_of[member]).values()
    outcome = if parts.size == 1 { "Kept" } else { "Split" }
    text.add("\n{outcome}: {parts.map(part => @id_list(part)).join(" ")}\n")

    links = weak[group]
    if links.is_empty() { text.add("  no weak links\n") }
    text.add(aligned_lines(links, link => @link_cells(link, written_marks)))
  }

  text
}

fn Report.id_list(self, members: [Size]) -> Text {
  "[{members.map(member => printf.replace_control_chars(@entries[member].id)).join(", ")}]"
}

fn Report.link_cells(self, link: Pair, written_marks: Set<Mark>) -> List<Text> {
  outcome = link_outcome(
    @sets.joins(link.first, link.second),
    @new_grouping.joins(link.first, link.second),
    written_marks.has(Mark { first: link.first, second: link.second }),
    @told_apart.has(link.first, link.second),
    link.weight() > 0,
  )
  [@entries[link.first].id, @entries[link.second].id, "score {link.score}", outcome]
}

table link_outcome(
  is_confirmed: Bool,
  is_kept: Bool,
  is_marked: Bool,
  is_told_apart: Bool,
  is_evidence_for: Bool,
) -> Str {
  true  | _     | _     | _     | _     => "kept: confirmed as one person"
  false | true  | _     | _     | _     => "weak, but other links hold the group together"
  false | false | true  | _     | _     => "cut: marked as different people"
  false | false | false | true  | _     => "cut: a mark tells these names apart"
  false | false | false | false | true  => "cut: outweighed by other scores or a mark"
  false | false | false | false | false => "cut: not alike enough"
}

fn Report.entry_lines(self, members: [Size]) -> Text {
  aligned_lines(members, member => cells(@entries[member]))
}

fn cells(entry: Entry) -> List<Text> {
  written: List<Text> = [
    entry.id,
    entry.given_name,
    entry.family_name,
    entry.sex,
    entry.birth_date,
    entry.birthplace,
    entry.mother,
    entry.father,
  ]
  written.map(cell => if cell.is_blank() { "-" } else { cell })
}

// A long list is aligned a page at a time, so that one very wide cell doesn't pad every row.
const page_rows = 50

// format_table replaces control characters, so no cell can forge a line or command the terminal.
fn aligned_lines<T>(rows: [T], cells_of: fn(T) -> List<Text>) -> Text {
  var text = ""
  for page in rows.chunks(page_rows) {
    for line in unicode.format_table(page.map(cells_of), []).lines() { text.add("  {line}\n") }
  }

  text
}
