// Takes the register and the clerks' answers through every step, to the report and the table.
import ./evidence {
  Confirmation, Evidence, Mark, clumps_of, confirmed_sets, parts_marked, within_old_groups,
}
import ./group_table { Row }
import ./grouping { Grouping }
import ./names { ToldApart, added_marks_keep_the_rules }
import ./old_finder
import ./register { Register }
import ./regroup { regroup }
import ./report { Report }

pub data Findings { report: Text, rows: List<Row> }

// Fails if the old module gives no usable answer.
pub fn find_duplicates(
  births: Register,
  written_marks: [Mark],
  confirmations: [Confirmation],
) -> Findings {
  proved require parts_marked(written_marks, confirmed_sets(births.entries.size, confirmations))

  entries = births.entries
  answer = old_finder.find(entries)
  pairs = old_finder.pairs_to_weigh(entries, answer.links, confirmations)
  told_apart =
    ToldApart(entries, clumps_of(entries.size, answer.links, confirmations), written_marks)
  sets = confirmed_sets(entries.size, confirmations)

  // A grouping is mended in the order of the marks. The clerks' come first, so that those that are
  // added for one clump can't change how another is divided.
  all_marks = written_marks + told_apart.marks_among(pairs, sets)
  evidence = Evidence { entry_count: entries.size, pairs, all_marks, confirmations }
  old_grouping = Grouping.of(answer.labels)
  new_grouping = regroup(evidence, old_grouping)
  proof within_old_groups(evidence, answer.links, old_grouping, new_grouping)
  proof added_marks_keep_the_rules(
    told_apart, entries, answer.links, written_marks, evidence, old_grouping, new_grouping,
  )
  report = Report {
    entries,
    written_marks,
    told_apart,
    sets,
    evidence,
    old_links: answer.links,
    old_grouping,
    new_grouping,
  }

  Findings { report: report.text(), rows: report.rows() }
}
