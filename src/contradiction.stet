// Finds where the clerks' confirmations contradict one of their marks.
import graph { Graph }
import ./evidence { Confirmation, Mark, confirmed_sets, parts_marked }

// Of the first mark whose entries are in one confirmed set, returns a shortest chain of
// confirmations from its earlier entry to its later.
pub fn find(entry_count: Size, marks: [Mark], confirmations: [Confirmation]) -> List<Int>? {
  require every mark in marks { mark.second < entry_count }
  require every confirmed in confirmations { confirmed.second < entry_count }

  // **There's a contradiction just when a confirmed set holds both entries of a mark.**
  claim (result is none) == parts_marked(marks, confirmed_sets(entry_count, confirmations))

  sets = confirmed_sets(entry_count, confirmations)
  broken = try marks.first_where(mark => sets.joins(mark.first, mark.second))
  var fellows = List.filled(entry_count, List<Int>())
  for confirmed in confirmations {
    fellows[confirmed.first].push(confirmed.second)
    fellows[confirmed.second].push(confirmed.first)
  }

  chain = Graph.of_lists(fellows).shortest_path(broken.first, entry => entry == broken.second)
  some(chain else panic("a chain joins any two entries of a confirmed set"))
}
