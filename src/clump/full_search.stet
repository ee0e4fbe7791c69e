// Finds the best division there is, by trying all that could be. That's too slow for a large clump.
part of clump

type Best { rank: (Int, Int), labels: List<Size> }

fn Clump.best_division(self) -> List<Size> {
  claim result.size == @size()
  claim every other: List<Size> {
    if other.size == @size() { @is_as_good(result, other) }
  }

  labels = @local_search()
  var best = Best { rank: @rank(labels), labels }, start = List<Size>()
  @try_all(edit start, 0, 0, edit best)
  best.labels
}

// Tries every way to go on from the labels of the first entries, unless none could beat the best.
// Those labels have this cost among themselves, and are the numbers below `group_count`.
fn Clump.try_all(self, edit labels: List<Size>, cost: Int, group_count: Size, edit best: Best) {
  proved require labels.size <= @size() and cost == @contradicted(labels)
  proved require group_count == count_groups(labels), are_numbered_below(labels, group_count)
  proved require @is_ranked(best)
  claim labels == old labels
  claim @is_ranked(best) and @is_as_good(best.labels, (old best).labels)
  claim every other: List<Size> {
    if other.size == @size() and starts_like(other, labels) { @is_as_good(best.labels, other) }
  }

  // No way to go on can do better than `best_possible`.
  prove every other: List<Size> {
    if other.size == @size() and starts_like(other, labels) {
      @contradicted(other) >= cost and count_groups(other) <= group_count + other.size - labels.size
    }
  } by {
    rest_is_bounded(self, other, labels)
  }

  remaining = @size() - labels.size
  best_possible = (cost, -(group_count + remaining))
  if best_possible >= best.rank { return }
  if remaining == 0 {
    best = Best { rank: best_possible, labels }
    return
  }

  spec start = labels
  for label in 0..group_count + 1 {
    invariant labels == start

    // The best so far is as good as every division that goes on with an earlier label.
    invariant every other: List<Size> {
      if other.size == @size()
          and starts_like(other, start)
          and next_label(other, start, group_count) < label {
        @is_as_good(best.labels, other)
      }
    }

    added = @cost_of_entry(labels, label)
    labels.push(label)
    @try_all(edit labels, cost + added, max(group_count, label + 1), edit best)
    _ = labels.pop()
  }
}
