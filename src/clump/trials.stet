// Gets the local search out of some of the places where it sticks.
part of clump

// A trial costs by the square of the clump's size, so a larger clump gets fewer: this budget
// divided by its size, but never fewer than `min_trials`. Changing either can change a large
// clump's groups.
const trial_budget = 2000
const min_trials = 4

// No single step lets an entry into a group that another entry keeps it out of, even where it'd be
// better for that one to leave. So a trial forces an entry in, and is kept if it ends up better.
fn Clump.after_trials(self, take labels: List<Size>) -> List<Size> {
  claim result.size == (old labels).size

  var rank = @rank(labels), waiting = @blocked_moves(labels)
  for _ in 0..max(trial_budget / @size(), min_trials) {
    blocked = waiting.pop() else break
    trial = @improved(@forced(labels, blocked))
    trial_rank = @rank(trial)
    if trial_rank < rank {
      labels = trial
      rank = trial_rank
      waiting = @blocked_moves(labels)
    }
  }

  labels
}

// A move that has some evidence for it, if the evidence against it is left out.
type BlockedMove { entry: Size, label: Size, evidence_for: Int }

// Each entry's move with the most evidence for it, if it has any. The strongest of them is last.
fn Clump.blocked_moves(self, labels: [Size]) -> List<BlockedMove> {
  var moves = List<BlockedMove>()
  for entry, weights in @weights {
    var evidence_for = List.filled(@size(), 0)
    for other, weight in weights {
      if labels[other] != labels[entry] { evidence_for[labels[other]] += max(weight, 0) }
    }

    label = strongest(evidence_for)
    if evidence_for[label] > 0 {
      moves.push(BlockedMove { entry, label, evidence_for: evidence_for[label] })
    }
  }

  moves.sorted_by(blocked => blocked.evidence_for)
}

// Makes the move, and lets every other entry answer it before this one can move back.
fn Clump.forced(self, take labels: List<Size>, blocked: BlockedMove) -> List<Size> {
  claim result.size == (old labels).size

  labels[blocked.entry] = blocked.label
  for entry in 0..@size() {
    if entry != blocked.entry { @move(edit labels, entry) }
  }

  labels
}
