// Finds a good division of a clump of any size, by moving entries and by splitting and merging
// groups. It may miss the best.
part of clump

// Searches from both ends: with all the entries apart, and with all of them together, as the old
// module has them. No step adds to the cost, so the result is at least as good as either.
fn Clump.local_search(self) -> List<Size> {
  from_apart = @improved(List.filled_by(@size(), entry => Size(entry)))
  from_together = @improved(List.filled(@size(), Size(0)))
  if @rank(from_together) < @rank(from_apart) { from_together } else { from_apart }
}

// Takes steps until none helps. Each improves the rank, so this ends.
fn Clump.improved(self, take labels: List<Size>) -> List<Size> {
  claim result.size == (old labels).size

  loop {
    before = copy labels
    for label in 0..@size() { @split(edit labels, label) }
    for entry in 0..@size() { @move(edit labels, entry) }
    for label in 0..@size() { @merge(edit labels, label) }
    if labels == before { return labels }
  }
}

fn members_of(labels: [Size], label: Size) -> List<Size> {
  var members = List<Size>()
  for entry, each_label in labels {
    if each_label == label { members.push(entry) }
  }

  members
}

fn unused_label(labels: [Size]) -> Size {
  var is_used = List.filled(labels.size, false)
  for label in labels { is_used[label] = true }
  is_used.find(false) else panic("a group has two entries, so there are fewer groups than labels")
}

// For each label, the net evidence for joining these entries to the entries that have it.
fn Clump.pulls(self, labels: [Size], entries: [Size]) -> List<Int> {
  var pulls = List.filled(@size(), 0)
  for entry in entries {
    for other, weight in @weights[entry] { pulls[labels[other]] += weight }
  }

  pulls
}

fn strongest(pulls: [Int]) -> Size {
  pulls.find_max_by(pull => pull) else panic("a clump that has an entry has a label")
}

// Moves an entry to the group that pulls it hardest, or to a group of its own if none pulls it.
fn Clump.move(self, edit labels: List<Size>, entry: Size) {
  pulls = @pulls(labels, [entry])
  current = labels[entry]
  best = strongest(pulls)
  if pulls[best] > 0 {
    if pulls[best] > pulls[current] { labels[entry] = best }
  } else if labels.count(label => label == current) > 1 {
    labels[entry] = unused_label(labels)
  }
}

// Merges a group into the other group that pulls it hardest, if any does.
fn Clump.merge(self, edit labels: List<Size>, label: Size) {
  members = members_of(labels, label)
  var pulls = @pulls(labels, members)
  pulls[label] = 0
  best = strongest(pulls)
  if pulls[best] > 0 {
    for member in members { labels[member] = best }
  }
}

// Splits a group around its two least alike entries, unless the evidence is for keeping it whole.
fn Clump.split(self, edit labels: List<Size>, label: Size) {
  members = members_of(labels, label)
  (a, b) = @least_alike(members) else return
  var staying: List<Size> = [a], leaving: List<Size> = [b]
  for member in members {
    if member == a or member == b { continue }
    if @pull(member, leaving) > @pull(member, staying) {
      leaving.push(member)
    } else {
      staying.push(member)
    }
  }

  if leaving.sum(member => @pull(member, staying)) > 0 { return }
  new_label = unused_label(labels)
  for member in leaving { labels[member] = new_label }
}

fn Clump.pull(self, entry: Size, others: [Size]) -> Int {
  others.sum(other => @weights[entry][other])
}

fn Clump.least_alike(self, members: [Size]) -> (Size, Size)? {
  var least: (Size, Size)? = none, lowest = Int.max_value()
  for at, b in members {
    for a in members[..at] {
      if @weights[b][a] < lowest {
        lowest = @weights[b][a]
        least = (a, b)
      }
    }
  }

  least
}
