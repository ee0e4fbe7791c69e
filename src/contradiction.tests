import ./model { all_pairs }

fn chain_of(marked: [(Int, Int)], confirmed: [(Int, Int)]) -> List<Int>? {
  find(
    6,
    marked.map(((first, second)) => Mark { first, second }),
    confirmed.map(((first, second)) => Confirmation { first, second }),
  )
}

test "a mark between two confirmed sets is no contradiction" {
  expect chain_of([(0, 3), (1, 2)], [(0, 1), (2, 3)]) is none
}

test "a pair that's both marked and confirmed is its own chain" {
  expect chain_of([(1, 4)], [(1, 4)]) == [1, 4]
}

test "the chain is for the first mark that's contradicted, and may run against the register" {
  expect chain_of([(0, 1), (2, 3), (2, 5)], [(2, 5), (0, 5), (0, 3)]) == [2, 5, 0, 3]
}

// The fewest confirmations that lead from one entry to the other.
fn distance(from: Int, to: Int, confirmed: [(Int, Int)]) -> Int? {
  var reached: List<Int> = [from]
  for steps in 0..6 {
    if reached.has(to) { return steps }
    reached += confirmed
      .filter(((a, b)) => reached.has(a) != reached.has(b))
      .map(((a, b)) => if reached.has(a) { b } else { a })
  }

  none
}

type PairNumber = Int where 0 <= it < 15

test "a chain is made of confirmations, and none is shorter" (
  marked: PairNumber,
  drawn: [PairNumber; 7],
) {
  pairs = all_pairs(6)
  (first, second) = pairs[marked]
  confirmed = drawn[..].map(number => pairs[number])
  found = chain_of([(first, second)], confirmed)
  expect found.map(chain => chain.size - 1) == distance(first, second, confirmed)
  chain = found else return
  expect chain.first() == first and chain.last() == second
  for at in 1..chain.size {
    expect confirmed.has((min(chain[at - 1], chain[at]), max(chain[at - 1], chain[at])))
  }
}
