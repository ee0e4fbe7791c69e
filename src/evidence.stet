// What's known about which entries are the same person.

pub type Score = Int where 0 <= it <= 100

// Two entries, by their positions, and how alike the old module finds them.
pub data Pair { first: Size, second: Size, score: Score } where first < second
