// Counting the members' votes.

// Returns the candidate with the most votes. A tie goes to the one who is listed first.
pub fn winner<T: Equal + Copy>(candidates: [T], votes: [T]) -> T? {
  claim (result is none) == candidates.is_empty()
  claim if result is some(won) {
    candidates.has(won)
      and every other in candidates { votes.count_of(other) <= votes.count_of(won) }
  }

  candidates.max_by(candidate => votes.count(vote => vote == candidate))
}

expect winner([0, 1, 2], [2, 1, 2]) == 2
expect winner([0, 1, 2], [2, 1]) == 1
expect winner([0, 1, 2], []) == 0
expect winner([0, 1], [2, 2, 1]) == 1
