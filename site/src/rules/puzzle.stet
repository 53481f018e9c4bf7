// A sum that has exactly one answer. The only way to get one is from a finished audit.
import ./audit { Audit }
import ./key { Key }
import ./sum { Sum, is_unique, solves }

pub type Puzzle { pub readonly sum: Sum, pub readonly answer: Key }
  claim every key: Key { solves(key, @sum) == (key == @answer) }

pub fn Puzzle.of(audit: Audit) -> Puzzle? {
  claim (result is none) == (audit.verdict() != :exactly_one)
  claim (result is not none) == is_unique(audit.sum)
  claim if result is some(puzzle) { puzzle.sum == audit.sum }

  if audit.answers.size != 1 { return none }
  Puzzle { sum: audit.sum, answer: audit.answers.key_at(0) }
}
