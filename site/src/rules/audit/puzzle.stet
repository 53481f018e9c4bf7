// A sum that has exactly one answer. The only way to get one is from a finished audit.
import ../key { Digit, Key }
import ../sum { Sum, is_unique, solves }
import ./audit { Audit }
import ./search_steps { carries_are_nought_or_one, owed }

pub type Puzzle { pub readonly sum: Sum, pub readonly answer: Key }
  claim every key: Key { solves(key, @sum) == (key == @answer) }

pub fn Puzzle.of(audit: Audit) -> Puzzle? {
  claim (result is none) == (audit.verdict() != :exactly_one)
  claim (result is not none) == is_unique(audit.sum)
  claim if result is some(puzzle) { puzzle.sum == audit.sum }

  if audit.answers.size != 1 { return none }
  Puzzle { sum: audit.sum, answer: audit.answers.key_at(0) }
}

pub fn Puzzle.carry_into(self, column: Size) -> Digit {
  claim result == owed(@sum, @answer, column)

  proof carries_are_nought_or_one(@sum, @answer, 0)
  var carry = 0
  for right in 0..column {
    invariant carry == owed(@sum, @answer, right) and 0 <= carry <= 1

    carry = search_steps.add_column(@sum, right, carry, @answer) else panic("the answer adds up")
  }

  carry
}
