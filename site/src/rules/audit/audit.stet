// The audit. It works through a sum from the units to the left, trying each free digit for each new
// letter, and drops a way as soon as a column doesn't balance.
import ../key { Digit, Key }
import ../sum { Sum, solves }
import ../word { Letter, alphabet_size }
import ./search_steps { add_column, blank_letter, goes_on_from, is_filled, lies_ahead, may_take }

// What was still possible once a column, and all those to its right, had balanced.
pub type ColumnTally {
  pub readonly ways: Size = 0,
  // For each letter, there's a bit for each digit that it has in one of those ways.
  digits_seen: [u16; alphabet_size] = [0; alphabet_size],
}

pub fn ColumnTally.allows(self, letter: Letter, digit: Digit) -> Bool {
  (@digits_seen[letter] >> digit) & 1 == 1
}

// Whether the column at `at` has a way left, and strikes out none of this answer's digits.
pub spec fn leaves_open(column: ColumnTally, at: Int, sum: Sum, answer: Key) -> Bool {
  column.ways > 0 and every letter: Letter {
    if sum.meets(letter, at + 1) and answer.digits[letter] is some(digit) {
      column.allows(letter, digit)
    }
  }
}

spec fn has_grown(column: ColumnTally, before: ColumnTally) -> Bool {
  column.ways >= before.ways and every letter: Letter {
    every digit: Digit {
      if before.allows(letter, digit) { column.allows(letter, digit) }
    }
  }
}

fn ColumnTally.note(edit self, way: Key) {
  claim @ways == old @ways + 1 and has_grown(self, old self)
  claim every letter: Letter {
    if way.digits[letter] is some(digit) { @allows(letter, digit) }
  }

  @ways += 1
  for digit, holder in way.holders {
    invariant every done in 0..digit {
      if way.holders[done] is some(letter) { @allows(letter, done) }
    }

    if holder is some(letter) { @digits_seen[letter] |= u16(1) << digit }
  }
}

pub type Verdict = no_solution | several | exactly_one

pub type Audit {
  pub readonly sum: Sum,
  pub readonly answers: Set<Key>,
  // The units come first.
  pub readonly columns: List<ColumnTally>,
}
  // The audit has every answer that there is, and nothing else.
  claim every key: Key { @answers.has(key) == solves(key, @sum) }
  // No column rules out an answer, and the ways that are left after the last are the answers.
  claim @columns.size == @sum.width()
  claim every answer in @answers {
    every at, column in @columns { leaves_open(column, at, @sum, answer) }
  }
  claim @columns[@columns.size - 1].ways == @answers.size

pub fn Audit.of(sum: Sum) -> Audit {
  claim result.sum == sum
  claim terminates

  var key = Key(), answers = Set<Key>(), columns = List.filled(sum.width(), ColumnTally {})
  search(sum, 0, 0, edit key, edit answers, edit columns)
  Audit { sum, answers, columns }
}

pub fn Audit.verdict(self) -> Verdict {
  claim (result is :no_solution) == (every key: Key { not solves(key, @sum) })
  claim (result is :several) == (any one: Key {
    any other: Key { one != other and solves(one, @sum) and solves(other, @sum) }
  })

  match @answers.size {
    0 => :no_solution
    1 => :exactly_one
    else => :several
  }
}

// Adds each answer that goes on from `key`, given what's carried into `column`.
fn search(
  sum: Sum,
  column: Size,
  carry: Int,
  edit key: Key,
  edit answers: Set<Key>,
  edit columns: List<ColumnTally>,
) {
  proved require carry >= 0 and is_filled(sum, key, column)
  proved require column < columns.size and columns.size == sum.width()
  proved require every found in answers { not goes_on_from(found, key) }
  decreases (sum.width() - column, key.holders.count(holder => holder is none))
  claim terminates
  claim key == old key
  claim adds_only_answers(sum, key, old answers, answers)
  claim notes_each_one(sum, column, old answers, answers, old columns, columns)
  claim every answer: Key {
    if lies_ahead(answer, sum, column, carry, key) { answers.has(answer) }
  }

  if blank_letter(sum, column, key) is some(letter) {
    for digit in 0..=9 {
      invariant key == old key
      invariant adds_only_answers(sum, key, old answers, answers)
      invariant notes_each_one(sum, column, old answers, answers, old columns, columns)
      invariant every found in answers {
        (old answers).has(found) or (found.digits[letter] else 10) < digit
      }

      invariant every answer: Key {
        if lies_ahead(answer, sum, column, carry, key) and (answer.digits[letter] else -1) < digit {
          answers.has(answer)
        }
      }

      if not may_take(sum, key, letter, digit) { continue }
      key.give(letter, digit)
      search(sum, column, carry, edit key, edit answers, edit columns)
      key.erase(letter)
    }

    return
  }

  carry_out = add_column(sum, column, carry, key) else return
  if column + 1 < sum.width() {
    columns[column].note(key)
    search(sum, column + 1, carry_out, edit key, edit answers, edit columns)
  } else {
    proof search_steps.a_full_key_goes_no_further(sum, key, column + 1)
    if not sum.is_solved_by(key) { return }
    columns[column].note(key)
    answers.add(key)
  }
}

spec fn adds_only_answers(sum: Sum, key: Key, before: Set<Key>, answers: Set<Key>) -> Bool {
  (every found in before { answers.has(found) }) and every found in answers {
    before.has(found) or (solves(found, sum) and goes_on_from(found, key))
  }
}

// Each new answer is left open by the columns from `first` on, and is counted once in the last.
spec fn notes_each_one(
  sum: Sum,
  first: Size,
  answers_before: Set<Key>,
  answers: Set<Key>,
  before: [ColumnTally],
  columns: [ColumnTally],
) -> Bool {
  spec last = columns.size - 1
  last >= 0
    and columns.size == before.size
    and columns[last].ways - before[last].ways == answers.size - answers_before.size
    and (every at, column in columns { has_grown(column, before[at]) })
    and every found in answers {
      answers_before.has(found)
        or every at in first..columns.size { leaves_open(columns[at], at, sum, found) }
    }
}
