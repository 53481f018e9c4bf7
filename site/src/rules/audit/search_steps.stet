// The steps that the audit's search takes. Each claims that it never loses an answer.
import ../key { Digit, Key }
import ../sum { Sum, solves, value }
import ../word { Letter, Word }

// A letter in this column that has no digit yet.
pub fn blank_letter(sum: Sum, column: Size, key: Key) -> Letter? {
  claim if result is some(letter) { sum.uses(letter) and key.digits[letter] is none }

  if sum.upper.letter_in(column) is some(letter) and key.digits[letter] is none { return letter }
  if sum.lower.letter_in(column) is some(letter) and key.digits[letter] is none { return letter }
  if sum.total.letter_in(column) is some(letter) and key.digits[letter] is none { return letter }
  none
}

pub fn may_take(sum: Sum, key: Key, letter: Letter, digit: Digit) -> Bool {
  proved require key.digits[letter] is none
  claim every answer: Key {
    if solves(answer, sum) and goes_on_from(answer, key) and answer.digits[letter] == some(digit) {
      result
    }
  }

  key.holders[digit] is none and not (digit == 0 and sum.begins_with(letter))
}

// Returns what's carried out of a column whose letters all have digits, or none if it doesn't
// balance.
pub fn add_column(sum: Sum, column: Size, carry: Int, key: Key) -> Int? {
  proved require carry >= 0 and blank_letter(sum, column, key) is none
  claim every answer: Key {
    if lies_ahead(answer, sum, column, carry, key) { result == some(owed(sum, answer, column + 1)) }
  } by {
    splits_off_a_digit(sum.upper, answer, column)
    splits_off_a_digit(sum.lower, answer, column)
    splits_off_a_digit(sum.total, answer, column)
  }

  added = digit_in(sum.upper, column, key) + digit_in(sum.lower, column, key) + carry
  if added % 10 == digit_in(sum.total, column, key) { added / 10 } else { none }
}

// The total of a column's digits above the line, or none if one of them is blank.
pub fn addends_in(sum: Sum, column: Size, key: Key) -> Int? {
  if sum.upper.letter_in(column) is some(letter) and key.digits[letter] is none { return none }
  if sum.lower.letter_in(column) is some(letter) and key.digits[letter] is none { return none }
  digit_in(sum.upper, column, key) + digit_in(sum.lower, column, key)
}

// A word that's too short to reach a column adds nothing to it.
fn digit_in(spelled: Word, column: Size, key: Key) -> Digit {
  letter = spelled.letter_in(column) else return 0
  key.digits[letter] else 0
}

// Whether this is an answer that the search has to find, when it has got as far as `column`.
pub spec fn lies_ahead(answer: Key, sum: Sum, column: Size, carry: Int, key: Key) -> Bool {
  solves(answer, sum) and goes_on_from(answer, key) and carry == owed(sum, answer, column)
}

pub spec fn goes_on_from(answer: Key, key: Key) -> Bool {
  every letter: Letter {
    key.digits[letter] is none or key.digits[letter] == answer.digits[letter]
  }
}

// Whether every letter in the first `count` columns has a digit.
pub spec fn is_filled(sum: Sum, key: Key, count: Int) -> Bool {
  ends_filled(sum.upper.letters, key, count)
    and ends_filled(sum.lower.letters, key, count)
    and ends_filled(sum.total.letters, key, count)
}

spec fn ends_filled(letters: [Letter], key: Key, count: Int) -> Bool {
  every at in 0..letters.size {
    if at >= letters.size - count { key.digits[letters[at]] is not none }
  }
}

// What has to be carried into `column` for the rest of the sum to add up.
pub spec fn owed(sum: Sum, key: Key, column: Int) -> Int {
  require column >= 0

  left_part(sum.total, key, column)
    - left_part(sum.upper, key, column)
    - left_part(sum.lower, key, column)
}

// The number that a word spells in `column` and those to its left.
spec fn left_part(spelled: Word, key: Key, column: Int) -> Int {
  require column >= 0

  value(spelled.letters[..max(0, spelled.letters.size - column)], key)
}

proof fn splits_off_a_digit(spelled: Word, key: Key, column: Size) {
  claim left_part(spelled, key, column)
    == 10 * left_part(spelled, key, column + 1) + digit_in(spelled, column, key)
}

pub proof fn carries_are_nought_or_one(sum: Sum, answer: Key, column: Size) {
  require solves(answer, sum)
  claim 0 <= owed(sum, answer, column) <= 1
  claim if column == 0 or column >= sum.width() { owed(sum, answer, column) == 0 }

  if column > 0 { carries_are_nought_or_one(sum, answer, column - 1) }
}

pub proof fn every_column_adds_up(sum: Sum, answer: Key, column: Size) {
  claim digit_in(sum.upper, column, answer)
      + digit_in(sum.lower, column, answer)
      + owed(sum, answer, column)
    == digit_in(sum.total, column, answer) + 10 * owed(sum, answer, column + 1)
}

pub proof fn a_full_key_goes_no_further(sum: Sum, key: Key, count: Int) {
  require count >= sum.width() and is_filled(sum, key, count)
  claim every answer: Key {
    if solves(answer, sum) and goes_on_from(answer, key) { answer == key }
  }
}
