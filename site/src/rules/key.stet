// A key says which digit each letter stands for. It may leave any letter blank.
import ./word { Letter, alphabet_size }

pub type Digit = Int where 0 <= it <= 9

pub type Key {
  pub readonly digits: [Digit?; alphabet_size],
  // The same pairs the other way round, so that a search can see at once if a digit is free.
  pub readonly holders: [Letter?; 10],
}
  claim every letter: Letter {
    every digit: Digit {
      (@digits[letter] == some(digit)) == (@holders[digit] == some(letter))
    }
  }

pub fn Key.new() -> Key { Key { digits: [none; alphabet_size], holders: [none; 10] } }

// Gives a free digit to a blank letter.
pub fn Key.give(edit self, letter: Letter, digit: Digit) {
  require @digits[letter] is none and @holders[digit] is none

  @digits[letter] = digit
  @holders[digit] = letter
}

pub fn Key.erase(edit self, letter: Letter) {
  digit = @digits[letter] else return
  @digits[letter] = none
  @holders[digit] = none
}

pub proof fn different_letters_take_different_digits(key: Key, one: Letter, other: Letter) {
  claim if one != other and key.digits[one] is some(digit) { key.digits[other] != some(digit) }
}
