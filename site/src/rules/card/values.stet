// A set of digits. It's kept as bits, since grading a card goes through thousands of them.
import json { Json }
import ../key { Digit }

pub data Values { bits: u16 = 0 }
pub Values is Json

pub const all_digits = Values { bits: 0b11_1111_1111 }
pub const both_carries = Values { bits: 0b11 }

pub fn only(digit: Digit) -> Values {
  claim every other: Digit { result.has(other) == (other == digit) }

  Values { bits: u16(1) << digit }
}

pub fn Values.has(self, digit: Digit) -> Bool { (@bits >> digit) & 1 == 1 }

pub fn Values.plus(self, other: Values) -> Values {
  claim every digit: Digit { result.has(digit) == (@has(digit) or other.has(digit)) }

  Values { bits: @bits | other.bits }
}

pub fn Values.minus(self, other: Values) -> Values {
  claim every digit: Digit { result.has(digit) == (@has(digit) and not other.has(digit)) }

  Values { bits: @bits & ~other.bits }
}

pub fn Values.is_empty(self) -> Bool {
  claim result == every digit in 0..=9 { not @has(digit) }

  @bits & all_digits.bits == 0
}

// Its digit, if it has just one.
pub fn Values.sole(self) -> Digit? {
  claim every digit in 0..=9 {
    (result == some(digit)) == every other in 0..=9 { @has(other) == (other == digit) }
  }

  digits = @bits & all_digits.bits
  if digits.count_ones() == 1 { digits.trailing_zeros() } else { none }
}

// The lowest comes first.
pub fn Values.list(self) -> List<Digit> {
  claim every digit: Digit { result.has(digit) == @has(digit) }

  var digits = List<Digit>()
  for digit in 0..=9 {
    if @has(digit) { digits.push(digit) }
  }

  digits
}

expect only(9).plus(only(0)).list() == [0, 9]
expect all_digits.minus(both_carries).list() == [2, 3, 4, 5, 6, 7, 8, 9]
expect only(4).minus(only(4)).is_empty() and not only(9).is_empty()
expect only(7).sole() == 7 and both_carries.sole() is none and Values {}.sole() is none
