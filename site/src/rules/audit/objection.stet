// The faults that can be seen at a glance, before any column is added.
import ../key { Key }
import ../sum { Sum, solves, value }
import ../word { Letter }

pub type Objection = total_too_short | total_too_long | too_many_letters(count: Int)

pub fn to(sum: Sum) -> Objection? {
  // The player is never put off a sum that could balance, and the dealer never skips one.
  claim every key: Key {
    if solves(key, sum) { result is none }
  } by {
    // Adding two numbers can't lose a digit, or gain more than one.
    size_follows_value(sum.upper.letters, key)
    size_follows_value(sum.lower.letters, key)
    size_follows_value(sum.total.letters, key)
    ten_digits_go_to_ten_letters(sum.letters(), key)
  }

  // The reason that's given is true, and none of these faults is overlooked.
  spec upper = sum.upper.letters.size
  spec lower = sum.lower.letters.size
  spec total = sum.total.letters.size
  claim match result {
    some(:total_too_short) => total < upper or total < lower
    some(:total_too_long) => total > upper + 1 and total > lower + 1
    some(:too_many_letters(count)) => count > 10 and count == sum.letters().size
    none => 0 <= total - max(upper, lower) <= 1 and sum.letters().size <= 10
  }

  longest = max(sum.upper.size(), sum.lower.size())
  if sum.total.size() < longest { return :total_too_short }
  if sum.total.size() > longest + 1 { return :total_too_long }
  count = sum.letters().size
  if count > 10 { :too_many_letters(count) } else { none }
}

// A number that doesn't begin with zero has as many digits as its word has letters.
proof fn size_follows_value(letters: [Letter], key: Key) {
  require letters.size >= 1 and (key.digits[letters[0]] else 0) != 0
  claim 10.power(letters.size - 1) <= value(letters, key) < 10.power(letters.size)

  if letters.size > 1 { size_follows_value(letters[..letters.size - 1], key) }
}

proof fn ten_digits_go_to_ten_letters(letters: [Letter], key: Key) {
  require letters.all_distinct(letter => letter)
  require every letter in letters { key.digits[letter] is not none }
  claim letters.size <= 10

  pigeonhole_in_range(letters, letter => key.digits[letter] else 0, 0, 10)
}
