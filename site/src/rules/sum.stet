// A sum of words, and what it means for a key to solve one.
import ./key { Digit, Key }
import ./word { Letter, Word, in_capitals }

pub data Sum { upper: Word, lower: Word, total: Word }

// The number that some letters spell.
pub spec fn value(letters: [Letter], key: Key) -> Int {
  if letters.is_empty() { return 0 }
  10 * value(letters[..letters.size - 1], key) + (key.digits[letters[letters.size - 1]] else 0)
}

// This is the whole rule of the game, and every verdict is proved against it. The key gives a digit
// to just the letters of the sum, no number begins with zero, and the numbers add up. A Key can't
// give two letters the same digit.
pub spec fn solves(key: Key, sum: Sum) -> Bool {
  spec (upper, lower, total) = (sum.upper.letters, sum.lower.letters, sum.total.letters)
  (every letter: Letter {
    (key.digits[letter] is not none)
      == (upper.has(letter) or lower.has(letter) or total.has(letter))
  })
    and key.digits[upper[0]] != some(0)
    and key.digits[lower[0]] != some(0)
    and key.digits[total[0]] != some(0)
    and value(upper, key) + value(lower, key) == value(total, key)
}

pub spec fn is_unique(sum: Sum) -> Bool {
  any answer: Key {
    every key: Key { solves(key, sum) == (key == answer) }
  }
}

// Whether the sum has just this many solutions.
pub spec fn has_solutions(sum: Sum, count: Int) -> Bool {
  any answers: Set<Key> {
    answers.size == count and every key: Key { answers.has(key) == solves(key, sum) }
  }
}

// Whether these are one sum, with the two words above the line in either order.
pub spec fn are_alike(one: Sum, other: Sum) -> Bool {
  one == other or (one.lower, one.upper, one.total) == (other.upper, other.lower, other.total)
}

pub proof fn alike_sums_have_the_same_answers(one: Sum, other: Sum) {
  require are_alike(one, other)
  claim every key: Key { solves(key, one) == solves(key, other) }
  claim is_unique(one) == is_unique(other)
}

pub proof fn alike_sums_have_the_same_count(
  one: Sum,
  its_count: Int,
  other: Sum,
  other_count: Int,
) {
  require are_alike(one, other)
    and has_solutions(one, its_count)
    and has_solutions(other, other_count)
  claim its_count == other_count

  alike_sums_have_the_same_answers(one, other)
}

// A sum is saved like "SEND+MORE=MONEY".
pub spec fn written(sum: Sum) -> [u8] {
  in_capitals(sum.upper) + "+" + in_capitals(sum.lower) + "=" + in_capitals(sum.total)
}

pub fn Sum.parse(text: Str) -> Sum? {
  claim if result is some(sum) { text == written(sum) }
  claim every sum: Sum {
    if text == written(sum) { result == some(sum) }
  }

  Sum.parse_with(text, '+', '=')
}

spec fn written_with(sum: Sum, plus: u8, equals: u8) -> [u8] {
  in_capitals(sum.upper) + [plus] + in_capitals(sum.lower) + [equals] + in_capitals(sum.total)
}

// Reads three words in capitals, with these two signs between them.
pub fn Sum.parse_with(text: Str, plus: u8, equals: u8) -> Sum? {
  proved require plus < 'A' and equals < 'A'
  claim if result is some(sum) { text == written_with(sum, plus, equals) }
  claim every sum: Sum {
    if text == written_with(sum, plus, equals) { result == some(sum) }
  }

  (upper, some(rest)) = text.cut(plus) else return none
  (lower, some(total)) = rest.cut(equals) else return none
  Sum { upper: try Word.parse(upper), lower: try Word.parse(lower), total: try Word.parse(total) }
}

pub fn Sum.text(self) -> Text {
  claim result == written(self)

  "{@upper.text()}+{@lower.text()}={@total.text()}"
}

pub fn Sum.spaced(self) -> Text { "{@upper.text()} + {@lower.text()} = {@total.text()}" }

pub fn Sum.width(self) -> Size {
  max(@total.letters.size, max(@upper.letters.size, @lower.letters.size))
}

pub fn Sum.words(self) -> List<Word> { [@upper, @lower, @total] }

// Each letter once, in the order that the audit meets them.
pub fn Sum.letters(self) -> List<Letter> {
  claim result.all_distinct(letter => letter)
  claim every letter: Letter { result.has(letter) == @uses(letter) }

  var met = List<Letter>()
  for column in 0..@width() {
    invariant ends_among(@upper.letters, column, met)
    invariant ends_among(@lower.letters, column, met)
    invariant ends_among(@total.letters, column, met)

    meet(edit met, @upper.letter_in(column))
    meet(edit met, @lower.letter_in(column))
    meet(edit met, @total.letter_in(column))
  }

  met
}

fn meet(edit met: List<Letter>, found: Letter?) {
  if found is some(letter) and not met.has(letter) { met.push(letter) }
}

spec fn ends_among(letters: [Letter], count: Int, met: [Letter]) -> Bool {
  every at in 0..letters.size {
    if at >= letters.size - count { met.has(letters[at]) }
  }
}

// Swapping the two words above the line doesn't make a new sum.
pub fn Sum.is_same_as(self, other: Sum) -> Bool {
  claim result == are_alike(self, other)

  @total == other.total
    and ((@upper == other.upper and @lower == other.lower)
      or (@upper == other.lower and @lower == other.upper))
}

// The only other way that there is to write the same sum.
pub fn Sum.turned_over(self) -> Sum {
  claim every other: Sum { are_alike(self, other) == (other == self or other == result) }

  Sum { upper: @lower, lower: @upper, total: @total }
}

pub fn Sum.uses(self, letter: Letter) -> Bool {
  @upper.letters.has(letter) or @lower.letters.has(letter) or @total.letters.has(letter)
}

// Whether the letter is in one of the first `count` columns from the right.
pub spec fn Sum.meets(self, letter: Letter, count: Int) -> Bool {
  ends_have(@upper.letters, count, letter)
    or ends_have(@lower.letters, count, letter)
    or ends_have(@total.letters, count, letter)
}

spec fn ends_have(letters: [Letter], count: Int, letter: Letter) -> Bool {
  any at in 0..letters.size { at >= letters.size - count and letters[at] == letter }
}

pub fn Sum.begins_with(self, letter: Letter) -> Bool {
  letter == @upper.letters[0] or letter == @lower.letters[0] or letter == @total.letters[0]
}

pub fn Sum.is_solved_by(self, key: Key) -> Bool {
  claim result == solves(key, self)

  for letter in 0..word.alphabet_size {
    if @uses(letter) != (key.digits[letter] is not none) { return false }
  }

  if key.holders[0] is some(nought) and @begins_with(nought) { return false }
  number(@upper, key) + number(@lower, key) == number(@total, key)
}

// The number that a word spells. A blank letter counts as zero.
pub fn number(spelled: Word, key: Key) -> Int {
  claim result == value(spelled.letters, key)

  var so_far = 0
  for letter in spelled.letters { so_far = 10 * so_far + (key.digits[letter] else 0) }

  so_far
}
