// A friend's attempt at a puzzle card.
import ../audit/puzzle { Puzzle }
import ../audit/search_steps { carries_are_nought_or_one, goes_on_from, owed }
import ../key { Digit, Key }
import ../sum { solves }
import ../word { Letter, Word }

pub type Attempt { pub readonly puzzle: Puzzle, pub readonly key: Key }
  // Only the sum's own letters have digits, and no number begins with zero.
  claim every letter: Letter { @key.digits[letter] is none or @puzzle.sum.uses(letter) }
  claim every letter: Letter {
    not (@key.digits[letter] == some(0) and @puzzle.sum.begins_with(letter))
  }

pub fn Attempt.new(take puzzle: Puzzle) -> Attempt { Attempt { puzzle, key: Key() } }

pub fn Attempt.may_write(self, letter: Letter, digit: Digit) -> Bool {
  @puzzle.sum.uses(letter) and not (digit == 0 and @puzzle.sum.begins_with(letter))
}

// If another letter has the digit, that letter is left blank.
pub fn Attempt.write(edit self, letter: Letter, digit: Digit) {
  claim if old @may_write(letter, digit) {
    @key.digits[letter] == some(digit)
  } else {
    self == old self
  }

  claim every other: Letter {
    if other != letter and old @key.digits[other] != some(digit) {
      @key.digits[other] == old @key.digits[other]
    }
  }

  claim identical(@puzzle, old @puzzle)

  // A digit that agrees with some fuller key adds to what's written, and disturbs nothing.
  claim every fuller: Key {
    if goes_on_from(fuller, old @key) and fuller.digits[letter] == some(digit) {
      goes_on_from(fuller, @key) and goes_on_from(@key, old @key)
    }
  }

  if not @may_write(letter, digit) { return }
  if @key.holders[digit] is some(holder) { @key.erase(holder) }
  @key.erase(letter)
  @key.give(letter, digit)
}

pub fn Attempt.erase(edit self, letter: Letter) { @key.erase(letter) }

pub fn Attempt.is_solved(self) -> Bool {
  claim result == solves(@key, @puzzle.sum)

  @key == @puzzle.answer
}

// Puts right the first letter that's blank or wrong, working from the units, and returns it.
pub fn Attempt.reveal_one(edit self) -> Letter? {
  claim identical(@puzzle, old @puzzle)
  claim every other: Letter {
    result == some(other)
      or @key.digits[other] is none
      or @key.digits[other] == old @key.digits[other]
  }

  letter = try @puzzle.sum.letters().first_where(it => @key.digits[it] != @puzzle.answer.digits[it])
  @write(letter, try @puzzle.answer.digits[letter])
  letter
}

pub type Mark = open | balances | wrong

// Marks each column, with the units first.
pub fn Attempt.marks(self) -> List<Mark> {
  claim result.size == @puzzle.sum.width()

  // A column is marked once its letters are filled, and gets a tick just if it adds up with a carry
  // that it may be given.
  claim every column, mark in result { mark == @mark_due(column) }

  // Where no digit is missing above the line, from the units on, a mark agrees with plain addition.
  claim every column, mark in result {
    if mark != :open and @plain_carry(column) is some(carry) {
      (mark == :balances) == @adds_up(column, carry)
    }
  } by {
    only_the_plain_carry_may_be_given(self, column)
  }

  // Digits that are right never get a cross.
  claim if @is_right_so_far() { not result.has(:wrong) }

  var marks = List<Mark>(), carries: List<u8> = [0]
  for column in 0..@puzzle.sum.width() {
    invariant every done, mark in marks { mark == @mark_due(done) }
    invariant @may_be_given_just(column, carries)
    invariant if @is_right_so_far() { not marks.has(:wrong) and @has_true_carry(carries, column) }

    proof carries_are_nought_or_one(@puzzle.sum, @puzzle.answer, column + 1)
    carried = @carries_out_of(column, carries)
    is_open = search_steps.blank_letter(@puzzle.sum, column, @key) is not none
    marks.push(if is_open { :open } else if carried.is_empty() { :wrong } else { :balances })
    carries = if carried.is_empty() { @carries_past(column, carries) } else { carried }
  }

  marks
}

spec fn Attempt.mark_due(self, column: Size) -> Mark {
  if @above_line(column) is none or @digit_in(@puzzle.sum.total, column) is none { return :open }
  if any carry in 0..=1 { @may_be_given(column, carry) and @adds_up(column, carry) } {
    :balances
  } else {
    :wrong
  }
}

// Nothing may be carried out of the last column.
spec fn Attempt.adds_up(self, column: Size, carry: Int) -> Bool {
  added = @above_line(column) else return false
  @digit_in(@puzzle.sum.total, column) is some(below)
    and (added + carry == below
      or (added + carry == below + 10 and column + 1 < @puzzle.sum.width()))
}

spec fn Attempt.may_be_given(self, column: Size, carry: Int) -> Bool {
  if column == 0 { return carry == 0 }
  right = column - 1
  added = @above_line(right) else return carry == 0 or carry == 1

  // A ticked column passes on the carry that comes of its adding up.
  for_nothing = @may_be_given(right, 0) and @adds_up(right, 0)
  for_one = @may_be_given(right, 1) and @adds_up(right, 1)
  if for_nothing or for_one {
    return carry == (if for_one { added + 1 } else { added }) / 10
  }

  // Any other goes by its two digits above the line.
  if added >= 10 {
    carry == 1
  } else if added <= 8 {
    carry == 0
  } else {
    @may_be_given(right, carry)
  }
}

spec fn Attempt.may_be_given_just(self, column: Size, carries: [u8]) -> Bool {
  (every carry in carries { carry <= 1 })
    and carries.has(0) == @may_be_given(column, 0)
    and carries.has(1) == @may_be_given(column, 1)
    and not carries.is_empty()
}

// What plain addition carries into a column, unless a digit above the line is blank on the way.
spec fn Attempt.plain_carry(self, column: Size) -> Int? {
  if column == 0 { return 0 }
  ((try @above_line(column - 1)) + (try @plain_carry(column - 1))) / 10
}

proof fn only_the_plain_carry_may_be_given(attempt: Attempt, column: Size) {
  claim if attempt.plain_carry(column) is some(plain) {
    0 <= plain <= 1
      and attempt.may_be_given(column, 0) == (plain == 0)
      and attempt.may_be_given(column, 1) == (plain == 1)
  }

  if column > 0 { only_the_plain_carry_may_be_given(attempt, column - 1) }
}

// The total of a column's two digits above the line, unless one is blank.
spec fn Attempt.above_line(self, column: Size) -> Int? {
  (try @digit_in(@puzzle.sum.upper, column)) + (try @digit_in(@puzzle.sum.lower, column))
}

// A word that's too short to reach the column counts as 0.
spec fn Attempt.digit_in(self, spelled: Word, column: Size) -> Digit? {
  letter = spelled.letter_in(column) else return 0
  @key.digits[letter]
}

spec fn Attempt.is_right_so_far(self) -> Bool { goes_on_from(@puzzle.answer, @key) }

spec fn Attempt.has_true_carry(self, carries: [u8], column: Int) -> Bool {
  require column >= 0

  any carry in carries { carry == owed(@puzzle.sum, @puzzle.answer, column) }
}

fn Attempt.carries_out_of(self, column: Size, carries_in: [u8]) -> List<u8> {
  proved require column < @puzzle.sum.width()
  claim if search_steps.blank_letter(@puzzle.sum, column, @key) is not none {
    result.is_empty()
  } else if @is_right_so_far() and @has_true_carry(carries_in, column) {
    @has_true_carry(result, column + 1)
  }

  claim if @may_be_given_just(column, carries_in) {
    if @mark_due(column) == :balances {
      @may_be_given_just(column + 1, result)
    } else {
      result.is_empty()
    }
  }

  sum = @puzzle.sum
  if search_steps.blank_letter(sum, column, @key) is not none { return [] }
  var carried = List<u8>()
  for at, carry in carries_in {
    invariant if @may_be_given_just(column, carries_in) {
      (every out in carried { out <= 1 and @may_be_given(column + 1, out) })
        and carried.is_empty() == every given in carries_in[..at] { not @adds_up(column, given) }
    }

    carry_out = search_steps.add_column(sum, column, carry, @key) else continue

    // The last column has nowhere to carry to.
    if carry_out == 0 or column + 1 < sum.width() { carried.push(u8(carry_out)) }
  }

  carried
}

// What an open or a wrong column may pass on. It goes by the two digits above the line alone.
fn Attempt.carries_past(self, column: Size, carries_in: [u8]) -> List<u8> {
  claim if @may_be_given_just(column, carries_in) and @mark_due(column) != :balances {
    @may_be_given_just(column + 1, result)
  }

  added = search_steps.addends_in(@puzzle.sum, column, @key) else return [0, 1]
  carries_in.map(carry => u8((added + carry) / 10))
}

// The saved form has a character for each of the sum's letters: its digit, or a dash.
spec fn is_saved_form(text: [u8], letters: [Letter], key: Key) -> Bool {
  text.size == letters.size and every at, letter in letters {
    text[at] == if key.digits[letter] is some(digit) { '0' + digit } else { '-' }
  }
}

pub fn Attempt.text(self) -> Text {
  claim is_saved_form(result, @puzzle.sum.letters(), @key)

  letters = @puzzle.sum.letters()
  var text = Text()
  for letter in letters {
    text.add(if @key.digits[letter] is some(digit) { "{digit}" } else { "-" })
  }

  text
}

pub fn Attempt.read(take puzzle: Puzzle, text: Str) -> Attempt {
  claim result.puzzle == puzzle

  // Each keystroke is saved and read back, so this is what keeps the digits where they were put.
  claim every saved: Attempt {
    if saved.puzzle.sum == puzzle.sum and is_saved_form(text, puzzle.sum.letters(), saved.key) {
      every letter: Letter { result.key.digits[letter] == saved.key.digits[letter] }
    }
  }

  letters = puzzle.sum.letters()
  var attempt = Attempt(puzzle)
  for at, letter in letters {
    invariant every saved: Attempt {
      if saved.puzzle.sum == attempt.puzzle.sum and is_saved_form(text, letters, saved.key) {
        goes_on_from(saved.key, attempt.key) and every done in 0..at {
          attempt.key.digits[letters[done]] == saved.key.digits[letters[done]]
        }
      }
    }

    if text.bytes.get(at) is some(byte) and Digit.of(Int(byte) - '0') is some(digit) {
      attempt.write(letter, digit)
    }
  }

  attempt
}
