// A card's working sheet: the digits that are written, and the values that are struck out.
import ../audit/search_steps { carries_are_nought_or_one, owed }
import ../column { Column }
import ../key { Digit }
import ../word { Letter, alphabet_size, longest_word }
import ./attempt { Attempt }
import ./values { Values, all_digits, both_carries, only }

pub type Row = letter(Letter) | carry(into: Column)

pub const most_rows = alphabet_size + longest_word

fn Row.index(self) -> Int {
  match self {
    :letter(letter) => letter
    :carry(into) => alphabet_size + into
  }
}

pub fn Row.values(self) -> Values {
  if self is :letter(_) { all_digits } else { both_carries }
}

pub type Sheet {
  pub readonly attempt: Attempt,
  pub readonly letters: List<Letter>,
  strikes: [Values; most_rows],
}
  claim every letter: Letter { @letters.has(letter) == @attempt.puzzle.sum.uses(letter) }
  // A digit that's written is never struck.
  claim every letter: Letter {
    if @attempt.key.digits[letter] is some(digit) { not @strikes[letter].has(digit) }
  }

pub spec fn Sheet.has_row(self, row: Row) -> Bool {
  match row {
    :letter(letter) => @attempt.puzzle.sum.uses(letter)
    :carry(into) => 0 < into < @attempt.puzzle.sum.width()
  }
}

pub spec fn Sheet.is_struck(self, row: Row, value: Digit) -> Bool {
  @strikes[row.index()].has(value)
    or (value == 0 and row is :letter(letter) and @attempt.puzzle.sum.begins_with(letter))
}

pub spec fn Sheet.is_left(self, row: Row, value: Digit) -> Bool {
  :letter(letter) = row else return value <= 1 and not @is_struck(row, value)
  if @attempt.key.digits[letter] is some(digit) { return value == digit }
  not @is_struck(row, value) and @attempt.key.holders[value] is none
}

// A letter's digit in the answer, or what the answer carries into a column.
pub spec fn Sheet.truth(self, row: Row) -> Digit {
  match row {
    :letter(letter) => @attempt.puzzle.answer.digits[letter] else 0
    :carry(into) => if owed(@attempt.puzzle.sum, @attempt.puzzle.answer, into) == 1 { 1 } else { 0 }
  }
}

pub spec fn Sheet.has_mistake_in(self, row: Row) -> Bool {
  @has_row(row)
    and (@is_struck(row, @truth(row)) or (@written(row) is some(digit) and digit != @truth(row)))
}

pub spec fn Sheet.is_sound(self) -> Bool {
  every row: Row { not @has_mistake_in(row) }
}

pub proof fn the_truth_is_left(sheet: Sheet, row: Row) {
  require sheet.is_sound() and sheet.has_row(row)
  claim sheet.is_left(row, sheet.truth(row))

  if sheet.attempt.key.holders[sheet.truth(row)] is some(holder) {
    prove not sheet.has_mistake_in(:letter(holder))
  }
}

// Nothing is struck on a new sheet but the leading zeros.
pub fn Sheet.new(take attempt: Attempt) -> Sheet {
  claim identical(result.attempt, attempt)
  claim every row: Row {
    every value: Digit {
      result.is_struck(row, value) == result.struck_for_good(row).has(value)
    }
  }

  letters = attempt.puzzle.sum.letters()
  Sheet { attempt, letters, strikes: [Values {}; most_rows] }
}

pub fn Sheet.width(self) -> Size { @attempt.puzzle.sum.width() }

// The letters come in the order that they're revealed, and then the carries from the tens
// leftwards.
pub fn Sheet.rows(self) -> List<Row> {
  claim every row: Row { result.has(row) == @has_row(row) }

  var rows = @letters.map(letter => Row.letter(letter))
  for column in 1..@width() { rows.push(:carry(column)) }

  rows
}

pub fn Sheet.written(self, row: Row) -> Digit? {
  if row is :letter(letter) { @attempt.key.digits[letter] } else { none }
}

pub fn Sheet.struck_for_good(self, row: Row) -> Values {
  if row is :letter(letter) and @attempt.puzzle.sum.begins_with(letter) {
    only(0)
  } else {
    Values {}
  }
}

pub fn Sheet.struck(self, row: Row) -> Values {
  claim every value: Digit { result.has(value) == @is_struck(row, value) }

  @strikes[row.index()].plus(@struck_for_good(row))
}

pub fn Sheet.left(self, row: Row) -> Values {
  claim every value: Digit { result.has(value) == @is_left(row, value) }

  if @written(row) is some(digit) { return only(digit) }
  unstruck = row.values().minus(@struck(row))
  if row is :letter(_) { unstruck.minus(@taken()) } else { unstruck }
}

fn Sheet.taken(self) -> Values {
  claim every digit: Digit {
    result.has(digit) == (@attempt.key.holders[digit] is not none)
  }

  var taken = Values {}
  for digit, holder in @attempt.key.holders {
    if holder is not none { taken = taken.plus(only(digit)) }
  }

  taken
}

// A value is passed over if the only thing against it is that its letter has another digit.
pub type Standing = left | struck | taken | passed_over

pub fn Sheet.standing(self, row: Row, value: Digit) -> Standing {
  if @left(row).has(value) { return :left }
  if @struck(row).has(value) { return :struck }
  if @attempt.key.holders[value] is not none { :taken } else { :passed_over }
}

pub fn Sheet.may_tap(self, row: Row, value: Digit) -> Bool {
  row.values().minus(@struck_for_good(row)).has(value)
    and @written(row) is none
    and not @attempt.is_solved()
}

pub fn Sheet.tap(edit self, row: Row, value: Digit) {
  if not @may_tap(row, value) { return }
  if @struck(row).has(value) { @restore(row, value) } else { @strike(row, only(value)) }
}

pub fn Sheet.strike(edit self, row: Row, values: Values) {
  claim identical(@attempt, old @attempt) and @letters == old @letters
  claim every other: Row {
    every value: Digit {
      @is_struck(other, value)
        == ((old self).is_struck(other, value)
          or (other == row and values.has(value) and @written(row) != some(value)))
    }
  }

  struck = if @written(row) is some(digit) { values.minus(only(digit)) } else { values }
  @strikes[row.index()] = @strikes[row.index()].plus(struck)
}

fn Sheet.restore(edit self, row: Row, value: Digit) {
  @strikes[row.index()] = @strikes[row.index()].minus(only(value))
}

pub fn Sheet.write(edit self, letter: Letter, digit: Digit) {
  claim identical(@attempt.puzzle, old @attempt.puzzle)

  // Writing a digit that's left disturbs nothing else.
  claim if (old self).has_row(:letter(letter)) and (old self).is_left(:letter(letter), digit) {
    every row: Row {
      @written(row) == (if row == :letter(letter) { some(digit) } else { (old self).written(row) })
        and every value: Digit { @is_struck(row, value) == (old self).is_struck(row, value) }
    }
  }

  if not @attempt.may_write(letter, digit) { return }
  @restore(:letter(letter), digit)
  @attempt.write(letter, digit)
}

pub fn Sheet.erase(edit self, letter: Letter) { @attempt.erase(letter) }

pub fn Sheet.reveal_one(edit self) -> Letter? {
  letter = try @attempt.reveal_one()
  if @attempt.key.digits[letter] is some(digit) {
    @strikes[letter] = @strikes[letter].minus(only(digit))
  }

  letter
}

// Rubs out the row's digit, and restores all that isn't struck for good.
pub fn Sheet.wipe(edit self, row: Row) {
  claim identical(@attempt.puzzle, old @attempt.puzzle)
  claim @written(row) is none
  claim every value: Digit { @is_struck(row, value) == @struck_for_good(row).has(value) }
  claim every other: Row {
    if other != row {
      @written(other) == (old self).written(other) and every value: Digit {
        @is_struck(other, value) == (old self).is_struck(other, value)
      }
    }
  }

  @strikes[row.index()] = Values {}
  if row is :letter(letter) { @attempt.erase(letter) }
}

// Whether the row has a wrong digit written, or its true value struck.
pub fn Sheet.is_mistaken(self, row: Row) -> Bool {
  proved require @has_row(row)
  claim result == @has_mistake_in(row)

  value = @true_value(row)
  if @written(row) is some(digit) { digit != value } else { @struck(row).has(value) }
}

fn Sheet.true_value(self, row: Row) -> Digit {
  proved require @has_row(row)
  claim result == @truth(row)

  proof if row is :carry(into) {
    carries_are_nought_or_one(@attempt.puzzle.sum, @attempt.puzzle.answer, into)
  }

  match row {
    :letter(letter) => @attempt.puzzle.answer.digits[letter] else panic("it's on the card")
    :carry(into) => @attempt.puzzle.carry_into(into)
  }
}
