// A card's working sheet: the digits that are written, and the values that are struck out.
import ./attempt { Attempt }
import ./key { Digit }
import ./values { Values, all_digits, both_carries, only }
import ./word { Letter, alphabet_size, longest_word }

// The units are column 0.
pub type Column = Int where 0 <= it < longest_word

pub type Row = letter(Letter) | carry(into: Column)

const most_rows = alphabet_size + longest_word

fn Row.index(self) -> Int {
  match self {
    :letter(letter) => letter
    :carry(into) => alphabet_size + into
  }
}

pub fn Row.values(self) -> Values {
  if self is :letter(_) { all_digits } else { both_carries }
}

pub type Sheet {
  pub readonly attempt: Attempt,
  pub readonly letters: List<Letter>,
  strikes: [Values; most_rows],
}

// Nothing is struck on a new sheet but the leading zeros.
pub fn Sheet.new(take attempt: Attempt) -> Sheet {
  letters = attempt.puzzle.sum.letters()
  Sheet { attempt, letters, strikes: [Values {}; most_rows] }
}

pub fn Sheet.width(self) -> Size { @attempt.puzzle.sum.width() }

// The letters come in the order that they're revealed, and then the carries from the tens
// leftwards.
pub fn Sheet.rows(self) -> List<Row> {
  var rows = @letters.map(letter => Row.letter(letter))
  for column in 1..@width() { rows.push(:carry(column)) }

  rows
}

pub fn Sheet.written(self, row: Row) -> Digit? {
  if row is :letter(letter) { @attempt.key.digits[letter] } else { none }
}

pub fn Sheet.struck_for_good(self, row: Row) -> Values {
  if row is :letter(letter) and @attempt.puzzle.sum.begins_with(letter) {
    only(0)
  } else {
    Values {}
  }
}

pub fn Sheet.struck(self, row: Row) -> Values { @strikes[row.index()].plus(@struck_for_good(row)) }

pub fn Sheet.left(self, row: Row) -> Values {
  if @written(row) is some(digit) { return only(digit) }
  unstruck = row.values().minus(@struck(row))
  if row is :letter(_) { unstruck.minus(@taken()) } else { unstruck }
}

fn Sheet.taken(self) -> Values {
  var taken = Values {}
  for digit, holder in @attempt.key.holders {
    if holder is not none { taken = taken.plus(only(digit)) }
  }

  taken
}

// A value is passed over if the only thing against it is that its letter has another digit.
pub type Standing = left | struck | taken | passed_over

pub fn Sheet.standing(self, row: Row, value: Digit) -> Standing {
  if @left(row).has(value) { return :left }
  if @struck(row).has(value) { return :struck }
  if @attempt.key.holders[value] is not none { :taken } else { :passed_over }
}

pub fn Sheet.may_tap(self, row: Row, value: Digit) -> Bool {
  row.values().minus(@struck_for_good(row)).has(value)
    and @written(row) is none
    and not @attempt.is_solved()
}

pub fn Sheet.tap(edit self, row: Row, value: Digit) {
  if not @may_tap(row, value) { return }
  if @struck(row).has(value) { @restore(row, value) } else { @strike(row, only(value)) }
}

// A digit that's written is never struck.
pub fn Sheet.strike(edit self, row: Row, values: Values) {
  @strikes[row.index()] = @strikes[row.index()].plus(values)
  if @written(row) is some(digit) { @restore(row, digit) }
}

fn Sheet.restore(edit self, row: Row, value: Digit) {
  @strikes[row.index()] = @strikes[row.index()].minus(only(value))
}

pub fn Sheet.write(edit self, letter: Letter, digit: Digit) {
  if not @attempt.may_write(letter, digit) { return }
  @restore(:letter(letter), digit)
  @attempt.write(letter, digit)
}

pub fn Sheet.erase(edit self, letter: Letter) { @attempt.erase(letter) }

pub fn Sheet.reveal_one(edit self) -> Letter? {
  letter = try @attempt.reveal_one()
  if @written(:letter(letter)) is some(digit) { @restore(:letter(letter), digit) }
  letter
}

// Rubs out the row's digit, and restores all that isn't struck for good.
pub fn Sheet.wipe(edit self, row: Row) {
  @strikes[row.index()] = Values {}
  if row is :letter(letter) { @attempt.erase(letter) }
}

// Whether the row has a wrong digit written, or its true value struck.
pub fn Sheet.is_mistaken(self, row: Row) -> Bool {
  truth = @true_value(row)
  if @written(row) is some(digit) { digit != truth } else { @struck(row).has(truth) }
}

fn Sheet.true_value(self, row: Row) -> Digit {
  match row {
    :letter(letter) => @attempt.puzzle.answer.digits[letter] else panic("it's on the card")
    :carry(into) => @attempt.puzzle.carry_into(into)
  }
}
