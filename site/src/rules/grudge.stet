// Mr Grudge's hints. Only a mistake and a long audit look at the answer.
import ./key { Digit }
import ./sheet { Column, Row, Sheet }
import ./values { only }
import ./ways { Narrowing }
import ./word { Letter }

pub data Guess { letter: Letter, digit: Digit }
pub type DeadEnd = nothing_left(Letter) | no_way(Column)

// The digits that would follow from a guess, in order, and where they would fail.
pub data Refutation { following: List<Guess>, dead_end: DeadEnd }

pub type Hint =
  | mistake(Row)
  | last_digit(Guess)
  | column(Column, List<Narrowing>)
  | trial(Guess, Refutation)
  | long_audit(Guess)

// Takes the first step that applies. A solved card takes none.
pub fn ask(edit sheet: Sheet) -> Hint? {
  if sheet.attempt.is_solved() { return none }
  hint = hint_for(sheet)
  carry_out(edit sheet, hint)
  hint
}

fn hint_for(sheet: Sheet) -> Hint {
  if sheet.rows().first_where(row => sheet.is_mistaken(row)) is some(row) { return :mistake(row) }
  if deduce(sheet) is :step(hint) { return hint }

  guesses = guesses_for(sheet)
  for guess in guesses {
    if try_out(sheet, guess) is some(refutation) { return :trial(guess, refutation) }
  }

  wrong = guesses.first_where(it => sheet.attempt.puzzle.answer.digits[it.letter] != it.digit)
  :long_audit(wrong else panic("a blank letter has two digits left, and one of them is wrong"))
}

fn carry_out(edit sheet: Sheet, hint: Hint) {
  match hint {
    :mistake(row) => sheet.wipe(row)
    :last_digit(guess) => sheet.write(guess.letter, guess.digit)
    :column(_, narrowings) => for it in narrowings { sheet.strike(it.row, it.unused) }
    :trial(guess, _) | :long_audit(guess) => sheet.strike(:letter(guess.letter), only(guess.digit))
  }
}

type Deduction = step(Hint) | dead_end(DeadEnd) | stuck

// Looks for a last digit, and then for a column.
fn deduce(sheet: Sheet) -> Deduction {
  var first: Guess? = none
  for letter in sheet.letters {
    if sheet.attempt.key.digits[letter] is not none { continue }
    left = sheet.left(:letter(letter))
    if left.is_empty() { return :dead_end(:nothing_left(letter)) }
    if first is none and left.sole() is some(digit) { first = Guess { letter, digit } }
  }

  if first is some(guess) { return :step(:last_digit(guess)) }
  for column in reverse 0..sheet.width() {
    narrowings = ways.narrowings(sheet, column) else return :dead_end(:no_way(column))
    if not narrowings.is_empty() { return :step(:column(column, narrowings)) }
  }

  :stuck
}

// The blank letters with the fewest digits left come first, and each one's digits go upwards.
fn guesses_for(sheet: Sheet) -> List<Guess> {
  blanks = sheet.letters.filter(letter => sheet.attempt.key.digits[letter] is none)
  var guesses = List<Guess>()
  for letter in blanks.sorted_by(letter => sheet.left(:letter(letter)).list().size) {
    for digit in sheet.left(:letter(letter)).list() { guesses.push(Guess { letter, digit }) }
  }

  guesses
}

// Writes the guess on a copy of the sheet, and goes on from there for as long as anything follows.
fn try_out(sheet: Sheet, guess: Guess) -> Refutation? {
  var scrap = copy sheet, following = List<Guess>()
  scrap.write(guess.letter, guess.digit)
  loop {
    match deduce(scrap) {
      :step(hint) => {
        if hint is :last_digit(next) { following.push(next) }
        carry_out(edit scrap, hint)
      }
      :dead_end(dead_end) => return Refutation { following, dead_end }
      :stuck => return none
    }
  }
}
