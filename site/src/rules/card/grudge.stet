// Mr Grudge's hints. Only a mistake and a long audit look at the answer.
import ../column { Column }
import ../key { Digit }
import ../sum { solves }
import ../word { Letter }
import ./column_ways { Narrowing }
import ./proofs/distance_to_solved { doubts, mistakes }
import ./proofs/true_hints {
  a_column_strikes_only_blank_rows, a_dead_end_shows_a_mistake, a_hint_brings_it_nearer,
  a_wrong_digit_is_left, follows, has_no_last_digit, is_carried_out, is_dead_end, is_last_digit,
  is_nearer, is_open, is_right, is_true_of, what_follows_is_sound, what_follows_settles_something,
}
import ./sheet { Row, Sheet }
import ./values { only }

pub data Guess { letter: Letter, digit: Digit }
pub type DeadEnd = nothing_left(Letter) | no_way(Column)

// The digits that would follow from a guess, in order, and where they would fail.
pub data Refutation { following: List<Guess>, dead_end: DeadEnd }

pub type Hint =
  | mistake(Row)
  | last_digit(Guess)
  | column(Column, List<Narrowing>)
  | trial(Guess, Refutation)
  | long_audit(Guess)

// Takes the first step that applies. A solved card takes none.
pub fn ask(edit sheet: Sheet) -> Hint? {
  claim (result is none) == (old sheet).attempt.is_solved()
  claim if result is none { identical(sheet, old sheet) }

  // His reason is true of the card as it stood, and he does just what he says.
  claim if result is some(hint) {
    is_true_of(hint, old sheet) and is_carried_out(hint, old sheet, sheet)
  }

  // He never strikes out a true value, or writes a wrong digit.
  claim every row: Row {
    if sheet.has_row(row) {
      (if sheet.is_struck(row, sheet.truth(row)) { (old sheet).is_struck(row, sheet.truth(row)) })
        and if sheet.written(row) is some(digit) {
          digit == sheet.truth(row) or (old sheet).written(row) == some(digit)
        }
    }
  }

  // Every hint brings the card nearer to being solved.
  claim never panics
  claim terminates
  claim if result is not none { is_nearer(sheet, old sheet) }

  if sheet.attempt.is_solved() { return none }
  hint = hint_for(sheet)
  carry_out(edit sheet, hint)
  proof if follows(hint, old sheet) { what_follows_is_sound(hint, old sheet, sheet) }
  proof a_hint_brings_it_nearer(hint, old sheet, sheet)
  hint
}

// Nothing calls this. It's here for its claims, which cover whatever is written or struck.
pub fn ask_again_and_again(edit sheet: Sheet) {
  claim never panics
  claim terminates
  claim solves(sheet.attempt.key, (old sheet).attempt.puzzle.sum)

  loop {
    decreases (mistakes(sheet), doubts(sheet))

    if ask(edit sheet) is none { return }
  }
}

fn hint_for(sheet: Sheet) -> Hint {
  proved require not sheet.attempt.is_solved()
  claim is_true_of(result, sheet)

  for row in sheet.rows() {
    if sheet.is_mistaken(row) { return :mistake(row) }
  }

  prove sheet.is_sound()
  deduced = deduce(sheet)
  if deduced is :step(hint) { return hint }
  proof if deduced is :dead_end(dead_end) { a_dead_end_shows_a_mistake(dead_end, sheet) }
  proof a_wrong_digit_is_left(sheet)

  guesses = guesses_for(sheet)
  for guess in guesses {
    if try_out(sheet, guess) is some(refutation) { return :trial(guess, refutation) }
  }

  wrong = guesses.first_where(it => sheet.attempt.puzzle.answer.digits[it.letter] != it.digit)
  :long_audit(wrong else panic("a blank letter has two digits left, and one of them is wrong"))
}

fn carry_out(edit sheet: Sheet, hint: Hint) {
  proved require is_true_of(hint, sheet) or follows(hint, sheet)
  claim is_carried_out(hint, old sheet, sheet)

  match hint {
    :mistake(row) => sheet.wipe(row)
    :last_digit(guess) => sheet.write(guess.letter, guess.digit)
    :column(column, narrowings) => for at, it in narrowings {
      invariant every row: Row {
        every value: Digit {
          sheet.is_struck(row, value)
            == ((old sheet).is_struck(row, value)
              or any done in narrowings[..at] { done.row == row and done.unused.has(value) })
        }
      }

      proof a_column_strikes_only_blank_rows(old sheet, column, it)
      sheet.strike(it.row, it.unused)
    }
    :trial(guess, _) | :long_audit(guess) => sheet.strike(:letter(guess.letter), only(guess.digit))
  }
}

type Deduction = step(Hint) | dead_end(DeadEnd) | stuck

// Looks for a last digit, and then for a column.
fn deduce(sheet: Sheet) -> Deduction {
  claim match result {
    :step(hint) => follows(hint, sheet)
    :dead_end(dead_end) => is_dead_end(dead_end, sheet)
    :stuck => has_no_last_digit(sheet)
  }

  var first: Guess? = none
  for at, letter in sheet.letters {
    invariant if first is some(guess) {
      is_last_digit(guess, sheet)
    } else {
      every guess: Guess {
        if sheet.letters[..at].has(guess.letter) { not is_last_digit(guess, sheet) }
      }
    }

    if sheet.attempt.key.digits[letter] is not none { continue }
    left = sheet.left(:letter(letter))
    if left.is_empty() { return :dead_end(:nothing_left(letter)) }
    if first is none and left.sole() is some(digit) { first = Guess { letter, digit } }
  }

  if first is some(guess) { return :step(:last_digit(guess)) }
  for column in reverse 0..sheet.width() {
    narrowings = column_ways.narrowings(sheet, column) else return :dead_end(:no_way(column))
    if not narrowings.is_empty() { return :step(:column(column, narrowings)) }
  }

  :stuck
}

// The blank letters with the fewest digits left come first, and each one's digits go upwards.
fn guesses_for(sheet: Sheet) -> List<Guess> {
  claim every guess: Guess { result.has(guess) == is_open(guess, sheet) }

  blanks = sheet.letters.filter(letter => sheet.attempt.key.digits[letter] is none)
  letters = blanks.sorted_by(letter => sheet.left(:letter(letter)).list().size)
  prove every letter: Letter {
    letters.has(letter) == (sheet.letters.has(letter) and sheet.attempt.key.digits[letter] is none)
  }

  var guesses = List<Guess>()
  for at, letter in letters {
    invariant every guess: Guess {
      guesses.has(guess)
        == (letters[..at].has(guess.letter) and sheet.is_left(:letter(guess.letter), guess.digit))
    }

    guesses += guesses_at(sheet, letter)
  }

  guesses
}

fn guesses_at(sheet: Sheet, letter: Letter) -> List<Guess> {
  claim every guess: Guess {
    result.has(guess) == (guess.letter == letter and sheet.is_left(:letter(letter), guess.digit))
  }

  sheet.left(:letter(letter)).list().map(digit => Guess { letter, digit })
}

// Writes the guess on a copy of the sheet, and goes on from there for as long as anything follows.
fn try_out(sheet: Sheet, guess: Guess) -> Refutation? {
  proved require sheet.is_sound() and is_open(guess, sheet)
  claim if result is not none { not is_right(guess, sheet) }

  var scrap = copy sheet, following = List<Guess>()
  scrap.write(guess.letter, guess.digit)
  loop {
    // Nothing false follows from the right digit, so it can't come to a dead end.
    invariant if is_right(guess, sheet) { scrap.is_sound() }
    decreases doubts(scrap)

    match deduce(scrap) {
      :step(hint) => {
        if hint is :last_digit(next) { following.push(next) }
        spec before = scrap
        carry_out(edit scrap, hint)
        proof what_follows_settles_something(hint, before, scrap)
        proof if before.is_sound() { what_follows_is_sound(hint, before, scrap) }
      }
      :dead_end(dead_end) => {
        proof if scrap.is_sound() { a_dead_end_shows_a_mistake(dead_end, scrap) }
        return Refutation { following, dead_end }
      }
      :stuck => return none
    }
  }
}
