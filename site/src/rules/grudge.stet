// Mr Grudge's hints. Only a mistake and a long audit look at the answer.
import ./doubt { doubts, doubts_fall, mistakes, mistakes_fall }
import ./key { Digit }
import ./sheet { Column, Row, Sheet, the_truth_is_left }
import ./sum { solves }
import ./values { only }
import ./ways { Narrowing, has_a_way, the_answer_is_a_way }
import ./word { Letter }

pub data Guess { letter: Letter, digit: Digit }
pub type DeadEnd = nothing_left(Letter) | no_way(Column)

// The digits that would follow from a guess, in order, and where they would fail.
pub data Refutation { following: List<Guess>, dead_end: DeadEnd }

pub type Hint =
  | mistake(Row)
  | last_digit(Guess)
  | column(Column, List<Narrowing>)
  | trial(Guess, Refutation)
  | long_audit(Guess)

// Takes the first step that applies. A solved card takes none.
pub fn ask(edit sheet: Sheet) -> Hint? {
  claim (result is none) == (old sheet).attempt.is_solved()
  claim if result is none { identical(sheet, old sheet) }

  // His reason is true of the card as it stood, and he does just what he says.
  claim if result is some(hint) {
    is_true_of(hint, old sheet) and is_carried_out(hint, old sheet, sheet)
  }

  // He never strikes out a true value, or writes a wrong digit.
  claim every row: Row {
    if sheet.has_row(row) {
      (if sheet.is_struck(row, sheet.truth(row)) { (old sheet).is_struck(row, sheet.truth(row)) })
        and if sheet.written(row) is some(digit) {
          digit == sheet.truth(row) or (old sheet).written(row) == some(digit)
        }
    }
  }

  // Every hint brings the card nearer to being solved.
  claim never panics
  claim terminates
  claim if result is not none { is_nearer(sheet, old sheet) }

  if sheet.attempt.is_solved() { return none }
  hint = hint_for(sheet)
  carry_out(edit sheet, hint)
  proof if follows(hint, old sheet) { what_follows_is_sound(hint, old sheet, sheet) }
  proof a_hint_brings_it_nearer(hint, old sheet, sheet)
  hint
}

// Nothing calls this. It's here for its claims, which cover whatever is written or struck.
pub fn ask_again_and_again(edit sheet: Sheet) {
  claim never panics
  claim terminates
  claim solves(sheet.attempt.key, (old sheet).attempt.puzzle.sum)

  loop {
    decreases (mistakes(sheet), doubts(sheet))

    if ask(edit sheet) is none { return }
  }
}

spec fn is_nearer(after: Sheet, before: Sheet) -> Bool {
  mistakes(after) < mistakes(before)
    or (mistakes(after) == mistakes(before) and doubts(after) < doubts(before))
}

proof fn a_hint_brings_it_nearer(hint: Hint, before: Sheet, after: Sheet) {
  require is_true_of(hint, before) and is_carried_out(hint, before, after)
  claim is_nearer(after, before)

  if follows(hint, before) {
    what_follows_is_sound(hint, before, after)
    what_follows_settles_something(hint, before, after)
  }

  if hint is :trial(guess, _) | :long_audit(guess) {
    doubts_fall(:letter(guess.letter), before, after)
  }

  prove every row: Row {
    if after.has_mistake_in(row) { before.has_mistake_in(row) }
  }

  if hint is :mistake(row) { prove not after.has_mistake_in(row) }
  mistakes_fall(before, after)
}

proof fn what_follows_settles_something(hint: Hint, before: Sheet, after: Sheet) {
  require follows(hint, before) and is_carried_out(hint, before, after)
  claim doubts(after) < doubts(before)

  if hint is :last_digit(guess) { doubts_fall(:letter(guess.letter), before, after) }
  if hint is :column(column, narrowings) {
    a_column_strikes_only_blank_rows(before, column, narrowings[0])
    doubts_fall(narrowings[0].row, before, after)
  }
}

spec fn is_true_of(hint: Hint, sheet: Sheet) -> Bool {
  match hint {
    :mistake(row) => sheet.has_mistake_in(row)
    :last_digit(_) | :column(_, _) => sheet.is_sound() and follows(hint, sheet)
    :trial(guess, _) | :long_audit(guess) =>
      sheet.is_sound() and is_open(guess, sheet) and not is_right(guess, sheet)
  }
}

// Whether it's a last digit or a column that follows from what's left, be that right or wrong.
spec fn follows(hint: Hint, sheet: Sheet) -> Bool {
  match hint {
    :last_digit(guess) => is_last_digit(guess, sheet)
    :column(column, narrowings) => has_a_way(sheet, column)
      and not narrowings.is_empty()
      and every it in narrowings { ways.is_true_of(it, sheet, column) }
    else => false
  }
}

spec fn is_last_digit(guess: Guess, sheet: Sheet) -> Bool {
  is_open(guess, sheet) and every digit: Digit {
    if sheet.is_left(:letter(guess.letter), digit) { digit == guess.digit }
  }
}

// Whether its letter is blank, and has its digit left.
spec fn is_open(guess: Guess, sheet: Sheet) -> Bool {
  spec row = Row.letter(guess.letter)
  sheet.has_row(row) and sheet.written(row) is none and sheet.is_left(row, guess.digit)
}

spec fn is_right(guess: Guess, sheet: Sheet) -> Bool {
  guess.digit == sheet.truth(:letter(guess.letter))
}

spec fn is_carried_out(hint: Hint, before: Sheet, after: Sheet) -> Bool {
  identical(after.attempt.puzzle, before.attempt.puzzle) and every row: Row {
    if hint is :mistake(wiped) and wiped == row {
      after.written(row) is none and every value: Digit {
        after.is_struck(row, value) == after.struck_for_good(row).has(value)
      }
    } else {
      after.written(row)
          == (if hint is :last_digit(guess) and row == :letter(guess.letter) {
            some(guess.digit)
          } else {
            before.written(row)
          })
        and every value: Digit {
          after.is_struck(row, value) == (before.is_struck(row, value) or strikes(hint, row, value))
        }
    }
  }
}

spec fn strikes(hint: Hint, row: Row, value: Digit) -> Bool {
  match hint {
    :mistake(_) | :last_digit(_) => false
    :column(_, narrowings) => any it in narrowings { it.row == row and it.unused.has(value) }
    :trial(guess, _) | :long_audit(guess) => row == :letter(guess.letter) and value == guess.digit
  }
}

proof fn a_column_strikes_only_blank_rows(sheet: Sheet, column: Column, narrowing: Narrowing) {
  require has_a_way(sheet, column) and ways.is_true_of(narrowing, sheet, column)
  claim sheet.has_row(narrowing.row) and sheet.written(narrowing.row) is none
}

proof fn what_follows_is_sound(hint: Hint, before: Sheet, after: Sheet) {
  require before.is_sound() and follows(hint, before) and is_carried_out(hint, before, after)
  claim after.is_sound()

  if hint is :last_digit(guess) { the_truth_is_left(before, :letter(guess.letter)) }
  if hint is :column(column, _) { the_answer_is_a_way(before, column) }
  prove every row: Row { not strikes(hint, row, before.truth(row)) }
}

fn hint_for(sheet: Sheet) -> Hint {
  proved require not sheet.attempt.is_solved()
  claim is_true_of(result, sheet)

  for row in sheet.rows() {
    if sheet.is_mistaken(row) { return :mistake(row) }
  }

  prove sheet.is_sound()
  deduced = deduce(sheet)
  if deduced is :step(hint) { return hint }
  proof if deduced is :dead_end(dead_end) { a_dead_end_shows_a_mistake(dead_end, sheet) }
  proof a_wrong_digit_is_left(sheet)

  guesses = guesses_for(sheet)
  for guess in guesses {
    if try_out(sheet, guess) is some(refutation) { return :trial(guess, refutation) }
  }

  wrong = guesses.first_where(it => sheet.attempt.puzzle.answer.digits[it.letter] != it.digit)
  :long_audit(wrong else panic("a blank letter has two digits left, and one of them is wrong"))
}

fn carry_out(edit sheet: Sheet, hint: Hint) {
  proved require is_true_of(hint, sheet) or follows(hint, sheet)
  claim is_carried_out(hint, old sheet, sheet)

  match hint {
    :mistake(row) => sheet.wipe(row)
    :last_digit(guess) => sheet.write(guess.letter, guess.digit)
    :column(column, narrowings) => for at, it in narrowings {
      invariant every row: Row {
        every value: Digit {
          sheet.is_struck(row, value)
            == ((old sheet).is_struck(row, value)
              or any done in narrowings[..at] { done.row == row and done.unused.has(value) })
        }
      }

      proof a_column_strikes_only_blank_rows(old sheet, column, it)
      sheet.strike(it.row, it.unused)
    }
    :trial(guess, _) | :long_audit(guess) => sheet.strike(:letter(guess.letter), only(guess.digit))
  }
}

type Deduction = step(Hint) | dead_end(DeadEnd) | stuck

spec fn has_no_last_digit(sheet: Sheet) -> Bool {
  every guess: Guess { not is_last_digit(guess, sheet) }
}

proof fn a_wrong_digit_is_left(sheet: Sheet) {
  require sheet.is_sound() and has_no_last_digit(sheet) and not sheet.attempt.is_solved()
  claim any guess: Guess { is_open(guess, sheet) and not is_right(guess, sheet) }

  prove every letter: Letter {
    if sheet.attempt.key.digits[letter] != sheet.attempt.puzzle.answer.digits[letter] {
      any guess: Guess { is_open(guess, sheet) and not is_right(guess, sheet) }
    }
  } by {
    the_truth_is_left(sheet, :letter(letter))
    prove not is_last_digit(Guess { letter, digit: sheet.truth(:letter(letter)) }, sheet)
    prove every digit: Digit {
      if sheet.is_left(:letter(letter), digit) { is_open(Guess { letter, digit }, sheet) }
    }
  }
}

spec fn is_dead_end(dead_end: DeadEnd, sheet: Sheet) -> Bool {
  match dead_end {
    :nothing_left(letter) => sheet.has_row(:letter(letter))
      and every digit: Digit { not sheet.is_left(:letter(letter), digit) }
    :no_way(column) => not has_a_way(sheet, column)
  }
}

proof fn a_dead_end_shows_a_mistake(dead_end: DeadEnd, sheet: Sheet) {
  require sheet.is_sound()
  claim not is_dead_end(dead_end, sheet)

  match dead_end {
    :nothing_left(letter) => if sheet.has_row(:letter(letter)) {
      the_truth_is_left(sheet, :letter(letter))
    }
    :no_way(column) => the_answer_is_a_way(sheet, column)
  }
}

// Looks for a last digit, and then for a column.
fn deduce(sheet: Sheet) -> Deduction {
  claim match result {
    :step(hint) => follows(hint, sheet)
    :dead_end(dead_end) => is_dead_end(dead_end, sheet)
    :stuck => has_no_last_digit(sheet)
  }

  var first: Guess? = none
  for at, letter in sheet.letters {
    invariant if first is some(guess) {
      is_last_digit(guess, sheet)
    } else {
      every guess: Guess {
        if sheet.letters[..at].has(guess.letter) { not is_last_digit(guess, sheet) }
      }
    }

    if sheet.attempt.key.digits[letter] is not none { continue }
    left = sheet.left(:letter(letter))
    if left.is_empty() { return :dead_end(:nothing_left(letter)) }
    if first is none and left.sole() is some(digit) { first = Guess { letter, digit } }
  }

  if first is some(guess) { return :step(:last_digit(guess)) }
  for column in reverse 0..sheet.width() {
    narrowings = ways.narrowings(sheet, column) else return :dead_end(:no_way(column))
    if not narrowings.is_empty() { return :step(:column(column, narrowings)) }
  }

  :stuck
}

// The blank letters with the fewest digits left come first, and each one's digits go upwards.
fn guesses_for(sheet: Sheet) -> List<Guess> {
  claim every guess: Guess { result.has(guess) == is_open(guess, sheet) }

  blanks = sheet.letters.filter(letter => sheet.attempt.key.digits[letter] is none)
  letters = blanks.sorted_by(letter => sheet.left(:letter(letter)).list().size)
  prove every letter: Letter {
    letters.has(letter) == (sheet.letters.has(letter) and sheet.attempt.key.digits[letter] is none)
  }

  var guesses = List<Guess>()
  for at, letter in letters {
    invariant every guess: Guess {
      guesses.has(guess)
        == (letters[..at].has(guess.letter) and sheet.is_left(:letter(guess.letter), guess.digit))
    }

    guesses += guesses_at(sheet, letter)
  }

  guesses
}

fn guesses_at(sheet: Sheet, letter: Letter) -> List<Guess> {
  claim every guess: Guess {
    result.has(guess) == (guess.letter == letter and sheet.is_left(:letter(letter), guess.digit))
  }

  sheet.left(:letter(letter)).list().map(digit => Guess { letter, digit })
}

// Writes the guess on a copy of the sheet, and goes on from there for as long as anything follows.
fn try_out(sheet: Sheet, guess: Guess) -> Refutation? {
  proved require sheet.is_sound() and is_open(guess, sheet)
  claim if result is not none { not is_right(guess, sheet) }

  var scrap = copy sheet, following = List<Guess>()
  scrap.write(guess.letter, guess.digit)
  loop {
    // Nothing false follows from the right digit, so it can't come to a dead end.
    invariant if is_right(guess, sheet) { scrap.is_sound() }
    decreases doubts(scrap)

    match deduce(scrap) {
      :step(hint) => {
        if hint is :last_digit(next) { following.push(next) }
        spec before = scrap
        carry_out(edit scrap, hint)
        proof what_follows_settles_something(hint, before, scrap)
        proof if before.is_sound() { what_follows_is_sound(hint, before, scrap) }
      }
      :dead_end(dead_end) => {
        proof if scrap.is_sound() { a_dead_end_shows_a_mistake(dead_end, scrap) }
        return Refutation { following, dead_end }
      }
      :stuck => return none
    }
  }
}
