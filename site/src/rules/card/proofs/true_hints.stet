// What it means for a hint to be true and to be carried out, and why hints lead to the answer. This
// is only for proofs.
import ../../column { Column }
import ../../key { Digit }
import ../../word { Letter }
import ../column_ways { Narrowing, has_a_way, the_answer_is_a_way }
import ../grudge { DeadEnd, Guess, Hint }
import ../sheet { Row, Sheet, the_truth_is_left }
import ./distance_to_solved { doubts, doubts_fall, mistakes, mistakes_fall }

pub spec fn is_true_of(hint: Hint, sheet: Sheet) -> Bool {
  match hint {
    :mistake(row) => sheet.has_mistake_in(row)
    :last_digit(_) | :column(_, _) => sheet.is_sound() and follows(hint, sheet)
    :trial(guess, _) | :long_audit(guess) =>
      sheet.is_sound() and is_open(guess, sheet) and not is_right(guess, sheet)
  }
}

// Whether it's a last digit or a column that follows from what's left, be that right or wrong.
pub spec fn follows(hint: Hint, sheet: Sheet) -> Bool {
  match hint {
    :last_digit(guess) => is_last_digit(guess, sheet)
    :column(column, narrowings) => has_a_way(sheet, column)
      and not narrowings.is_empty()
      and every it in narrowings { column_ways.is_true_of(it, sheet, column) }
    else => false
  }
}

pub spec fn is_last_digit(guess: Guess, sheet: Sheet) -> Bool {
  is_open(guess, sheet) and every digit: Digit {
    if sheet.is_left(:letter(guess.letter), digit) { digit == guess.digit }
  }
}

pub spec fn has_no_last_digit(sheet: Sheet) -> Bool {
  every guess: Guess { not is_last_digit(guess, sheet) }
}

// Whether its letter is blank, and has its digit left.
pub spec fn is_open(guess: Guess, sheet: Sheet) -> Bool {
  spec row = Row.letter(guess.letter)
  sheet.has_row(row) and sheet.written(row) is none and sheet.is_left(row, guess.digit)
}

pub spec fn is_right(guess: Guess, sheet: Sheet) -> Bool {
  guess.digit == sheet.truth(:letter(guess.letter))
}

pub spec fn is_dead_end(dead_end: DeadEnd, sheet: Sheet) -> Bool {
  match dead_end {
    :nothing_left(letter) => sheet.has_row(:letter(letter))
      and every digit: Digit { not sheet.is_left(:letter(letter), digit) }
    :no_way(column) => not has_a_way(sheet, column)
  }
}

pub spec fn is_carried_out(hint: Hint, before: Sheet, after: Sheet) -> Bool {
  identical(after.attempt.puzzle, before.attempt.puzzle) and every row: Row {
    if hint is :mistake(wiped) and wiped == row {
      after.written(row) is none and every value: Digit {
        after.is_struck(row, value) == after.struck_for_good(row).has(value)
      }
    } else {
      after.written(row)
          == (if hint is :last_digit(guess) and row == :letter(guess.letter) {
            some(guess.digit)
          } else {
            before.written(row)
          })
        and every value: Digit {
          after.is_struck(row, value) == (before.is_struck(row, value) or strikes(hint, row, value))
        }
    }
  }
}

spec fn strikes(hint: Hint, row: Row, value: Digit) -> Bool {
  match hint {
    :mistake(_) | :last_digit(_) => false
    :column(_, narrowings) => any it in narrowings { it.row == row and it.unused.has(value) }
    :trial(guess, _) | :long_audit(guess) => row == :letter(guess.letter) and value == guess.digit
  }
}

pub spec fn is_nearer(after: Sheet, before: Sheet) -> Bool {
  mistakes(after) < mistakes(before)
    or (mistakes(after) == mistakes(before) and doubts(after) < doubts(before))
}

pub proof fn what_follows_is_sound(hint: Hint, before: Sheet, after: Sheet) {
  require before.is_sound() and follows(hint, before) and is_carried_out(hint, before, after)
  claim after.is_sound()

  if hint is :last_digit(guess) { the_truth_is_left(before, :letter(guess.letter)) }
  if hint is :column(column, _) { the_answer_is_a_way(before, column) }
  prove every row: Row { not strikes(hint, row, before.truth(row)) }
}

pub proof fn a_dead_end_shows_a_mistake(dead_end: DeadEnd, sheet: Sheet) {
  require sheet.is_sound()
  claim not is_dead_end(dead_end, sheet)

  match dead_end {
    :nothing_left(letter) => if sheet.has_row(:letter(letter)) {
      the_truth_is_left(sheet, :letter(letter))
    }
    :no_way(column) => the_answer_is_a_way(sheet, column)
  }
}

pub proof fn a_wrong_digit_is_left(sheet: Sheet) {
  require sheet.is_sound() and has_no_last_digit(sheet) and not sheet.attempt.is_solved()
  claim any guess: Guess { is_open(guess, sheet) and not is_right(guess, sheet) }

  prove every letter: Letter {
    if sheet.attempt.key.digits[letter] != sheet.attempt.puzzle.answer.digits[letter] {
      any guess: Guess { is_open(guess, sheet) and not is_right(guess, sheet) }
    }
  } by {
    the_truth_is_left(sheet, :letter(letter))
    prove not is_last_digit(Guess { letter, digit: sheet.truth(:letter(letter)) }, sheet)
    prove every digit: Digit {
      if sheet.is_left(:letter(letter), digit) { is_open(Guess { letter, digit }, sheet) }
    }
  }
}

pub proof fn a_column_strikes_only_blank_rows(sheet: Sheet, column: Column, narrowing: Narrowing) {
  require has_a_way(sheet, column) and column_ways.is_true_of(narrowing, sheet, column)
  claim sheet.has_row(narrowing.row) and sheet.written(narrowing.row) is none
}

pub proof fn what_follows_settles_something(hint: Hint, before: Sheet, after: Sheet) {
  require follows(hint, before) and is_carried_out(hint, before, after)
  claim doubts(after) < doubts(before)

  if hint is :last_digit(guess) { doubts_fall(:letter(guess.letter), before, after) }
  if hint is :column(column, narrowings) {
    a_column_strikes_only_blank_rows(before, column, narrowings[0])
    doubts_fall(narrowings[0].row, before, after)
  }
}

pub proof fn a_hint_brings_it_nearer(hint: Hint, before: Sheet, after: Sheet) {
  require is_true_of(hint, before) and is_carried_out(hint, before, after)
  claim is_nearer(after, before)

  if follows(hint, before) {
    what_follows_is_sound(hint, before, after)
    what_follows_settles_something(hint, before, after)
  }

  if hint is :trial(guess, _) | :long_audit(guess) {
    doubts_fall(:letter(guess.letter), before, after)
  }

  prove every row: Row {
    if after.has_mistake_in(row) { before.has_mistake_in(row) }
  }

  if hint is :mistake(row) { prove not after.has_mistake_in(row) }
  mistakes_fall(before, after)
}
