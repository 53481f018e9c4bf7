// The auditors' working, which says what each letter could still be.
import ../key { Digit, Key }
import ../sum { Sum, solves }
import ../word { Letter }
import ./audit { ColumnTally, leaves_open }
import ./desk { Desk }
import ./slip { is_stacked_on }

pub data PossibleDigits { key letter: Letter, is_reached: Bool, digits: List<Digit> }

// There's a row for each letter on the slip, once that's full.
pub fn rows(desk: Desk) -> List<PossibleDigits> {
  claim if desk.slip.sum() is some(sum) { result.map(row => row.letter) == sum.letters() }

  // No digit of any solution is ever struck out.
  claim every sum: Sum {
    every answer: Key {
      if is_stacked_on(sum, desk.slip) and solves(answer, sum) {
        every row in result { keeps(row, answer) }
      }
    }
  }

  sum = desk.slip.sum() else return []
  var listed = List<PossibleDigits>()
  for letter in sum.letters() {
    listed.push(row_for(letter, sum, desk.hearing?.columns_done else 0, desk.hearing?.latest()))
  }

  listed
}

spec fn keeps(row: PossibleDigits, answer: Key) -> Bool {
  answer.digits[row.letter] is some(digit) and row.digits.has(digit)
}

// `latest` is the last of the columns that are done, if any are.
fn row_for(
  letter: Letter,
  sum: Sum,
  columns_done: Size,
  latest: read ColumnTally?,
) -> PossibleDigits {
  claim result.letter == letter
  claim every answer: Key {
    if sum.uses(letter)
        and solves(answer, sum)
        and (if latest is some(column) { leaves_open(column, columns_done - 1, sum, answer) }) {
      keeps(result, answer)
    }
  }

  is_reached = sum.words().any(it => it.letters[max(0, it.size() - columns_done)..].has(letter))
  var digits = List<Digit>()
  for digit in 0..=9 {
    is_open = if is_reached and latest is some(column) {
      column.allows(letter, digit)
    } else {
      digit != 0 or not sum.begins_with(letter)
    }

    if is_open { digits.push(digit) }
  }

  PossibleDigits { letter, is_reached, digits }
}
