// The auditors' working, which says what each letter could still be.
import ./audit { Column }
import ./key { Digit }
import ./sum { Sum }
import ./word { Letter }

pub data Row { key letter: Letter, is_reached: Bool, digits: List<Digit> }

// `latest` is the last of the columns that are done, if any are.
pub fn rows(sum: Sum, columns_done: Size, latest: read Column?) -> List<Row> {
  sum.letters().map(letter => {
    is_reached = sum.words().any(it => it.letters[max(0, it.size() - columns_done)..].has(letter))
    var digits = List<Digit>()
    for digit in 0..=9 {
      is_open = if is_reached and latest is some(column) {
        column.allows(letter, digit)
      } else {
        digit != 0 or not sum.begins_with(letter)
      }

      if is_open { digits.push(digit) }
    }

    Row { letter, is_reached, digits }
  })
}
