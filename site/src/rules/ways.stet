// The ways that one column can add up, from what's left on a sheet.
import ./key { Digit }
import ./sheet { Column, Row, Sheet }
import ./values { Values, only }
import ./word { Word }

// A column has five places: the upper word's, the lower word's, the total's, the carry in and the
// carry out. A place that has no row counts as 0.
pub fn places_in(sheet: Sheet, column: Column) -> [Row?; 5] {
  sum = sheet.attempt.puzzle.sum
  [
    letter_row(sum.upper, column),
    letter_row(sum.lower, column),
    letter_row(sum.total, column),
    carry_row(sheet, column),
    carry_row(sheet, column + 1),
  ]
}

fn letter_row(spelled: Word, column: Column) -> Row? { :letter(try spelled.letter_in(column)) }

// Nothing is carried into the units or out of the last column.
fn carry_row(sheet: Sheet, into: Int) -> Row? {
  if 0 < into < sheet.width() { :carry(into) } else { none }
}

fn left_in(sheet: Sheet, place: Row?) -> Values {
  if place is some(row) { sheet.left(row) } else { only(0) }
}

// One letter has one digit, and different letters have different digits.
fn agree(one: Row?, its_digit: Digit, other: Row?, other_digit: Digit) -> Bool {
  one is none or other is none or (one == other) == (its_digit == other_digit)
}

// For each place, the values that some way has there.
fn values_used(places: [Row?; 5], left: [Values; 5]) -> [Values; 5] {
  var used = [Values {}; 5]
  for upper in 0..=9 {
    if not left[0].has(upper) { continue }
    for lower in 0..=9 {
      if not left[1].has(lower) or not agree(places[0], upper, places[1], lower) { continue }
      for carry in 0..=1 {
        total = (upper + lower + carry) % 10
        carried = (upper + lower + carry) / 10
        if left[2].has(total)
            and left[3].has(carry)
            and left[4].has(carried)
            and agree(places[0], upper, places[2], total)
            and agree(places[1], lower, places[2], total) {
          used[0] = used[0].plus(only(upper))
          used[1] = used[1].plus(only(lower))
          used[2] = used[2].plus(only(total))
          used[3] = used[3].plus(only(carry))
          used[4] = used[4].plus(only(carried))
        }
      }
    }
  }

  used
}

// What a row had left, parted into the values that a column's ways use and those that they don't.
pub data Narrowing { row: Row, used: Values, unused: Values }

// Lists the rows that have values left that no way uses, or returns none if the column has no way.
pub fn narrowings(sheet: Sheet, column: Column) -> List<Narrowing>? {
  places = places_in(sheet, column)
  var left = [Values {}; 5]
  for at, place in places { left[at] = left_in(sheet, place) }

  used = values_used(places, left)
  if used[0].is_empty() { return none }
  var found = List<Narrowing>()
  for at, place in places {
    row = place else continue
    unused = left[at].minus(used[at])
    if not unused.is_empty() and not places[..at].has(place) {
      found.push(Narrowing { row, used: used[at], unused })
    }
  }

  found
}
