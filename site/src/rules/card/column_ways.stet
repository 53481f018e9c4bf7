// The ways that one column can add up, from what's left on a sheet.
import ../audit/search_steps { carries_are_nought_or_one, every_column_adds_up }
import ../column { Column }
import ../key { Digit }
import ../word { Word }
import ./sheet { Row, Sheet, the_truth_is_left }
import ./values { Values, only }

// A column has five places: the upper word's, the lower word's, the total's, the carry in and the
// carry out. A place that has no row counts as 0.
pub fn places_in(sheet: Sheet, column: Column) -> [Row?; 5] {
  claim every place in result {
    if place is some(row) { sheet.has_row(row) }
  }

  sum = sheet.attempt.puzzle.sum
  [
    letter_row(sum.upper, column),
    letter_row(sum.lower, column),
    letter_row(sum.total, column),
    carry_row(sheet, column),
    carry_row(sheet, column + 1),
  ]
}

fn letter_row(spelled: Word, column: Column) -> Row? { :letter(try spelled.letter_in(column)) }

// Nothing is carried into the units or out of the last column.
fn carry_row(sheet: Sheet, into: Int) -> Row? {
  if 0 < into < sheet.width() { :carry(into) } else { none }
}

// A way has a value for each place.
pub spec fn is_way(way: [Digit; 5], sheet: Sheet, column: Column) -> Bool {
  spec places = places_in(sheet, column)
  balances(way, places) and every at in 0..5 { may_hold(sheet, places[at], way[at]) }
}

spec fn may_hold(sheet: Sheet, place: Row?, value: Digit) -> Bool {
  if place is some(row) { sheet.is_left(row, value) } else { value == 0 }
}

// The column adds up, and two of its letters have the same digit just if they're the same letter.
spec fn balances(way: [Digit; 5], places: [Row?; 5]) -> Bool {
  way[0] + way[1] + way[3] == way[2] + 10 * way[4] and way[3] <= 1 and every one in 0..3 {
    every other in 0..3 {
      if places[one] is not none and places[other] is not none {
        (way[one] == way[other]) == (places[one] == places[other])
      }
    }
  }
}

pub spec fn has_a_way(sheet: Sheet, column: Column) -> Bool {
  any way: [Digit; 5] { is_way(way, sheet, column) }
}

// Whether some way of the column gives this value to the row.
pub spec fn is_used(sheet: Sheet, column: Column, row: Row, value: Digit) -> Bool {
  any way: [Digit; 5] {
    is_way(way, sheet, column) and any at in 0..5 {
      places_in(sheet, column)[at] == some(row) and way[at] == value
    }
  }
}

pub proof fn the_answer_is_a_way(sheet: Sheet, column: Column) {
  require sheet.is_sound()
  claim has_a_way(sheet, column)
  claim every at in 0..5 {
    if places_in(sheet, column)[at] is some(row) { is_used(sheet, column, row, sheet.truth(row)) }
  }

  spec puzzle = sheet.attempt.puzzle
  spec places = places_in(sheet, column)
  spec way: [Digit; 5] = [
    truth_in(sheet, places[0]),
    truth_in(sheet, places[1]),
    truth_in(sheet, places[2]),
    truth_in(sheet, places[3]),
    truth_in(sheet, places[4]),
  ]
  every_column_adds_up(puzzle.sum, puzzle.answer, column)
  carries_are_nought_or_one(puzzle.sum, puzzle.answer, column)
  carries_are_nought_or_one(puzzle.sum, puzzle.answer, column + 1)
  prove every at in 0..5 { may_hold(sheet, places[at], way[at]) } by {
    if places[at] is some(row) { the_truth_is_left(sheet, row) }
  }

  prove balances(way, places)
  prove is_way(way, sheet, column)
}

spec fn truth_in(sheet: Sheet, place: Row?) -> Digit {
  if place is some(row) { sheet.truth(row) } else { 0 }
}

fn left_in(sheet: Sheet, place: Row?) -> Values {
  claim every value: Digit { result.has(value) == may_hold(sheet, place, value) }

  if place is some(row) { sheet.left(row) } else { only(0) }
}

// One letter has one digit, and different letters have different digits.
fn agree(one: Row?, its_digit: Digit, other: Row?, other_digit: Digit) -> Bool {
  one is none or other is none or (one == other) == (its_digit == other_digit)
}

spec fn fits(way: [Digit; 5], places: [Row?; 5], left: [Values; 5]) -> Bool {
  balances(way, places) and is_among(way, left)
}

spec fn is_among(way: [Digit; 5], values: [Values; 5]) -> Bool {
  every at in 0..5 { values[at].has(way[at]) }
}

// `used` has the values of the ways that come before `reached`, and only the values of ways.
spec fn has_noted(used: [Values; 5], places: [Row?; 5], left: [Values; 5], reached: Int) -> Bool {
  (every way: [Digit; 5] {
    if fits(way, places, left) and 20 * way[0] + 2 * way[1] + way[3] < reached {
      is_among(way, used)
    }
  })
    and every at in 0..5 {
      every value: Digit {
        if used[at].has(value) {
          any way: [Digit; 5] { fits(way, places, left) and way[at] == value }
        }
      }
    }
}

// For each place, the values that some way has there.
fn values_used(places: [Row?; 5], left: [Values; 5]) -> [Values; 5] {
  claim has_noted(result, places, left, 200)

  var used = [Values {}; 5]
  for upper in 0..10 {
    if not left[0].has(upper) { continue }
    for lower in 0..10 {
      if not left[1].has(lower) or not agree(places[0], upper, places[1], lower) { continue }
      for carry in 0..2 {
        invariant has_noted(used, places, left, 20 * upper + 2 * lower + carry)

        total = (upper + lower + carry) % 10
        carried = (upper + lower + carry) / 10
        if left[2].has(total)
            and left[3].has(carry)
            and left[4].has(carried)
            and agree(places[0], upper, places[2], total)
            and agree(places[1], lower, places[2], total) {
          spec way: [Digit; 5] = [upper, lower, total, carry, carried]
          prove fits(way, places, left)
          used[0] = used[0].plus(only(upper))
          used[1] = used[1].plus(only(lower))
          used[2] = used[2].plus(only(total))
          used[3] = used[3].plus(only(carry))
          used[4] = used[4].plus(only(carried))
        }
      }
    }
  }

  used
}

// What a row had left, parted into the values that a column's ways use and those that they don't.
pub data Narrowing { row: Row, used: Values, unused: Values }

pub spec fn is_true_of(narrowing: Narrowing, sheet: Sheet, column: Column) -> Bool {
  spec row = narrowing.row
  (any at in 0..5 { places_in(sheet, column)[at] == some(row) })
    and (any value: Digit { narrowing.unused.has(value) })
    and every value: Digit {
      narrowing.used.has(value) == is_used(sheet, column, row, value)
        and narrowing.unused.has(value)
          == (sheet.is_left(row, value) and not narrowing.used.has(value))
    }
}

// Lists the rows that have values left that no way uses, or returns none if the column has no way.
pub fn narrowings(sheet: Sheet, column: Column) -> List<Narrowing>? {
  claim (result is not none) == has_a_way(sheet, column)
  claim if result is some(found) {
    every it in found { is_true_of(it, sheet, column) }
  }

  places = places_in(sheet, column)
  var left = [Values {}; 5]
  for at, place in places { left[at] = left_in(sheet, place) }

  used = values_used(places, left)
  prove every way: [Digit; 5] { is_way(way, sheet, column) == fits(way, places, left) }
  if used[0].is_empty() { return none }
  var found = List<Narrowing>()
  for at, place in places {
    row = place else continue
    prove every value: Digit { used[at].has(value) == is_used(sheet, column, row, value) }
    unused = left[at].minus(used[at])
    if not unused.is_empty() and not places[..at].has(place) {
      found.push(Narrowing { row, used: used[at], unused })
    }
  }

  found
}
