// How far a sheet is from solved. This is only for proofs: that a trial ends, and that hints do.
import ../../key { Digit }
import ../../word { alphabet_size }
import ../sheet { Row, Sheet, most_rows }

spec fn row_at(at: Int) -> Row {
  require 0 <= at < most_rows

  if at < alphabet_size { :letter(at) } else { :carry(at - alphabet_size) }
}

spec fn position_of(row: Row) -> Int {
  claim 0 <= result < most_rows and row_at(result) == row

  match row {
    :letter(letter) => letter
    :carry(into) => alphabet_size + into
  }
}

// The number of rows that have a mistake.
pub spec fn mistakes(sheet: Sheet) -> Int { mistakes_in(sheet, most_rows) }

spec fn mistakes_in(sheet: Sheet, rows: Int) -> Int {
  require rows <= most_rows
  claim result >= 0

  if rows <= 0 {
    0
  } else {
    mistakes_in(sheet, rows - 1) + Int(sheet.has_mistake_in(row_at(rows - 1)))
  }
}

// The number of rows that are blank, and of values that aren't struck.
pub spec fn doubts(sheet: Sheet) -> Int { doubts_in(sheet, most_rows) }

spec fn doubts_in(sheet: Sheet, rows: Int) -> Int {
  require rows <= most_rows
  claim result >= 0

  if rows <= 0 { return 0 }
  spec row = row_at(rows - 1)
  doubts_in(sheet, rows - 1) + Int(sheet.written(row) is none) + unstruck(sheet, row, 10)
}

spec fn unstruck(sheet: Sheet, row: Row, values: Int) -> Int {
  require values <= 10
  claim result >= 0

  if values <= 0 {
    0
  } else {
    unstruck(sheet, row, values - 1) + Int(not sheet.is_struck(row, values - 1))
  }
}

pub spec fn undoes_nothing(before: Sheet, after: Sheet) -> Bool {
  every row: Row {
    (if before.written(row) is not none { after.written(row) is not none }) and every value: Digit {
      if before.is_struck(row, value) { after.is_struck(row, value) }
    }
  }
}

pub spec fn adds_to(row: Row, before: Sheet, after: Sheet) -> Bool {
  (before.written(row) is none and after.written(row) is not none) or any value: Digit {
    after.is_struck(row, value) and not before.is_struck(row, value)
  }
}

pub proof fn doubts_fall(row: Row, before: Sheet, after: Sheet) {
  require undoes_nothing(before, after) and adds_to(row, before, after)
  claim doubts(after) < doubts(before)

  doubts_fall_in(most_rows, row, before, after)
}

proof fn doubts_fall_in(rows: Int, row: Row, before: Sheet, after: Sheet) {
  require 0 <= rows <= most_rows and undoes_nothing(before, after) and adds_to(row, before, after)
  claim doubts_in(after, rows) + Int(position_of(row) < rows) <= doubts_in(before, rows)

  if rows > 0 {
    doubts_fall_in(rows - 1, row, before, after)
    fewer_are_unstruck(10, row_at(rows - 1), before, after)
  }
}

proof fn fewer_are_unstruck(values: Int, row: Row, before: Sheet, after: Sheet) {
  require 0 <= values <= 10 and undoes_nothing(before, after)
  claim unstruck(after, row, values) <= unstruck(before, row, values)
  claim every value: Digit {
    if value < values and after.is_struck(row, value) and not before.is_struck(row, value) {
      unstruck(after, row, values) < unstruck(before, row, values)
    }
  }

  if values > 0 { fewer_are_unstruck(values - 1, row, before, after) }
}

pub proof fn mistakes_fall(before: Sheet, after: Sheet) {
  require every row: Row {
    if after.has_mistake_in(row) { before.has_mistake_in(row) }
  }

  claim mistakes(after) <= mistakes(before)
  claim every row: Row {
    if before.has_mistake_in(row) and not after.has_mistake_in(row) {
      mistakes(after) < mistakes(before)
    }
  }

  mistakes_fall_in(before, after, most_rows)
}

proof fn mistakes_fall_in(before: Sheet, after: Sheet, rows: Int) {
  require 0 <= rows <= most_rows
  require every row: Row {
    if after.has_mistake_in(row) { before.has_mistake_in(row) }
  }

  claim mistakes_in(after, rows) <= mistakes_in(before, rows)
  claim every row: Row {
    if position_of(row) < rows and before.has_mistake_in(row) and not after.has_mistake_in(row) {
      mistakes_in(after, rows) < mistakes_in(before, rows)
    }
  }

  if rows > 0 { mistakes_fall_in(before, after, rows - 1) }
}
