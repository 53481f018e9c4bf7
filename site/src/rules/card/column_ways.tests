import ../helpers { money, row_of, sheet_of }

// Each row that the column narrows, with the values that its ways use.
fn used_by(sheet: Sheet, column: Column) -> List<(Row, List<Digit>)>? {
  (try narrowings(sheet, column)).map(it => (it.row, it.used.list()))
}

test "a short word adds nothing, and nothing is carried out of the last column" {
  found = used_by(money(), 4) else panic("it has a way")
  expect found == [(row_of("M"), [1]), (Row.carry(4), [1])]
}

test "different letters take different digits, and nothing is carried into the units" {
  // D + E ends in Y, so a 0 above the line would make Y the same as the other letter.
  found = used_by(money(), 0) else panic("it has a way")
  expect found.map(it => it.0) == [row_of("D"), row_of("E")]
  expect found.all(it => it.1 == [1, 2, 3, 4, 5, 6, 7, 8, 9])
}

test "a letter that's in a column twice has one digit, and is listed once" {
  // The units are D + D = E.
  found = used_by(sheet_of("SEED-LEND-LATTE"), 0) else panic("it has a way")
  expect found.map(it => it.0) == [row_of("D"), row_of("E")] and found[1].1 == [0, 2, 4, 6, 8]
}

test "a column may have no way, or nothing to strike" {
  expect used_by(money(digits: "753"), 0) is none
  var sheet = money(digits: "752")
  sheet.tap(:carry(1), 0)
  expect narrowings(sheet, 0)?.size == 0
}
