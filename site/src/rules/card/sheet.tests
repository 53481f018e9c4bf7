import ../helpers { left_on, letter_of, money, row_of, sheet_of }

test "there's a row for each letter, and for each carry from the tens leftwards" {
  letters = ["D", "E", "Y", "N", "R", "O", "S", "M"].map(name => row_of(name))
  expect money().rows() == letters + [Row.carry(1), :carry(2), :carry(3), :carry(4)]
  expect sheet_of("MEND-STATE-DOLLAR").rows().size == 15
}

test "a letter has its written digit left, or else those that aren't struck or taken" {
  var sheet = money(digits: "7-2-1-")
  sheet.tap(row_of("E"), 3)
  sheet.tap(:carry(2), 0)
  expect left_on(sheet) == "7 045689 2 0345689 1 0345689 345689 345689 01 1 01 01"
}

test "a tap strikes a value or restores it, even one that's taken" {
  var sheet = money(digits: "7")
  (value, before) = each((3, Standing.left), (7, Standing.taken))
  expect sheet.standing(row_of("E"), value) == before
  sheet.tap(row_of("E"), value)
  expect sheet.standing(row_of("E"), value) == :struck
  sheet.tap(row_of("E"), value)
  expect sheet == money(digits: "7")
}

test "a leading zero, a written letter and a solved card can't be tapped" {
  (digits, row, value) = each(
    ("", row_of("S"), 0),
    ("7", row_of("D"), 7),
    ("7", row_of("D"), 3),
    ("", Row.carry(1), 2),
    ("75268091", Row.carry(1), 0),
  )
  var sheet = money(digits: digits)
  sheet.tap(row, value)
  expect sheet == money(digits: digits) and sheet.standing(row_of("S"), 0) == :struck
}

test "writing or revealing a struck digit restores it, and leaves the row's other strikes" {
  var sheet = money()
  for digit in 6..=8 { sheet.tap(row_of("D"), digit) }
  if each(true, false) { sheet.write(letter_of("D"), 7) } else { _ = sheet.reveal_one() }
  expect sheet.standing(row_of("D"), 1) == :passed_over
  sheet.erase(letter_of("D"))
  expect sheet.struck(row_of("D")).list() == [6, 8]
}
