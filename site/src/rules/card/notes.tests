import ../helpers { left_on, money, row_of }
import ./values { all_digits }

test "a saved sheet can't break the rules, whatever it says" {
  notes = Notes { digits: "7", strikes: [all_digits, Values { bits: 0xfffe }] }
  sheet = notes.sheet(money().attempt.puzzle)
  expect sheet.struck(row_of("D")).list() == [0, 1, 2, 3, 4, 5, 6, 8, 9]
  expect left_on(sheet).starts_with("7 0 012345689 ") and sheet.struck(row_of("M")).list() == [0]
}
