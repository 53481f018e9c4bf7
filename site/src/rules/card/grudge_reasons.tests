import ../helpers { letter_of, row_of }

test "values are listed with their runs" {
  (bits, text) = each(
    (u16(0b10), "only 1"),
    (u16(0b11_0000_0000), "8 and 9"),
    (u16(0b1_1111_1100), "2 to 8"),
    (u16(0b10_1111_0011), "0, 1, 4 to 7 and 9"),
  )
  expect values_text(Values { bits }) == text
}

test "a trial may end at a letter with nothing left, before any digit follows" {
  refutation = Refutation { following: [], dead_end: :nothing_left(letter_of("Y")) }
  hint = Hint.trial(Guess { letter: letter_of("D"), digit: 3 }, refutation)
  expect reason(hint)
    == "Suppose that D were 3, and work through the columns. Then Y would have no digit left. "
      + "So I have struck out 3 for D."
  expect rows_concerned(hint) == [row_of("D"), row_of("Y")] and column_concerned(hint) is none
}
