import ../helpers { left_on, letter_of, money, row_of, sheet_of }

fn guess(name: Str, digit: Digit) -> Guess { Guess { letter: letter_of(name), digit } }

fn hints_to_solve(take sheet: Sheet) -> List<Hint> {
  var hints = List<Hint>()
  while ask(edit sheet) is some(hint) { hints.push(hint) }
  expect sheet.attempt.is_solved()
  hints
}

fn is_hard(hint: Hint) -> Bool { hint is :trial(_, _) | :long_audit(_) }

test "seven hints on the blank card find M, O and S" {
  var sheet = money()
  for _ in 0..7 { _ = ask(edit sheet) }
  expect sheet.attempt.text() == "-----091"
  expect left_on(sheet) == "2345678 2345678 2345678 345678 2345678 0 9 1 01 1 0 1"
}

test "the twelfth hint is the first trial, and the thirty-first solves the card" {
  hints = hints_to_solve(money())
  expect hints.size == 31 and hints.find_where(is_hard) == 11
  :trial(tried, refutation) = hints[11] else panic("it's a trial")
  expect tried == guess("E", 2) and refutation.following[0] == guess("N", 3)
  expect refutation.dead_end == :no_way(0)
}

test "mistakes are wiped a row at a time, and a true strike stays" {
  var sheet = money(), only_the_true_strike = money()
  for (row, value) in [(row_of("D"), 3), (row_of("E"), 4), (row_of("M"), 1), (Row.carry(1), 1)] {
    sheet.tap(row, value)
  }

  sheet.write(letter_of("E"), 7)
  for row in [row_of("E"), row_of("M"), Row.carry(1)] {
    expect ask(edit sheet) == Hint.mistake(row)
  }

  only_the_true_strike.tap(row_of("D"), 3)
  expect sheet == only_the_true_strike
}

test "with a good start, nine hints solve the card and none is a trial" {
  hints = hints_to_solve(money(digits: "-5---091"))
  expect hints.size == 9 and hints[3] == :last_digit(guess("N", 6)) and not hints.any(is_hard)
}

test "a card of each grade takes just so many trials and long audits" {
  (code, count) =
    each(("NET-TEN-TONE", 0), ("SEND-MORE-MONEY", 4), ("AREA-NEED-EARN", 5), ("NEST-USE-LATER", 6))
  expect hints_to_solve(sheet_of(code)).count(is_hard) == count
  expect hints_to_solve(sheet_of("NET-TEN-TONE")).size == 8
}

test "a long audit comes when no trial fails" {
  hints = hints_to_solve(sheet_of("CLEAR-RAISE-LINEN"))
  expect hints[2] is :trial(third, _) and third == guess("R", 8)
  expect hints[3] is :trial(fourth, _) and fourth == guess("C", 8)
  expect hints[4] == :long_audit(guess("R", 1))
}

test "a solved card takes no hint, even if it has a true carry struck" {
  var sheet = money(digits: "75268091")
  sheet.strike(:carry(1), only(1))
  before = copy sheet
  expect ask(edit sheet) is none and sheet == before
}
