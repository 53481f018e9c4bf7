import ../helpers { letter_of, money }
import ./card

fn marks_for(text: Str) -> List<Mark> { money(digits: text).attempt.marks() }

test "a digit moves to the letter that it's written under" {
  var attempt = money(digits: "75------").attempt
  attempt.write(letter_of("D"), 5)
  expect attempt.text() == "5-------"
}

test "a saved attempt can't break the rules, whatever it says" {
  expect money(digits: "11x2--00999").attempt.text() == "-1-2----"
}

test "a column is marked once its letters are filled in" {
  expect marks_for("") == [:open, :open, :open, :open, :open]
  expect marks_for("752") == [:balances, :open, :open, :open, :open]
  expect marks_for("753") == [:wrong, :open, :open, :open, :open]

  // 6 + 9 ends in 5, but not with the 1 that 7 + 5 is known to carry.
  expect marks_for("75269")[1] == :wrong and marks_for("-5-69")[1] == :balances
}

test "part of the true answer is never marked wrong" (is_shown: [Bool; 8]) {
  text =
    List.filled_by(8, at => if is_shown[at] { "{"75268091"[at..at + 1]}" } else { "-" }).join("")
  expect not marks_for(text).has(:wrong)
}

test "a carry out of the last column is marked wrong" {
  // Its letters are met in the order N E R S O A L, and its last column is L + L = E.
  puzzle = card.read("LEARN-LEASE-ERROR")
  expect Attempt.read(puzzle, "-2----1").marks()[4] == :balances
  expect Attempt.read(puzzle, "-2----6").marks()[4] == :wrong
}

test "reveals lead from any muddle to the answer" (digits: [Digit; 8]) {
  var attempt = money(digits: digits.map(digit => "{digit}").join("")).attempt
  for _ in 0..8 {
    expect attempt.is_solved() == attempt.marks().all(mark => mark == :balances)
    _ = attempt.reveal_one()
  }

  expect attempt.is_solved() and attempt.text() == "75268091"
}
