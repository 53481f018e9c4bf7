import ./helpers { key_of, sum_of }

test "a sum reads back as it was written" {
  expect sum_of("SEND+MORE=MONEY").text() == "SEND+MORE=MONEY"
}

test "anything but three words in capitals is refused" {
  text = each("", "A+B", "A+=C", "a+b=c", "A+B=C=D", "A+B+C=D", "A+B=ABCDEFG", "É+B=C", "1+2=3")
  expect Sum.parse(text) is none
}

test "the classic answer solves the classic sum" {
  expect sum_of("SEND+MORE=MONEY").is_solved_by(key_of("SENDMORY", "95671082"))
  expect not sum_of("SEND+MORE=MONEY").is_solved_by(key_of("SENDMORY", "95671083"))
}

test "a key that adds up is no answer if a number begins with zero" {
  // 2817 + 0368 = 03185
  expect not sum_of("SEND+MORE=MONEY").is_solved_by(key_of("SENDMORY", "28170365"))
}

test "an answer gives a digit to every letter of the sum, and to no other" {
  expect sum_of("A+B=CD").is_solved_by(key_of("ABCD", "4610"))
  expect not sum_of("A+B=CD").is_solved_by(key_of("ABC", "461"))
  expect not sum_of("A+B=CD").is_solved_by(key_of("ABCDE", "46109"))
}
