import ../helpers { sum_of }

test "a near miss has two words in their places, whichever way up the first two are" {
  targets = [sum_of("SEND+MORE=MONEY")]
  for near in ["SEND+TEA=MONEY", "TEA+SEND=MONEY", "MORE+SEND=TEA"] {
    expect is_one_word_from(sum_of(near), targets)
  }

  for far in ["MORE+SEND=MONEY", "SEND+MONEY=MORE", "SEND+MONEY=TEA", "BUN+TEA=MONEY"] {
    expect not is_one_word_from(sum_of(far), targets)
  }

  expect not is_one_word_from(sum_of("SEND+TEA=MONEY"), [])
}
