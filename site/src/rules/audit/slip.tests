import ../helpers { sum_of, word_of }

fn slip_after(picks: Str) -> Slip {
  var slip = Slip()
  for text in picks.words() { slip.pick(word_of(text)) }
  slip
}

test "three words make a sum, and two don't" {
  expect slip_after("SEND MORE").sum() is none
  expect slip_after("SEND MORE MONEY").sum() == sum_of("SEND+MORE=MONEY")
}

test "on a full slip, a new word replaces the last one written" {
  expect slip_after("SEND MORE MONEY CAKE TEA").sum() == sum_of("SEND+MORE=TEA")
  expect slip_after("SEND MORE MONEY SEND CAKE TEA").sum() == sum_of("TEA+MORE=MONEY")
}

test "a word that's picked twice goes back, and the next one fills its line" {
  expect slip_after("SEND SEND").is_blank()
  expect slip_after("SEND MORE SEND TEA CAKE").sum() == sum_of("TEA+MORE=CAKE")
}
