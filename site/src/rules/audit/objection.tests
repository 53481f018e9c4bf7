import ../helpers { sum_of }
import ../vocabulary
import ./audit { Audit }

expect to(sum_of("SEND+MORE=TEA")) == :total_too_short
expect to(sum_of("TEA+MORE=LEDGER")) == :total_too_long
expect to(sum_of("BUN+CAKE=STORM")) == :too_many_letters(12)
expect to(sum_of("BUN+CAKE=STORE")) == :too_many_letters(11)
expect to(sum_of("BUN+CAKE=STONE")) is none
expect to(sum_of("TEA+MORE=SEND")) is none

test "a sum that's objected to has no solution" (picks: [u16; 3]) {
  three = picks.map(pick => vocabulary.words[pick % vocabulary.words.size])
  sum = Sum { upper: three[0], lower: three[1], total: three[2] }
  expect to(sum) is none or Audit.of(sum).verdict() == :no_solution
}
