// A puzzle card travels as a code in a link, such as SEND-MORE-MONEY. The code has no answer in it.
import ./audit { Audit }
import ./puzzle { Puzzle }
import ./sum { Sum }
import ./vocabulary

pub type Refusal = unreadable | unknown_word(Text) | no_solution | several(count: Int)

pub fn code_for(sum: Sum) -> Text { sum.words().map(it => it.text()).join("-") }

// Anyone can write a link, so the sum is audited again before it's shown as a card.
pub fn read(code: Str) -> Puzzle fails Refusal {
  [upper, lower, total] = code.split('-').list() else fail Refusal.unreadable
  sum = Sum.parse("{upper}+{lower}={total}".upper_ascii()) else fail Refusal.unreadable
  if sum.words().first_where(it => not vocabulary.words.has(it)) is some(stranger) {
    fail Refusal.unknown_word(stranger.text())
  }

  audit = Audit.of(sum)
  if audit.verdict() == :no_solution { fail Refusal.no_solution }
  Puzzle.of(audit) else fail Refusal.several(audit.answers.size)
}

expect code_for(read("send-More-MONEY").sum) == "SEND-MORE-MONEY"
expect read("SEND-MORE") fails Refusal.unreadable
expect read("SEND-MORE-M0NEY") fails Refusal.unreadable
expect read("TO-GO-OUT") fails Refusal.unknown_word("TO")
expect read("TEN-USE-SEED") fails Refusal.no_solution
expect read("TEN-USE-LEND") fails Refusal.several(26)
