// A puzzle card travels as a code in a link, such as SEND-MORE-MONEY. The code has no answer in it.
import ../audit/audit { Audit }
import ../audit/puzzle { Puzzle }
import ../sum { Sum, has_solutions, is_unique }
import ../trolley/daybook { Entry }
import ../trolley/trolley { Trolley, can_be_stacked }
import ../vocabulary
import ../word { in_capitals }

pub type Refusal = unreadable | unknown_word(Text) | no_solution | several(count: Int)

spec fn code_of(sum: Sum) -> [u8] {
  in_capitals(sum.upper) + "-" + in_capitals(sum.lower) + "-" + in_capitals(sum.total)
}

spec fn is_recognised(sum: Sum) -> Bool {
  vocabulary.words.has(sum.upper)
    and vocabulary.words.has(sum.lower)
    and vocabulary.words.has(sum.total)
}

pub fn code_for(sum: Sum) -> Text {
  claim result == code_of(sum)

  sum.words().map(it => it.text()).join("-")
}

// Anyone can write a link, so the sum is audited again before it's shown as a card.
pub fn read(code: Str) -> Puzzle fails Refusal {
  // The card is the sum in the link, in capitals or not.
  claim if succeeds {
    code.upper_ascii() == code_of(result.sum) and is_recognised(result.sum)
  }

  // A link to a fair card always opens, and any other is refused for a true reason.
  claim every sum: Sum {
    if code.upper_ascii() == code_of(sum) {
      succeeds == (is_recognised(sum) and is_unique(sum)) and if succeeds { result.sum == sum }
    }
  }

  claim if fails :unreadable {
    every sum: Sum { code.upper_ascii() != code_of(sum) }
  }

  claim if fails :unknown_word(text) {
    every known in vocabulary.words { text != in_capitals(known) }
  }

  claim if fails :no_solution {
    any sum: Sum { code.upper_ascii() == code_of(sum) and has_solutions(sum, 0) }
  }

  claim if fails :several(count) {
    count > 1 and any sum: Sum {
      code.upper_ascii() == code_of(sum) and has_solutions(sum, count)
    }
  }

  sum = parse(code.upper_ascii()) else fail Refusal.unreadable
  if sum.words().first_where(it => not vocabulary.words.has(it)) is some(stranger) {
    fail Refusal.unknown_word(stranger.text())
  }

  audit = Audit.of(sum)
  if audit.verdict() == :no_solution { fail Refusal.no_solution }
  Puzzle.of(audit) else fail Refusal.several(audit.answers.size)
}

// The sum that a code in capitals spells, whether or not it makes a fair card.
pub fn parse(code: Str) -> Sum? {
  claim if result is some(sum) { code == code_of(sum) }
  claim every sum: Sum {
    if code == code_of(sum) { result == some(sum) }
  }

  Sum.parse_with(code, '-', '-')
}

// Nothing calls this. It's here for its claim, which covers every gateau from every trolley.
pub fn link_opens_as_the_same_sum(trolley: Trolley, earned: Entry) -> Bool {
  claim if can_be_stacked(earned.sum, trolley.words) and earned.cake == some(:gateau) { result }

  opened = read(code_for(earned.sum)) catch _ { return false }
  opened.sum == earned.sum
}

expect code_for(read("send-More-MONEY").sum) == "SEND-MORE-MONEY"
expect read("SEND-MORE") fails Refusal.unreadable
expect read("SEND-MORE-M0NEY") fails Refusal.unreadable
expect read("TO-GO-OUT") fails Refusal.unknown_word("TO")
expect read("TEN-USE-SEED") fails Refusal.no_solution
expect read("TEN-USE-LEND") fails Refusal.several(26)
expect read("SEND-MORE-MONEY-") fails Refusal.unreadable
expect read("SEND+MORE=MONEY") fails Refusal.unreadable
expect read("SEND--MONEY") fails Refusal.unreadable
expect read("") fails Refusal.unreadable
