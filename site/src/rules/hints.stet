// The two kinds of help: a cherry for a near miss, and the tea lady's whispers.
import ./daybook { Daybook }
import ./sum { Sum }
import ./trolley { Trolley }

// The trolley's unique sums that the player has yet to find.
pub fn unfound(trolley: Trolley, book: Daybook) -> List<Sum> {
  trolley.puzzles.map(puzzle => puzzle.sum).filter(sum => not book.has(sum))
}

// Whether changing one line of the slip, and leaving the other two, would make one of these sums.
pub fn is_one_word_from(sum: Sum, targets: [Sum]) -> Bool {
  targets.any(target => words_in_place(sum, target) == 2)
}

fn words_in_place(sum: Sum, target: Sum) -> Int {
  [
    sum.upper == target.upper or sum.upper == target.lower,
    sum.lower == target.upper or sum.lower == target.lower,
    sum.total == target.total,
  ].count(is_in_place => is_in_place)
}

// Each whisper gives away one more word of the same sum, beginning with its total.
pub data Whisper { sum: Sum, words_given: Int }

// `whispered` has a sum's text once for each word of it that has been given away.
pub fn whisper(targets: [Sum], whispered: [Text]) -> Whisper? {
  sum = try targets.first()
  Whisper { sum, words_given: min(3, whispered.count(text => text == sum.text())) }
}

pub fn Whisper.text(self) -> Text {
  upper = if @words_given >= 2 { @sum.upper.text() } else { "?" }
  lower = if @words_given >= 3 { @sum.lower.text() } else { "?" }
  total = if @words_given >= 1 { @sum.total.text() } else { "?" }
  "{upper} + {lower} = {total}"
}
