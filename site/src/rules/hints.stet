// The two kinds of help: a cherry for a near miss, and the tea lady's whispers.
import ./daybook { Daybook, is_entered }
import ./sum { Sum, are_alike, is_unique }
import ./trolley { Trolley, can_be_stacked }
import ./word { Word }

// The trolley's unique sums that the player has yet to find.
pub fn unfound(trolley: Trolley, book: Daybook) -> List<Sum> {
  claim every sum in result { is_to_be_found(sum, trolley, book) }
  claim every sum: Sum {
    if is_to_be_found(sum, trolley, book) {
      any listed in result { are_alike(listed, sum) }
    }
  }

  claim every later in 0..result.size {
    every earlier in 0..later { not are_alike(result[earlier], result[later]) }
  }

  trolley.puzzles.map(puzzle => puzzle.sum).filter(sum => not book.has(sum))
}

spec fn is_to_be_found(sum: Sum, trolley: Trolley, book: Daybook) -> Bool {
  can_be_stacked(sum, trolley.words) and is_unique(sum) and not is_entered(sum, book)
}

// Whether changing one line of the slip, and leaving the other two, would make one of these sums.
pub fn is_one_word_from(sum: Sum, targets: [Sum]) -> Bool {
  claim if sum.upper != sum.lower {
    result == any target in targets { is_one_change_from(sum, target) }
  }

  targets.any(target => words_in_place(sum, target) == 2)
}

spec fn is_one_change_from(sum: Sum, target: Sum) -> Bool {
  not are_alike(sum, target) and any other: Word {
    are_alike(Sum { ..sum, upper: other }, target)
      or are_alike(Sum { ..sum, lower: other }, target)
      or are_alike(Sum { ..sum, total: other }, target)
  }
}

fn words_in_place(sum: Sum, target: Sum) -> Int {
  claim if sum.upper != sum.lower { (result == 2) == is_one_change_from(sum, target) }

  [
    sum.upper == target.upper or sum.upper == target.lower,
    sum.lower == target.upper or sum.lower == target.lower,
    sum.total == target.total,
  ].count(is_in_place => is_in_place)
}

// Each whisper gives away one more word of the same sum, beginning with its total.
pub data Whisper { sum: Sum, words_given: Int }

// `whispered` has a sum's text once for each word of it that has been given away.
pub fn whisper(targets: [Sum], whispered: [Text]) -> Whisper? {
  claim if result is some(given) { targets.has(given.sum) } else { targets.is_empty() }

  sum = try targets.first()
  Whisper { sum, words_given: min(3, whispered.count(text => text == sum.text())) }
}

pub fn Whisper.text(self) -> Text {
  upper = if @words_given >= 2 { @sum.upper.text() } else { "?" }
  lower = if @words_given >= 3 { @sum.lower.text() } else { "?" }
  total = if @words_given >= 1 { @sum.total.text() } else { "?" }
  "{upper} + {lower} = {total}"
}
