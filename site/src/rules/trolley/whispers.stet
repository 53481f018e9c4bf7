// Dot's hints. The code calls them whispers, since a `Hint` is Mr Grudge's.
import ../sum { Sum }

// Each whisper gives away one more word of the same sum, beginning with its total.
pub data Whisper { sum: Sum, words_given: Int }

// `whispered` has a sum's text once for each word of it that has been given away.
pub fn whisper(targets: [Sum], whispered: [Text]) -> Whisper? {
  claim if result is some(given) { targets.has(given.sum) } else { targets.is_empty() }

  sum = try targets.first()
  Whisper { sum, words_given: min(3, whispered.count(text => text == sum.text())) }
}

pub fn Whisper.text(self) -> Text {
  upper = if @words_given >= 2 { @sum.upper.text() } else { "?" }
  lower = if @words_given >= 3 { @sum.lower.text() } else { "?" }
  total = if @words_given >= 1 { @sum.total.text() } else { "?" }
  "{upper} + {lower} = {total}"
}
