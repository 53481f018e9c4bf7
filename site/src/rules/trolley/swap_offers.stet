// Reading the word that a player types for a swap, and offering ways to finish it.
import unicode
import ../vocabulary
import ../word { Word }

const most_offers = 8

// Capitals and surrounding spaces don't matter.
pub fn typed_word(typed: Str) -> Word? { Word.parse(unicode.trim(typed).upper_ascii()) }

// The first few words, alphabetically, that begin this way and aren't on the trolley.
pub fn offers(typed: Str, on_trolley: [Word]) -> List<Word> {
  claim result.size <= 8
  claim every one in result { vocabulary.words.has(one) and not on_trolley.has(one) }

  start = typed_word(typed) else return []
  var found =
    vocabulary.words.filter(it => it.text().starts_with(start.text()) and not on_trolley.has(it))
  found.sort_by(it => it.text())
  found.truncate(most_offers)
  found
}
