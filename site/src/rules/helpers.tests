import ./key { Key }
import ./sum { Sum }
import ./word { Letter, Word }

pub fn sum_of(text: Str) -> Sum { Sum.parse(text) else panic("{text} isn't a sum") }

pub fn word_of(text: Str) -> Word { Word.parse(text) else panic("{text} isn't a word") }

pub fn letter_of(name: Str) -> Letter { word_of(name).letters[0] }

// key_of("AB", "12") gives 1 to A and 2 to B.
pub fn key_of(letters: Str, digits: Str) -> Key {
  var key = Key()
  for at, letter in letters.bytes { key.give(Int(letter) - 'A', Int(digits[at]) - '0') }
  key
}
