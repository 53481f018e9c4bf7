import ./card/attempt { Attempt }
import ./card/card
import ./card/sheet { Row, Sheet }
import ./key { Key }
import ./sum { Sum }
import ./trolley/trolley { Swap }
import ./word { Letter, Word }

pub fn sum_of(text: Str) -> Sum { Sum.parse(text) else panic("{text} isn't a sum") }

pub fn word_of(text: Str) -> Word { Word.parse(text) else panic("{text} isn't a word") }

// The text is like "SCONE for SETTLE".
pub fn swap_of(text: Str) -> Swap {
  [new_word, "for", old_word] = text.words().list() else panic("{text} isn't a swap")
  Swap { old_word: word_of(old_word), new_word: word_of(new_word) }
}

pub fn letter_of(name: Str) -> Letter { word_of(name).letters[0] }

// key_of("AB", "12") gives 1 to A and 2 to B.
pub fn key_of(letters: Str, digits: Str) -> Key {
  var key = Key()
  for at, letter in letters.bytes { key.give(Int(letter) - 'A', Int(digits[at]) - '0') }
  key
}

pub fn row_of(name: Str) -> Row { :letter(letter_of(name)) }

// The digits are in the order of the sheet's rows, with a dash for a blank.
pub fn sheet_of(code: Str, digits: Str = "") -> Sheet {
  Sheet(Attempt.read(card.read(code) catch _ { panic("{code} isn't a card") }, digits))
}

// Its rows are D E Y N R O S M, and its answer is 75268091.
pub fn money(digits: Str = "") -> Sheet { sheet_of("SEND-MORE-MONEY", digits: digits) }

// What each row has left, such as "7 01234 01".
pub fn left_on(sheet: Sheet) -> Text {
  sheet.rows().map(row => sheet.left(row).list().map(digit => "{digit}").join("")).join(" ")
}
