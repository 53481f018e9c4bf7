// Words, and the letters that they're made of.

pub const alphabet_size = 26
pub const longest_word = 6

// A is 0 and Z is 25.
pub type Letter = Int where 0 <= it < alphabet_size

pub fn letter_name(letter: Letter) -> Text {
  claim result == [capital(letter)]

  "{Char(u8('A') + u8(letter))}"
}

pub spec fn capital(letter: Letter) -> u8 { u8('A' + letter) }

pub type Word { pub readonly letters: List<Letter> }
  claim 1 <= @letters.size <= longest_word

pub spec fn in_capitals(spelled: Word) -> [u8] {
  claim result.size == spelled.letters.size and every byte in result { 'A' <= byte <= 'Z' }

  spelled.letters.map(capital)
}

// Reads a word that's written in capitals.
pub fn Word.parse(text: Str) -> Word? {
  claim every one: Word { (result == some(one)) == (text == in_capitals(one)) }

  var letters = List<Letter>()
  for byte in text.bytes { letters.push(try Letter.of(Int(byte) - 'A')) }

  if 1 <= letters.size <= longest_word { Word { letters } } else { none }
}

pub fn Word.text(self) -> Text {
  claim result == in_capitals(self)

  @letters.map(letter_name).join("")
}

pub fn Word.size(self) -> Int { @letters.size }

// Columns are counted from the right, so column 0 is the units. A short word has nothing in the
// columns to its left.
pub fn Word.letter_in(self, column: Size) -> Letter? {
  if column < @letters.size { @letters[@letters.size - 1 - column] } else { none }
}
