import ../helpers { key_of, letter_of, sum_of }

fn ways_of(text: Str) -> List<Int> { Audit.of(sum_of(text)).columns.map(column => column.ways) }

test "SEND + MORE = MONEY has just its famous answer" {
  audit = Audit.of(sum_of("SEND+MORE=MONEY"))
  expect audit.verdict() == :exactly_one
  expect audit.answers.keys() == [key_of("SENDMORY", "95671082")]
}

test "TWO + TWO = FOUR has its seven known answers" {
  audit = Audit.of(sum_of("TWO+TWO=FOUR"))
  expect audit.verdict() == :several
  twos = audit.answers.map(answer => sum.number(audit.sum.upper, answer))
  expect twos.sorted() == [734, 765, 836, 846, 867, 928, 938]
}

test "some sums can't balance" {
  text = each(
    "A+B=A",           // B would be a zero by itself.
    "AB+CD=E",         // The total is too short.
    "A+B=CDE",         // The total is too long.
    "ABCD+EFGH=IJKA",  // There are eleven letters.
  )
  expect Audit.of(sum_of(text)).verdict() == :no_solution
}

test "each column counts the ways that have balanced so far" {
  // In the units, A is from 1 to 9 and B is the last digit of twice A. Then 5 to 9 carry.
  expect ways_of("A+A=CB") == [9, 5]

  // A carry out of the last column has nowhere to go, so only 1 to 4 can be doubled.
  expect ways_of("A+A=B") == [4]
}

fn allowed(column: ColumnTally, name: Str) -> List<Int> {
  List.filled_by(10, digit => digit).filter(digit => column.allows(letter_of(name), digit))
}

test "a column says which digits a letter can still take" {
  columns = Audit.of(sum_of("A+A=CB")).columns
  expect allowed(columns[0], "B") == [0, 2, 4, 6, 8] and allowed(columns[0], "C") == []
  expect allowed(columns[1], "A") == [5, 6, 7, 8, 9] and allowed(columns[1], "C") == [1]
}

// This model knows nothing of carries. It tries every way of giving digits to the letters, and
// counts those in which the last `places` digits of the numbers add up.
fn plain_ways(words: [Text], places: Int, is_whole: Bool) -> Int {
  endings = words.map(text => "{text[max(0, text.size - places)..]}")
  letters = Set.of(endings.join("").bytes).keys()
  var count = 0
  for code in 0..10.pow(letters.size) {
    digits = code.zero_pad(letters.size)
    if Set.of(digits.bytes).size < letters.size { continue }
    if words.any(text => letters.find(text[0]) is some(at) and digits[at] == '0') { continue }
    numbers = endings.map(text => plain_number(text, letters, digits))
    gap = numbers[0] + numbers[1] - numbers[2]
    if gap == 0 or (not is_whole and gap % 10.pow(places) == 0) { count += 1 }
  }

  count
}

fn plain_number(text: Str, letters: [u8], digits: Str) -> Int {
  spelled = text.bytes.map(letter => digits[letters.find(letter) else panic("no such letter")])
  spelled.parse_digits(10) else panic("not a number")
}

type FewLetters = a | b | c | d
type ShortWord = List<FewLetters> where 1 <= it.size <= 3

test "every column's count matches a plain model" (rows: [ShortWord; 3]) {
  words = rows.map(row => row.map(letter => letter.name.upper_ascii()).join(""))
  ways = ways_of("{words[0]}+{words[1]}={words[2]}")
  for column, count in ways {
    expect count == plain_ways(words, column + 1, column + 1 == ways.size)
  }
}
