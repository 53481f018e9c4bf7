// Mr Grudge against a slow, plain model, which shares no code with him. It's written from "The
// working sheet" and "Asking Mr Grudge" in README.md.
import ../helpers { left_on, sheet_of }
import ../key { Digit }
import ../word { letter_name }
import ./grudge { Hint }
import ./sheet { Row, Sheet }

// The numbers are the answer's.
table Card | words: [Str; 3]             | numbers: [Int; 3] {
  money    | ["SEND", "MORE", "MONEY"]   | [9567, 1085, 10652]
  tone     | ["NET", "TEN", "TONE"]      | [891, 198, 1089]
  nest     | ["SEED", "TEN", "NEST"]     | [6882, 987, 7869]
  later    | ["NEST", "USE", "LATER"]    | [9735, 837, 10572]
  linen    | ["CLEAR", "RAISE", "LINEN"] | [16574, 47385, 63959]
  dollar   | ["MEND", "STATE", "DOLLAR"] | [8541, 93735, 102276]
}

// A line is named by its letter, or by the number of the column that it's carried into.
data Line { name: Text, truth: Int, written: Int? = none, struck: List<Int> = [] }
data Paper { card: Card, lines: List<Line> }

fn letter_at(word: Str, column: Int) -> Text {
  if column < word.size { word[word.size - 1 - column..word.size - column] } else { "" }
}

fn is_letter(name: Str) -> Bool { not name.is_empty() and not name[0].is_digit() }

fn Paper.new(card: Card) -> Paper {
  var lines = List<Line>()
  for column in 0..card.words[2].size {
    for at, word in card.words {
      name = letter_at(word, column)
      if name.is_empty() or lines.any(line => line.name == name) { continue }
      lines.push(Line { name, truth: card.numbers[at] / 10.pow(column) % 10 })
    }
  }

  for column in 1..card.words[2].size {
    unit = 10.pow(column)
    lines.push(Line {
      name: "{column}",
      truth: (card.numbers[0] % unit + card.numbers[1] % unit) / unit,
    })
  }

  Paper { card, lines }
}

fn Paper.is_leading_zero(self, name: Str, value: Int) -> Bool {
  value == 0 and @card.words.any(word => word.starts_with(name))
}

fn Paper.is_solved(self) -> Bool {
  @lines.all(line => not is_letter(line.name) or line.written == line.truth)
}

// A name that has no line, such as the carry into the units, is worth nothing.
fn Paper.left(self, name: Str) -> List<Int> {
  line = @lines.first_where(line => line.name == name) else return [0]
  if line.written is some(digit) { return [digit] }
  List.filled_by(if is_letter(name) { 10 } else { 2 }, value => value).filter(value => {
    not line.struck.has(value)
      and not @is_leading_zero(name, value)
      and not (is_letter(name) and @lines.any(other => other.written == value))
  })
}

fn Paper.write(edit self, name: Str, digit: Int) {
  for edit line in @lines {
    if line.written == digit { line.written = none }
    if line.name == name {
      line.written = digit
      line.struck.retain(value => value != digit)
    }
  }
}

fn Paper.strike(edit self, name: Str, value: Int) {
  for edit line in @lines {
    if line.name == name { line.struck.push(value) }
  }
}

fn Paper.blanks(self) -> List<Text> {
  @lines.filter(line => is_letter(line.name) and line.written is none).map(line => line.name)
}

fn Paper.ways(self, names: [Text]) -> List<List<Int>> {
  left = names.map(name => @left(name))
  var ways = List<List<Int>>()
  for a in left[0] {
    for b in left[1] {
      for c in left[2] {
        for carry_in in left[3] {
          for carry_out in left[4] {
            if a + b + carry_in == c + 10 * carry_out { ways.push([a, b, c, carry_in, carry_out]) }
          }
        }
      }
    }
  }

  ways.filter(way => [(0, 1), (0, 2), (1, 2)].all(((i, j)) => {
    not is_letter(names[i])
      or not is_letter(names[j])
      or (names[i] == names[j]) == (way[i] == way[j])
  }))
}

fn digits_of(values: [Int]) -> Text { values.map(value => "{value}").join("") }

// Takes step 2 or 3, and says what it did or what failed. It says nothing if neither applies.
fn Paper.deduce(edit self) -> Text {
  if @blanks().first_where(name => @left(name).is_empty()) is some(name) {
    return "fails at {name}"
  }

  if @blanks().first_where(name => @left(name).size == 1) is some(name) {
    digit = @left(name)[0]
    @write(name, digit)
    return "writes {name}={digit}"
  }

  for column in reverse 0..@card.words[2].size {
    names = @card.words.map(word => letter_at(word, column)) + ["{column}", "{column + 1}"]
    ways = @ways(names)
    if ways.is_empty() { return "fails at {column}" }
    var said = ""
    for at, name in names {
      unused = @left(name).filter(value => not ways.any(way => way[at] == value))
      for value in unused { @strike(name, value) }
      if not unused.is_empty() {
        said.add(" {name} has {digits_of(@left(name))} not {digits_of(unused)}")
      }
    }

    if not said.is_empty() { return "column {column}{said}" }
  }

  ""
}

fn Paper.ask(edit self) -> Text {
  for edit line in @lines {
    if line.struck.has(line.truth) or (line.written is some(digit) and digit != line.truth) {
      line = Line { name: line.name, truth: line.truth }
      return "wipes {line.name}"
    }
  }

  deduced = @deduce()
  if not deduced.is_empty() { return deduced }
  in_order = @blanks().sorted_by(name => @left(name).size)
  for name in in_order {
    for digit in @left(name) {
      var scrap = copy self, said = "tries {name}={digit}"
      scrap.write(name, digit)
      loop {
        step = scrap.deduce()
        if step.is_empty() { break }
        if not step.starts_with("column") { said.add(" {step}") }
        if step.starts_with("fails") {
          @strike(name, digit)
          return said
        }
      }
    }
  }

  for name in in_order {
    for digit in @left(name) {
      if @lines.any(line => line.name == name and line.truth == digit) { continue }
      @strike(name, digit)
      return "audits {name}={digit}"
    }
  }

  panic("no step applies")
}

fn name_of(row: Row) -> Text {
  match row {
    :letter(letter) => letter_name(letter)
    :carry(into) => "{into}"
  }
}

// Puts a real hint in the model's words.
fn described(hint: Hint) -> Text {
  match hint {
    :mistake(row) => "wipes {name_of(row)}"
    :last_digit(it) => "writes {letter_name(it.letter)}={it.digit}"
    :column(column, narrowings) => "column {column}"
      + narrowings
        .map(it => {
          " {name_of(it.row)} has {it.used.list().map(d => "{d}").join("")} not {it.unused.list().map(d => "{d}").join("")}"
        })
        .join("")
    :trial(it, refutation) => {
      following = refutation.following.map(next => " {described(:last_digit(next))}").join("")
      place = match refutation.dead_end {
        :nothing_left(letter) => letter_name(letter)
        :no_way(column) => "{column}"
      }

      "tries {letter_name(it.letter)}={it.digit}{following} fails at {place}"
    }
    :long_audit(it) => "audits {letter_name(it.letter)}={it.digit}"
  }
}

fn ask_until_solved(take sheet: Sheet, take paper: Paper) {
  while not paper.is_solved() {
    hint = grudge.ask(edit sheet) else panic("the card isn't solved")
    expect described(hint) == paper.ask()
    expect left_on(sheet) == paper.lines.map(line => digits_of(paper.left(line.name))).join(" ")
  }

  expect grudge.ask(edit sheet) is none
}

test "every hint on a blank card is the model's" {
  set_time_limit(120s)
  for card in Card.all {
    ask_until_solved(sheet_of(card.words.join("-")), Paper(card))
  }
}

type Place = Int where 0 <= it < 15
type Scribble = tap(Place, Digit) | write(Place, Digit) | write_the_truth(Place)

test "every hint from any muddle is the model's" (card: Card, scribbles: [Scribble; 16]) {
  set_time_limit(120s)
  var sheet = sheet_of(card.words.join("-")), paper = Paper(card)
  for scribble in scribbles {
    (place, digit) = match scribble {
      :tap(place, digit) | :write(place, digit) => (place, digit)
      :write_the_truth(place) => (place, Digit(paper.lines[place % paper.lines.size].truth))
    }

    at = place % paper.lines.size
    line = copy paper.lines[at]
    if sheet.rows()[at] is :letter(letter) and scribble is not :tap(_, _) {
      sheet.write(letter, digit)
      if not paper.is_leading_zero(line.name, digit) { paper.write(line.name, digit) }
    } else {
      value = if is_letter(line.name) { digit } else { digit % 2 }
      sheet.tap(sheet.rows()[at], value)
      if line.written is not none { continue }
      paper.lines[at].struck.retain(other => other != value)
      if not line.struck.has(value) { paper.strike(line.name, value) }
    }
  }

  ask_until_solved(sheet, paper)
}
