// The reason that Mr Grudge gives for a hint, and what he points at.
import ../column { Column, column_name }
import ../word { letter_name }
import ./grudge { DeadEnd, Guess, Hint, Refutation }
import ./sheet { Row }
import ./values { Values }

pub fn reason(hint: Hint) -> Text {
  match hint {
    :mistake(row) =>
      "The row for {row_name(row)} had a mistake in it, so I have wiped it. I shan’t say more."
    :last_digit(it) =>
      "Only {it.digit} was left for {letter_name(it.letter)}, so I have written it in."
    :column(column, narrowings) => {
      leaves = narrowings.map(it => "{values_text(it.used)} for {row_name(it.row)}")
      "The {column_name(column)} leave {listed(leaves, ", and ")}. "
        + "No way of adding up that column uses the rest, so I have struck them out."
    }
    :trial(it, refutation) =>
      "Suppose that {letter_name(it.letter)} were {it.digit}, and work through the columns. "
        + "{what_follows(refutation)} So I have struck out {it.digit} for {letter_name(it.letter)}."
    :long_audit(it) =>
      "No column or trial would settle anything, so I admit that it took a full audit. "
        + "{letter_name(it.letter)} is not {it.digit}, so I have struck that out."
  }
}

fn what_follows(refutation: Refutation) -> Text {
  failure = match refutation.dead_end {
    :nothing_left(letter) => "Then {letter_name(letter)} would have no digit left."
    :no_way(column) => "Then the {column_name(column)} would fail, with no way to add up."
  }

  digits = refutation.following.map(it => "{letter_name(it.letter)} would be {it.digit}")
  if digits.is_empty() { failure } else { "{listed(digits, " and ")}. {failure}" }
}

fn row_name(row: Row) -> Text {
  match row {
    :letter(letter) => letter_name(letter)
    :carry(into) => "the carry into the {column_name(into)}"
  }
}

// Three or more in a row are given by their ends, as in "0, 1 and 4 to 7".
fn values_text(values: Values) -> Text {
  if values.sole() is some(digit) { return "only {digit}" }
  digits = values.list()
  var parts = List<Text>(), first = 0
  for at, digit in digits {
    if digits.get(at + 1) == digit + 1 { continue }
    run = digits[first..=at]
    if run.size >= 3 { parts.push("{run[0]} to {digit}") } else { parts += run.map(it => "{it}") }
    first = at + 1
  }

  listed(parts, " and ")
}

fn listed(parts: [Text], before_the_last: Str) -> Text {
  if parts.size <= 1 { return parts.join("") }
  parts[..parts.size - 1].join(", ") + before_the_last + parts[parts.size - 1]
}

pub fn rows_concerned(hint: Hint) -> List<Row> {
  match hint {
    :mistake(row) => [row]
    :last_digit(it) | :long_audit(it) => [:letter(it.letter)]
    :column(_, narrowings) => narrowings.map(it => it.row)
    :trial(tried, refutation) => {
      var rows = ([tried] + refutation.following).map(it => Row.letter(it.letter))
      if refutation.dead_end is :nothing_left(letter) { rows.push(:letter(letter)) }
      rows
    }
  }
}

pub fn column_concerned(hint: Hint) -> Column? {
  match hint {
    :column(column, _) | :trial(_, Refutation { dead_end: :no_way(column), .. }) => column
    else => none
  }
}
