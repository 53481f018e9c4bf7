// The line above a card's keypad, which says how the attempt stands.
import ../rules/cake { Cake }
import ../rules/card/attempt { Attempt }
import ../rules/word { Letter, letter_name }

// `named` is the letter that was last typed, tapped or revealed.
pub fn text(attempt: Attempt, named: Letter, cake: Cake) -> Text {
  name = letter_name(named)
  if attempt.is_solved() { return "It balances. The {cake.noun} is yours." }
  if not attempt.puzzle.sum.uses(named) {
    return "There’s no {name} on this card. Pick another letter."
  }

  if attempt.marks().has(:wrong) { return "A column with a cross doesn’t add up." }
  if attempt.may_write(named, 0) { return "Choose a digit for {name}, or pick another letter." }
  "{name} begins a word, so it can’t be zero."
}
