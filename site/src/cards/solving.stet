// The state of someone's work on one puzzle card.
import storage
import ../keeping
import ../rules/attempt { Attempt }
import ../rules/card
import ../rules/key { Digit }
import ../rules/puzzle { Puzzle }
import ../rules/word { Letter }

pub helper solving(puzzle: Puzzle) {
  live key = "card-{card.code_for(puzzle.sum)}"
  live stored = storage.slot(@key, Text(""))

  // Two tabs' digits can't be mixed, so this one's stand until they've been saved.
  live saved = keeping.kept(@key, @stored, (_, unsaved) => copy unsaved)
  pub live attempt = Attempt.read(puzzle, @saved.value)

  // The letter that was last typed, tapped or revealed. If it isn't on the card, none is chosen.
  pub var named: Letter = puzzle.sum.letters()[0]
  pub live chosen: Letter? = if puzzle.sum.uses(@named) { @named } else { none }

  pub fn choose(letter: Letter) {
    if puzzle.sum.uses(letter) or not @attempt.is_solved() { @named = letter }
  }

  pub fn write(digit: Digit) {
    var next = copy @attempt
    next.write(@chosen else return, digit)
    save(next)
  }

  pub fn erase() {
    var next = copy @attempt
    next.erase(@chosen else return)
    save(next)
  }

  pub fn reveal_one() {
    var next = copy @attempt
    @named = next.reveal_one() else return
    save(next)
  }

  pub fn start_again() {
    @named = puzzle.sum.letters()[0]
    @saved.change(it => it = "")
  }

  // A solved card is left alone, so that a stray key can't spoil it.
  fn save(next: Attempt) {
    if not @attempt.is_solved() { @saved.change(it => it = next.text()) }
  }
}
