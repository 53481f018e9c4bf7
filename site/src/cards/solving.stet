// The state of someone's work on one puzzle card.
import json { Json }
import storage
import ../keeping
import ../rules/card
import ../rules/key { Digit }
import ../rules/notes { Notes }
import ../rules/puzzle { Puzzle }
import ../rules/sheet { Row, Sheet }
import ../rules/word { Letter }

// Cards were saved as just their digits, before they had sheets.
type Saved = digits_only(Text) | whole(Notes)
Saved is Json { tag = :untagged }

fn Saved.notes(self) -> Notes {
  match self {
    :digits_only(digits) => Notes { digits }
    :whole(notes) => copy notes
  }
}

pub helper solving(puzzle: Puzzle) {
  live key = "card-{card.code_for(puzzle.sum)}"
  live stored = storage.slot(@key, Saved.whole(Notes {}))

  // Two tabs' sheets can't be mixed, so this one's stand until they've been saved.
  live saved = keeping.kept(@key, @stored, (_, unsaved) => copy unsaved)
  pub live sheet = @saved.value.notes().sheet(puzzle)
  pub live attempt = @sheet.attempt

  // The letter that was last typed, tapped or revealed. If it isn't on the card, none is chosen.
  pub var named: Letter = puzzle.sum.letters()[0]
  pub live chosen: Letter? = if puzzle.sum.uses(@named) { @named } else { none }

  pub fn choose(letter: Letter) {
    if puzzle.sum.uses(letter) or not @attempt.is_solved() { @named = letter }
  }

  pub fn write(digit: Digit) {
    var next = copy @sheet
    next.write(@chosen else return, digit)
    save(next)
  }

  pub fn erase() {
    var next = copy @sheet
    next.erase(@chosen else return)
    save(next)
  }

  pub fn tap(row: Row, value: Digit) {
    var next = copy @sheet
    next.tap(row, value)
    save(next)
  }

  pub fn reveal_one() {
    var next = copy @sheet
    @named = next.reveal_one() else return
    save(next)
  }

  pub fn start_again() {
    @named = puzzle.sum.letters()[0]
    @saved.change(it => it = :whole(Notes {}))
  }

  // A solved card is left alone, so that a stray key can't spoil it.
  fn save(next: Sheet) {
    if @attempt.is_solved() { return }
    @saved.change(it => {
      var notes = it.notes()
      notes.record(next)
      it = :whole(notes)
    })
  }
}
