// The state of someone's work on one puzzle card.
import json { Json }
import ../keeping
import ../rules/audit/puzzle { Puzzle }
import ../rules/card/attempt { Attempt }
import ../rules/card/card
import ../rules/card/grudge { Hint }
import ../rules/card/help { Help }
import ../rules/card/notes { Notes }
import ../rules/card/sheet { Row, Sheet }
import ../rules/key { Digit }
import ../rules/sum { Sum }
import ../rules/word { Letter }

// Cards were saved as just their digits, before they had sheets.
type Saved = digits_only(Text) | whole(Notes)
Saved is Json { tag = :untagged }

fn Saved.notes(self) -> Notes {
  match self {
    :digits_only(digits) => Notes { digits }
    :whole(whole) => copy whole
  }
}

fn joined(saved: Saved, unsaved: Saved, shared: Saved) -> Saved {
  :whole(notes.joined(saved.notes(), unsaved.notes(), shared.notes()))
}

// What's kept of a sum's card, one way up.
helper notebook(sum: Sum) {
  live kept = keeping.kept("card-{card.code_for(sum)}", Saved.whole(Notes {}), joined)
  pub live current = @kept.value.notes()

  pub fn read_again() { @kept.read_again() }

  // The help is added to the newest counts, even if this tab hasn't heard of them.
  pub fn record(next: Sheet, taken: Help) {
    @kept.save_with_backlog(it => {
      var newest = it.notes()
      newest.record(next, taken)
      it = :whole(newest)
    })
  }
}

data Said { hint: Hint, leaving: Notes }

pub helper solving(puzzle: Puzzle) {
  live this_way = notebook(puzzle.sum)
  live other_way = notebook(puzzle.sum.turned_over())
  live current = @this_way.current
  pub live sheet = @current.sheet(puzzle)
  pub live attempt = @sheet.attempt

  // Each way up saves just the help that was taken on it, so adding them counts nothing twice.
  pub live help_taken = if puzzle.sum.turned_over() == puzzle.sum {
    @current.help
  } else {
    @current.help.plus(@other_way.current.help)
  }

  // The letter that was last typed, tapped or revealed. If it isn't on the card, none is chosen.
  pub var named: Letter = puzzle.sum.letters()[0]
  pub live chosen: Letter? = if puzzle.sum.uses(@named) { @named } else { none }

  // Mr Grudge's latest hint stands until the card changes, here or in another tab.
  var said: Said? = none
  pub live hint: Hint? = if @said?.leaving == @current { @said?.hint } else { none }

  // Undoing that change mustn't bring the hint back.
  task forget_the_hint {
    restart on @current

    if @hint is none { @said = none }
  }

  pub fn choose(letter: Letter) {
    if puzzle.sum.uses(letter) or not @attempt.is_solved() { @named = letter }
  }

  pub fn write(digit: Digit) {
    var next = copy @sheet
    next.write(@chosen else return, digit)
    save(next)
  }

  pub fn erase() {
    var next = copy @sheet
    next.erase(@chosen else return)
    save(next)
  }

  pub fn tap(row: Row, value: Digit) {
    var next = copy @sheet
    next.tap(row, value)
    save(next)
  }

  pub fn reveal_one() {
    var next = copy @sheet
    @named = next.reveal_one() else return
    save(next, taken: Help { reveals: 1 })
  }

  pub fn ask_mr_grudge() {
    var next = copy @sheet
    given = grudge.ask(edit next) else return
    save(next, taken: Help { hints: 1 })
    @said = Said { hint: given, leaving: @current }
  }

  pub fn start_again() {
    @said = none
    @named = puzzle.sum.letters()[0]
    record(Sheet(Attempt(puzzle)), Help {})
  }

  // A solved card is left alone, so that a stray key can't spoil it.
  fn save(next: Sheet, taken: Help = Help {}) {
    if not @attempt.is_solved() { record(next, taken) }
  }

  fn record(next: Sheet, taken: Help) {
    @other_way.read_again()
    @this_way.record(next, taken)
  }
}
