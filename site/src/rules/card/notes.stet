// What's saved of a card.
import json { Json }
import ../audit/puzzle { Puzzle }
import ./attempt { Attempt }
import ./help { Help }
import ./sheet { Sheet }
import ./values { Values }

// The strikes are in the order of the sheet's rows.
pub data Notes { digits: Text = "", strikes: List<Values> = [], help: Help = Help {} }
pub Notes is Json

// Every change to a card is made by this. `taken` is the help that went into it.
pub fn Notes.record(edit self, sheet: Sheet, taken: Help) {
  claim @help.hints == old @help.hints + taken.hints
  claim @help.reveals == old @help.reveals + taken.reveals
  claim @digits == sheet.attempt.text()

  @help = @help.plus(taken)
  @digits = sheet.attempt.text()
  @strikes = sheet.rows().map(row => sheet.struck(row))
}

pub fn Notes.sheet(self, take puzzle: Puzzle) -> Sheet {
  claim result.attempt.key == Attempt.read(puzzle, @digits).key

  var sheet = Sheet(Attempt.read(puzzle, @digits))
  rows = sheet.rows()
  for at, row in rows {
    if @strikes.get(at) is some(struck) { sheet.strike(row, struck) }
  }

  sheet
}

// Two tabs' sheets can't be mixed, so the unsaved one stands, but the help taken in both counts.
// `shared` is what had been saved when the unsaved notes were made.
pub fn joined(saved: Notes, unsaved: Notes, shared: Notes) -> Notes {
  claim result.help.includes(unsaved.help)
  claim if unsaved.help.includes(shared.help) { result.help.includes(saved.help) }

  // Help that both have is counted once.
  claim if saved.help.includes(shared.help) {
    result.help.hints == saved.help.hints + unsaved.help.hints - shared.help.hints
      and result.help.reveals == saved.help.reveals + unsaved.help.reveals - shared.help.reveals
  }

  Notes { ..unsaved, help: unsaved.help.plus(saved.help.since(shared.help)) }
}
