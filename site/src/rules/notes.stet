// What's saved of a card.
import json { Json }
import ./attempt { Attempt }
import ./puzzle { Puzzle }
import ./sheet { Sheet }
import ./values { Values }

// The strikes are in the order of the sheet's rows.
pub data Notes { digits: Text = "", strikes: List<Values> = [] }
pub Notes is Json

pub fn Notes.record(edit self, sheet: Sheet) {
  @digits = sheet.attempt.text()
  @strikes = sheet.rows().map(row => sheet.struck(row))
}

pub fn Notes.sheet(self, take puzzle: Puzzle) -> Sheet {
  var sheet = Sheet(Attempt.read(puzzle, @digits))
  rows = sheet.rows()
  for at, row in rows {
    if @strikes.get(at) is some(struck) { sheet.strike(row, struck) }
  }

  sheet
}
