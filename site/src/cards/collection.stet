// The cards that the player has earned, from every trolley.
import json { Json }
import storage
import ../rules/card
import ../rules/puzzle { Puzzle }
import ../rules/sum { Sum }

data Saved { codes: List<Text> = [] }
Saved is Json

live saved = storage.slot("cards", Saved {})

// The newest comes first. A saved code is checked just as a link's is.
pub live puzzles: List<Puzzle> = @saved.value.codes.reversed().filter_map(code => {
  some(card.read(code) catch _ { return none })
})

pub fn add(sum: Sum) {
  code = card.code_for(sum)
  swapped = card.code_for(Sum { ..sum, upper: sum.lower, lower: sum.upper })
  @saved.change(it => if not it.codes.has(code) and not it.codes.has(swapped) {
    it.codes.push(copy code)
  })
}
