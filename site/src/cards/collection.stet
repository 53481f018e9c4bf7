// The cards that the player has earned, from every trolley.
import storage
import ../rules/card
import ../rules/puzzle { Puzzle }
import ../rules/sum { Sum }

live codes = storage.slot("cards", List<Text>())

// The newest comes first. A saved code is checked just as a link's is.
pub live puzzles: List<Puzzle> = @codes.value.reversed().filter_map(code => {
  some(card.read(code) catch _ { return none })
})

pub fn add(sum: Sum) {
  code = card.code_for(sum)
  swapped = card.code_for(Sum { ..sum, upper: sum.lower, lower: sum.upper })
  @codes.change(it => if not it.has(code) and not it.has(swapped) { it.push(copy code) })
}
