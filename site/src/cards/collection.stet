// The cards that the player has earned, from every trolley.
import json { Json }
import ../keeping
import ../rules/audit/puzzle { Puzzle }
import ../rules/card/card
import ../rules/sum { Sum }

data Saved { codes: List<Text> = [] }
Saved is Json

live kept = keeping.kept("cards", Saved {}, joined)

// The newest comes first. A saved code is checked just as a link's is.
pub live puzzles: List<Puzzle> = @kept.value.codes.reversed().filter_map(code => {
  some(card.read(code) catch _ { return none })
})

// Files a card, and saves the whole box, with any other cards that were waiting.
pub fn add_and_save_all(sum: Sum) { @kept.save_with_backlog(it => it.file(sum)) }

// Files these cards, and saves no others. Returns false if they can't be saved, though the box has
// them either way.
pub fn add_and_save_just(sums: [Sum]) -> Bool {
  @kept.save_without_backlog(it => {
    for sum in sums { it.file(sum) }
  })
}

// A card is filed once, whichever way up its first two words are.
fn Saved.file(edit self, sum: Sum) {
  code = card.code_for(sum)
  if not @codes.has(code) and not @codes.has(card.code_for(sum.turned_over())) { @codes.push(code) }
}

fn joined(saved: Saved, unsaved: Saved, _shared: Saved) -> Saved {
  var both = copy saved
  for code in unsaved.codes {
    if not saved.codes.has(code) and card.parse(code.upper_ascii()) is some(sum) { both.file(sum) }
  }

  both
}
