// The screen that a card's link opens.
import ../rules/audit/puzzle { Puzzle }
import ../rules/card/card { Refusal }
import ./card_view { CardView }
import ./forgery { Forgery }

// A `catch` can't draw anything, so `card.read`'s failure becomes a value that the view can match.
type Reading = accepted(Puzzle) | refused(Refusal)

fn reading_of(code: Str) -> Reading {
  :accepted(card.read(code) catch why { return :refused(why) })
}

pub view CardScreen(code: Str) {
  live reading = reading_of(code)

  match @reading {
    :accepted(puzzle) => <CardView puzzle={puzzle}/>
    :refused(why) => <Forgery why={why}/>
  }
}
