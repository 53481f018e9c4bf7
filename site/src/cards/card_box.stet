// The screen that lists the player's cards.
import ../art/cakes { Slice }
import ../rules/card/card
import ./collection
import ./grade_badge { GradeBadge }

pub view CardBox() {
  <main class="tablecloth">
    <h2>"Your card box"</h2>
    <p>
      if collection.puzzles.is_empty() {
        "It’s empty so far. Each sum that you find with exactly one solution is filed here. "
        "Meanwhile, you could " <a href="?card=SEND-MORE-MONEY">"try the specimen card"</a> "."
      } else {
        "Open a card to send it to a friend, print it, or solve it yourself."
      }
    </p>
    <ul>
      for at, puzzle in collection.puzzles key at {
        sum = puzzle.sum
        <li>
          <a
            class="filed"
            href="?card={card.code_for(sum)}"
            aria-label={sum.spaced()}
            aria-describedby="grade-{at}"
          >
            <Slice cake={:gateau} width="40"/>
            <span>{sum.upper.text()}</span>
            <span class="added">{sum.lower.text()}</span>
            <span>{sum.total.text()}</span>
            <GradeBadge puzzle={puzzle} id="grade-{at}" class="stamped"/>
          </a>
        </li>
      }
    </ul>
  </main>
}
