// What Mr Grudge says of a link that isn't a fair card.
import ../art/staff { Portrait }
import ../rules/card/card { Refusal }

pub view Forgery(why: Refusal) {
  <main class="tablecloth">
    <article class="puzzle-card">
      <div class="reward"><Portrait person={:grudge} mood={:cross} width="110"/></div>
      <h2>"This office did not issue that card"</h2>
      <p class="terms">{complaint(why)}</p>
      <p><a href="?">"Make a proper one at the office"</a></p>
    </article>
  </main>
}

fn complaint(why: Refusal) -> Text {
  match why {
    :unreadable => "We can’t make out three words on it. Perhaps the link was cut short."
    :unknown_word(text) => "{text} has never been on any trolley of ours."
    :no_solution => "We have audited it, and it has no solution at all."
    :several(count) =>
      "We have audited it, and it has {count.with_commas()} solutions. A card has one."
  }
}
