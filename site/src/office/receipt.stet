// The receipt for a trolley whose top shelf has been cleared.
import widgets/dialog { Dialog }
import ../art/cakes { Slice }
import ../rules/cake { Cake }
import ../rules/trolley/daybook { goal_for }
import ../rules/trolley/trolley { last_number }
import ../sharing
import ./sitting { sitting }

pub view Receipt(play: sitting) {
  live number = play.trolley.number
  live title = if play.trolley.swap is some(swap) {
    "Trolley No. {@number} ({swap.new_word.text()} for {swap.old_word.text()})"
  } else {
    "Trolley No. {@number}"
  }

  live audits = play.book.entries.size

  fn boast() -> Text {
    gateaux = play.book.slices_of(:gateau).with_noun("gateau", "gateaux")
    effort =
      "{@audits.with_noun("audit", "audits")} and {play.hints_taken.with_noun("hint", "hints")}"
    "Cake {@title}: {gateaux} from {effort}. {sharing.link("?trolley={@number}")}"
  }

  <Dialog class="receipt" aria-labelledby="receipt" on.close={play.show_receipt(false)}>
    <div class="spread">
      for _ in 0..goal_for(play.trolley) { <Slice cake={:gateau} width="88"/> }
    </div>
    <h2 id="receipt">"Top shelf cleared"</h2>
    <p>"Received from {@title}, with the office’s grudging admiration:"</p>
    <dl>
      for cake in Cake.all {
        <div><dt>{cake.title()}</dt><dd>{play.book.slices_of(cake)}</dd></div>
      }
      <div class="effort"><dt>"Sums audited"</dt><dd>{@audits}</dd></div>
      <div><dt>"Hints from Dot"</dt><dd>{play.hints_taken}</dd></div>
      <div><dt>"Gateaux still to find"</dt><dd>{play.unfound.size}</dd></div>
    </dl>
    <footer>
      <button class="ghost" on.click={play.show_receipt(false)}>"Stay here"</button>
      <button on.click={sharing.to_clipboard(boast(), "Your result is copied.")}>
        "Copy result"
      </button>
      <a class="button primary" href="?trolley={@number % last_number + 1}">"Next trolley"</a>
    </footer>
  </Dialog>
}
