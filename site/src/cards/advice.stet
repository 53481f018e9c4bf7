// Mr Grudge's corner of a card: his button, the help that has been taken, and his latest hint.
import ../art/staff { Portrait }
import ../rules/card/grudge_reasons { reason }
import ./solving { solving }

pub view Advice(work: solving) {
  live taken = work.help_taken

  // Room is kept for all that he has said. If the page got shorter while it was scrolled to its
  // foot, it would slide under the player's finger.
  var reasons_given = Set<Text>()

  fn ask() {
    work.ask_mr_grudge()
    if work.hint is some(hint) { @reasons_given.add(reason(hint)) }
  }

  <section class="advice" aria-label="Mr Grudge">
    <Portrait
      person={:grudge}
      mood={if work.hint is none { :waiting } else { :doubtful }}
      class="portrait"
    />
    <div class="asking">
      <button disabled={work.attempt.is_solved()} on.click={ask()}>"Ask Mr Grudge"</button>
      <span class="counts">
        "{@taken.hints.with_noun("hint", "hints")} · {@taken.reveals.with_noun("reveal", "reveals")}"
      </span>
    </div>
    <div class="speech" role="status">
      if work.hint is some(hint) { <p class="reason">{reason(hint)}</p> }
    </div>
    for text in @reasons_given { <p class="room" data-text={text}></p> }
  </section>
}
