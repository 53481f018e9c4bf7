// Mr Grudge's corner of a card: his button, the help that has been taken, and his latest hint.
import ../art/staff { Portrait }
import ../rules/wording { reason }
import ./solving { solving }

pub view Advice(work: solving) {
  live taken = work.help_taken

  <section class="advice" aria-label="Mr Grudge">
    <Portrait
      person={:grudge}
      mood={if work.hint is none { :waiting } else { :doubtful }}
      class="portrait"
    />
    <div class="asking">
      <button disabled={work.attempt.is_solved()} on.click={work.ask_mr_grudge()}>
        "Ask Mr Grudge"
      </button>
      <span class="counts">
        "{@taken.hints.with_noun("hint", "hints")} · {@taken.reveals.with_noun("reveal", "reveals")}"
      </span>
    </div>
    <div class="speech" role="status">
      if work.hint is some(hint) { <p class="reason">{reason(hint)}</p> }
    </div>
  </section>
}
