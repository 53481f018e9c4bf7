// The serving hatch, where Dot the tea lady says how much is left to find, and drops hints.
import widgets/toasts
import ../art/staff { Portrait }
import ../rules/trolley/daybook { goal_for }
import ./sitting { sitting }
import ./swap_dialog { SwapDialog, reason_for }

pub view Hatch(play: sitting) {
  live words_given = play.whisper?.words_given else 0
  var is_swapping = false

  fn swap_or_put_back() {
    if play.trolley.swap is none {
      @is_swapping = true
    } else {
      play.put_back() catch refusal { toasts.show(reason_for(refusal)) }
    }
  }

  <section class="hatch" aria-label="Dot, the tea lady">
    <div class="window">
      <Portrait person={:dot} mood={if @words_given > 0 { :doubtful } else { :kindly }}/>
    </div>
    <div class="note">
      <div role="status">
        if play.whisper is some(whisper) and @words_given > 0 {
          <p class="gossip">"You didn’t hear it from me, but there’s a gateau in this:"</p>
          <p class="whisper">{whisper.text()}</p>
        } else {
          <p class="gossip">
            {gossip(play.trolley.puzzles.size, play.unfound.size, goal_for(play.trolley))}
          </p>
        }
      </div>
      if play.whisper is not none and @words_given < 3 {
        <button class="small" on.click={play.ask_dot()}>
          if @words_given == 0 { "Ask Dot for a hint" } else { "Ask for another word" }
        </button>
      }
      // It's one button, so that it keeps the focus as its label changes.
      if not play.has_begun {
        <button class="small" on.click={swap_or_put_back()}>
          if play.trolley.swap is none { "Swap a word" } else { "Put it back" }
        </button>
      }
      if play.is_cleared {
        <button class="small" on.click={play.show_receipt(true)}>"Receipt"</button>
      }
    </div>
  </section>
  if @is_swapping {
    <SwapDialog play={play} on.close={@is_swapping = false}/>
  }
}

fn gossip(total: Int, left: Int, goal: Int) -> Text {
  found = total - left
  if left == 0 {
    return "That’s every last gateau, love. I’ve never seen the like."
  }

  if found >= goal {
    return "Top shelf cleared! I’ve {left} more put by, if you’ve room."
  }

  if found > 0 {
    return "That’s {found} down and {goal - found} to go. Keep it up, love."
  }

  sums = total.with_noun("sum", "sums")
  "These words make {sums} with just one solution, love. Find {goal} to clear my top shelf."
}
