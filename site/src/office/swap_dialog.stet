// Where the player asks Dot to swap a word.
import widgets/combobox { Combobox }
import widgets/dialog { Dialog }
import ../art/staff { Portrait }
import ../rules/trolley/swap_offers
import ../rules/trolley/trolley { Refusal, Swap }
import ../rules/word { Word }
import ./sitting { sitting }

pub table reason_for(refusal: Refusal) -> Str {
  :play_has_begun => "Play has begun, love, so the words are fixed."
  :has_a_swap     => "It’s one swap at a time, love. Put the other one back first."
  :not_on_trolley => "Choose which word comes off the trolley, love."
  :unknown_word   => "The office doesn’t know that word, love."
  :already_there  => "That word’s already on the trolley, love."
  :no_unique_sum  => "That would leave no sum with just one solution, love, and so no gateau."
}

pub view SwapDialog(play: sitting, on.close) {
  var chosen: Word? = none
  var typed = ""
  var refusal: Refusal? = none
  live offered = swap_offers.offers(@typed, play.trolley.words)

  fn choose(old_word: Word) {
    @chosen = old_word
    @refusal = none
  }

  fn write(text: Str) {
    @typed = text
    @refusal = none
  }

  fn ask() {
    old_word = @chosen else fail Refusal.not_on_trolley
    new_word = swap_offers.typed_word(@typed) else fail Refusal.unknown_word
    play.make_swap(Swap { old_word, new_word })
    on.close()
  }

  <Dialog class="swap" aria-labelledby="swap" on.close={on.close()}>
    <h2 id="swap">"Swap a word"</h2>
    <form on.submit={ask() catch turned_down { @refusal = turned_down }}>
      <fieldset>
        <legend>"Take off"</legend>
        for one in play.trolley.words key one.text() {
          <label class="choice">
            <input type="radio" name="old-word" checked={@chosen == one} on.change={choose(one)}/>
            {one.text()}
          </label>
        }
      </fieldset>
      <div class="dot-says" class.refused={@refusal is not none}>
        <Portrait person={:dot} mood={if @refusal is none { :kindly } else { :doubtful }}/>
        <p role="status">
          if @refusal is some(refusal) {
            {reason_for(refusal)}
          } else {
            "One off and one on, love. Any word that the office knows."
          }
        </p>
      </div>
      <div class="new-word">
        <label for="new-word">"Put on"</label>
        <Combobox
          id="new-word"
          text={@typed}
          options={@offered}
          no_options=""
          autocapitalize="characters"
          spellcheck="false"
          on.input={write(value)}
          on.pick={write(value.text())}
        >
          view row(offer) { {offer.text()} }
        </Combobox>
        <button class="primary">"Swap"</button>
      </div>
      <footer><button type="button" class="ghost" on.click={on.close()}>"Cancel"</button></footer>
    </form>
  </Dialog>
}
