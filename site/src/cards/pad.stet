// The pad under a card's sum. It has the progress line, and then the keypad or the cake.
import ../art/cakes { Slice }
import ../art/sprinkles { Sprinkles }
import ../art/staff { Portrait }
import ../rules/cake { Cake }
import ../rules/key { Digit }
import ../rules/word { letter_name }
import ./progress_line
import ./solving { solving }

pub view Pad(work: solving) {
  live cake = work.help_taken.cake()

  <div class="pad">
    <p class="progress" role="status">{progress_line.text(work.attempt, work.named, @cake)}</p>
    if work.attempt.is_solved() { <Reward cake={@cake}/> } else { <Keypad work={work}/> }
  </div>
}

view Keypad(work: solving) {
  live label = if work.chosen is some(letter) {
    "Digit for {letter_name(letter)}"
  } else {
    "Digits"
  }

  <div class="keypad" role="group" aria-label={@label}>
    for digit in 0..=9 {
      holder = work.attempt.key.holders[digit].map(letter_name)
      <button
        class="plain digit"
        class.taken={holder is not none}
        aria-label={if holder is some(name) { "{digit}, taken by {name}" } else { "{digit}" }}
        disabled={not work.attempt.may_write(work.named, Digit(digit))}
        on.click={work.write(Digit(digit))}
      >
        <b>{digit}</b><small>{holder else ""}</small>
      </button>
    }
  </div>
}

view Reward(cake: Cake) {
  <Sprinkles/>
  <div class="reward">
    <Portrait person={:tally} mood={:delighted} width="80"/>
    <Slice cake={cake} class={cake.name} width="120"/>
  </div>
}
