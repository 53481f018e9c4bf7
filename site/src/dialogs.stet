// The dialogs that the masthead opens.
import router
import widgets/dialog { Dialog }
import ./rules/trolley/trolley { TrolleyNumber, last_number }
import ./today

pub view TrolleyChooser(on.close) {
  var typed: TrolleyNumber? = none
  var todays_number = today.trolley_number()

  // One long sleep until midnight would run late on a device that has been asleep itself.
  task follow_the_date {
    loop {
      await sleep(1s)
      @todays_number = today.trolley_number()
    }
  }

  fn wheel_in(number: Int) {
    router.push("?trolley={number}")
    on.close()
  }

  <Dialog aria-labelledby="chooser" on.close={on.close()}>
    <h2 id="chooser">"Send for another trolley"</h2>
    <p>
      "A number always brings the same words, and the office remembers where you left each one."
    </p>
    <div class="row">
      <button class="primary" on.click={wheel_in(1 + Random.below(last_number))}>
        "Surprise me"
      </button>
      <button on.click={wheel_in(@todays_number)}>"Today’s, No. {@todays_number}"</button>
    </div>
    <form on.submit={if @typed is some(number) { wheel_in(number) }}>
      <label>
        "Or any number from 1 to {last_number.with_commas()}"
        <input inputmode="numeric" value={edit @typed}/>
      </label>
      <footer>
        <button type="button" class="ghost" on.click={on.close()}>"Cancel"</button>
        <button disabled={@typed is none}>"Wheel it in"</button>
      </footer>
    </form>
  </Dialog>
}

pub view Rules(on.close) {
  <Dialog aria-labelledby="rules" on.close={on.close()}>
    <h2 id="rules">"Office rules"</h2>
    <ol>
      <li>"Stack two words and a total from the trolley, and ring for an audit."</li>
      <li>"Different letters take different digits, and no number begins with zero."</li>
      <li>
        "The office adds up from the right, counting the ways that are left after each column. "
        "Any sum that balances earns a slice, once."
      </li>
      <li>
        "A sum with " <b>"exactly one solution"</b>
        " earns the gateau and a puzzle card. Every trolley holds at least one."
      </li>
    </ol>
    <h3>"Between ourselves"</h3>
    <ul>
      <li>"Too many solutions? Try longer words that share more of their letters."</li>
      <li>"None at all? See which column failed, and change a word that reaches it."</li>
      <li>
        "A cherry means that two of your words are right. "
        "Pick a line to rub it out, and try another."
      </li>
    </ul>
    <SwapRules/>
    <CardRules/>
    <footer class="in-view">
      <button class="primary" on.click={on.close()}>"Understood"</button>
    </footer>
  </Dialog>
}

view SwapRules() {
  <h3>"Swapping a word"</h3>
  <ul>
    <li>
      "Before play begins, ask Dot to " <b>"Swap a word"</b>
      ". Choose one from the trolley, and type another that the office knows. "
      "She won’t take one that’s there already, or leave you with no gateau to find."
    </li>
    <li>
      "A trolley has one swap at a time. " <b>"Put it back"</b>
      " restores it as dealt. Once the day book has a sum or Dot has given a hint, the words are fixed."
    </li>
    <li>
      "Her count, her hints, the cherries and the goal go by the words that are there now. "
      "A card with the new word opens for anyone, but a trolley’s link carries no swap."
    </li>
  </ul>
}

view CardRules() {
  <h3>"The working sheet"</h3>
  <p>
    "A puzzle card has a row for each letter and each carry. Tap a value to strike it out or restore it. "
    "A blank letter has left the digits that are neither struck nor taken by another letter, and a written one has only its own. "
    "A letter that begins a word has 0 struck for good. Writing a struck digit restores it, and the ticks and crosses ignore the sheet."
  </p>
  <h3>"Asking Mr Grudge"</h3>
  <p>"He takes the first of these steps that applies, and says why."</p>
  <ol>
    <li>
      <b>"Mistake."</b>
      " He wipes the first row with a wrong digit written or its true value struck."
    </li>
    <li><b>"Last digit."</b>" He writes in a letter that has one digit left."</li>
    <li>
      <b>"Column."</b>
      " He finds the leftmost column with values that no way of adding it up uses, and strikes them."
    </li>
    <li>
      <b>"Trial."</b>
      " He strikes a digit that would lead, by steps 2 and 3, to a letter with nothing left or a column with no way to add up."
    </li>
    <li><b>"Long audit."</b>" He strikes a wrong digit, and admits that it took a full audit."</li>
  </ol>
  <h3>"A card’s grade and its cake"</h3>
  <ul>
    <li>
      "The grade counts the trials and long audits that he needs for the blank card. "
      "None is Gentle, one to five is Tricky, and more is Fiendish."
    </li>
    <li>
      "Solving a card unaided earns the gateau. Hints alone make it Battenberg, and any reveal makes it seed cake. "
      "Start again clears your digits and strikes, but help once taken always counts, whichever way up the sum is."
    </li>
    <li>"Your work stays in this browser. A card’s link and its printout are blank."</li>
  </ul>
}
