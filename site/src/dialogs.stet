// The dialogs that the masthead opens.
import router
import widgets/dialog { Dialog }
import ./rules/trolley { TrolleyNumber, last_number }
import ./today

pub view TrolleyChooser(on.close) {
  var typed: TrolleyNumber? = none
  var todays_number = today.trolley_number()

  // One long sleep until midnight would run late on a device that has been asleep itself.
  task follow_the_date {
    loop {
      await sleep(1s)
      @todays_number = today.trolley_number()
    }
  }

  fn wheel_in(number: Int) {
    router.push("?trolley={number}")
    on.close()
  }

  <Dialog aria-labelledby="chooser" on.close={on.close()}>
    <h2 id="chooser">"Send for another trolley"</h2>
    <p>
      "A number always brings the same words, and the office remembers where you left each one."
    </p>
    <div class="row">
      <button class="primary" on.click={wheel_in(1 + Random.below(last_number))}>
        "Surprise me"
      </button>
      <button on.click={wheel_in(@todays_number)}>"Today’s, No. {@todays_number}"</button>
    </div>
    <form on.submit={if @typed is some(number) { wheel_in(number) }}>
      <label>
        "Or any number from 1 to {last_number.with_commas()}"
        <input inputmode="numeric" value={edit @typed}/>
      </label>
      <footer>
        <button type="button" class="ghost" on.click={on.close()}>"Cancel"</button>
        <button disabled={@typed is none}>"Wheel it in"</button>
      </footer>
    </form>
  </Dialog>
}

pub view Rules(on.close) {
  <Dialog aria-labelledby="rules" on.close={on.close()}>
    <h2 id="rules">"Office rules"</h2>
    <ol>
      <li>"Stack two words and a total from the trolley, and ring for an audit."</li>
      <li>"Different letters take different digits, and no number begins with zero."</li>
      <li>
        "The office adds up from the right, counting the ways that are left after each column. "
        "Any sum that balances earns a slice, once."
      </li>
      <li>
        "A sum with " <b>"exactly one solution"</b>
        " earns the gateau and a puzzle card. Every trolley holds at least one."
      </li>
    </ol>
    <h3>"Between ourselves"</h3>
    <ul>
      <li>"Too many solutions? Try longer words that share more of their letters."</li>
      <li>"None at all? See which column failed, and change a word that reaches it."</li>
      <li>
        "A cherry means that two of your words are right. "
        "Pick a line to rub it out, and try another."
      </li>
    </ul>
    <footer><button class="primary" on.click={on.close()}>"Understood"</button></footer>
  </Dialog>
}
