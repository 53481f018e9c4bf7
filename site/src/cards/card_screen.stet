// The screen that a card's link opens.
import browser
import icons { Icon }
import ../art/cakes { Slice }
import ../art/sprinkles { Sprinkles }
import ../art/staff { Portrait }
import ../rules/attempt { Attempt }
import ../rules/card { Refusal }
import ../rules/daybook { Cake }
import ../rules/puzzle { Puzzle }
import ../rules/word { Letter, letter_name }
import ../sharing
import ./advice { Advice }
import ./card_face { Keypad, StackedSum }
import ./grade_badge { GradeBadge }
import ./keyboard { Keyboard }
import ./sheet_view { SheetView }
import ./solving { solving }

type Reading = accepted(Puzzle) | refused(Refusal)

fn reading_of(code: Str) -> Reading {
  :accepted(card.read(code) catch why { return :refused(why) })
}

pub view CardScreen(code: Str) {
  live reading = reading_of(code)

  match @reading {
    :accepted(puzzle) => <Card puzzle={puzzle}/>
    :refused(why) => <Forgery why={why}/>
  }
}

view Card(puzzle: Puzzle) {
  live work = solving(puzzle)
  live cake = @work.help_taken.cake()
  live is_solved = @work.attempt.is_solved()

  <Keyboard work={@work}/>
  <main class="tablecloth" tabindex="-1" autofocus>
    <article class="puzzle-card with-sheet">
      <header><h2>"A sum for a friend"</h2><GradeBadge puzzle={puzzle}/></header>
      <p class="terms">
        "Each letter stands for a different digit, and no number begins with zero. "
        "The office certifies that there is exactly one solution."
      </p>
      <div class="entries">
        <StackedSum work={@work}/>
        <div class="pad">
          <p class="progress" role="status">{progress(@work.attempt, @work.named, @cake)}</p>
          if @is_solved { <Reward cake={@cake}/> } else { <Keypad work={@work}/> }
        </div>
        <div class="tools">
          <button class="ghost" disabled={@is_solved} on.click={@work.erase()}>
            <Icon name={icons.eraser}/>"Rub out"
          </button>
          <button class="ghost" disabled={@is_solved} on.click={@work.reveal_one()}>
            <Icon name={icons.lightbulb}/>"Reveal a letter"
          </button>
          <button class="ghost" on.click={@work.start_again()}>
            <Icon name={icons.rotate_ccw}/>"Start again"
          </button>
        </div>
        <p class="onward">
          if @is_solved { <a href="?">"Now find a sum to send back"</a> }
        </p>
      </div>
      <SheetView work={@work} class="working"/>
      <Advice work={@work}/>
    </article>
    <Sharing code={card.code_for(puzzle.sum)}/>
  </main>
}

table cake_name(cake: Cake) -> Str {
  :gateau     => "gateau"
  :battenberg => "Battenberg"
  :seed_cake  => "seed cake"
}

fn progress(attempt: Attempt, named: Letter, cake: Cake) -> Text {
  name = letter_name(named)
  if attempt.is_solved() { return "It balances. The {cake_name(cake)} is yours." }
  if not attempt.puzzle.sum.uses(named) {
    return "There’s no {name} on this card. Pick another letter."
  }

  if attempt.marks().has(:wrong) { return "A column with a cross doesn’t add up." }
  if attempt.may_write(named, 0) { return "Choose a digit for {name}, or pick another letter." }
  "{name} begins a word, so it can’t be zero."
}

view Reward(cake: Cake) {
  <Sprinkles/>
  <div class="reward">
    <Portrait person={:tally} mood={:delighted} width="80"/>
    <Slice cake={cake} class={cake.name} width="120"/>
  </div>
}

view Sharing(code: Str) {
  fn copy_link() {
    thanks = "The link is copied. It doesn’t give the answer away."
    sharing.to_clipboard(sharing.link("?card={code}"), thanks)
  }

  <div class="sharing">
    <button class="primary" on.click={copy_link()}>
      <Icon name={icons.link}/>"Copy a link for a friend"
    </button>
    <button on.click={Window.print()}><Icon name={icons.printer}/>"Print"</button>
  </div>
}

fn complaint(why: Refusal) -> Text {
  match why {
    :unreadable => "We can’t make out three words on it. Perhaps the link was cut short."
    :unknown_word(text) => "{text} has never been on any trolley of ours."
    :no_solution => "We have audited it, and it has no solution at all."
    :several(count) =>
      "We have audited it, and it has {count.with_commas()} solutions. A card has one."
  }
}

view Forgery(why: Refusal) {
  <main class="tablecloth">
    <article class="puzzle-card">
      <div class="reward"><Portrait person={:grudge} mood={:cross} width="110"/></div>
      <h2>"This office did not issue that card"</h2>
      <p class="terms">{complaint(why)}</p>
      <p><a href="?">"Make a proper one at the office"</a></p>
    </article>
  </main>
}
