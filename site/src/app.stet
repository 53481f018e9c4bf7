// The frame of the page, and the choice of screen. Each address is a query string, so that the page
// works from any folder of any static host.
import router
import site
import widgets/toasts
import ./cards/card_box { CardBox }
import ./cards/card_screen { CardScreen }
import ./cards/collection
import ./dialogs { Rules, TrolleyChooser }
import ./keeping
import ./office/office { Office }
import ./rules/trolley/trolley { TrolleyNumber }
import ./today

const config = site.Config { base: "./" }

type Screen = office(TrolleyNumber) | card(code: Text) | card_box
type OpenDialog = trolleys | rules

// This is read once, so that midnight doesn't take a trolley away in the middle of a game.
var opening_number = today.trolley_number()

// This is where the link to the office goes back to.
var latest_number: TrolleyNumber? = none

live screen: Screen = if router.query("card") is some(code) {
  :card(code)
} else if router.query("box") is not none {
  :card_box
} else {
  :office(asked_number() else @opening_number)
}

fn asked_number() -> TrolleyNumber? { TrolleyNumber.of(try router.query("trolley")?.to_int()) }

task remember_trolley {
  restart on @screen

  if @screen is :office(number) { @latest_number = number }
}

view Page() {
  <div class="page light">
    <Masthead/>
    match @screen {
      :office(number) => <Office key={number} number={number}/>
      :card(code) => <CardScreen key={code} code={code}/>
      :card_box => <CardBox/>
    }
    <toasts.ToastList/>
    <keeping.Warning/>
  </div>
}

view Masthead() {
  var open: OpenDialog? = none

  <header class="masthead">
    <h1>"Sums " <small>"for the"</small> " Cake Trolley"</h1>
    <nav>
      <a
        href="?trolley={@latest_number else @opening_number}"
        aria-current={if @screen is :office(_) { "page" }}
      >
        "The office"
      </a>
      <a href="?box" aria-current={if @screen is :card_box { "page" }}>
        "Card box ({collection.puzzles.size})"
      </a>
      <button class="plain" on.click={@open = :trolleys}>"Trolleys"</button>
      <button class="plain" on.click={@open = :rules}>"Rules"</button>
    </nav>
  </header>
  match @open {
    some(:trolleys) => <TrolleyChooser on.close={@open = none}/>
    some(:rules) => <Rules on.close={@open = none}/>
    none => {}
  }
}
