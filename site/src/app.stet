import locale
import router
import site
import widgets/toasts
import ./cards/card_screen { CardScreen }
import ./office/office { Office }
import ./rules/calendar
import ./rules/trolley { TrolleyNumber }

const config = site.Config { base: "./" }

var todays_number = locale.local_date(Clock.now()).map(calendar.trolley_for) else 1

live number = asked_number() else @todays_number

fn asked_number() -> TrolleyNumber? { TrolleyNumber.of(try router.query("trolley")?.to_int()) }

view Page() {
  <div class="page light">
    <header class="masthead">
      <h1><a href="?">"Sums " <small>"for the"</small> " Cake Trolley"</a></h1>
    </header>
    if router.query("card") is some(code) {
      <CardScreen key={code} code={code}/>
    } else {
      <Office key={@number} number={@number}/>
    }
    <toasts.ToastList/>
  </div>
}
