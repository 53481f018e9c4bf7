// The sheet beside the slip. It shows a specimen until there's a sum to work on.
import ../rules/audit/possible_digits { PossibleDigits }
import ../rules/key { Digit }
import ../rules/word { letter_name }
import ./sitting { sitting }

const row_height = 25

pub view WorkingView(play: sitting) {
  <section class="sheet" aria-label="The auditors' working">
    if play.desk.slip.sum() is not none { <Grid play={play}/> } else { <Specimen/> }
  </section>
}

view Specimen() {
  <h2>"Specimen"</h2>
  <p>"Each letter stands for a different digit, and no number begins with zero."</p>
  <div class="specimen" role="img" aria-label="SEND + MORE = MONEY is 9567 + 1085 = 10652">
    <div><span>"SEND"</span><span>"+MORE"</span><span>"MONEY"</span></div>
    <div><span>"9567"</span><span>"+1085"</span><span>"10652"</span></div>
  </div>
  <p>
    "No other digits will do, so this sum would earn the " <b>"gateau"</b> ". Find one like it."
  </p>
}

view Grid(play: sitting) {
  live rows = possible_digits.rows(play.desk)

  <h2>"What each letter can be"</h2>
  <svg viewBox="0 0 256 {row_height * max(10, @rows.size)}" role="list">
    for at, row in @rows { <LetterRow row={row} top={at * row_height}/> }
  </svg>
}

view LetterRow(row: PossibleDigits, top: Int) {
  choices = if row.digits.is_empty() { "nothing" } else { row.digits.map(d => "{d}").join(" ") }

  <g
    class="letter"
    class.waiting={not row.is_reached}
    transform="translate(0 {top})"
    role="listitem"
    aria-label="{letter_name(row.letter)} can be {choices}"
  >
    <path class="rule" d="M0 {row_height}H256"/>
    <text class="name" x="12" y="19">{letter_name(row.letter)}</text>
    for digit in 0..=9 {
      <g
        class="digit"
        class.out={not row.digits.has(Digit(digit))}
        transform="translate({40 + 22 * digit} 13)"
      >
        if row.digits == [digit] { <circle r="10.5"/> }
        <text y="5">{digit}</text>
        <path d="M-6 6 6-6" pathLength="1"/>
      </g>
    }
  </g>
}
