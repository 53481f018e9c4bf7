// The slip on the desk, where the sum is stacked.
import icons { Icon }
import ../art/cakes { Cherry }
import ../rules/audit/audit { Verdict }
import ../rules/audit/hearing { Hearing }
import ../rules/audit/slip { Line }
import ../rules/card/card
import ../rules/sum { number }
import ../rules/word { letter_name, longest_word }
import ./sitting { sitting }

table stamp_text(verdict: Verdict) -> Str {
  :no_solution => "No solution"
  :several     => "Several"
  :exactly_one => "Exactly one"
}

pub view SlipView(play: sitting) {
  <section id="slip" class="slip" aria-label="Your sum">
    <header><h2>"Application for cake"</h2><span>"Form 3b"</span></header>
    <div class="lines">
      if play.desk.hearing is some(hearing) and hearing.answer() is none {
        <div
          class="band"
          class.failed={hearing.latest()?.ways == 0}
          style.--done={hearing.columns_done}
        ></div>
      }
      for line in Line.all { <SlipLine play={play} line={line}/> }
      <Ways play={play}/>
    </div>
    <footer>
      if play.desk.hearing is some(hearing) {
        <Answer hearing={hearing} on.turn={play.turn_answer(value)}/>
      }
    </footer>
    if play.desk.hearing?.verdict() is some(verdict) {
      <strong class="stamp {verdict.name}">{stamp_text(verdict)}</strong>
    }
    if play.is_near_miss { <strong class="near-miss"><Cherry/>"One word away"</strong> }
  </section>
  <div class="controls">
    <button class="primary ring" disabled={not play.can_ring} on.click={play.ring()}>
      <Icon name={icons.concierge_bell}/>"Ring for an audit"
    </button>
    <button disabled={play.desk.slip.is_blank()} on.click={play.clear()}>"Clear"</button>
  </div>
}

view Ways(play: sitting) {
  <div class="ways">
    <span>"Ways left"</span>
    for column in reverse 0..longest_word {
      <span class="count">
        if play.desk.hearing?.ways_after(column) is some(ways) {
          <i class.zero={ways == 0}>{ways.with_commas()}</i>
        }
      </span>
    }
  </div>
}

view Answer(hearing: Hearing, on.turn: Int) {
  key = hearing.answer() else return
  sum = hearing.audit.sum
  count = hearing.audit.answers.size

  <span class="answer">
    "{number(sum.upper, key)} + {number(sum.lower, key)} = {number(sum.total, key)}"
  </span>
  if count == 1 {
    <a class="to-card" href="?card={card.code_for(sum)}">
      <Icon name={icons.mail}/>"Its puzzle card"
    </a>
  } else {
    <span class="turner">
      <button class="ghost icon small" aria-label="Previous solution" on.click={on.turn(-1)}>
        <Icon name={icons.chevron_left}/>
      </button>
      <span class="place">"{(hearing.answer_at + 1).with_commas()} of {count.with_commas()}"</span>
      <button class="ghost icon small" aria-label="Next solution" on.click={on.turn(1)}>
        <Icon name={icons.chevron_right}/>
      </button>
    </span>
  }
}

view SlipLine(play: sitting, line: Line) {
  live written = play.desk.slip.word_on(line)
  live is_next = play.desk.slip.pencil == line

  <button
    class="plain line {line.name}"
    aria-label={
      if @written is some(one) {
        "{line.label}: rub out {one.text()}"
      } else {
        "{line.label}: blank"
      }
    }
    aria-current={@is_next}
    on.click={play.rub_out(line)}
  >
    <span class="margin">
      if @is_next { <Icon name={icons.pencil}/> }
      if line == :lower { <b>"+"</b> }
    </span>
    if @written is some(one) {
      for column in reverse 0..longest_word {
        <span class="cell">
          if one.letter_in(column) is some(letter) {
            <b>{letter_name(letter)}</b>
            if play.desk.hearing?.answer()?.digits[letter] is some(digit) { <i>{digit}</i> }
          }
        </span>
      }
    } else {
      <span class="prompt">{line.label}</span>
    }
  </button>
}
