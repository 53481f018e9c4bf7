// The slip on the desk, where the sum is stacked.
import icons { Icon }
import ../rules/slip { Line }
import ../rules/word { letter_name, longest_word }
import ./sitting { sitting }

pub view SlipView(play: sitting) {
  <section class="slip" aria-label="Your sum">
    <header><h2>"Application for cake"</h2><span>"Form 3b"</span></header>
    <div class="lines">
      for line in Line.all { <SlipLine play={play} line={line}/> }
    </div>
  </section>
  <div class="controls">
    <button disabled={play.slip.is_blank()} on.click={play.clear()}>"Clear"</button>
  </div>
}

view SlipLine(play: sitting, line: Line) {
  live written = play.slip.word_on(line)
  live is_next = play.slip.pencil == line

  <button
    class="plain line {line.name}"
    aria-label={
      if @written is some(one) {
        "{line.label}: rub out {one.text()}"
      } else {
        "{line.label}: blank"
      }
    }
    aria-current={@is_next}
    on.click={play.rub_out(line)}
  >
    <span class="margin">
      if @is_next { <Icon name={icons.pencil}/> }
      if line == :lower { <b>"+"</b> }
    </span>
    if @written is some(one) {
      for column in reverse 0..longest_word {
        <span class="cell">
          if one.letter_in(column) is some(letter) { <b>{letter_name(letter)}</b> }
        </span>
      }
    } else {
      <span class="prompt">{line.label}</span>
    }
  </button>
}
