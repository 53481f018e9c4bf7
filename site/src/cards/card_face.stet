// The face of a puzzle card: its sum, and a mark under each column.
import icons { Icon }
import ../rules/card/grudge_reasons { column_concerned }
import ../rules/word { Letter, Word, letter_name }
import ./solving { solving }

pub view StackedSum(work: solving) {
  live sum = work.attempt.puzzle.sum

  <div
    class="stack-of-words"
    class.solved={work.attempt.is_solved()}
    style.--columns={@sum.width()}
  >
    <WordRow work={work} word={@sum.upper}/>
    <WordRow work={work} word={@sum.lower} class="added"/>
    <WordRow work={work} word={@sum.total}/>
    <div class="marks">
      for column, mark in reverse work.attempt.marks() key column {
        <span
          class="mark {mark.name}"
          role="img"
          aria-label="Column {column + 1} from the right: {mark.name}"
        >
          match mark {
            :open => "·"
            :balances => <Icon name={icons.check}/>
            :wrong => <Icon name={icons.x}/>
          }
        </span>
      }
    </div>
  </div>
}

view WordRow(work: solving, word: Word, ...div) {
  <div class="letters" ...>
    for at, letter in word.letters key at {
      <Box work={work} letter={letter} column={word.size() - 1 - at}/>
    }
  </div>
}

view Box(work: solving, letter: Letter, column: Int) {
  <button
    class="plain box"
    class.concerned={work.hint is some(hint) and column_concerned(hint) == column}
    aria-pressed={work.chosen == letter}
    on.click={work.choose(letter)}
  >
    <b>{letter_name(letter)}</b>
    <i>
      if work.attempt.key.digits[letter] is some(digit) { {digit} }
    </i>
  </button>
}
