// A puzzle card, with each of its parts in its place.
import icons { Icon }
import ../rules/audit/puzzle { Puzzle }
import ../rules/card/card
import ./advice { Advice }
import ./card_face { StackedSum }
import ./grade_badge { GradeBadge }
import ./keyboard { Keyboard }
import ./pad { Pad }
import ./share_buttons { ShareButtons }
import ./sheet_view { SheetView }
import ./solving { solving }

pub view CardView(puzzle: Puzzle) {
  live work = solving(puzzle)
  live is_solved = @work.attempt.is_solved()

  <Keyboard work={@work}/>
  <main class="tablecloth" tabindex="-1" autofocus>
    <article class="puzzle-card with-sheet">
      <header><h2>"A sum for a friend"</h2><GradeBadge puzzle={puzzle}/></header>
      <p class="terms">
        "Each letter stands for a different digit, and no number begins with zero. "
        "The office certifies that there is exactly one solution."
      </p>
      <div class="entries">
        <StackedSum work={@work}/>
        <Pad work={@work}/>
        <div class="tools">
          <button class="ghost" disabled={@is_solved} on.click={@work.erase()}>
            <Icon name={icons.eraser}/>"Rub out"
          </button>
          <button class="ghost" disabled={@is_solved} on.click={@work.reveal_one()}>
            <Icon name={icons.lightbulb}/>"Reveal a letter"
          </button>
          <button class="ghost" on.click={@work.start_again()}>
            <Icon name={icons.rotate_ccw}/>"Start again"
          </button>
        </div>
        <p class="onward">
          if @is_solved { <a href="?">"Now find a sum to send back"</a> }
        </p>
      </div>
      <SheetView work={@work} class="working"/>
      <Advice work={@work}/>
    </article>
    <ShareButtons code={card.code_for(puzzle.sum)}/>
  </main>
}
