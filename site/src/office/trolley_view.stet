// The trolley, with its shelves of words.
import ../art/cakes { Cloche, Slice }
import ../rules/trolley/daybook { goal_for }
import ./sitting { sitting }

pub view TrolleyView(play: sitting) {
  <section class="trolley" aria-label="The trolley">
    <TopShelf goal={goal_for(play.trolley)} won={play.book.slices_of(:gateau)}/>
    <h2>"Trolley No. {play.trolley.number}"</h2>
    <div class="shelves">
      for one in play.trolley.words key one.text() {
        is_swapped = play.trolley.swap?.new_word == one
        <div class="shelf">
          <button
            class="plain word"
            aria-pressed={play.desk.slip.line_of(one) is not none}
            aria-describedby={if is_swapped { "swapped" }}
            on.click={play.pick(one)}
          >
            {one.text()}
          </button>
          if is_swapped { <small id="swapped" class="swapped">"Swapped"</small> }
        </div>
      }
    </div>
    <div class="wheels"><Wheel/><Wheel/></div>
  </section>
}

view TopShelf(goal: Int, won: Int) {
  <div class="top-shelf" role="img" aria-label="{min(won, goal)} of {goal} gateaux uncovered">
    for at in 0..goal {
      <div class="stand" class.won={at < won}>
        <Slice cake={:gateau} class="prize"/>
        <Cloche class="cover"/>
      </div>
    }
  </div>
}

view Wheel() {
  <svg viewBox="-24 -34 48 58" aria-hidden="true">
    <g class="spokes">
      <circle r="20" fill="none" stroke="#2d2622" stroke-width="7"/>
      <path d="M-16 0H16M0-16V16M-11-11 11 11M-11 11 11-11" stroke="#e7cb7e" stroke-width="2"/>
      <circle r="16" fill="none" stroke="#c79a3b" stroke-width="2.5"/>
    </g>
    <path d="M0-34V0" stroke="#b3852b" stroke-width="8" stroke-linecap="round"/>
    <circle r="3" fill="#f6e3a5"/>
  </svg>
}
