// The office, where the game is played.
import ../art/sprinkles { Sprinkles }
import ../rules/trolley/trolley { TrolleyNumber }
import ./hatch { Hatch }
import ./receipt { Receipt }
import ./sitting { sitting }
import ./slip_view { SlipView }
import ./staff_view { StaffView }
import ./takings { Takings }
import ./trolley_view { TrolleyView }
import ./working_view { WorkingView }

pub view Office(number: TrolleyNumber) {
  live play = sitting(number)

  <main>
    <div class="room">
      <div class="trolley-bay"><Hatch play={@play}/><TrolleyView play={@play}/></div>
      <StaffView play={@play}/>
      <div class="desk">
        <div class="slip-place"><SlipView play={@play}/></div>
        <div class="working-place"><WorkingView play={@play}/></div>
      </div>
    </div>
    <Takings play={@play}/>
    if @play.desk.hearing?.verdict() == :exactly_one and not @play.is_repeat { <Sprinkles/> }
    if @play.is_receipt_open { <Receipt play={@play}/> }
  </main>
}
