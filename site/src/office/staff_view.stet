// The three accountants behind their desk, and what one of them is saying.
import ../art/staff { Person, Portrait }
import ./remarks
import ./sitting { sitting }

const accountants: List<Person> = [:grudge, :prim, :tally]

pub view StaffView(play: sitting) {
  live remark = if play.desk.hearing is some(hearing) {
    remarks.on_hearing(hearing, play.is_repeat)
  } else {
    remarks.on_slip(play.desk.slip, play.is_repeat)
  }

  <div class="staff">
    <div class="bubble" role="status" aria-busy={@remark.mood == :working}>
      <h2>{@remark.speaker.title}</h2>
      <p class="remark">{@remark.text}</p>
      if play.is_near_miss {
        <p class="aside">"But change one word, and it’s a gateau."</p>
      }
    </div>
    for person in accountants {
      <div class="seat" class.speaking={person == @remark.speaker}>
        <Portrait person={person} mood={@remark.mood}/>
      </div>
    }
  </div>
}
