// What's on the desk: the slip, and its hearing once the bell has been rung.
import ../sum { Sum }
import ../word { Word }
import ./audit { Audit }
import ./hearing { Hearing }
import ./slip { Line, Slip, is_stacked_on }

pub type Desk { pub readonly slip: Slip, pub readonly hearing: Hearing? }
  // A hearing is always about the sum on the slip, and has begun with the units.
  claim if @hearing is some(current) {
    is_stacked_on(current.audit.sum, @slip) and current.columns_done >= 1
  }

pub fn Desk.new(take slip: Slip) -> Desk {
  claim result.slip == slip and result.hearing is none

  Desk { slip, hearing: none }
}

// Any change to the slip withdraws its hearing.
pub fn Desk.pick(edit self, picked: Word) {
  claim @hearing is none

  @hearing = none
  @slip.pick(picked)
}

pub fn Desk.rub_out(edit self, line: Line) {
  claim @hearing is none

  @hearing = none
  @slip.rub_out(line)
}

// Audits the sum on the slip, if it's full, and shows the first column.
pub fn Desk.ring(edit self) {
  claim @slip == old @slip
  claim (@hearing is not none) == (@slip.sum() is not none)
  claim if @hearing is some(current) { current.columns_done == 1 and not current.is_over }

  sum = @slip.sum() else return
  var begun = Hearing(Audit.of(sum))
  begun.go_on()
  @hearing = begun
}

pub fn Desk.go_on(edit self) {
  claim @slip == old @slip and (@hearing is none) == (old @hearing is none)
  claim if old @hearing is some(before) and @hearing is some(current) {
    current.is_over or current.columns_done == before.columns_done + 1
  }

  if edit @hearing is some(current) { current.go_on() }
}

pub fn Desk.turn_answer(edit self, step: Int) {
  claim @slip == old @slip and @hearing?.is_over == old @hearing?.is_over

  if edit @hearing is some(current) { current.turn_answer(step) }
}

// The sum that has been stamped, which is the only one that can go in the day book.
pub fn Desk.stamped(self) -> Sum? {
  claim (result is not none) == (@hearing?.is_over == true)
  claim if result is some(sum) { is_stacked_on(sum, @slip) }

  if @hearing is some(current) and current.is_over { current.audit.sum } else { none }
}
