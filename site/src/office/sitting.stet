// The state of play at one trolley.
import ../rules/slip { Line, Slip }
import ../rules/trolley { Trolley, TrolleyNumber }
import ../rules/word { Word }

pub helper sitting(number: TrolleyNumber) {
  pub live trolley = Trolley.deal(number)
  pub var slip = Slip()

  pub fn pick(picked: Word) { @slip.pick(picked) }

  pub fn rub_out(line: Line) { @slip.rub_out(line) }

  pub fn clear() { @slip = Slip() }
}
