// Play at one trolley: the slip, the bell and the receipt. Its ledger has what's saved.
import ../rules/audit/desk { Desk }
import ../rules/audit/slip { Line, Slip }
import ../rules/sum { Sum }
import ../rules/trolley/cherries
import ../rules/trolley/daybook { goal_for }
import ../rules/trolley/trolley { Swap, TrolleyNumber }
import ../rules/word { Word }
import ./ledger { ledger }

const time_for_a_column = 380ms
const time_to_admire_the_gateau = 2s

pub helper sitting(number: TrolleyNumber) {
  live record = ledger(number)
  pub live trolley = @record.trolley
  pub live book = @record.book
  pub live unfound = @record.unfound
  pub live whisper = @record.whisper
  pub live hints_taken = @record.hints_taken
  pub live has_begun = @record.has_begun
  pub live is_cleared = @book.slices_of(:gateau) >= goal_for(@trolley)
  pub var is_receipt_open = false
  pub var desk = Desk(Slip())

  // The day book gains the sum as its audit ends, so this remembers whether it was there before.
  var was_in_book = false

  pub live is_repeat = if @desk.hearing?.is_over == true {
    @was_in_book
  } else {
    @desk.slip.sum() is some(sum) and @book.has(sum)
  }

  pub live is_near_miss = @desk.hearing is some(current)
    and current.verdict() is some(:no_solution | :several)
    and cherries.is_one_word_from(current.audit.sum, @unfound)

  pub live can_ring = @desk.slip.sum() is not none and @desk.hearing is none

  // Another tab's swap clears this tab's slip too.
  task follow_the_words {
    restart on @trolley.words

    clear()
  }

  pub fn pick(picked: Word) {
    ring.stop()
    @desk.pick(picked)
  }

  pub fn rub_out(line: Line) {
    ring.stop()
    @desk.rub_out(line)
  }

  pub fn clear() { start_from(Slip()) }

  // Puts a sum from the day book back on the slip.
  pub fn copy_out(sum: Sum) {
    start_from(Slip.of(sum))
    Window.scroll_into_view("slip")
  }

  fn start_from(fresh: Slip) {
    ring.stop()
    @desk = Desk(fresh)
  }

  pub fn make_swap(swap: Swap) {
    @record.make_swap(swap)
    clear()
  }

  pub fn put_back() {
    @record.put_back()
    clear()
  }

  pub action ring() {
    skip if running

    @desk.ring()
    while @desk.hearing?.is_over == false {
      await sleep(time_for_a_column)
      @desk.go_on()
    }

    was_cleared = @is_cleared
    enter_in_book()
    if @is_cleared and not was_cleared {
      await sleep(time_to_admire_the_gateau)
      @is_receipt_open = true
    }
  }

  fn enter_in_book() {
    sum = @desk.stamped() else return
    is_gateau = @desk.hearing?.verdict() == :exactly_one
    @was_in_book = @record.enter(sum, is_gateau) else return
  }

  pub fn show_receipt(is_open: Bool) { @is_receipt_open = is_open }

  pub fn ask_dot() { @record.take_whisper() }

  pub fn turn_answer(step: Int) { @desk.turn_answer(step) }
}
